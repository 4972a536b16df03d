// Finds the names in a cell. Libraries often write guests into an artist's name, as in
// "Calvin Harris (feat. Rihanna)", or into a title.
//
// A credit is mostly names and a title mostly isn't, so their brackets are meant to differ:
// - A credit's guest word counts anywhere, but a title's only in brackets.
// - A credit is cut where any bracket around a guest word closes, since more names may follow. A
//   title's guests end with the innermost one, and the text after that names nobody.
// - Either kind of bracket closes a credit's, but a title's waits for its own kind if that comes.
import unicode
import ./brackets { Brackets }
import ./joiners
import ./spelling { tidy }

const dashes: [Str] = ["-", "–", "—"]

// Where a credit is cut. Its two ends count as semicolons.
type Cut = semicolon | guest_word | end_of_guests

data Piece { before: Cut, text: Str, after: Cut }

pub fn names(cell: Str) -> List<Text> {
  credit = tidy(cell)
  pieces(credit).map(piece => piece.name()).filter(name => not name.is_empty())
}

// The text from each guest word in a title's brackets to that bracket's close, if it has one.
pub fn guest_lists(written: Str) -> List<Text> {
  title = tidy(written)
  var found = List<Text>(), brackets = Brackets(title, :own_kind_first), can_start_list = false

  // Where the list that's being read starts, and how many brackets were open there.
  var list: (Int, Int)? = none
  for (at, character) in unicode.char_indices(title) {
    brackets.step(at)
    if can_start_list and guest_word_size(title.bytes[at..]) is not none {
      list = (at, brackets.depth())
    }

    if list is some((start, depth)) and brackets.depth() < depth {
      found.push(title[start..at])
      list = none
    }

    can_start_list = list is none
      and brackets.depth() > 0
      and (character == ' ' or unicode.is_punctuation_or_symbol(character))
  }

  if list is some((start, _)) { found.push(title[start..]) }
  found
}

fn pieces(credit: Str) -> List<Piece> {
  var found = List<Piece>(), before = Cut.semicolon, start = 0, at = 0

  // The outermost `guest_depth` of the open brackets hold guests.
  var brackets = Brackets(credit, :either_kind), guest_depth = 0
  while at < credit.size {
    var cut: Cut? = none, end = at, size = 1
    brackets.step(at)
    starts_word = at == start or can_precede_guest_word(credit[at - 1])
    if credit[at] == ';' {
      cut = :semicolon
    } else if brackets.depth() < guest_depth {
      guest_depth = brackets.depth()
      cut = :end_of_guests
    } else if starts_word and guest_word_size(credit.bytes[at..]) is some(word_size) {
      // The name ends at the bracket, which leaves out the remark in "Ann (Live feat. Bo)".
      end = brackets.open[guest_depth..].first_where(opened => opened >= start) else at
      guest_depth = brackets.depth()
      cut = :guest_word
      size = word_size
    }

    at += size
    if cut is some(after) {
      found.push(Piece { before, text: credit[start..end], after })
      (before, start) = (after, at)
    }
  }

  found.push(Piece { before, text: credit[start..], after: :semicolon })
  found
}

fn can_precede_guest_word(byte: u8) -> Bool {
  byte is ' ' | ',' | '(' | '[' or joiners.sign_bytes.has(byte)
}

// The size of the "feat.", "ft." or "featuring" that the text starts with, and of what joins it to
// the first guest.
fn guest_word_size(text: [u8]) -> Size? {
  for word in ["feat.", "ft.", "featuring"] {
    if not text.first_items(word.size).equals_no_case_ascii(word) { continue }
    for link in joiners.after_guest_word {
      if text[word.size..].starts_with(link) { return word.size + link.size }
    }

    if word.ends_with(".") { return word.size }
  }

  none
}

// This is empty if the piece names nobody.
fn Piece.name(self) -> Text {
  name = if @before == :end_of_guests { name_after_guests(@text) } else { @text }
  if @after == :guest_word { name_before_guests(name) } else { name.trim() }
}

// Finds "Ann" in "Ann, ", "Ann - " or "Ann/".
fn name_before_guests(text: Str) -> Str {
  (rest, last_word) = text.trim().cut_last(' ')
  name = if text.bytes.last() is some(last) and joiners.sign_bytes.has(last) {
    text[..text.size - 1]
  } else if last_word is some(word) and (joiners.is_certain(word) or dashes.has(word)) {
    rest
  } else {
    text
  }

  name.trim().trim_suffix(",").trim()
}

// How the first word after bracketed guests is set off from the last bracket.
type Gap = touching | apart | comma

// What that word is. No word is of two kinds, and a signed one is such as "/Cy" or "+44".
type FirstWord = dash | certain_joiner | ambiguous_joiner | signed | plain

// Finds "Cy" in " (Live) & Cy", " vs. Cy" or "/Cy", and nobody in " - Live".
fn name_after_guests(text: Str) -> Str {
  (gap, words) = past_remarks(text) else return ""
  (first, rest) = words.cut(' ')
  match FirstWord.of(first) {
    :dash => ""
    :certain_joiner => rest else ""
    :ambiguous_joiner => {
      partner = rest else return words
      if needs_joiner(gap, partner) { partner } else { words }
    }
    :signed => if gap == :touching { words[1..] } else { words }
    :plain => words
  }
}

fn FirstWord.of(word: Str) -> FirstWord {
  if dashes.has(word) { return :dash }
  if joiners.is_certain(word) { return :certain_joiner }
  if word.size > 1 and joiners.sign_bytes.has(word[0]) { return :signed }
  if joiners.is_ambiguous(word) { return :ambiguous_joiner }
  :plain
}

// The X is part of a name in ", X Ambassadors" and " X & Cy", which have a joiner without it.
fn needs_joiner(gap: Gap, partner: Str) -> Bool {
  gap != :comma and not joiners.is_sign(partner.cut(' ').0)
}

// Skips the brackets and the punctuation that the text starts with, and returns none if that's all.
// A name that follows a comma keeps a bracket of its own, as "(hed) p.e." does.
fn past_remarks(text: Str) -> (Gap, Str)? {
  var brackets = Brackets(text, :either_kind), gap = Gap.touching, after_comma: Int? = none
  for at, byte in text.bytes {
    brackets.step(at)
    if brackets.depth() > 0 { continue }
    match byte {
      ')' | ']' => gap = :touching
      ' ' | '.' => gap = :apart
      ',' => after_comma = at + 1
      _ => {
        start = after_comma else return (gap, text[at..])
        return (:comma, text[start..].trim_start())
      }
    }
  }

  none
}
