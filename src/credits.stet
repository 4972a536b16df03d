// Finds the names in a cell. Libraries often write guests into an artist's name, as in
// "Calvin Harris (feat. Rihanna)".
import ./spelling { tidy }

pub fn names(cell: Str) -> List<Text> {
  credit = tidy(cell)
  var found = List<Str>(), name_start = 0, at = 0
  var brackets = List<Bool>()  // For each one that's open, whether it holds guests.
  while at < credit.size {
    separator_size = match credit[at] {
      ';' => 1
      '(' | '[' => {
        holds_guests = guest_word_size(credit.bytes[at + 1..].trim_start()) > 0
        brackets.push(holds_guests)
        if holds_guests { 1 } else { 0 }
      }
      ')' | ']' => if brackets.pop() == true { 1 } else { 0 }
      _ if at == name_start or credit[at - 1] == ' ' => guest_word_size(credit.bytes[at..])
      _ => 0
    }

    if separator_size > 0 {
      found.push(credit[name_start..at])
      name_start = at + separator_size
    }

    at += max(separator_size, 1)
  }

  found.push(credit[name_start..])
  found.filter(name => not name.is_blank()).map(name => "{name.trim()}")
}

// The size of the "feat.", "ft." or "featuring" that the text starts with, or else 0.
fn guest_word_size(text: [u8]) -> Size {
  for word in ["feat.", "ft.", "featuring "] {
    if text.first_items(word.size).equals_no_case_ascii(word) { return word.size }
  }

  0
}
