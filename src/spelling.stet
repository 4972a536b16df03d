// Evens out what a word processor or a web page does to a name, and a scheduler can hardly see.
import unicode

const dot_above: Char = '\u{307}'

// Drops invisible marks, and puts one plain space between words.
pub fn tidy(text: Str) -> Text {
  visible = unicode.split_where(text, unicode.is_default_ignorable).join("")
  unicode.words(visible).join(" ")
}

// Two names are the same if their keys are.
pub fn key(name: Str) -> Text {
  var plain = "", is_on_i = false
  for character in unicode.nfd(unicode.name_key(tidy(name))).chars {
    // İ has become an i and a dot, which isn't an accent there.
    if not (is_on_i and character == dot_above) { plain.push_char(as_typed(character)) }
    if not is_accent(character) { is_on_i = as_typed(character) == 'i' }
  }

  plain
}

table as_typed(character: Char) -> Char {
  '‘' or '’' or '‚' or 'ʼ' or '´' or '`' => '\''
  '"' or '“' or '”' or '„'               => '\''
  '«' or '»' or '‹' or '›'               => '\''
  '\u{2010}'..='\u{2013}'                => '-'
  'ı'                                    => 'i'
  else                                   => character
}

fn is_accent(character: Char) -> Bool { character is '\u{300}'..='\u{36f}' }
