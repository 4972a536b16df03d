// Evens out what a word processor or a web page does to a name, and a scheduler can hardly see.
import unicode

// Drops invisible marks, and puts one plain space between words.
pub fn tidy(text: Str) -> Text {
  visible = unicode.split_where(text, unicode.is_default_ignorable).join("")
  unicode.words(visible).join(" ")
}

// Two names are the same if their keys are.
pub fn key(name: Str) -> Text {
  var plain = ""
  for character in tidy(name).chars { plain.push_char(as_typed(character)) }
  unicode.name_key(plain)
}

table as_typed(character: Char) -> Char {
  '‘' or '’' or 'ʼ'       => '\''
  '“' or '”'              => '"'
  '\u{2010}'..='\u{2013}' => '-'
  else                    => character
}
