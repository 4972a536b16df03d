const quotes = "'‘’‚ʼ´`\"“”„«»‹›"

// The last two are İ typed as two characters, and in lower case.
const forms_of_i: [Str] = ["i", "ı", "I", "İ", "I\u{307}", "i\u{307}"]

test "every style of quote is one mark, which isn't ignored" {
  for quote in quotes.chars { expect key("O{quote}Dea") == key("O'Dea") }
  expect key("O'Dea") != key(each("ODea", "O Dea", "O,Dea", "O-Dea"))
}

test "an i is one letter with or without its dot, whatever other accent it has" {
  accent = each("", "\u{301}", "\u{302}", "\u{308}", "\u{323}")
  expect key("K{each(forms_of_i)}{accent}m") == key("Ki{accent}m")
}

test "other accents count" {
  (accented, plain) = each(("í", "i"), ("Î", "İ"), ("ị", "i"), ("ş", "s"), ("iż", "iz"), ("ė", "e"))
  expect key(accented) != key(plain)
}

// No later character has a case.
test "no character makes a new name by changing its case, or how its accents are typed" {
  for code in 0..0x2_0000 {
    character = Char.of(u32(code)) else continue
    name = "{character}"
    for other in [unicode.upper(name), unicode.lower(name), unicode.nfd(name)] {
      expect key(other) == key(name)
    }
  }
}
