import server/scenarios
import ./commands { Folder, expect_check, with_group }
import ./samples { performers, typeset }

const quotes = "'‘’‚ʼ´`\"“”„«»‹›"

// The last two are İ typed as two characters, and in lower case.
const forms_of_i: [Str] = ["i", "ı", "I", "İ", "I\u{307}", "i\u{307}"]

test "every style of quote is one mark, which isn't ignored" {
  for quote in quotes.chars { expect key("O{quote}Dea") == key("O'Dea") }
  expect key("O'Dea") != key(each("ODea", "O Dea", "O,Dea", "O-Dea"))
}

test "an i is one letter with or without its dot, whatever other accent it has" {
  accent = each("", "\u{301}", "\u{302}", "\u{308}", "\u{323}")
  expect key("K{each(forms_of_i)}{accent}m") == key("Ki{accent}m")
}

test "other accents count" {
  (accented, plain) = each(("í", "i"), ("Î", "İ"), ("ị", "i"), ("ş", "s"), ("iż", "iz"), ("ė", "e"))
  expect key(accented) != key(plain)
}

// No later character has a case.
test "no character makes a new name by changing its case, or how its accents are typed" {
  for code in 0..0x2_0000 {
    character = Char.of(u32(code)) else continue
    name = "{character}"
    for other in [unicode.upper(name), unicode.lower(name), unicode.nfd(name)] {
      expect key(other) == key(name)
    }
  }
}

test "case, spacing and the kind of apostrophe don't make a new artist" {
  expect performers("t,T,Sinéad O'Dea,SINÉAD  O’DEA,3:00,,") == ["Sinéad O'Dea"]
  expect performers("t,T,The Duo,,3:00,,", ["The\u{a0}Duo,Ann"]).has("Ann")
}

test "an opening apostrophe, a typeset hyphen or an invisible mark doesn't make a new artist" {
  expect performers("t,T,'Til Dawn,‘Til Dawn,3:00,,") == ["'Til Dawn"]
  expect performers("t,T,Jo-Z,Jo\u{2010}Z,3:00,,") == ["Jo-Z"]
  expect performers("t,T,Ann,Ann\u{200e},3:00,,") == ["Ann"]
}

test "a name is one artist however it's typeset, in every column" (seeds: [Int; 4]) {
  (band, singer) = ("'Til Mid-Day", `Zoé "Z" O'Dea`)
  credit = typeset("{band} feat. {singer}", seeds[0])
  members = "\"{typeset(band, seeds[1])}\",\"{typeset(singer, seeds[2])}; Bo\""
  found = performers("t,T,\"{credit}\",\"{typeset(singer, seeds[3])}\",3:00,,", [members])
  expect found.size == 3 and found[2] == "Bo"
}

const five_in_a_row: [Str] = ["Coast,2027-01-11 06:10,a", ",,b", ",,c", ",,d", ",,e"]

test "an artist is reported whatever the style of quotes, as first spelled" with scenarios {
  tracks: [Str] = [
    "a,One,Guns N' Roses,,3:00,,",
    "b,Two,Guns N´ Roses,,3:00,,",
    "c,Three,“Weird Al” Yankovic,,3:00,,",
    "d,Four,‘Weird Al’ Yankovic,,3:00,,",
    "e,Five,«Weird Al» Yankovic,,3:00,,",
  ]
  stdout = """
    Artist too soon: Guns N' Roses back after 3m (the rule is 1h)
      Coast  Mon 2027-01-11 06:10:00  week.csv:2  Guns N' Roses - One
      Coast  Mon 2027-01-11 06:13:00  week.csv:3  Guns N' Roses - Two

    Artist too soon: “Weird Al” Yankovic back after 3m (the rule is 1h)
      Coast  Mon 2027-01-11 06:16:00  week.csv:4  “Weird Al” Yankovic - Three
      Coast  Mon 2027-01-11 06:19:00  week.csv:5  “Weird Al” Yankovic - Four

    Artist too soon: “Weird Al” Yankovic back after 3m (the rule is 1h)
      Coast  Mon 2027-01-11 06:19:00  week.csv:5  “Weird Al” Yankovic - Four
      Coast  Mon 2027-01-11 06:22:00  week.csv:6  “Weird Al” Yankovic - Five

    3 findings in 5 plays.

    """
  with_group(Folder { tracks }, five_in_a_row, () => expect_check(1, stdout))
}

test "a Turkish name in capitals is the same artist, but not without its accents" with scenarios {
  tracks: [Str] = [
    "a,One,Barış Manço,,3:00,,",
    "b,Two,BARIŞ MANÇO,,3:00,,",
    "c,Three,Baris Manco,,3:00,,",
    "d,Four,İrem Derici,,3:00,,",
    "e,Five,İREM DERİCİ,,3:00,,",
  ]
  stdout = """
    Artist too soon: Barış Manço back after 3m (the rule is 1h)
      Coast  Mon 2027-01-11 06:10:00  week.csv:2  Barış Manço - One
      Coast  Mon 2027-01-11 06:13:00  week.csv:3  Barış Manço - Two

    Artist too soon: İrem Derici back after 3m (the rule is 1h)
      Coast  Mon 2027-01-11 06:19:00  week.csv:5  İrem Derici - Four
      Coast  Mon 2027-01-11 06:22:00  week.csv:6  İrem Derici - Five

    2 findings in 5 plays.

    """
  with_group(Folder { tracks }, five_in_a_row, () => expect_check(1, stdout))
}
