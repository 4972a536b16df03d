import random
import ./samples { library_of, mistakes_of, performers }
import ./spelling

test "duet partners and guests appear on a track" {
  expect performers("t,T,Ann; Bo,Cy; Di,3:00,,") == ["Ann", "Bo", "Cy", "Di"]
  expect performers("t,T,Ann feat. Cy,cy,3:00,,") == ["Ann", "Cy"]
}

test "members appear, through a guest band and a band of bands too" {
  members = ["Giants,Duo; Cy", "Duo,Ann", "DUO,Bo"]
  expect performers("t,T,Di,Giants,3:00,,", members) == ["Di", "Giants", "Duo", "Cy", "Ann", "Bo"]
  expect performers("t,T,Ann,,3:00,,", members) == ["Ann"]
}

test "every member of a large band appears" {
  singers = List.filled_by(40, number => "Singer {number}")
  expect performers("t,T,Choir,,3:00,,", ["Choir,{singers.join("; ")}"])[1..] == singers
}

test "two names that list each other are one artist" {
  expect performers("t,T,Ann,,3:00,,", ["Ann,DJ A", "DJ A,Ann"]) == ["Ann", "DJ A"]
}

test "case, spacing and the kind of apostrophe don't make a new artist" {
  expect performers("t,T,Sinéad O'Dea,SINÉAD  O’DEA,3:00,,") == ["Sinéad O'Dea"]
  expect performers("t,T,The Duo,,3:00,,", ["The\u{a0}Duo,Ann"]).has("Ann")
}

test "an opening apostrophe, a typeset hyphen or an invisible mark doesn't make a new artist" {
  expect performers("t,T,'Til Dawn,‘Til Dawn,3:00,,") == ["'Til Dawn"]
  expect performers("t,T,Jo-Z,Jo\u{2010}Z,3:00,,") == ["Jo-Z"]
  expect performers("t,T,Ann,Ann\u{200e},3:00,,") == ["Ann"]
}

// Writes the text as a word processor or a web page might. The seed chooses how.
fn typeset(text: Str, seed: Int) -> Text {
  unseen: [Str] = ["\u{ad}", "\u{200b}", "\u{200e}", "\u{202c}", "\u{2060}", "\u{fe0f}", "\u{feff}"]
  var rng = random.new(seed), written = ""
  for character in text.chars {
    forms: List<Text> = match character {
      '\'' | '"' => ["'", "‘", "’", "‚", "ʼ", "´", "`", `""`, "“", "”", "„", "«", "»", "‹", "›"]
      'i' => ["i", "ı", "I", "İ"]
      '-' => ["-", "\u{2010}", "\u{2011}", "–"]
      ' ' => [" ", "  ", "\u{a0}", "\u{2009}", "\u{202f}", " \u{200b} "]
      'é' => ["é", "É", "e\u{301}"]
      _ => ["{character}", "{character}".upper_ascii()]
    }

    written.add(forms[rng.below(forms.size)])
    if rng.below(4) == 0 { written.add(unseen[rng.below(unseen.size)]) }
  }

  written
}

test "a name is one artist however it's typeset, in every column" (seeds: [Int; 4]) {
  (band, singer) = ("'Til Mid-Day", `Zoé "Z" O'Dea`)
  credit = typeset("{band} feat. {singer}", seeds[0])
  members = "\"{typeset(band, seeds[1])}\",\"{typeset(singer, seeds[2])}; Bo\""
  found = performers("t,T,\"{credit}\",\"{typeset(singer, seeds[3])}\",3:00,,", [members])
  expect found.size == 3 and found[2] == "Bo"
}

// What comes between two words of a name.
table Link        | written: Str | is_joiner: Bool {
  comma           | ", "         | true
  tight_comma     | ","          | true
  loose_comma     | " , "        | true
  ampersand       | " & "        | true
  plus            | " + "        | true
  slash           | " / "        | true
  and_word        | " and "      | true
  with_word       | " with "     | true
  x               | " x "        | true
  vs              | " vs "       | true
  vs_dot          | " vs. "      | true
  feat            | " feat "     | true
  ft              | " ft "       | true
  comma_and       | ", and "     | true
  x_ampersand     | " x & "      | true
  space           | " "          | false
  dash            | " - "        | false
  tight_slash     | "/"          | false
  no_space_before | "& "         | false
  no_space_after  | " vs."       | false
  longer_word     | " within "   | false
  nothing         | ""           | false
}

const name_words: [Str] = ["Ann", "Zoé O'Dea", "Mid-Day", "Andy", "Bo"]

type WordIndex = Int where 0 <= it <= 4
type Column = artists | guests | title | act | members

// Some of a long name's words, which a row of the files has as a whole name.
data Mention { first: WordIndex, last: WordIndex, column: Column } where first <= last

fn words_between(first: Int, last: Int, links: [Link]) -> Text {
  var name = "{name_words[first]}"
  for at in first..last { name.add("{links[at].written}{name_words[at + 1]}") }
  name
}

test "a name brings just the known names that stand in it, in any order of rows" (
  links: [Link; 4],
  mentions: List<Mention>,
  seed: Int,
) {
  long_name = words_between(0, 4, links)
  var tracks: List<Text> = ["long,T,\"{typeset(long_name, seed)}\",,3:00,,"], members = List<Text>()
  var expected = Set.of([spelling.key(long_name)]), rng = random.new(seed)
  is_searched = not mentions.any(one => one == Mention { first: 0, last: 4, column: :act })
  for code, mention in mentions {
    name = typeset(words_between(mention.first, mention.last, links), rng.below(1000))
    match mention.column {
      :artists => tracks.push("{code},T,\"{name}\",,3:00,,")
      :guests => tracks.push("{code},T,Kit,\"{name}\",3:00,,")
      :title => tracks.push("{code},\"T (feat. {name})\",Kit,,3:00,,")
      :act => members.push("\"{name}\",\"{name}\"")
      :members => members.push("Band,\"{name}\"")
    }

    if is_searched
        and (mention.first == 0 or links[mention.first - 1].is_joiner)
        and (mention.last == 4 or links[mention.last].is_joiner) {
      _ = expected.add(spelling.key(name.replace(`""`, `"`)))  // CSV doubles a quote.
    }
  }

  rng.shuffle(edit tracks)
  rng.shuffle(edit members)
  library = library_of(tracks.map(row => row[..]), members.map(row => row[..]))
  found = library.tracks[library.find("track", "long")].performers
  expect Set.of(found.map(id => spelling.key(library.artists.name(id)))) == expected
}

test "a band in a joint name brings its members, and a joint member its acts" {
  members = ["Tides,Ann & Bo", "Ebb,Ann; Bo"]
  expect performers("t,T,Kit with Tides,,3:00,,", members)
    == ["Kit with Tides", "Tides", "Ann & Bo", "Ann", "Bo"]
}

test "a band is heard in a joint name or a title, and a joint name is never an unheard band" {
  members = ["Tides,Ann", "Ebb,Bo", "Gone,Ann & Bo"]
  library = library_of(["t,T (ft. Ebb),Kit & Tides,,3:00,,"], members)
  expect library.unheard_bands().map(id => library.artists.name(id)) == ["Gone"]
}

// README.md gives each of these as a limit.
test "names that the rules can't find stay unfound" {
  members = ["Band,A; B"]
  expect performers("t,T,A (with B),,3:00,,", members) == ["A (with B)"]
  expect performers("t,T,A feat. B (Live),,3:00,,", members) == ["A", "B (Live)"]
  expect performers("t,T feat. B,A,,3:00,,", members) == ["A"]
  expect performers("t,T,A & C,,3:00,,", members) == ["A & C", "A"]
  expect performers("t,T,A (feat. B) X Ambassadors,,3:00,,") == ["A", "B", "Ambassadors"]
  expect performers("t,T,D+(feat. B),,3:00,,") == ["D", "B"]
  expect performers(`t,T,"C (feat. A), with B",,3:00,,`, members) == ["C", "A", "with B"]
  expect performers("t,T,10 Ft. Pole,,3:00,,") == ["10", "Pole"]
}

test "a row of members.csv stops the search of that very name, and not of a longer one" {
  members = ["Salt & Fire,Salt & Fire", "Band,Fire"]
  expect performers("t,T,Salt & Fire,,3:00,,", members) == ["Salt & Fire"]
  expect performers("t,T,Kit x Salt & Fire,,3:00,,", members)
    == ["Kit x Salt & Fire", "Salt & Fire", "Fire"]
}

test "versions are one song, however they're chained, and a shared title isn't enough" {
  library = library_of([
    "remix,R,Cy,,3:00,,LIVE",
    "live,L,Ann,,3:00,,studio",
    "studio,Home,Ann,,3:00,,{each("", "studio", "remix")}",
    "other,Home,Bo,,3:00,,",
  ])
  expect library.songs.map(song => song == library.songs[0]) == [true, true, true, false]
}

test "a credit names the leads and then the guests" {
  library = library_of(["a,A,Ann,,3:00,,", "b,B,Ann; Bo,Cy,3:00,,"])
  expect library.tracks.map(track => library.credit(track)) == ["Ann", "Ann + Bo feat. Cy"]
}

test "a title's guests aren't in the credit, and don't respell another" {
  library = library_of(["a,A (feat. BO),Ann,,3:00,,", "b,B,Bo,,3:00,,"])
  expect library.tracks.map(track => library.credit(track)) == ["Ann", "Bo"]
}

test "mistakes in the library" {
  rows = [
    "a,A,Ann,,3:00,,", "A,A,Ann,,3:00,,", "b,B,;,,3:00,,", "c,C,Ann,,3.5,,", "d,D,Ann,,10,10,",
  ]
  expect mistakes_of(() => library_of(rows)) == [
    `library:3: track: "A" is listed twice`,
    `library:4: artists: ";" names nobody`,
    `library:5: length: "3.5" isn't a length from a second to a day, such as 3:45`,
    `library:6: overlap: "10" isn't a whole number of seconds from 0 to 9`,
  ]
  expect mistakes_of(() => library_of(["a,A,Ann,,3:00,,z"]))
    == [`library:2: version_of: "z" isn't in the library`]
  expect mistakes_of(() => library_of([], [",Ann", "Duo,"]))
    == ["members:2: act: can't be blank", `members:3: members: "" names nobody`]
}
