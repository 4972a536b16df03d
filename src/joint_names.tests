import random
import server/scenarios
import ./commands { Folder, expect_check, with_group }
import ./samples { library_of, performers, typeset }
import ./spelling

test "a joiner may be part of a name, and may share its space with another" {
  known = KnownNames(["bo", "lil nas", "lil nas x", "and one", "", "lil nas x & bo"])
  expect known.inside("lil nas x & bo") == ["lil nas x", "lil nas", "bo"]
  expect known.inside("bo,, and one") == ["bo", "and one"]
}

// What comes between two words of a name.
table Link        | written: Str | is_joiner: Bool {
  comma           | ", "         | true
  tight_comma     | ","          | true
  loose_comma     | " , "        | true
  ampersand       | " & "        | true
  plus            | " + "        | true
  slash           | " / "        | true
  and_word        | " and "      | true
  with_word       | " with "     | true
  x               | " x "        | true
  vs              | " vs "       | true
  vs_dot          | " vs. "      | true
  feat            | " feat "     | true
  ft              | " ft "       | true
  comma_and       | ", and "     | true
  x_ampersand     | " x & "      | true
  space           | " "          | false
  dash            | " - "        | false
  tight_slash     | "/"          | false
  no_space_before | "& "         | false
  no_space_after  | " vs."       | false
  longer_word     | " within "   | false
  nothing         | ""           | false
}

const name_words: [Str] = ["Ann", "Zoé O'Dea", "Mid-Day", "Andy", "Bo"]

type WordIndex = Int where 0 <= it <= 4
type Column = artists | guests | title | act | members

// Some of a long name's words, which a row of the files has as a whole name.
data Mention { first: WordIndex, last: WordIndex, column: Column } where first <= last

fn words_between(first: Int, last: Int, links: [Link]) -> Text {
  var name = "{name_words[first]}"
  for at in first..last { name.add("{links[at].written}{name_words[at + 1]}") }
  name
}

test "a name brings just the known names that stand in it, in any order of rows" (
  links: [Link; 4],
  mentions: List<Mention>,
  seed: Int,
) {
  long_name = words_between(0, 4, links)
  var tracks: List<Text> = ["long,T,\"{typeset(long_name, seed)}\",,3:00,,"], members = List<Text>()
  var expected = Set.of([spelling.key(long_name)]), rng = random.new(seed)
  is_searched = not mentions.any(one => one == Mention { first: 0, last: 4, column: :act })
  for code, mention in mentions {
    name = typeset(words_between(mention.first, mention.last, links), rng.below(1000))
    match mention.column {
      :artists => tracks.push("{code},T,\"{name}\",,3:00,,")
      :guests => tracks.push("{code},T,Kit,\"{name}\",3:00,,")
      :title => tracks.push("{code},\"T (feat. {name})\",Kit,,3:00,,")
      :act => members.push("\"{name}\",\"{name}\"")
      :members => members.push("Band,\"{name}\"")
    }

    if is_searched
        and (mention.first == 0 or links[mention.first - 1].is_joiner)
        and (mention.last == 4 or links[mention.last].is_joiner) {
      _ = expected.add(spelling.key(name.replace(`""`, `"`)))  // CSV doubles a quote.
    }
  }

  rng.shuffle(edit tracks)
  rng.shuffle(edit members)
  library = library_of(tracks.map(row => row[..]), members.map(row => row[..]))
  found = library.tracks[library.find("track", "long")].performers
  expect Set.of(found.map(id => spelling.key(library.artists.name(id)))) == expected
}

test "a band in a joint name brings its members, and a joint member its acts" {
  members = ["Tides,Ann & Bo", "Ebb,Ann; Bo"]
  expect performers("t,T,Kit with Tides,,3:00,,", members)
    == ["Kit with Tides", "Tides", "Ann & Bo", "Ann", "Bo"]
}

test "a row of members.csv stops the search of that very name, and not of a longer one" {
  members = ["Salt & Fire,Salt & Fire", "Band,Fire"]
  expect performers("t,T,Salt & Fire,,3:00,,", members) == ["Salt & Fire"]
  expect performers("t,T,Kit x Salt & Fire,,3:00,,", members)
    == ["Kit x Salt & Fire", "Salt & Fire", "Fire"]
}

test "an artist in a joint name appears, though named alone only in a later row" with scenarios {
  (joint, credit) = each(
    ("Kit Vale feat. Bo Lund & Ann Reed", "Kit Vale + Bo Lund & Ann Reed"),
    ("Kit Vale & Ann Reed", "Kit Vale & Ann Reed"),
  )

  tracks: [Str] = [
    "neon,Neon,{joint},,3:00,,",
    "rain,Late Rain,Otto Fenn ft Ann Reed,,2:00,,",
    "sea,Open Sea,Ann Reed,,4:00,,",
  ]
  log: [Str] = ["Coast,2027-01-11 06:10,neon", ",,rain"]
  stdout = """
    Artist too soon: Ann Reed back after 3m (the rule is 1h)
      Coast  Mon 2027-01-11 06:10:00  week.csv:2  {credit} - Neon
      Coast  Mon 2027-01-11 06:13:00  week.csv:3  Otto Fenn ft Ann Reed - Late Rain

    1 finding in 2 plays.

    """
  with_group(Folder { tracks }, log, () => expect_check(1, stdout))
}

test "a known name may hold joiners, and text that isn't one names nobody" with scenarios {
  tracks: [Str] = [
    `kite,Paper Kite,"Jun, The Maker & Ida Moss",,3:20,,`,
    `home,Long Way Home,"Jun, The Maker",,3:00,,`,
    "sea,Open Sea,Ann Reed,,4:00,,",
    "neon,Neon,Ann Reeder & Sons,,3:00,,",
    "rain,Late Rain,Otto Fenn & Sons,,3:00,,",
  ]
  log: [Str] = ["Coast,2027-01-11 06:10,kite", ",,home", ",,sea", ",,neon", ",,rain"]
  stdout = """
    Artist too soon: Jun, The Maker back after 3m 20s (the rule is 1h)
      Coast  Mon 2027-01-11 06:10:00  week.csv:2  Jun, The Maker & Ida Moss - Paper Kite
      Coast  Mon 2027-01-11 06:13:20  week.csv:3  Jun, The Maker - Long Way Home

    1 finding in 5 plays.

    """
  with_group(Folder { tracks }, log, () => expect_check(1, stdout))
}

test "an act with a row in members.csv isn't searched for other names" with scenarios {
  tracks: [Str] = [`sea,Open Sea,"Salt, Sand & Fire",,4:00,,`, "neon,Neon,Fire,,3:00,,"]
  log: [Str] = ["Coast,2027-01-11 06:10,sea", ",,neon"]
  members: [Str] = [`"Salt, Sand & Fire",Bo Lund`]
  with_group(Folder { tracks, members }, log, () => expect_check(0, "0 findings in 2 plays.\n"))
}
