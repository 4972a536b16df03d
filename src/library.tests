import server/scenarios { CommandResult, run_command }
import ./commands { Folder, with_group }
import ./samples { library_of, mistakes_of, performers }

test "duet partners and guests appear on a track" {
  expect performers("t,T,Ann; Bo,Cy; Di,3:00,,") == ["Ann", "Bo", "Cy", "Di"]
  expect performers("t,T,Ann feat. Cy,cy,3:00,,") == ["Ann", "Cy"]
}

test "members appear, through a guest band and a band of bands too" {
  members = ["Giants,Duo; Cy", "Duo,Ann", "DUO,Bo"]
  expect performers("t,T,Di,Giants,3:00,,", members) == ["Di", "Giants", "Duo", "Cy", "Ann", "Bo"]
  expect performers("t,T,Ann,,3:00,,", members) == ["Ann"]
}

test "every member of a large band appears" {
  singers = List.filled_by(40, number => "Singer {number}")
  expect performers("t,T,Choir,,3:00,,", ["Choir,{singers.join("; ")}"])[1..] == singers
}

test "two names that list each other are one artist" {
  expect performers("t,T,Ann,,3:00,,", ["Ann,DJ A", "DJ A,Ann"]) == ["Ann", "DJ A"]
}

// README.md gives each of these as a limit.
test "names that the rules can't find stay unfound" {
  members = ["Band,A; B"]
  expect performers("t,T,A (with B),,3:00,,", members) == ["A (with B)"]
  expect performers("t,T,A feat. B (Live),,3:00,,", members) == ["A", "B (Live)"]
  expect performers("t,T feat. B,A,,3:00,,", members) == ["A"]
  expect performers("t,T,A & C,,3:00,,", members) == ["A & C", "A"]
  expect performers("t,T,A (feat. B) X Ambassadors,,3:00,,") == ["A", "B", "Ambassadors"]
  expect performers("t,T,D+(feat. B),,3:00,,") == ["D", "B"]
  expect performers(`t,T,"C (feat. A), with B",,3:00,,`, members) == ["C", "A", "with B"]
  expect performers("t,T,10 Ft. Pole,,3:00,,") == ["10", "Pole"]
  for credit in ["A (feat B)", "A/B", "A × B"] {
    expect performers("t,T,{credit},,3:00,,", members) == [credit]
  }

  expect performers("t,T,A (feat. C) /B,,3:00,,", members) == ["A", "C", "/B"]
  expect performers("t,T (with B),A,,3:00,,", members) == ["A"]
  expect performers(`t,T,"A & B; A and B; Ann Reed; Reed, Ann",,3:00,,`).size == 4
  expect performers("t,T (Live at Ft. Worth),A,,3:00,,") == ["A", "Worth"]
  expect performers(`t,T,"A, Jr.",,3:00,,`, members) == ["A, Jr.", "A"]
}

test "versions are one song, however they're chained, and a shared title isn't enough" {
  library = library_of([
    "remix,R,Cy,,3:00,,LIVE",
    "live,L,Ann,,3:00,,studio",
    "studio,Home,Ann,,3:00,,{each("", "studio", "remix")}",
    "other,Home,Bo,,3:00,,",
  ])
  expect library.songs.map(song => song == library.songs[0]) == [true, true, true, false]
}

test "a credit names the leads and then the guests" {
  library = library_of(["a,A,Ann,,3:00,,", "b,B,Ann; Bo,Cy,3:00,,"])
  expect library.tracks.map(track => library.credit(track)) == ["Ann", "Ann + Bo feat. Cy"]
}

test "a title's guests aren't in the credit, and don't respell another" {
  library = library_of(["a,A (feat. BO),Ann,,3:00,,", "b,B,Bo,,3:00,,"])
  expect library.tracks.map(track => library.credit(track)) == ["Ann", "Bo"]
}

test "mistakes in the library" {
  rows = [
    "a,A,Ann,,3:00,,", "A,A,Ann,,3:00,,", "b,B,;,,3:00,,", "c,C,Ann,,3.5,,", "d,D,Ann,,10,10,",
  ]
  expect mistakes_of(() => library_of(rows)) == [
    `library:3: track: "A" is listed twice`,
    `library:4: artists: ";" names nobody`,
    `library:5: length: "3.5" isn't a length from a second to a day, such as 3:45`,
    `library:6: overlap: "10" isn't a whole number of seconds from 0 to 9`,
  ]
  expect mistakes_of(() => library_of(["a,A,Ann,,3:00,,z"]))
    == [`library:2: version_of: "z" isn't in the library`]
  expect mistakes_of(() => library_of([], [",Ann", "Duo,"]))
    == ["members:2: act: can't be blank", `members:3: members: "" names nobody`]
}

test "a song can't be a version of anything but a song" with scenarios {
  tracks: [Str] = ["id,Station ID,,,0:10,,,jingle", "sea,Open Sea,Ann Reed,,4:00,,id,song"]
  with_group(Folder { tracks }, ["Coast,2027-01-11 06:10,sea"], () => {
    stderr = "rotation: g/library.csv:3: version_of: \"id\" isn't a song\n"
    expect run_command("check g week.csv") == CommandResult { exit_code: 2, stderr }
  })
}
