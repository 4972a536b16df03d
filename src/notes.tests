import server/scenarios { run_command }
import ./commands { Folder, expect_check, hourly_news, monday, two_stations, with_group, write_log }
import ./samples { library_of, schedule_of }
import ./timing

test "doubtful inputs get a note, which isn't a finding" with scenarios {
  log: [Str] = ["Gold,2027-01-11 06:00,sea,", ",,neon,", "Gold,2027-01-11 06:01,live,"]
  with_group(Folder { ..two_stations, members: ["Tides,Ann Reed"] }, log, () => {
    stdout = """
      Note: Coast has no log, so it wasn't checked.
      Note: week.csv:4 starts 5m 53s late, because an earlier playlist overruns.
      Note: Tides has members but no tracks. Is it spelled differently in the library?
      0 findings in 3 plays.

      """
    expect_check(0, stdout)
  })
}

test "a station whose rows are all past gets a note" with scenarios {
  stations: [Str] = [
    "Coast,Europe/London,60,180,,,,,Gold", "Gold,Europe/London,,,,,,,,,30", "City,Europe/London",
  ]
  with_group(Folder { stations }, ["Coast,2027-01-11 06:10,sea"], () => {
    write_log("last.csv", [
      "Coast,2027-01-08 09:10,neon",
      "Gold,2027-01-08 09:11,neon",
      "Gold,2027-01-08 09:30,rain",
    ])
    stdout = """
      Note: Gold has no log from 2027-01-11, so it wasn't checked.
      Note: City has no log, so it wasn't checked.
      0 findings in 1 play.

      """
    expect_check(0, stdout, from: monday, logs: "last.csv week.csv")
  })
}

test "a forgotten week gets a note, though last week's log runs past midnight" with scenarios {
  stations: [Str] = ["Coast,Europe/London,60,180", "Gold,Europe/London", "City,Europe/London"]
  with_group(Folder { stations, breaks: hourly_news }, ["Gold,2027-01-11 00:00,kite"], () => {
    write_log("last.csv", [
      "Coast,2027-01-10 23:58,sea",
      ",,rain",
      ",,neon",
      "City,2027-01-10 23:58,rain",
    ])
    stdout = """
      Note: Coast has no playlist from 2027-01-11, and its last track starts at Mon 2027-01-11 00:06:00.
      Note: City has no log from 2027-01-11, so it wasn't checked.
      0 findings in 3 plays.

      """
    expect_check(0, stdout, from: monday, logs: "last.csv week.csv")
  })
}

test "a station with no playlist from the date, by its own clock, is still judged" with scenarios {
  stations: [Str] = ["East,Asia/Tokyo,60,180", "West,America/New_York,60,180"]
  log: [Str] = [
    "East,2027-01-11 00:30,neon",
    "West,2027-01-10 23:55,neon",
    ",,sea",
    ",,rain",
    "West,2027-01-10 23:59,kite",
  ]
  stdout = """
    Artist too soon: Ann Reed back after 6m 55s (the rule is 1h)
      West  Sun 2027-01-10 23:58:00  week.csv:4  Ann Reed - Open Sea
      West  Mon 2027-01-11 00:04:55  week.csv:6  Ann Reed - Paper Kite

    Note: West has no playlist from 2027-01-11, and its last track starts at Mon 2027-01-11 00:04:55.
    Note: week.csv:6 starts 5m 55s late, because an earlier playlist overruns.
    1 finding in 3 plays.

    """
  with_group(Folder { stations }, log, () => expect_check(1, stdout, from: monday))
}

test "the last track in that note may be of any kind" with scenarios {
  log: [Str] = ["Coast,2027-01-10 23:58,neon", ",,{each("id", "tyres")}"]
  stdout = """
    Note: Coast has no playlist from 2027-01-11, and its last track starts at Mon 2027-01-11 00:01:00.
    0 findings in 0 plays.

    """
  with_group(Folder {}, log, () => expect_check(0, stdout, from: monday))
}

// This clock went back from 00:01 to 23:01, so the second playlist airs on the day before its
// start.
test "a playlist from the date stops the note, even if its rows are past" with scenarios {
  log: [Str] = ["Rock,2010-11-06 23:59,neon", "Rock,2010-11-07 00:00,rain"]
  with_group(Folder { stations: ["Rock,America/St_Johns"] }, log, () => {
    expect_check(0, "0 findings in 0 plays.\n", from: "2010-11-07")
  })
}

fn notes_on(log: [Str]) -> List<Note> { find(View(schedule_of(log), none)) }

test "waiting for the end of a track isn't a late start" {
  expect notes_on(["A,2027-01-12 00:00,t,", "A,2027-01-11 23:58,t,"]).is_empty()
}

test "waiting for a whole track is a late start" {
  expect notes_on(["A,2027-01-11 23:58,t,", ",,t,", "A,2027-01-12 00:00,t,"])
    is [:late_start(Source { line: 4, .. }, 350)]
}

test "a playlist is late even if the other's last track starts in the same second" {
  expect notes_on(["A,2027-01-11 23:56:05,t,", ",,t,", "A,2027-01-12 00:00,t,"])
    is [:late_start(_, 235)]
}

test "a late playlist gets no note if it's past" with scenarios {
  log: [Str] = [
    "Coast,2027-01-11 06:58,neon",
    ",,rain",
    "Coast,2027-01-11 07:00,sea",
    "Coast,2027-01-13 06:59,neon",
    ",,rain",
    "Coast,2027-01-13 07:00,sea",
  ]
  stdout = """
    Note: week.csv:7 starts 5m late, because an earlier playlist overruns.
    0 findings in 3 plays.

    """
  with_group(Folder {}, log, () => expect_check(0, stdout, from: "2027-01-13"))
}

test "a playlist that's delayed into the date keeps its note" with scenarios {
  log: [Str] = ["Coast,2027-01-10 23:54,neon", ",,rain", "Coast,2027-01-10 23:55,sea"]
  stdout = """
    Note: Coast has no playlist from 2027-01-11, and its last track starts at Mon 2027-01-11 00:00:00.
    Note: week.csv:4 starts 5m late, because an earlier playlist overruns.
    0 findings in 1 play.

    """
  with_group(Folder {}, log, () => expect_check(0, stdout, from: monday))
}

test "a band is heard in a joint name or a title, and a joint name is never an unheard band" {
  members = ["Tides,Ann", "Ebb,Bo", "Gone,Ann & Bo"]
  library = library_of(["t,T (ft. Ebb),Kit & Tides,,3:00,,"], members)
  expect unheard_bands(library) is [:unheard_band(band)] and library.artists.name(band) == "Gone"
}

test "a logged track of an hour or more gets a note" with scenarios {
  tracks: [Str] = [
    "mix,Night Mix,Jun Sato,,3600,,",
    "sea,Open Sea,Ann Reed,,3:45:00,,",
    "set,Long Set,Kit Vale,,59:59,,",
    "spare,Spare Mix,Otto Fenn,,2:00:00,,",
  ]
  log: [Str] = ["Coast,2027-01-11 06:00,sea", ",,set", ",,mix", ",,sea"]
  stdout = """
    Note: track mix (Night Mix) is 1:00:00 long. Is that right?
    Note: track sea (Open Sea) is 3:45:00 long. Is that right?
    0 findings in 4 plays.

    """
  with_group(Folder { tracks }, log, () => expect_check(0, stdout))
}

// A track's length is often within a second of an hour, and it may be in the log more than once.
type NearHour = Int where 3599 <= it <= 3601
type AnyLength = near_hour(NearHour) | other(timing.Length)
type TrackNumber = Int where 0 <= it <= 3
type Logged = List<(TrackNumber, Bool)> where 1 <= it.size <= 6

test "just the long tracks that are logged get a note, in library order and after other notes" (
  drawn: [AnyLength; 4],
  logged: Logged,
) with scenarios {
  var tracks = List<Text>(), notes = List<Text>()
  for number, length in drawn {
    seconds: Int = match length {
      :near_hour(near) => near
      :other(any_length) => any_length
    }

    tracks.push("Mix{number},Night  Mix {number},Kit,,{seconds},,")
    if seconds >= 3600 and logged.any(row => row.0 == number) {
      written = "{seconds / 3600}:{(seconds / 60 % 60).zero_pad(2)}:{(seconds % 60).zero_pad(2)}"
      notes.push("Note: track Mix{number} (Night  Mix {number}) is {written} long. Is that right?")
    }
  }

  // The plays are a month apart, so there's no finding. Coast's news fades the long ones.
  var rows = List<Text>()
  for at, (number, is_on_coast) in logged {
    rows.push("{if is_on_coast { "Coast" } else { "Gold" }},2027-0{at + 1}-11 06:10,MIX{number},")
  }

  with_group(Folder { ..two_stations, tracks: [tracks.join("\n")] }, [rows.join("\n")], () => {
    run = run_command("check g week.csv")
    printed = run.stdout.lines()
    other_notes = printed.find_where(line => line.contains("has members but no tracks"))
      else panic("The Tides have no tracks here")
    expect run.exit_code == 0
    expect printed[other_notes + 1..printed.size - 1].join("\n") == notes.join("\n")
    expect not run_command("times g week.csv").stdout.contains("Note")
  })
}

test "a log of talk is still a log, and a long track gets its note even if it's dropped"
    with scenarios {
  tracks: [Str] = ["chat,Interview,,,2:00,,,talk", "play,Drama,,,1:00:00,,,talk"]
  log: [Str] = ["Coast,2027-01-11 06:10,chat", ",,play", "Coast,2027-01-11 06:11,chat"]
  folder = Folder { stations: ["Coast,UTC,,,,,,,,Drop"], tracks }
  with_group(folder, log, () => expect_check(0, """
    Note: track play (Drama) is 1:00:00 long. Is that right?
    0 findings in 0 plays, with 1 row dropped.

    """))
}

test "a long track keeps its note when it's past" with scenarios {
  tracks: [Str] = ["mix,Night Mix,Jun Sato,,3600,,,"]
  stdout = """
    Note: Coast has no log from 2027-01-11, so it wasn't checked.
    Note: track mix (Night Mix) is 1:00:00 long. Is that right?
    0 findings in 0 plays.

    """
  with_group(Folder { tracks }, ["Coast,2027-01-08 09:10,mix"], () => {
    expect_check(0, stdout, from: monday)
  })
}

test "a break of an hour or more gets a note, if its station has a log" with scenarios {
  stations: [Str] = ["Coast,Europe/London,60,180", "Gold,Europe/London", "City,Europe/London"]
  breaks: [Str] = [
    "Gold,sun,18:00,3600", "City,,13:00,3:00:00", "Coast,,20:00,59:59", "Coast,,13:00,3:00:00",
  ]
  tracks: [Str] = ["sea,Open Sea,Ann Reed,,4:00,5,,", "mix,Night Mix,Jun Sato,,2:00:00,,,"]
  log: [Str] = ["Coast,2027-01-11 12:56,sea", ",,sea", "Gold,2027-01-11 06:00,mix"]
  with_group(Folder { stations, breaks, tracks }, log, () => expect_check(0, """
    Note: City has no log, so it wasn't checked.
    Note: track mix (Night Mix) is 2:00:00 long. Is that right?
    Note: the break at g/breaks.csv:2 is 1:00:00 long. Is that right?
    Note: the break at g/breaks.csv:5 is 3:00:00 long. Is that right?
    0 findings in 3 plays.

    """))
}

test "a long break's row gets one note, however often it airs, even if the log is past"
    with scenarios {
  breaks: [Str] = ["", "Coast,sat; sun,*:30,60:00"]
  stdout = """
    Note: Coast has no log from 2027-01-11, so it wasn't checked.
    Note: the break at g/breaks.csv:3 is 1:00:00 long. Is that right?
    0 findings in 0 plays.

    """
  with_group(Folder { breaks }, ["Coast,2027-01-08 09:10,sea"], () => {
    expect_check(0, stdout, from: monday)
  })
}

test "notes come by station, and then for bands, tracks and breaks" with scenarios {
  stations: [Str] = ["Coast,Europe/London,60,180", "Gold,Europe/London,60,180"]
  breaks: [Str] = ["Coast,,13:00,2:00:00"]
  tracks: [Str] = [
    "sea,Open Sea,Ann Reed,,4:00,5,",
    "neon,Neon,Kit Vale,,3:00,,",
    "rain,Late Rain,Otto Fenn,,3:00,,",
    "kite,Paper Kite,Ann Reed,,3:20,,",
    "mix,Night Mix,Jun Sato,,1:30:00,,",
  ]
  members: [Str] = ["The Tides,Ann Reed; Bo Lund"]
  log: [Str] = ["Coast,2027-01-11 06:00,sea", ",,neon", "Coast,2027-01-11 06:01,mix"]
  stdout = """
    Note: week.csv:4 starts 5m 55s late, because an earlier playlist overruns.
    Note: Gold has no log, so it wasn't checked.
    Note: The Tides has members but no tracks. Is it spelled differently in the library?
    Note: track mix (Night Mix) is 1:30:00 long. Is that right?
    Note: the break at g/breaks.csv:2 is 2:00:00 long. Is that right?
    0 findings in 3 plays.

    """
  with_group(Folder { stations, breaks, tracks, members }, log, () => expect_check(0, stdout))
}
