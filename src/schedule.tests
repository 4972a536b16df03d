import server/scenarios
import ./commands { Folder, expect_times, hourly_news, with_group, write_log }
import ./samples { group_of, library_of, log_sheet, mistakes_of, schedule_of }

fn starts(rows: [Str], breaks: [Str] = []) -> List<Text> {
  schedule = schedule_of(rows, breaks)
  schedule.timelines[0].plays.map(play => schedule.group.stations[0].clock.show(play.on_air.start))
}

test "a playlist runs on through midnight and its news" {
  expect starts(["A,2027-01-11 23:55,t,", ",,t,", ",,t,"], ["A,,*:00,3:00"])
    == ["Mon 2027-01-11 23:55:00", "Mon 2027-01-11 23:58:55", "Tue 2027-01-12 00:03:00"]
}

test "a playlist runs on through a clock change" {
  expect starts(["A,2027-03-28 00:58,t,", ",,t,"])[1] == "Sun 2027-03-28 02:01:55"
}

test "playlists air in time order, and one waits for the last track of another" {
  rows = ["A,2027-01-12 00:00,t,", "A,2027-01-11 23:58,t,"]
  expect starts(rows) == ["Mon 2027-01-11 23:58:00", "Tue 2027-01-12 00:01:55"]
}

test "breaks can hold a playlist up for days" {
  expect starts(
    ["A,2027-01-11 06:00,t,", ",,t,"],
    ["A,mon-sat,0:00,24:00:00", "A,sun,0:01,24:00:00"],
  ) == ["Sun 2027-01-17 00:00:00", "Sun 2027-01-24 00:00:00"]
}

test "a day-long break holds up its last second, in the zones furthest from UTC" {
  zone = each("Pacific/Kiritimati", "Etc/GMT+12")
  (at, before) = each(("00:00:01", "00:00:00"), ("23:59:59", "23:59:58"))
  group = group_of(["A,{zone}"], ["A,sun,{at},24:00:00"])
  log = log_sheet(["A,2027-01-11 {before},t,"])
  schedule = Schedule.read(group, library_of(["t,T,Ann,,4:00,5,"]), [log])
  expect schedule.group.stations[0].clock.show(schedule.timelines[0].plays[0].on_air.start)
    == "Mon 2027-01-11 {at}"
}

test "playlists that can't be timed are refused" {
  row = "A,2027-01-11 06:00,t,"
  expect mistakes_of(() => starts([row, row]))
    == ["log:3: this playlist has the same station and start as log:2"]
  expect mistakes_of(() => starts([row], ["A,,*:00,60:00"]))
    == ["log:2: the breaks on A leave no time for music"]
  expect mistakes_of(() => starts(["A,9998-12-31 23:59,t,"]))
    == ["log:2: this playlist runs too near the end of the year 9998"]
}

test "a track that runs up to the news holds the next one until it's over" with scenarios {
  log: [Str] = [
    "Coast,2027-01-11 06:56,sea",
    ",,neon",
    ",,rain",
    "Coast,2027-01-11 07:56:03,sea",
    ",,neon",
    "Coast,2027-01-11 08:55:59,sea",
    ",,neon",
    ",,rain",
  ]
  stdout = """
    Coast  Mon 2027-01-11 06:56:00  week.csv:2  Ann Reed - Open Sea
    Coast  Mon 2027-01-11 07:03:00  week.csv:3  Kit Vale - Neon
    Coast  Mon 2027-01-11 07:06:00  week.csv:4  Otto Fenn - Late Rain
    Coast  Mon 2027-01-11 07:56:03  week.csv:5  Ann Reed - Open Sea [faded for the news after 3:57]
    Coast  Mon 2027-01-11 08:03:00  week.csv:6  Kit Vale - Neon
    Coast  Mon 2027-01-11 08:55:59  week.csv:7  Ann Reed - Open Sea
    Coast  Mon 2027-01-11 08:59:54  week.csv:8  Kit Vale - Neon [faded for the news after 0:06]
    Coast  Mon 2027-01-11 09:03:00  week.csv:9  Otto Fenn - Late Rain

    """
  with_group(Folder { breaks: hourly_news }, log, () => expect_times(stdout))
}

test "a track that ends on the news holds a later playlist too" with scenarios {
  log: [Str] = ["Coast,2027-01-11 06:56,sea", "Coast,2027-01-11 06:59:56,neon", ",,rain"]
  stdout = """
    Coast  Mon 2027-01-11 06:56:00  week.csv:2  Ann Reed - Open Sea
    Coast  Mon 2027-01-11 07:03:00  week.csv:3  Kit Vale - Neon
    Coast  Mon 2027-01-11 07:06:00  week.csv:4  Otto Fenn - Late Rain

    """
  with_group(Folder { breaks: hourly_news }, log, () => expect_times(stdout))
}

test "a station waits for its spare tracks, drops them or cuts to the next playlist"
    with scenarios {
  stations: [Str] = ["Wait,UTC", "Drop,UTC,,,,,,,,drop", "Snip,UTC,,,,,,,,CUT"]
  log: [Str] = [
    "Wait,2027-01-11 06:55,neon",
    ",,sea",
    ",,rain",
    "Wait,2027-01-11 07:00,neon",
    "Drop,2027-01-11 06:55,neon",
    ",,sea",
    ",,rain",
    "Drop,2027-01-11 07:00,neon",
    "Snip,2027-01-11 06:55,neon",
    ",,sea",
    ",,rain",
    "Snip,2027-01-11 07:00,neon",
  ]
  with_group(Folder { stations }, log, () => expect_times("""
    Wait  Mon 2027-01-11 06:55:00  week.csv:2   Kit Vale - Neon
    Wait  Mon 2027-01-11 06:58:00  week.csv:3   Ann Reed - Open Sea
    Wait  Mon 2027-01-11 07:01:55  week.csv:4   Otto Fenn - Late Rain
    Wait  Mon 2027-01-11 07:04:55  week.csv:5   Kit Vale - Neon
    Drop  Mon 2027-01-11 06:55:00  week.csv:6   Kit Vale - Neon
    Drop  Mon 2027-01-11 06:58:00  week.csv:7   Ann Reed - Open Sea
    Drop  dropped                  week.csv:8   Otto Fenn - Late Rain
    Drop  Mon 2027-01-11 07:01:55  week.csv:9   Kit Vale - Neon
    Snip  Mon 2027-01-11 06:55:00  week.csv:10  Kit Vale - Neon
    Snip  Mon 2027-01-11 06:58:00  week.csv:11  Ann Reed - Open Sea [faded for the next playlist after 2:00]
    Snip  dropped                  week.csv:12  Otto Fenn - Late Rain
    Snip  Mon 2027-01-11 07:00:00  week.csv:13  Kit Vale - Neon

    """))
}

test "a cut acts as a break does, and news at that very second is named instead" with scenarios {
  log: [Str] = [
    "Coast,2027-01-11 06:16,sea",
    ",,neon",
    "Coast,2027-01-11 06:20,sea",
    ",,neon",
    "Coast,2027-01-11 06:24:01,rain",
    "Coast,2027-01-11 06:58,sea",
    "Coast,2027-01-11 07:00,neon",
  ]
  folder = Folder { stations: ["Coast,Europe/London,,,,,,,,cut"], breaks: hourly_news }
  with_group(folder, log, () => expect_times("""
    Coast  Mon 2027-01-11 06:16:00  week.csv:2  Ann Reed - Open Sea
    Coast  dropped                  week.csv:3  Kit Vale - Neon
    Coast  Mon 2027-01-11 06:20:00  week.csv:4  Ann Reed - Open Sea
    Coast  Mon 2027-01-11 06:23:55  week.csv:5  Kit Vale - Neon [faded for the next playlist after 0:06]
    Coast  Mon 2027-01-11 06:24:01  week.csv:6  Otto Fenn - Late Rain
    Coast  Mon 2027-01-11 06:58:00  week.csv:7  Ann Reed - Open Sea [faded for the news after 2:00]
    Coast  Mon 2027-01-11 07:03:00  week.csv:8  Kit Vale - Neon

    """))
}

test "the next playlist may be in another log, and a whole playlist may be dropped" with scenarios {
  log: [Str] = [
    "Coast,2027-01-11 06:58,sea",
    ",,neon",
    ",,rain",
    "Coast,2027-01-11 07:54,neon",
    "Coast,2027-01-11 07:55,rain",
  ]
  folder = Folder { stations: ["Coast,Europe/London,,,,,,,,drop"], breaks: hourly_news }
  with_group(folder, [], () => {
    write_log("a.csv", log)
    write_log("b.csv", ["Coast,2027-01-11 07:03,rain", "Coast,2027-01-11 07:57,sea", ",,neon"])
    stdout = """
      Coast  Mon 2027-01-11 06:58:00  a.csv:2  Ann Reed - Open Sea [faded for the news after 2:00]
      Coast  dropped                  a.csv:3  Kit Vale - Neon
      Coast  dropped                  a.csv:4  Otto Fenn - Late Rain
      Coast  Mon 2027-01-11 07:03:00  b.csv:2  Otto Fenn - Late Rain
      Coast  Mon 2027-01-11 07:54:00  a.csv:5  Kit Vale - Neon
      Coast  dropped                  a.csv:6  Otto Fenn - Late Rain
      Coast  Mon 2027-01-11 07:57:00  b.csv:3  Ann Reed - Open Sea [faded for the news after 3:00]
      Coast  Mon 2027-01-11 08:03:00  b.csv:4  Kit Vale - Neon

      """
    expect_times(stdout, logs: "a.csv b.csv")
  })
}

test "rows that are dropped can't run off the calendar" with scenarios {
  tracks: [Str] = ["id,ID,,,0:10,,,jingle", "day,All Day,,,24:00:00,,,talk"]
  log: [Str] = ["Coast,9998-12-31 06:00,id", ",,day", "Coast,9998-12-31 06:00:10,id"]
  folder = Folder { stations: ["Coast,UTC,,,,,,,,drop"], tracks }
  with_group(folder, log, () => expect_times("""
    Coast  Thu 9998-12-31 06:00:00  week.csv:2  [jingle] ID
    Coast  dropped                  week.csv:3  [talk] All Day
    Coast  Thu 9998-12-31 06:00:10  week.csv:4  [jingle] ID

    """))
}
