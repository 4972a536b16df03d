// Runs the real main with --from.
import server/scenarios { CommandResult, run_command }
import ./commands { Folder, expect_check, expect_times, hourly_news, monday, with_group, write_log }

const coast_dropping: [Str] = ["Coast,Europe/London,60,180,,,,,,drop"]

const overfilled_friday: [Str] = [
  "Coast,2027-01-08 09:58,sea",
  ",,tyres",
  ",,neon",
  "Coast,2027-01-08 10:00,kite",
]

const overfilled_monday: [Str] = [
  "Coast,2027-01-11 06:58,sea",
  ",,rain",
  "Coast,2027-01-11 07:00,neon",
  ",,tyres",
]

test "times leaves out past rows, and its columns fit the rest" with scenarios {
  folder = Folder { stations: coast_dropping, breaks: hourly_news }
  with_group(folder, overfilled_monday, () => {
    write_log("last-week.csv", overfilled_friday)
    stdout = """
      Coast  Mon 2027-01-11 06:58:00  week.csv:2  Ann Reed - Open Sea [faded for the news after 2:00]
      Coast  dropped                  week.csv:3  Otto Fenn - Late Rain
      Coast  Mon 2027-01-11 07:03:00  week.csv:4  Kit Vale - Neon
      Coast  Mon 2027-01-11 07:06:00  week.csv:5  [advert] Acme Tyres

      """
    expect_times(stdout, from: monday, logs: "last-week.csv week.csv")
  })
}

test "each station's own clock says what's past" with scenarios {
  log: [Str] = [
    "East,2027-01-10 18:00,rain",
    "East,2027-01-11 00:00,neon",
    "West,2027-01-10 22:00,sea",
    "West,2027-01-11 06:00,rain",
  ]
  folder = Folder { stations: ["East,Asia/Tokyo", "West,America/New_York"] }
  stdout = """
    East  Mon 2027-01-11 00:00:00  week.csv:3  Kit Vale - Neon
    West  Mon 2027-01-11 06:00:00  week.csv:5  Otto Fenn - Late Rain

    """
  with_group(folder, log, () => expect_times(stdout, from: monday))
}

test "times prints nothing if every row is past" with scenarios {
  with_group(Folder {}, ["Coast,2027-01-11 06:10,sea"], () => {
    expect_times("", from: each("2027-01-12", "2027-11-01", "9999-12-31"))
  })
}

test "a dropped row isn't past if its playlist airs a row of any kind on the date" with scenarios {
  log: [Str] = ["Coast,2027-01-10 23:57,neon", ",,id", ",,rain", "Coast,2027-01-11 00:00:10,sea"]
  with_group(Folder { stations: coast_dropping }, log, () => {
    stdout = """
      Coast  Mon 2027-01-11 00:00:00  week.csv:3  [jingle] Station ID
      Coast  dropped                  week.csv:4  Otto Fenn - Late Rain
      Coast  Mon 2027-01-11 00:00:10  week.csv:5  Ann Reed - Open Sea

      """
    expect_times(stdout, from: monday)
    expect_check(0, "0 findings in 1 play, with 1 row dropped.\n", from: monday)
  })
}

test "a track that plays across midnight is past, and so are the spare rows under it"
    with scenarios {
  log: [Str] = ["Coast,2027-01-10 23:59:59,neon", ",,rain", "Coast,2027-01-11 00:01,sea"]
  with_group(Folder { stations: coast_dropping }, log, () => {
    expect_times("Coast  Mon 2027-01-11 00:02:59  week.csv:4  Ann Reed - Open Sea\n", from: monday)
    expect_check(0, "0 findings in 1 play.\n", from: monday)
  })
}

test "a playlist that's dropped whole goes by its start" with scenarios {
  log: [Str] = [
    "Coast,2027-01-10 23:59,neon",
    "Coast,2027-01-10 23:59:59,rain",
    "Coast,2027-01-11 00:00,kite",
    "Coast,2027-01-11 00:01,sea",
  ]
  stdout = """
    Coast  dropped                  week.csv:4  Ann Reed - Paper Kite
    Coast  Mon 2027-01-11 00:02:00  week.csv:5  Ann Reed - Open Sea

    """
  with_group(Folder { stations: coast_dropping }, log, () => expect_times(stdout, from: monday))
}

test "a date that's miswritten or doesn't exist is refused" with scenarios {
  date = each(
    "2027-02-30",
    "0000-01-01",
    "2027-1-11",
    "20270111",
    "11/01/2027",
    "2027-01-11T00:00",
    "+027-01-11",
    "",
  )
  with_group(Folder {}, ["Coast,2027-01-11 06:10,sea"], () => {
    run = run_command("{each("check", "times")} --from{each(" ", "=")}{date} g week.csv")
    expect (run.exit_code, run.stdout) == (2, "")
    expect run.stderr.lines()[0].contains("--from")
  })
}

test "a bad row stops the run even if it's past" with scenarios {
  with_group(Folder {}, ["Coast,2027-01-08 06:10,see", "Coast,2027-01-11 06:10,sea"], () => {
    stderr = "rotation: week.csv:2: track: \"see\" isn't in the library\n"
    expect run_command("check --from 2027-01-11 g week.csv")
      == CommandResult { exit_code: 2, stderr }
  })
}

test "the help explains --from" with scenarios {
  with_group(Folder {}, [], () => {
    expect run_command(each("--help", "check --help", "times --help")).stdout
      .contains("--from DATE")
  })
}

test "check reports this week's mistakes, and not last week's" with scenarios {
  with_group(Folder {}, ["Coast,2027-01-11 06:10,sea", ",,kite"], () => {
    write_log("last.csv", ["Coast,2027-01-08 09:10,neon", ",,rain", ",,neon"])
    stdout = """
      Artist too soon: Ann Reed back after 3m 55s (the rule is 1h)
        Coast  Mon 2027-01-11 06:10:00  week.csv:2  Ann Reed - Open Sea
        Coast  Mon 2027-01-11 06:13:55  week.csv:3  Ann Reed - Paper Kite

      1 finding in 2 plays.

      """
    expect_check(1, stdout, from: monday, logs: "last.csv week.csv")
  })
}

test "a clean week exits with 0, though last week lost an advert" with scenarios {
  folder = Folder { stations: coast_dropping, breaks: hourly_news }
  with_group(folder, overfilled_monday, () => {
    write_log("last.csv", overfilled_friday)
    stdout = "0 findings in 2 plays, with 1 row dropped.\n"
    expect_check(0, stdout, from: monday, logs: "last.csv week.csv")
  })
}

test "a past play still makes a later one too soon" with scenarios {
  stdout = """
    Artist too soon: Ann Reed back after 3m 55s (the rule is 1h)
      Coast  Sun 2027-01-10 23:58:00  week.csv:2  Ann Reed - Open Sea
      Coast  Mon 2027-01-11 00:01:55  week.csv:3  Ann Reed - Paper Kite

    Note: Coast has no playlist from 2027-01-11, and its last track starts at Mon 2027-01-11 00:01:55.
    1 finding in 1 play.

    """
  with_group(Folder {}, ["Coast,2027-01-10 23:58,sea", ",,kite"], () => {
    expect_check(1, stdout, from: monday)
  })
}

test "past days count toward a habit, until its last play is past" with scenarios {
  log: [Str] = ["Coast,2027-01-08 08:10,neon", "Coast,2027-01-11 08:20,neon"]
  folder = Folder { stations: ["Coast,Europe/London,,,2,08:00-09:00,,2"] }
  with_group(folder, log, () => {
    stdout = """
      Same hour: Neon starts in the 08:00 hour on 2 days
        Coast  Fri 2027-01-08 08:10:00  week.csv:2  Kit Vale - Neon
        Coast  Mon 2027-01-11 08:20:00  week.csv:3  Kit Vale - Neon

      Commute: Neon is heard on 2 mornings
        Coast  Fri 2027-01-08 08:10:00  week.csv:2  Kit Vale - Neon
        Coast  Mon 2027-01-11 08:20:00  week.csv:3  Kit Vale - Neon

      2 findings in 1 play.

      """
    expect_check(1, stdout, from: monday)
    write_log("next.csv", ["Coast,2027-01-18 08:10,neon"])
    expect_check(0, "0 findings in 1 play.\n", from: "2027-01-12", logs: "week.csv next.csv")
  })
}

test "a clash stays if it's past on only one of two sisters, whichever starts first"
    with scenarios {
  stations: [Str] = ["Coast,Europe/London,,,,,,,Seine", "Seine,Europe/Paris"]
  log: [Str] = [
    each("Coast,2027-01-10 23:29,neon", "Coast,2027-01-10 23:31,neon"),
    "Seine,2027-01-11 00:30,neon",
  ]
  with_group(Folder { stations }, log, () => {
    run = run_command("check --from 2027-01-11 g week.csv")
    expect run.exit_code == 1
    expect run.stdout.starts_with("Simultaneous: Neon is on two stations for 2m\n")
  })
}

const coast_with_limit: [Str] = ["Coast,Europe/London,,,,,,,,,30"]

test "dead air that runs into the date is reported whole" with scenarios {
  log: [Str] = ["Coast,2027-01-10 23:50,neon", "Coast,2027-01-11 00:03:01,rain"]
  folder = Folder { stations: coast_with_limit, breaks: hourly_news }
  stdout = """
    Dead air: 7m 1s (the limit is 30s)
      Coast  Sun 2027-01-10 23:50:00  week.csv:2  Kit Vale - Neon
      Coast  Mon 2027-01-11 00:03:01  week.csv:3  Otto Fenn - Late Rain

    1 finding in 1 play.

    """
  with_group(folder, log, () => expect_check(1, stdout, from: monday))
}

test "dead air that a track or the news ends by midnight is past" with scenarios {
  log: [Str] = ["Coast,2027-01-10 23:50,neon", "Coast,2027-01-11 00:00,rain"]
  folder = Folder { stations: coast_with_limit, breaks: hourly_news[..each(0, 1)] }
  with_group(folder, log, () => {
    expect_check(0, "0 findings in 1 play.\n", from: monday)
    expect run_command("check --from 2027-01-10 g week.csv").stdout.starts_with("Dead air: 7m (")
  })
}

test "a past row that's cut clashes with a sister's, though its station has no log from the date"
    with scenarios {
  stations: [Str] = ["Coast,Europe/London,,,,,,,,cut", "Seine,Europe/Paris,,,,,,,Coast"]
  log: [Str] = [
    "Coast,2027-01-10 23:28,sea",
    "Coast,2027-01-10 23:30,neon",
    "Seine,2027-01-11 00:29:15,sea",
  ]
  stdout = """
    Simultaneous: Open Sea is on two stations for 45s
      Coast  Sun 2027-01-10 23:28:00  week.csv:2  Ann Reed - Open Sea [faded for the next playlist after 2:00]
      Seine  Mon 2027-01-11 00:29:15  week.csv:4  Ann Reed - Open Sea

    Note: Coast has no log from 2027-01-11, so it wasn't checked.
    1 finding in 1 play.

    """
  with_group(Folder { stations }, log, () => expect_check(1, stdout, from: monday))
}

test "dead air across midnight stays only on the station where it outlasts the news"
    with scenarios {
  stations: [Str] = ["Coast,Europe/London,60,180,,,,,,,30", "Gold,Europe/London,60,180,,,,,,,10"]
  breaks: [Str] = ["Coast,,*:00,3:00", "Gold,,*:00,3:00"]
  log: [Str] = [
    "Coast,2027-01-10 23:50,sea",
    "Coast,2027-01-11 00:04,kite",
    "Gold,2027-01-10 23:50,neon",
    "Gold,2027-01-11 00:00,rain",
  ]
  stdout = """
    Artist too soon: Ann Reed back after 14m (the rule is 1h)
      Coast  Sun 2027-01-10 23:50:00  week.csv:2  Ann Reed - Open Sea
      Coast  Mon 2027-01-11 00:04:00  week.csv:3  Ann Reed - Paper Kite

    Dead air: 7m (the limit is 30s)
      Coast  Sun 2027-01-10 23:50:00  week.csv:2  Ann Reed - Open Sea
      Coast  Mon 2027-01-11 00:04:00  week.csv:3  Ann Reed - Paper Kite

    2 findings in 2 plays.

    """
  with_group(Folder { stations, breaks }, log, () => expect_check(1, stdout, from: monday))
}
