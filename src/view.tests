// Runs the real main with --from.
import server/scenarios { CommandResult, run_command }
import ./playout { hourly_news, library, with_group, write_log }

const coast: [Str] = ["Coast,Europe/London,60,180"]
const coast_dropping: [Str] = ["Coast,Europe/London,60,180,,,,,,drop"]

fn expect_times(stdout: Str, from: Str = "2027-01-11", logs: Str = "week.csv") {
  expect run_command("times --from {from} g {logs}") == CommandResult { stdout }
}

fn expect_check(exit_code: u8, stdout: Str, from: Str = "2027-01-11", logs: Str = "week.csv") {
  expect run_command("check --from {from} g {logs}") == CommandResult { exit_code, stdout }
}

const overfilled_friday: [Str] = [
  "Coast,2027-01-08 09:58,sea",
  ",,tyres",
  ",,neon",
  "Coast,2027-01-08 10:00,kite",
]

const overfilled_monday: [Str] = [
  "Coast,2027-01-11 06:58,sea",
  ",,rain",
  "Coast,2027-01-11 07:00,neon",
  ",,tyres",
]

test "times leaves out past rows, and its columns fit the rest" with scenarios {
  with_group(coast_dropping, hourly_news, library, overfilled_monday, () => {
    write_log("last-week.csv", overfilled_friday)
    stdout = """
      Coast  Mon 2027-01-11 06:58:00  week.csv:2  Ann Reed - Open Sea [faded for the news after 2:00]
      Coast  dropped                  week.csv:3  Otto Fenn - Late Rain
      Coast  Mon 2027-01-11 07:03:00  week.csv:4  Kit Vale - Neon
      Coast  Mon 2027-01-11 07:06:00  week.csv:5  [advert] Acme Tyres

      """
    expect_times(stdout, logs: "last-week.csv week.csv")
  })
}

test "each station's own clock says what's past" with scenarios {
  log: [Str] = [
    "East,2027-01-10 18:00,rain",
    "East,2027-01-11 00:00,neon",
    "West,2027-01-10 22:00,sea",
    "West,2027-01-11 06:00,rain",
  ]
  with_group(["East,Asia/Tokyo", "West,America/New_York"], [], library, log, () => expect_times("""
    East  Mon 2027-01-11 00:00:00  week.csv:3  Kit Vale - Neon
    West  Mon 2027-01-11 06:00:00  week.csv:5  Otto Fenn - Late Rain

    """))
}

test "times prints nothing if every row is past" with scenarios {
  with_group(coast, [], library, ["Coast,2027-01-11 06:10,sea"], () => {
    expect_times("", from: each("2027-01-12", "2027-11-01", "9999-12-31"))
  })
}

test "a dropped row isn't past if its playlist airs a row of any kind on the date" with scenarios {
  log: [Str] = ["Coast,2027-01-10 23:57,neon", ",,id", ",,rain", "Coast,2027-01-11 00:00:10,sea"]
  with_group(coast_dropping, [], library, log, () => {
    expect_times("""
      Coast  Mon 2027-01-11 00:00:00  week.csv:3  [jingle] Station ID
      Coast  dropped                  week.csv:4  Otto Fenn - Late Rain
      Coast  Mon 2027-01-11 00:00:10  week.csv:5  Ann Reed - Open Sea

      """)
    expect_check(0, "0 findings in 1 play, with 1 row dropped.\n")
  })
}

test "a track that plays across midnight is past, and so are the spare rows under it"
    with scenarios {
  log: [Str] = ["Coast,2027-01-10 23:59:59,neon", ",,rain", "Coast,2027-01-11 00:01,sea"]
  with_group(coast_dropping, [], library, log, () => {
    expect_times("Coast  Mon 2027-01-11 00:02:59  week.csv:4  Ann Reed - Open Sea\n")
    expect_check(0, "0 findings in 1 play.\n")
  })
}

test "a playlist that's dropped whole goes by its start" with scenarios {
  log: [Str] = [
    "Coast,2027-01-10 23:59,neon",
    "Coast,2027-01-10 23:59:59,rain",
    "Coast,2027-01-11 00:00,kite",
    "Coast,2027-01-11 00:01,sea",
  ]
  with_group(coast_dropping, [], library, log, () => expect_times("""
    Coast  dropped                  week.csv:4  Ann Reed - Paper Kite
    Coast  Mon 2027-01-11 00:02:00  week.csv:5  Ann Reed - Open Sea

    """))
}

test "a date that's miswritten or doesn't exist is refused" with scenarios {
  date = each(
    "2027-02-30",
    "0000-01-01",
    "2027-1-11",
    "20270111",
    "11/01/2027",
    "2027-01-11T00:00",
    "+027-01-11",
    "",
  )
  with_group(coast, [], library, ["Coast,2027-01-11 06:10,sea"], () => {
    run = run_command("{each("check", "times")} --from{each(" ", "=")}{date} g week.csv")
    expect (run.exit_code, run.stdout) == (2, "")
    expect run.stderr.lines()[0].contains("--from")
  })
}

test "a bad row stops the run even if it's past" with scenarios {
  with_group(
    coast,
    [],
    library,
    ["Coast,2027-01-08 06:10,see", "Coast,2027-01-11 06:10,sea"],
    () => {
      stderr = "rotation: week.csv:2: track: \"see\" isn't in the library\n"
      expect run_command("check --from 2027-01-11 g week.csv")
        == CommandResult { exit_code: 2, stderr }
    },
  )
}

test "the help explains --from" with scenarios {
  with_group(coast, [], library, [], () => {
    expect run_command(each("--help", "check --help", "times --help")).stdout
      .contains("--from DATE")
  })
}
