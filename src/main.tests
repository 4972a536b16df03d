// These tests run the real main on a simulated machine.
import server/scenarios { CommandResult, run_command, start_command }
import ./commands {
  Folder, expect_check, expect_times, hourly_news, two_stations, with_group, write_log,
}

test "times lists each station's running order" with scenarios {
  log: [Str] = ["Gold,2027-01-11 09:00,live,", "Coast,2027-01-11 23:55,sea,", ",,neon,", ",,live,"]
  with_group(two_stations, log, () => expect_times("""
    Coast  Mon 2027-01-11 23:55:00  week.csv:3  The Tides - Open Sea
    Coast  Mon 2027-01-11 23:58:55  week.csv:4  Kit Vale feat. Ann Reed - Neon [faded for the news after 1:05]
    Coast  Tue 2027-01-12 00:03:00  week.csv:5  The Tides - Open Sea (Live)
    Gold   Mon 2027-01-11 09:00:00  week.csv:2  The Tides - Open Sea (Live)

    """))
}

test "a track that isn't a song prints with its kind, and fades as a song does" with scenarios {
  log: [Str] = ["Coast,2027-01-11 06:59:40,id", ",,tyres"]
  folder = Folder { stations: ["Coast,UTC"], breaks: hourly_news }
  with_group(folder, log, () => expect_times("""
    Coast  Mon 2027-01-11 06:59:40  week.csv:2  [jingle] Station ID
    Coast  Mon 2027-01-11 06:59:50  week.csv:3  [advert] Acme Tyres [faded for the news after 0:10]

    """))
}

test "check reports close repeats, and exits with 1" with scenarios {
  log: [Str] = ["Coast,2027-01-11 23:55,sea,", ",,neon,", "Coast,2027-01-12 02:00,live,"]
  with_group(two_stations, log, () => {
    stdout = """
      Artist too soon: Ann Reed back after 3m 55s (the rule is 1h)
        Coast  Mon 2027-01-11 23:55:00  week.csv:2  The Tides - Open Sea
        Coast  Mon 2027-01-11 23:58:55  week.csv:3  Kit Vale feat. Ann Reed - Neon [faded for the news after 1:05]

      Song too soon: Open Sea back after 2h 8m (the rule is 3h)
        Coast  Mon 2027-01-11 23:55:00  week.csv:2  The Tides - Open Sea
        Coast  Tue 2027-01-12 02:03:00  week.csv:4  The Tides - Open Sea (Live)

      Note: Gold has no log, so it wasn't checked.
      2 findings in 3 plays.

      """
    expect_check(1, stdout)
  })
}

test "spacing carries from one file to another" with scenarios {
  with_group(two_stations, ["Coast,2027-01-11 00:10,sea,", "Gold,2027-01-11 09:00,sea,"], () => {
    expect_check(0, "0 findings in 2 plays.\n")
    write_log("sunday.csv", ["Coast,2027-01-10 23:50,neon"])
    expect run_command("check g week.csv sunday.csv").stdout.contains("Ann Reed back after 20m ")
  })
}

test "a week may come as a log for each day" with scenarios {
  with_group(two_stations, [], () => {
    var logs = ""
    for day in 11..=17 {
      write_log("{day}.csv", ["Gold,2027-01-{day} 09:00,sea"])
      logs.add(" {day}.csv")
    }

    expect run_command("check g{logs}").stdout.ends_with("0 findings in 7 plays.\n")
  })
}

test "bad input ends the run with 2, and prints no results" with scenarios {
  with_group(two_stations, ["Coast,2027-01-11 06:00,see,", ",,sea,", ",,\u{1b}[31m,"], () => {
    expect run_command("times g week.csv") == CommandResult {
      exit_code: 2,
      stderr: """
        rotation: week.csv:2: track: "see" isn't in the library
        rotation: week.csv:4: track: "\u{fffd}[31m" isn't in the library

        """,
    }

    expect run_command("times g gone.csv")
      == CommandResult { exit_code: 2, stderr: "rotation: gone.csv: no such file or folder\n" }
    expect run_command("times g").exit_code == 2
  })
}

test "a reader that goes away ends the tool with 141" with scenarios {
  with_group(two_stations, ["Coast,2027-01-11 06:00,sea,"], () => {
    process = start_command("times g week.csv")
    process.close_output()
    expect process.wait_for_exit(1m) == 141
  })
}
