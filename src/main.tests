// These tests run the real main on a simulated machine.
import server/scenarios { CommandResult, run_command, start_command }
import ./commands {
  Folder, expect_check, expect_times, hourly_news, two_stations, with_group, write_log,
}

test "times lists each station's running order" with scenarios {
  log: [Str] = ["Gold,2027-01-11 09:00,live,", "Coast,2027-01-11 23:55,sea,", ",,neon,", ",,live,"]
  with_group(two_stations, log, () => expect_times("""
    Coast  Mon 2027-01-11 23:55:00  week.csv:3  The Tides - Open Sea
    Coast  Mon 2027-01-11 23:58:55  week.csv:4  Kit Vale feat. Ann Reed - Neon [faded for the news after 1:05]
    Coast  Tue 2027-01-12 00:03:00  week.csv:5  The Tides - Open Sea (Live)
    Gold   Mon 2027-01-11 09:00:00  week.csv:2  The Tides - Open Sea (Live)

    """))
}

test "check reports close repeats, and exits with 1" with scenarios {
  log: [Str] = ["Coast,2027-01-11 23:55,sea,", ",,neon,", "Coast,2027-01-12 02:00,live,"]
  with_group(two_stations, log, () => {
    stdout = """
      Artist too soon: Ann Reed back after 3m 55s (the rule is 1h)
        Coast  Mon 2027-01-11 23:55:00  week.csv:2  The Tides - Open Sea
        Coast  Mon 2027-01-11 23:58:55  week.csv:3  Kit Vale feat. Ann Reed - Neon [faded for the news after 1:05]

      Song too soon: Open Sea back after 2h 8m (the rule is 3h)
        Coast  Mon 2027-01-11 23:55:00  week.csv:2  The Tides - Open Sea
        Coast  Tue 2027-01-12 02:03:00  week.csv:4  The Tides - Open Sea (Live)

      Note: Gold has no log, so it wasn't checked.
      2 findings in 3 plays.

      """
    expect_check(1, stdout)
  })
}

test "spacing carries from one file to another" with scenarios {
  with_group(two_stations, ["Coast,2027-01-11 00:10,sea,", "Gold,2027-01-11 09:00,sea,"], () => {
    expect_check(0, "0 findings in 2 plays.\n")
    write_log("sunday.csv", ["Coast,2027-01-10 23:50,neon"])
    expect run_command("check g week.csv sunday.csv").stdout.contains("Ann Reed back after 20m ")
  })
}

test "a week may come as a log for each day" with scenarios {
  with_group(two_stations, [], () => {
    var logs = ""
    for day in 11..=17 {
      write_log("{day}.csv", ["Gold,2027-01-{day} 09:00,sea"])
      logs.add(" {day}.csv")
    }

    expect run_command("check g{logs}").stdout.ends_with("0 findings in 7 plays.\n")
  })
}

test "bad input ends the run with 2, and prints no results" with scenarios {
  with_group(two_stations, ["Coast,2027-01-11 06:00,see,", ",,sea,", ",,\u{1b}[31m,"], () => {
    expect run_command("times g week.csv") == CommandResult {
      exit_code: 2,
      stderr: """
        rotation: week.csv:2: track: "see" isn't in the library
        rotation: week.csv:4: track: "\u{fffd}[31m" isn't in the library

        """,
    }

    expect run_command("times g gone.csv")
      == CommandResult { exit_code: 2, stderr: "rotation: gone.csv: no such file or folder\n" }
    expect run_command("times g").exit_code == 2
  })
}

test "a reader that goes away ends the tool with 141" with scenarios {
  with_group(two_stations, ["Coast,2027-01-11 06:00,sea,"], () => {
    process = start_command("times g week.csv")
    process.close_output()
    expect process.wait_for_exit(1m) == 141
  })
}

test "a guest in a title's brackets appears, and the rest of a title names nobody" with scenarios {
  tracks: [Str] = [
    "sea,Open Sea,Ann Reed,,4:00,,",
    "neon,Neon (feat. Ann Reed),Kit Vale,,3:00,,",
    "six,Six Ft. Under (Live),Otto Fenn,,3:00,,",
    "ten,Ten Ft. Under (Live),Mara Osei,,3:00,,",
  ]
  log: [Str] = ["Coast,2027-01-11 06:10,sea", ",,neon", ",,six", ",,ten"]
  stdout = """
    Artist too soon: Ann Reed back after 4m (the rule is 1h)
      Coast  Mon 2027-01-11 06:10:00  week.csv:2  Ann Reed - Open Sea
      Coast  Mon 2027-01-11 06:14:00  week.csv:3  Kit Vale - Neon (feat. Ann Reed)

    1 finding in 4 plays.

    """
  with_group(Folder { tracks }, log, () => expect_check(1, stdout))
}

test "a title's guests may follow a remark, and are listed or joined as in any cell"
    with scenarios {
  title = "Neon [Edit FT. Ida Moss{each(";", " &")} Bo Lund] (Live)"
  tracks: [Str] = ["neon,{title},Kit Vale,,3:00,,", "sea,Open Sea,The Tides,,4:00,,"]
  log: [Str] = ["Coast,2027-01-11 06:10,neon", ",,sea"]
  stdout = """
    Artist too soon: Bo Lund back after 3m (the rule is 1h)
      Coast  Mon 2027-01-11 06:10:00  week.csv:2  Kit Vale - {title}
      Coast  Mon 2027-01-11 06:13:00  week.csv:3  The Tides - Open Sea

    1 finding in 2 plays.

    """
  members: [Str] = ["The Tides,Ann Reed; Bo Lund"]
  with_group(Folder { tracks, members }, log, () => expect_check(1, stdout))
}

test "an artist in a joint name appears, though named alone only in a later row" with scenarios {
  (joint, credit) = each(
    ("Kit Vale feat. Bo Lund & Ann Reed", "Kit Vale + Bo Lund & Ann Reed"),
    ("Kit Vale & Ann Reed", "Kit Vale & Ann Reed"),
  )

  tracks: [Str] = [
    "neon,Neon,{joint},,3:00,,",
    "rain,Late Rain,Otto Fenn ft Ann Reed,,2:00,,",
    "sea,Open Sea,Ann Reed,,4:00,,",
  ]
  log: [Str] = ["Coast,2027-01-11 06:10,neon", ",,rain"]
  stdout = """
    Artist too soon: Ann Reed back after 3m (the rule is 1h)
      Coast  Mon 2027-01-11 06:10:00  week.csv:2  {credit} - Neon
      Coast  Mon 2027-01-11 06:13:00  week.csv:3  Otto Fenn ft Ann Reed - Late Rain

    1 finding in 2 plays.

    """
  with_group(Folder { tracks }, log, () => expect_check(1, stdout))
}

test "a known name may hold joiners, and text that isn't one names nobody" with scenarios {
  tracks: [Str] = [
    `kite,Paper Kite,"Jun, The Maker & Ida Moss",,3:20,,`,
    `home,Long Way Home,"Jun, The Maker",,3:00,,`,
    "sea,Open Sea,Ann Reed,,4:00,,",
    "neon,Neon,Ann Reeder & Sons,,3:00,,",
    "rain,Late Rain,Otto Fenn & Sons,,3:00,,",
  ]
  log: [Str] = ["Coast,2027-01-11 06:10,kite", ",,home", ",,sea", ",,neon", ",,rain"]
  stdout = """
    Artist too soon: Jun, The Maker back after 3m 20s (the rule is 1h)
      Coast  Mon 2027-01-11 06:10:00  week.csv:2  Jun, The Maker & Ida Moss - Paper Kite
      Coast  Mon 2027-01-11 06:13:20  week.csv:3  Jun, The Maker - Long Way Home

    1 finding in 5 plays.

    """
  with_group(Folder { tracks }, log, () => expect_check(1, stdout))
}

test "an act with a row in members.csv isn't searched for other names" with scenarios {
  tracks: [Str] = [`sea,Open Sea,"Salt, Sand & Fire",,4:00,,`, "neon,Neon,Fire,,3:00,,"]
  log: [Str] = ["Coast,2027-01-11 06:10,sea", ",,neon"]
  members: [Str] = [`"Salt, Sand & Fire",Bo Lund`]
  with_group(Folder { tracks, members }, log, () => expect_check(0, "0 findings in 2 plays.\n"))
}

test "a track that runs up to the news holds the next one until it's over" with scenarios {
  log: [Str] = [
    "Coast,2027-01-11 06:56,sea",
    ",,neon",
    ",,rain",
    "Coast,2027-01-11 07:56:03,sea",
    ",,neon",
    "Coast,2027-01-11 08:55:59,sea",
    ",,neon",
    ",,rain",
  ]
  stdout = """
    Coast  Mon 2027-01-11 06:56:00  week.csv:2  Ann Reed - Open Sea
    Coast  Mon 2027-01-11 07:03:00  week.csv:3  Kit Vale - Neon
    Coast  Mon 2027-01-11 07:06:00  week.csv:4  Otto Fenn - Late Rain
    Coast  Mon 2027-01-11 07:56:03  week.csv:5  Ann Reed - Open Sea [faded for the news after 3:57]
    Coast  Mon 2027-01-11 08:03:00  week.csv:6  Kit Vale - Neon
    Coast  Mon 2027-01-11 08:55:59  week.csv:7  Ann Reed - Open Sea
    Coast  Mon 2027-01-11 08:59:54  week.csv:8  Kit Vale - Neon [faded for the news after 0:06]
    Coast  Mon 2027-01-11 09:03:00  week.csv:9  Otto Fenn - Late Rain

    """
  with_group(Folder { breaks: hourly_news }, log, () => expect_times(stdout))
}

test "a track that ends on the news holds a later playlist too" with scenarios {
  log: [Str] = ["Coast,2027-01-11 06:56,sea", "Coast,2027-01-11 06:59:56,neon", ",,rain"]
  stdout = """
    Coast  Mon 2027-01-11 06:56:00  week.csv:2  Ann Reed - Open Sea
    Coast  Mon 2027-01-11 07:03:00  week.csv:3  Kit Vale - Neon
    Coast  Mon 2027-01-11 07:06:00  week.csv:4  Otto Fenn - Late Rain

    """
  with_group(Folder { breaks: hourly_news }, log, () => expect_times(stdout))
}

test "an artist who's joined to guests is reported" with scenarios {
  tracks: [Str] = [
    "rain,Late Rain,Otto Fenn,,3:00,,",
    "duel,Duel,Kit Vale (feat. Jun Sato) vs. Otto Fenn,,3:00,,",
    "half,Halfway,Otto Fenn/feat. Jun Sato,,3:00,,",
  ]
  log: [Str] = ["Coast,2027-01-11 06:10,rain", ",,duel", "Coast,2027-01-11 10:10,rain", ",,half"]
  stdout = """
    Artist too soon: Otto Fenn back after 3m (the rule is 1h)
      Coast  Mon 2027-01-11 06:10:00  week.csv:2  Otto Fenn - Late Rain
      Coast  Mon 2027-01-11 06:13:00  week.csv:3  Kit Vale + Jun Sato + Otto Fenn - Duel

    Artist too soon: Otto Fenn back after 3m (the rule is 1h)
      Coast  Mon 2027-01-11 10:10:00  week.csv:4  Otto Fenn - Late Rain
      Coast  Mon 2027-01-11 10:13:00  week.csv:5  Otto Fenn + Jun Sato - Halfway

    2 findings in 4 plays.

    """
  with_group(Folder { tracks }, log, () => expect_check(1, stdout))
}

test "a joiner beside guests isn't printed, unless it's part of a name" with scenarios {
  tracks: [Str] = [
    "a,One,Kit Vale [ft. Jun Sato] X Otto Fenn,,3:00,,",
    "b,Two,Kit Vale,Ida Moss (feat. Jun Sato) with Otto Fenn,3:00,,",
    "c,Three,Kit Vale (feat. Jun Sato)/Otto Fenn,,3:00,,",
    "d,Four,Otto Fenn&(feat. Jun Sato),,3:00,,",
    "e,Five,Lil Nas X feat. Jun Sato,,3:00,,",
    "f,Six,D+ feat. Jun Sato,,3:00,,",
    "g,Seven,Kit Vale (feat. Jun Sato) & X Ambassadors,,3:00,,",
    "h,Eight,AC/DC feat. Jun Sato,,3:00,,",
  ]
  log: [Str] = ["Coast,2027-01-11 06:10,a", ",,b", ",,c", ",,d", ",,e", ",,f", ",,g", ",,h"]
  stdout = """
    Coast  Mon 2027-01-11 06:10:00  week.csv:2  Kit Vale + Jun Sato + Otto Fenn - One
    Coast  Mon 2027-01-11 06:13:00  week.csv:3  Kit Vale feat. Ida Moss + Jun Sato + Otto Fenn - Two
    Coast  Mon 2027-01-11 06:16:00  week.csv:4  Kit Vale + Jun Sato + Otto Fenn - Three
    Coast  Mon 2027-01-11 06:19:00  week.csv:5  Otto Fenn + Jun Sato - Four
    Coast  Mon 2027-01-11 06:22:00  week.csv:6  Lil Nas X + Jun Sato - Five
    Coast  Mon 2027-01-11 06:25:00  week.csv:7  D+ + Jun Sato - Six
    Coast  Mon 2027-01-11 06:28:00  week.csv:8  Kit Vale + Jun Sato + X Ambassadors - Seven
    Coast  Mon 2027-01-11 06:31:00  week.csv:9  AC/DC + Jun Sato - Eight

    """
  with_group(Folder { tracks }, log, () => expect_times(stdout))
}

const five_in_a_row: [Str] = ["Coast,2027-01-11 06:10,a", ",,b", ",,c", ",,d", ",,e"]

test "an artist is reported whatever the style of quotes, as first spelled" with scenarios {
  tracks: [Str] = [
    "a,One,Guns N' Roses,,3:00,,",
    "b,Two,Guns N´ Roses,,3:00,,",
    "c,Three,“Weird Al” Yankovic,,3:00,,",
    "d,Four,‘Weird Al’ Yankovic,,3:00,,",
    "e,Five,«Weird Al» Yankovic,,3:00,,",
  ]
  stdout = """
    Artist too soon: Guns N' Roses back after 3m (the rule is 1h)
      Coast  Mon 2027-01-11 06:10:00  week.csv:2  Guns N' Roses - One
      Coast  Mon 2027-01-11 06:13:00  week.csv:3  Guns N' Roses - Two

    Artist too soon: “Weird Al” Yankovic back after 3m (the rule is 1h)
      Coast  Mon 2027-01-11 06:16:00  week.csv:4  “Weird Al” Yankovic - Three
      Coast  Mon 2027-01-11 06:19:00  week.csv:5  “Weird Al” Yankovic - Four

    Artist too soon: “Weird Al” Yankovic back after 3m (the rule is 1h)
      Coast  Mon 2027-01-11 06:19:00  week.csv:5  “Weird Al” Yankovic - Four
      Coast  Mon 2027-01-11 06:22:00  week.csv:6  “Weird Al” Yankovic - Five

    3 findings in 5 plays.

    """
  with_group(Folder { tracks }, five_in_a_row, () => expect_check(1, stdout))
}

test "a Turkish name in capitals is the same artist, but not without its accents" with scenarios {
  tracks: [Str] = [
    "a,One,Barış Manço,,3:00,,",
    "b,Two,BARIŞ MANÇO,,3:00,,",
    "c,Three,Baris Manco,,3:00,,",
    "d,Four,İrem Derici,,3:00,,",
    "e,Five,İREM DERİCİ,,3:00,,",
  ]
  stdout = """
    Artist too soon: Barış Manço back after 3m (the rule is 1h)
      Coast  Mon 2027-01-11 06:10:00  week.csv:2  Barış Manço - One
      Coast  Mon 2027-01-11 06:13:00  week.csv:3  Barış Manço - Two

    Artist too soon: İrem Derici back after 3m (the rule is 1h)
      Coast  Mon 2027-01-11 06:19:00  week.csv:5  İrem Derici - Four
      Coast  Mon 2027-01-11 06:22:00  week.csv:6  İrem Derici - Five

    2 findings in 5 plays.

    """
  with_group(Folder { tracks }, five_in_a_row, () => expect_check(1, stdout))
}

test "a start at second 60 is refused as one at second 61 is" with scenarios {
  start = "2027-01-11 06:10:{each(61, 60)}{each("", " +00:00")}"
  log = "Coast,2027-01-11 05:10:59,neon\nCoast,{start},sea"
  stderr =
    "rotation: week.csv:3: start: \"{start}\" isn't a date and a time, such as 2027-01-11 06:00\n"
  with_group(Folder {}, [log], () => {
    expect run_command("times g week.csv") == CommandResult { exit_code: 2, stderr }
  })
}
