// Runs the real main on groups that use the optional columns.
import server/scenarios { CommandResult, run_command }
import ./commands { Folder, expect_check, expect_times, hourly_news, with_group, write_log }

test "adverts, jingles and talk take up time, but aren't plays and name nobody" with scenarios {
  stations: [Str] = ["Coast,Europe/London,60,180,,,,,Gold", "Gold,Europe/London,60,180"]
  tracks: [Str] = [
    "sea,Open Sea,Ann Reed & Sons,,4:00,5,,",
    "neon,Neon,Kit Vale & Sons,,3:00,,,",
    "id,Station ID,,,0:10,,,Jingle",
    "ad,Sale (feat. Sons),Sons,Kit Vale,0:30,,sea,advert",
    "chat,Interview,Kit Vale,,2:00,,nothing,talk",
    "kite,Paper Kite,Kit Vale,,3:20,,,",
  ]
  log: [Str] = [
    "Coast,2027-01-11 06:10,id",
    ",,sea",
    ",,ad",
    ",,neon",
    ",,id",
    ",,chat",
    ",,ad",
    ",,kite",
    "Gold,2027-01-11 06:10,id",
  ]
  with_group(Folder { stations, tracks }, log, () => expect_check(1, """
    Artist too soon: Kit Vale back after 5m 40s (the rule is 1h)
      Coast  Mon 2027-01-11 06:14:35  week.csv:5  Kit Vale & Sons - Neon
      Coast  Mon 2027-01-11 06:20:15  week.csv:9  Kit Vale - Paper Kite

    1 finding in 3 plays.

    """))
}

test "a track that isn't a song prints with its kind, and fades as a song does" with scenarios {
  log: [Str] = ["Coast,2027-01-11 06:59:40,id", ",,tyres"]
  folder = Folder { stations: ["Coast,UTC"], breaks: hourly_news }
  with_group(folder, log, () => expect_times("""
    Coast  Mon 2027-01-11 06:59:40  week.csv:2  [jingle] Station ID
    Coast  Mon 2027-01-11 06:59:50  week.csv:3  [advert] Acme Tyres [faded for the news after 0:10]

    """))
}

test "a song can't be a version of anything but a song" with scenarios {
  tracks: [Str] = ["id,Station ID,,,0:10,,,jingle", "sea,Open Sea,Ann Reed,,4:00,,id,song"]
  with_group(Folder { tracks }, ["Coast,2027-01-11 06:10,sea"], () => {
    stderr = "rotation: g/library.csv:3: version_of: \"id\" isn't a song\n"
    expect run_command("check g week.csv") == CommandResult { exit_code: 2, stderr }
  })
}

test "a station waits for its spare tracks, drops them or cuts to the next playlist"
    with scenarios {
  stations: [Str] = ["Wait,UTC", "Drop,UTC,,,,,,,,drop", "Snip,UTC,,,,,,,,CUT"]
  log: [Str] = [
    "Wait,2027-01-11 06:55,neon",
    ",,sea",
    ",,rain",
    "Wait,2027-01-11 07:00,neon",
    "Drop,2027-01-11 06:55,neon",
    ",,sea",
    ",,rain",
    "Drop,2027-01-11 07:00,neon",
    "Snip,2027-01-11 06:55,neon",
    ",,sea",
    ",,rain",
    "Snip,2027-01-11 07:00,neon",
  ]
  with_group(Folder { stations }, log, () => expect_times("""
    Wait  Mon 2027-01-11 06:55:00  week.csv:2   Kit Vale - Neon
    Wait  Mon 2027-01-11 06:58:00  week.csv:3   Ann Reed - Open Sea
    Wait  Mon 2027-01-11 07:01:55  week.csv:4   Otto Fenn - Late Rain
    Wait  Mon 2027-01-11 07:04:55  week.csv:5   Kit Vale - Neon
    Drop  Mon 2027-01-11 06:55:00  week.csv:6   Kit Vale - Neon
    Drop  Mon 2027-01-11 06:58:00  week.csv:7   Ann Reed - Open Sea
    Drop  dropped                  week.csv:8   Otto Fenn - Late Rain
    Drop  Mon 2027-01-11 07:01:55  week.csv:9   Kit Vale - Neon
    Snip  Mon 2027-01-11 06:55:00  week.csv:10  Kit Vale - Neon
    Snip  Mon 2027-01-11 06:58:00  week.csv:11  Ann Reed - Open Sea [faded for the next playlist after 2:00]
    Snip  dropped                  week.csv:12  Otto Fenn - Late Rain
    Snip  Mon 2027-01-11 07:00:00  week.csv:13  Kit Vale - Neon

    """))
}

test "a cut acts as a break does, and news at that very second is named instead" with scenarios {
  log: [Str] = [
    "Coast,2027-01-11 06:16,sea",
    ",,neon",
    "Coast,2027-01-11 06:20,sea",
    ",,neon",
    "Coast,2027-01-11 06:24:01,rain",
    "Coast,2027-01-11 06:58,sea",
    "Coast,2027-01-11 07:00,neon",
  ]
  folder = Folder { stations: ["Coast,Europe/London,,,,,,,,cut"], breaks: hourly_news }
  with_group(folder, log, () => expect_times("""
    Coast  Mon 2027-01-11 06:16:00  week.csv:2  Ann Reed - Open Sea
    Coast  dropped                  week.csv:3  Kit Vale - Neon
    Coast  Mon 2027-01-11 06:20:00  week.csv:4  Ann Reed - Open Sea
    Coast  Mon 2027-01-11 06:23:55  week.csv:5  Kit Vale - Neon [faded for the next playlist after 0:06]
    Coast  Mon 2027-01-11 06:24:01  week.csv:6  Otto Fenn - Late Rain
    Coast  Mon 2027-01-11 06:58:00  week.csv:7  Ann Reed - Open Sea [faded for the news after 2:00]
    Coast  Mon 2027-01-11 07:03:00  week.csv:8  Kit Vale - Neon

    """))
}

test "the next playlist may be in another log, and a whole playlist may be dropped" with scenarios {
  log: [Str] = [
    "Coast,2027-01-11 06:58,sea",
    ",,neon",
    ",,rain",
    "Coast,2027-01-11 07:54,neon",
    "Coast,2027-01-11 07:55,rain",
  ]
  folder = Folder { stations: ["Coast,Europe/London,,,,,,,,drop"], breaks: hourly_news }
  with_group(folder, [], () => {
    write_log("a.csv", log)
    write_log("b.csv", ["Coast,2027-01-11 07:03,rain", "Coast,2027-01-11 07:57,sea", ",,neon"])
    stdout = """
      Coast  Mon 2027-01-11 06:58:00  a.csv:2  Ann Reed - Open Sea [faded for the news after 2:00]
      Coast  dropped                  a.csv:3  Kit Vale - Neon
      Coast  dropped                  a.csv:4  Otto Fenn - Late Rain
      Coast  Mon 2027-01-11 07:03:00  b.csv:2  Otto Fenn - Late Rain
      Coast  Mon 2027-01-11 07:54:00  a.csv:5  Kit Vale - Neon
      Coast  dropped                  a.csv:6  Otto Fenn - Late Rain
      Coast  Mon 2027-01-11 07:57:00  b.csv:3  Ann Reed - Open Sea [faded for the news after 3:00]
      Coast  Mon 2027-01-11 08:03:00  b.csv:4  Kit Vale - Neon

      """
    expect_times(stdout, logs: "a.csv b.csv")
  })
}

test "a dropped row isn't a play, and doesn't hide one" with scenarios {
  stations: [Str] = ["Coast,Europe/London,60,180,,,,,Gold,drop", "Gold,Europe/London"]
  log: [Str] = [
    "Coast,2027-01-11 06:54,sea",
    ",,neon",
    ",,rain",
    ",,sea",
    "Coast,2027-01-11 07:00,kite",
    ",,rain",
    "Gold,2027-01-11 07:03,rain",
  ]
  with_group(Folder { stations, breaks: hourly_news }, log, () => expect_check(1, """
    Artist too soon: Ann Reed back after 9m (the rule is 1h)
      Coast  Mon 2027-01-11 06:54:00  week.csv:2  Ann Reed - Open Sea
      Coast  Mon 2027-01-11 07:03:00  week.csv:6  Ann Reed - Paper Kite

    1 finding in 5 plays, with 2 rows dropped.

    """))
}

test "rows that are dropped can't run off the calendar" with scenarios {
  tracks: [Str] = ["id,ID,,,0:10,,,jingle", "day,All Day,,,24:00:00,,,talk"]
  log: [Str] = ["Coast,9998-12-31 06:00,id", ",,day", "Coast,9998-12-31 06:00:10,id"]
  folder = Folder { stations: ["Coast,UTC,,,,,,,,drop"], tracks }
  with_group(folder, log, () => expect_times("""
    Coast  Thu 9998-12-31 06:00:00  week.csv:2  [jingle] ID
    Coast  dropped                  week.csv:3  [talk] All Day
    Coast  Thu 9998-12-31 06:00:10  week.csv:4  [jingle] ID

    """))
}

test "an advert that's cut is lost, and one that ends on the cut or overlaps isn't" with scenarios {
  tracks: [Str] = ["tyres,Acme Tyres,,,0:30,2,,ADVERT", "id,Station ID,,,0:10,,,jingle"]
  log: [Str] = [
    "Coast,2027-01-11 06:00:00,tyres",
    ",,tyres",
    ",,id",
    "Coast,2027-01-11 06:00:58,tyres",
    "Coast,2027-01-11 06:01:27,id",
    "Coast,2027-01-11 06:01:30,tyres",
  ]
  folder = Folder { stations: ["Coast,UTC,,,,,,,,cut"], tracks }
  with_group(folder, log, () => expect_check(1, """
    Advert lost: Acme Tyres
      Coast  Mon 2027-01-11 06:00:58  week.csv:5  [advert] Acme Tyres [faded for the next playlist after 0:29]

    1 finding in 0 plays, with 1 row dropped.

    """))
}

test "lost adverts and then dead air come after a station's other findings" with scenarios {
  log: [Str] = [
    "Coast,2027-01-11 06:40,neon",
    "Coast,2027-01-11 06:56:20,rain",
    ",,sofa",
    ",,tyres",
    ",,sofa",
    "Coast,2027-01-11 07:00,neon",
  ]
  folder = Folder { stations: ["Coast,Europe/London,60,,,,,,,drop,30"], breaks: hourly_news }
  with_group(folder, log, () => expect_check(1, """
    Artist too soon: Kit Vale back after 23m (the rule is 1h)
      Coast  Mon 2027-01-11 06:40:00  week.csv:2  Kit Vale - Neon
      Coast  Mon 2027-01-11 07:03:00  week.csv:7  Kit Vale - Neon

    Advert lost: Acme Tyres
      Coast  Mon 2027-01-11 06:59:50  week.csv:5  [advert] Acme Tyres [faded for the news after 0:10]

    Advert lost: Sofa Sale
      Coast  dropped  week.csv:6  [advert] Sofa Sale

    Dead air: 13m 20s (the limit is 30s)
      Coast  Mon 2027-01-11 06:40:00  week.csv:2  Kit Vale - Neon
      Coast  Mon 2027-01-11 06:56:20  week.csv:3  Otto Fenn - Late Rain

    4 findings in 3 plays, with 1 row dropped.

    """))
}

test "dead air is added up on both sides of the news, and the limit itself is allowed"
    with scenarios {
  log: [Str] = [
    "Coast,2027-01-11 06:52,sea",
    "Coast,2027-01-11 06:56:30,neon",
    ",,id",
    "Coast,2027-01-11 07:03:11,rain",
  ]
  folder = Folder { stations: ["Coast,Europe/London,,,,,,,,,30"], breaks: hourly_news }
  with_group(folder, log, () => expect_check(1, """
    Dead air: 31s (the limit is 30s)
      Coast  Mon 2027-01-11 06:59:30  week.csv:4  [jingle] Station ID
      Coast  Mon 2027-01-11 07:03:11  week.csv:5  Otto Fenn - Late Rain

    1 finding in 3 plays.

    """))
}

test "dead air begins when the longest track ends, though a later row is shown" with scenarios {
  tracks: [Str] = ["sea,Open Sea,Ann Reed,,4:00,30,,", "id,Station ID,,,0:10,,,jingle"]
  log: [Str] = ["Coast,2027-01-11 06:10,sea", ",,id", "Coast,2027-01-11 06:14:01,id"]
  with_group(Folder { stations: ["Coast,UTC,,,,,,,,,0"], tracks }, log, () => expect_check(1, """
    Dead air: 1s (the limit is 0s)
      Coast  Mon 2027-01-11 06:13:30  week.csv:3  [jingle] Station ID
      Coast  Mon 2027-01-11 06:14:01  week.csv:4  [jingle] Station ID

    1 finding in 1 play.

    """))
}

// Two years without a leap day have 17,520 hours, each with 57 minutes that aren't news.
test "dead air may last for years, through their clock changes" with scenarios {
  log: [Str] = ["Coast,2025-01-11 06:01,id", "Coast,2027-01-11 06:03:10,id"]
  folder = Folder { stations: ["Coast,Europe/London,,,,,,,,,30"], breaks: hourly_news }
  with_group(folder, log, () => {
    expect run_command("check g week.csv").stdout.starts_with("Dead air: {17_520 * 57 / 60}h (the")
  })
}
