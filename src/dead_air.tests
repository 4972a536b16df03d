import server/scenarios { run_command }
import ./commands { Folder, expect_check, hourly_news, with_group }

test "dead air is added up on both sides of the news, and the limit itself is allowed"
    with scenarios {
  log: [Str] = [
    "Coast,2027-01-11 06:52,sea",
    "Coast,2027-01-11 06:56:30,neon",
    ",,id",
    "Coast,2027-01-11 07:03:11,rain",
  ]
  folder = Folder { stations: ["Coast,Europe/London,,,,,,,,,30"], breaks: hourly_news }
  with_group(folder, log, () => expect_check(1, """
    Dead air: 31s (the limit is 30s)
      Coast  Mon 2027-01-11 06:59:30  week.csv:4  [jingle] Station ID
      Coast  Mon 2027-01-11 07:03:11  week.csv:5  Otto Fenn - Late Rain

    1 finding in 3 plays.

    """))
}

test "dead air begins when the longest track ends, though a later row is shown" with scenarios {
  tracks: [Str] = ["sea,Open Sea,Ann Reed,,4:00,30,,", "id,Station ID,,,0:10,,,jingle"]
  log: [Str] = ["Coast,2027-01-11 06:10,sea", ",,id", "Coast,2027-01-11 06:14:01,id"]
  with_group(Folder { stations: ["Coast,UTC,,,,,,,,,0"], tracks }, log, () => expect_check(1, """
    Dead air: 1s (the limit is 0s)
      Coast  Mon 2027-01-11 06:13:30  week.csv:3  [jingle] Station ID
      Coast  Mon 2027-01-11 06:14:01  week.csv:4  [jingle] Station ID

    1 finding in 1 play.

    """))
}

// Two years without a leap day have 17,520 hours, each with 57 minutes that aren't news.
test "dead air may last for years, through their clock changes" with scenarios {
  log: [Str] = ["Coast,2025-01-11 06:01,id", "Coast,2027-01-11 06:03:10,id"]
  folder = Folder { stations: ["Coast,Europe/London,,,,,,,,,30"], breaks: hourly_news }
  with_group(folder, log, () => {
    expect run_command("check g week.csv").stdout.starts_with("Dead air: {17_520 * 57 / 60}h (the")
  })
}
