import server/scenarios
import ./commands { Folder, expect_check, hourly_news, with_group }
import ./report
import ./samples { group_of, library_of, log_sheet }
import ./view { View }

const songs: [Str] = [
  "ann,Alone,Ann,,3:00,,",
  "bo,Blue,Bo,,3:00,,",
  "duet,Both,Ann; Bo,,3:00,,",
  "guest,Visit,Cy,Ann,3:00,,",
  "band,Loud,Tides,,3:00,,",
  "side,Quiet,Ebb,,3:00,,",
  "cover,Alone Again,Di,,3:00,,ann",
]

// The report's first line for each finding.
fn headlines(stations: [Str], rows: [Str], breaks: [Str] = []) -> List<Text> {
  library = library_of(songs, ["Tides,Ann; Bo", "Ebb,Bo; Eve"])
  schedule = Schedule.read(group_of(stations, breaks), library, [log_sheet(rows)])
  whole = View(schedule, none)
  findings(schedule).map(finding => "{report.findings(whole, [finding], []).lines()[0]}")
}

// The tracks play back to back, on a station that keeps artists an hour apart.
fn artist_clashes(codes: [Str]) -> List<Text> {
  headlines(["A,UTC,60"], ["A,2027-01-11 06:00,{codes.join(",\n,,")},"])
}

test "spacing is right to the second, across midnight" {
  expect headlines(["A,UTC,60,60"], ["A,2027-01-11 23:30,ann,", "A,2027-01-12 00:30,ann,"])
    .is_empty()
  expect headlines(["A,UTC,60,60"], ["A,2027-01-11 23:30,ann,", "A,2027-01-12 00:29:59,ann,"]) == [
    "Artist too soon: Ann back after 59m 59s (the rule is 1h)",
    "Song too soon: Alone back after 59m 59s (the rule is 1h)",
  ]
}

test "spacing is in real time when the clocks go forward" {
  expect headlines(["A,Europe/London,60"], ["A,2027-03-28 00:50,ann,", "A,2027-03-28 02:10,ann,"])
    == ["Artist too soon: Ann back after 20m (the rule is 1h)"]
}

test "each station has its own rules and its own plays" {
  rows = ["A,2027-01-11 06:00,ann,", "B,2027-01-11 06:10,ann,", "B,2027-01-11 06:40,ann,"]
  expect headlines(["A,UTC,60,60", "B,UTC,30"], rows).is_empty()
}

test "a guest, a duet partner and a band member each appear" {
  other = each("guest", "duet", "band")
  expect artist_clashes(each(["ann", other], [other, "ann"]))
    == ["Artist too soon: Ann back after 3m (the rule is 1h)"]
}

test "bands that share a member clash, and two members on their own don't" {
  expect artist_clashes(["band", "side"]) == ["Artist too soon: Bo back after 3m (the rule is 1h)"]
  expect artist_clashes(["ann", "bo"]).is_empty()
}

test "a pair of plays is reported once" {
  expect artist_clashes(["band", "band"])
    == ["Artist too soon: Tides back after 3m (the rule is 1h)"]
  expect artist_clashes(["band", "duet"])
    == ["Artist too soon: Ann + Bo back after 3m (the rule is 1h)"]
}

test "a duet can clash with two plays" {
  expect artist_clashes(["ann", "bo", "duet"]) == [
    "Artist too soon: Ann back after 6m (the rule is 1h)",
    "Artist too soon: Bo back after 3m (the rule is 1h)",
  ]
}

test "another artist's version is the same song" {
  expect headlines(["A,UTC,60,60"], ["A,2027-01-11 06:00,ann,", ",,cover,"])
    == ["Song too soon: Alone back after 3m (the rule is 1h)"]
}

// A row for each of these days in January 2027, whose 11th is a Monday.
fn on_days(days: [Int], at: Str, code: Str = "ann") -> Text {
  days.map(day => "A,2027-01-{day} {at},{code},").join("\n")
}

test "a song is stuck in an hour, in any of its versions" {
  rows = [on_days([11], "14:00")[..], on_days([13], "14:59:59", "cover"), on_days([17], "14:30")]
  expect headlines(["A,UTC,,,3"], rows) == ["Same hour: Alone starts in the 14:00 hour on 3 days"]
}

test "a second play on one day, another hour and an eighth day don't make a song stuck" {
  third = each(on_days([13], "14:30"), on_days([14], "13:59:59"), on_days([18], "14:00"))
  expect headlines(["A,UTC,,,3"], [on_days([11, 13], "14:00"), third]).is_empty()
}

test "the hour is by the station's clock" {
  expect headlines(["A,Europe/London,,,2"], ["A,2027-03-27 09:10,ann,", "A,2027-03-28 09:10,ann,"])
    == ["Same hour: Alone starts in the 09:00 hour on 2 days"]
}

const commuter_station: Str = "A,UTC,,,,7:30-8:30"

test "a commuter hears a song every morning, if only for a second" {
  friday = on_days([15], each("07:27:01", "08:29:59"), "cover")
  expect headlines([commuter_station], [on_days([11, 12, 13, 14], "08:00"), friday])
    == ["Commute: Alone is heard on 5 mornings"]
}

test "one morning without the song is enough, and a Saturday doesn't make up for it" {
  fifth = each(on_days([15], "07:27:00"), on_days([15], "08:30:00"), on_days([16], "08:00"))
  expect headlines([commuter_station], [on_days([11, 12, 13, 14], "08:00"), fifth]).is_empty()
}

test "mornings in a row carry across a weekend" {
  expect headlines([commuter_station], [on_days([13, 14, 15, 18, 19], "08:00")])
    == ["Commute: Alone is heard on 5 mornings"]
}

test "a station can choose its commute days, and how many it takes" {
  expect headlines(["{commuter_station},sun-thu,2"], [on_days([10, 12, 15], "08:00")])
    == ["Commute: Alone is heard on 2 mornings"]
}

test "a commute whose start is skipped begins when the clocks go forward" {
  rows = ["A,2027-03-27 01:40,ann,", "A,2027-03-28 02:00,ann,"]
  expect headlines(["A,Europe/London,,,,1:30-2:10,sat-sun"], rows)
    == ["Commute: Alone is heard on 2 mornings"]
  expect headlines(["A,Europe/London,,,,1:30-2:00,sat-sun"], rows).is_empty()
}

test "sister stations clash while both have a song on air, whichever names the other" {
  (of_a, of_b) = each(("B", ""), ("", "A"), ("B", "A"))
  stations = ["A,UTC,,,,,,,{of_a}", "B,UTC,,,,,,,{of_b}"]
  (at, shared) = each(("23:57:00", ""), ("23:57:01", "1s"), ("23:59:59", "2m 59s"))
  found =
    headlines([stations[0], stations[1]], ["A,2027-01-12 00:00,ann,", "B,2027-01-11 {at},cover,"])
  expect found.join("")
    == if shared.is_empty() {
      ""
    } else {
      "Simultaneous: Alone Again is on two stations for {shared}"
    }
}

test "plays that start together are reported once, across time zones" {
  stations: [Str] = ["A,Europe/London,,,,,,,B", "B,Europe/Paris"]
  expect headlines(stations, ["A,2027-01-11 06:00,ann,", "B,2027-01-11 06:00,ann,"]).is_empty()
  expect headlines(stations, ["A,2027-01-11 06:00,ann,", "B,2027-01-11 07:00,ann,"])
    == ["Simultaneous: Alone is on two stations for 3m"]
}

test "two stations that only share a sister don't clash" {
  stations: [Str] = ["A,UTC", "B,UTC", "C,UTC,,,,,,,A; B"]
  expect headlines(stations, ["A,2027-01-11 06:00,ann,", "B,2027-01-11 06:00,ann,"]).is_empty()
}

test "adverts, jingles and talk take up time, but aren't plays and name nobody" with scenarios {
  stations: [Str] = ["Coast,Europe/London,60,180,,,,,Gold", "Gold,Europe/London,60,180"]
  tracks: [Str] = [
    "sea,Open Sea,Ann Reed & Sons,,4:00,5,,",
    "neon,Neon,Kit Vale & Sons,,3:00,,,",
    "id,Station ID,,,0:10,,,Jingle",
    "ad,Sale (feat. Sons),Sons,Kit Vale,0:30,,sea,advert",
    "chat,Interview,Kit Vale,,2:00,,nothing,talk",
    "kite,Paper Kite,Kit Vale,,3:20,,,",
  ]
  log: [Str] = [
    "Coast,2027-01-11 06:10,id",
    ",,sea",
    ",,ad",
    ",,neon",
    ",,id",
    ",,chat",
    ",,ad",
    ",,kite",
    "Gold,2027-01-11 06:10,id",
  ]
  with_group(Folder { stations, tracks }, log, () => expect_check(1, """
    Artist too soon: Kit Vale back after 5m 40s (the rule is 1h)
      Coast  Mon 2027-01-11 06:14:35  week.csv:5  Kit Vale & Sons - Neon
      Coast  Mon 2027-01-11 06:20:15  week.csv:9  Kit Vale - Paper Kite

    1 finding in 3 plays.

    """))
}

test "a dropped row isn't a play, and doesn't hide one" with scenarios {
  stations: [Str] = ["Coast,Europe/London,60,180,,,,,Gold,drop", "Gold,Europe/London"]
  log: [Str] = [
    "Coast,2027-01-11 06:54,sea",
    ",,neon",
    ",,rain",
    ",,sea",
    "Coast,2027-01-11 07:00,kite",
    ",,rain",
    "Gold,2027-01-11 07:03,rain",
  ]
  with_group(Folder { stations, breaks: hourly_news }, log, () => expect_check(1, """
    Artist too soon: Ann Reed back after 9m (the rule is 1h)
      Coast  Mon 2027-01-11 06:54:00  week.csv:2  Ann Reed - Open Sea
      Coast  Mon 2027-01-11 07:03:00  week.csv:6  Ann Reed - Paper Kite

    1 finding in 5 plays, with 2 rows dropped.

    """))
}

test "an advert that's cut is lost, and one that ends on the cut or overlaps isn't" with scenarios {
  tracks: [Str] = ["tyres,Acme Tyres,,,0:30,2,,ADVERT", "id,Station ID,,,0:10,,,jingle"]
  log: [Str] = [
    "Coast,2027-01-11 06:00:00,tyres",
    ",,tyres",
    ",,id",
    "Coast,2027-01-11 06:00:58,tyres",
    "Coast,2027-01-11 06:01:27,id",
    "Coast,2027-01-11 06:01:30,tyres",
  ]
  folder = Folder { stations: ["Coast,UTC,,,,,,,,cut"], tracks }
  with_group(folder, log, () => expect_check(1, """
    Advert lost: Acme Tyres
      Coast  Mon 2027-01-11 06:00:58  week.csv:5  [advert] Acme Tyres [faded for the next playlist after 0:29]

    1 finding in 0 plays, with 1 row dropped.

    """))
}

test "lost adverts and then dead air come after a station's other findings" with scenarios {
  log: [Str] = [
    "Coast,2027-01-11 06:40,neon",
    "Coast,2027-01-11 06:56:20,rain",
    ",,sofa",
    ",,tyres",
    ",,sofa",
    "Coast,2027-01-11 07:00,neon",
  ]
  folder = Folder { stations: ["Coast,Europe/London,60,,,,,,,drop,30"], breaks: hourly_news }
  with_group(folder, log, () => expect_check(1, """
    Artist too soon: Kit Vale back after 23m (the rule is 1h)
      Coast  Mon 2027-01-11 06:40:00  week.csv:2  Kit Vale - Neon
      Coast  Mon 2027-01-11 07:03:00  week.csv:7  Kit Vale - Neon

    Advert lost: Acme Tyres
      Coast  Mon 2027-01-11 06:59:50  week.csv:5  [advert] Acme Tyres [faded for the news after 0:10]

    Advert lost: Sofa Sale
      Coast  dropped  week.csv:6  [advert] Sofa Sale

    Dead air: 13m 20s (the limit is 30s)
      Coast  Mon 2027-01-11 06:40:00  week.csv:2  Kit Vale - Neon
      Coast  Mon 2027-01-11 06:56:20  week.csv:3  Otto Fenn - Late Rain

    4 findings in 3 plays, with 1 row dropped.

    """))
}

test "a chain of versions is too soon by a second, and a song with the same title isn't"
    with scenarios {
  tracks: [Str] = [
    "remix,Home (Club Mix),Jun Sato,,5:00,,live",
    "live,Home (Live),Mara Osei,,4:50,,home",
    "home,Home,Mara Osei,,3:35,4,",
    "other,Home,Otto Fenn,,3:00,,",
  ]
  log: [Str] = [
    "Coast,2027-01-11 22:10,home",
    ",,other",
    "Coast,2027-01-12 01:09:59,remix",
    "Coast,2027-01-12 04:09:59,live",
  ]
  stdout = """
    Song too soon: Home back after 2h 59m 59s (the rule is 3h)
      Coast  Mon 2027-01-11 22:10:00  week.csv:2  Mara Osei - Home
      Coast  Tue 2027-01-12 01:09:59  week.csv:4  Jun Sato - Home (Club Mix)

    1 finding in 4 plays.

    """
  with_group(Folder { tracks }, log, () => expect_check(1, stdout))
}

test "a song's hour and its commute each list their own plays" with scenarios {
  stations: [Str] = ["Coast,Europe/London,,,3,07:30-08:30,,3"]
  log: [Str] = [
    "Coast,2027-01-11 07:27:01,neon",
    "Coast,2027-01-12 07:27,neon",
    "Coast,2027-01-13 08:29:59,neon",
    "Coast,2027-01-15 08:00,neon",
    "Coast,2027-01-16 07:59:59,neon",
  ]
  stdout = """
    Same hour: Neon starts in the 07:00 hour on 3 days
      Coast  Mon 2027-01-11 07:27:01  week.csv:2  Kit Vale - Neon
      Coast  Tue 2027-01-12 07:27:00  week.csv:3  Kit Vale - Neon
      Coast  Sat 2027-01-16 07:59:59  week.csv:6  Kit Vale - Neon

    Commute: Neon is heard on 3 mornings
      Coast  Mon 2027-01-11 07:27:01  week.csv:2  Kit Vale - Neon
      Coast  Wed 2027-01-13 08:29:59  week.csv:4  Kit Vale - Neon
      Coast  Fri 2027-01-15 08:00:00  week.csv:5  Kit Vale - Neon

    2 findings in 5 plays.

    """
  with_group(Folder { stations }, log, () => expect_check(1, stdout))
}
