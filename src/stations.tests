import ./samples { group_of, mistakes_of }
import ./timing { Span }

// The starts of a London station's breaks that are on air in the three hours after `from`.
fn breaks_after(from: Str, rows: [Str]) -> List<Text> {
  group = group_of(["A,Europe/London"], rows)
  station = group.stations[0]
  start = station.clock.read_start(from)
  period = Span { start, end: start + 3 * 3600 }
  spans = breaks.around(period, station.breaks, station.clock)
  spans.filter(span => span.overlaps(period)).map(span => station.clock.show(span.start))
}

test "breaks recur on their own days, and one may run past midnight" {
  rows = ["a,mon-fri,2:30,1:00", "A,sat; sun,1:30,1:00", "A,sun,23:58:30,3:00"]
  expect breaks_after("2027-01-11 00:00", rows)
    == ["Sun 2027-01-10 23:58:30", "Mon 2027-01-11 02:30:00"]
}

test "hourly news stays hourly when the clocks change" {
  expect breaks_after("2027-03-28 00:00", ["A,,*:00,3:00"])
    == ["Sun 2027-03-28 00:00:00", "Sun 2027-03-28 02:00:00", "Sun 2027-03-28 03:00:00"]
  expect breaks_after("2027-10-31 00:00", ["A,,*:00,3:00"])
    == ["Sun 2027-10-31 00:00:00", "Sun 2027-10-31 01:00:00 BST", "Sun 2027-10-31 01:00:00 GMT"]
}

test "mistakes in the stations" {
  expect mistakes_of(() => group_of(["A,UTC", "a,UTC", "B,London"])) == [
    `stations:3: station: "a" is listed twice`,
    `stations:4: time_zone: "London" isn't a time zone, such as Europe/London`,
  ]
}

test "mistakes in the breaks" {
  expect mistakes_of(() => group_of(["A,UTC"], ["B,,1:00,60", "A,daily,1:00,60", "A,,*:60,60"]))
    == [
      `breaks:2: station: "B" isn't one of the stations`,
      `breaks:3: days: "daily" isn't a list of days, such as mon-fri or sat; sun`,
      `breaks:4: at: "*:60" isn't a time, such as 13:00, or *:30 for every hour`,
    ]
}

test "mistakes in the rules" {
  cell = each("1:30", "-1", "9223372036854775807")
  expect mistakes_of(() => group_of(["A,UTC,{cell}"]))
    == ["stations:2: artist_minutes: \"{cell}\" isn't a number of minutes, such as 90"]
}

test "mistakes in the optional columns" {
  cell = each("-1", "0:30", "1.5", "30s")
  rows = ["A,UTC,,,,,,,,fade", "B,UTC,,,,,,,,,{cell}", "C,UTC,,,,,,,,WAIT,9223372036854775807"]
  expect mistakes_of(() => group_of(rows)) == [
    `stations:2: overrun: "fade" isn't wait, drop or cut`,
    "stations:3: silence_seconds: \"{cell}\" isn't a whole number of seconds, such as 30",
  ]
}

test "a count of days is from 2 to 7" {
  cell = each("1", "8")
  expect mistakes_of(() => group_of(["A,UTC,,,{cell}"]))
    == ["stations:2: same_hour_days: \"{cell}\" isn't a number of days from 2 to 7"]
}

test "a commute rule that could never report anything is refused" {
  rows = ["A,UTC,,,,9:00-7:00", "B,UTC,,,,,,3", "C,UTC,,,,7:00-9:00,mon", "D,UTC,,,,7:00-9:00,,6"]
  expect mistakes_of(() => group_of(rows)) == [
    `stations:2: commute: "9:00-7:00" isn't a part of one day, such as 07:00-09:00`,
    `stations:3: commute: "" isn't a part of one day, such as 07:00-09:00`,
    `stations:4: commute_days: "mon" is only one day`,
    `stations:5: commute_mornings: "6" is more than the 5 commute days`,
  ]
}

test "a sister has to be another station" {
  expect mistakes_of(() => group_of(["A,UTC,,,,,,,a", "B,UTC,,,,,,,A; C"])) == [
    `stations:2: shares_audience_with: "a" is this station`,
    `stations:3: shares_audience_with: "C" isn't one of the stations`,
  ]
}
