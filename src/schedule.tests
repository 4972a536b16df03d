import ./samples { group_of, library_of, log_sheet, mistakes_of }

fn schedule_of(rows: [Str], breaks: [Str] = []) -> Schedule {
  Schedule.read(group_of(["A,Europe/London"], breaks), library_of(["t,T,Ann,,4:00,5,"]), [
    log_sheet(rows),
  ])
}

fn starts(rows: [Str], breaks: [Str] = []) -> List<Text> {
  schedule = schedule_of(rows, breaks)
  schedule.timelines[0].plays.map(play => schedule.group.stations[0].clock.show(play.on_air.start))
}

test "a playlist runs on through midnight and its news" {
  expect starts(["A,2027-01-11 23:55,t,", ",,t,", ",,t,"], ["A,,*:00,3:00"])
    == ["Mon 2027-01-11 23:55:00", "Mon 2027-01-11 23:58:55", "Tue 2027-01-12 00:03:00"]
}

test "a playlist runs on through a clock change" {
  expect starts(["A,2027-03-28 00:58,t,", ",,t,"])[1] == "Sun 2027-03-28 02:01:55"
}

test "playlists air in time order, and one waits for the last track of another" {
  rows = ["A,2027-01-12 00:00,t,", "A,2027-01-11 23:58,t,"]
  expect starts(rows) == ["Mon 2027-01-11 23:58:00", "Tue 2027-01-12 00:01:55"]
  expect schedule_of(rows).timelines[0].late_starts.is_empty()
}

test "waiting for a whole track is a late start" {
  schedule = schedule_of(["A,2027-01-11 23:58,t,", ",,t,", "A,2027-01-12 00:00,t,"])
  expect schedule.timelines[0].late_starts.map(
    late => (late.source.line, late.actual - late.planned)
  ) == [(4, 350)]
}

test "a playlist is late even if the other's last track starts in the same second" {
  schedule = schedule_of(["A,2027-01-11 23:56:05,t,", ",,t,", "A,2027-01-12 00:00,t,"])
  expect schedule.timelines[0].late_starts.map(late => late.actual - late.planned) == [235]
}

test "breaks can hold a playlist up for days" {
  expect starts(
    ["A,2027-01-11 06:00,t,", ",,t,"],
    ["A,mon-sat,0:00,24:00:00", "A,sun,0:01,24:00:00"],
  ) == ["Sun 2027-01-17 00:00:00", "Sun 2027-01-24 00:00:00"]
}

test "a day-long break holds up its last second, in the zones furthest from UTC" {
  zone = each("Pacific/Kiritimati", "Etc/GMT+12")
  (at, before) = each(("00:00:01", "00:00:00"), ("23:59:59", "23:59:58"))
  group = group_of(["A,{zone}"], ["A,sun,{at},24:00:00"])
  log = log_sheet(["A,2027-01-11 {before},t,"])
  schedule = Schedule.read(group, library_of(["t,T,Ann,,4:00,5,"]), [log])
  expect schedule.group.stations[0].clock.show(schedule.timelines[0].plays[0].on_air.start)
    == "Mon 2027-01-11 {at}"
}

test "playlists that can't be timed are refused" {
  row = "A,2027-01-11 06:00,t,"
  expect mistakes_of(() => starts([row, row]))
    == ["log:3: this playlist has the same station and start as log:2"]
  expect mistakes_of(() => starts([row], ["A,,*:00,60:00"]))
    == ["log:2: the breaks on A leave no time for music"]
  expect mistakes_of(() => starts(["A,9998-12-31 23:59,t,"]))
    == ["log:2: this playlist runs too near the end of the year 9998"]
}
