// Converts between instants, which are seconds since 1970 in UTC, and what a station's clock shows.
import time
import tzdata
import zone
import ./sheets { bad_cell }

// A local date, as a number of days since 1970.
pub type Day = Int

pub type WallClock { zone: zone.Zone }

pub fn WallClock.read(cell: Str) -> WallClock {
  found = tzdata.load(cell)
    else fail bad_cell("time_zone", cell, "isn't a time zone, such as Europe/London")
  WallClock { zone: found }
}

// A WallClock only handles these instants. That leaves a spare year at each end of what `time`
// handles, for looking at the days nearby.
pub fn is_in_calendar(instant: Int) -> Bool {
  Moment.checked_from_seconds(instant) is some(moment) and 1 <= time.date(moment).year <= 9998
}

fn WallClock.local(self, instant: Int) -> zone.LocalTime {
  @zone.to_local(Moment.from_seconds(instant))
}

pub fn WallClock.day(self, instant: Int) -> Day { @local(instant).date.day_number() }

pub fn WallClock.hour(self, instant: Int) -> Int { @local(instant).time.hour }

// Such as "Mon 2027-01-11 06:00:00".
pub fn WallClock.show(self, instant: Int) -> Text {
  // In the hour that repeats when the clocks go back, the zone's name says which one is meant.
  is_repeated = @zone.to_moment(@local(instant)) is :ambiguous(_, _)
  @zone.format(if is_repeated { "%a %F %T %Z" } else { "%a %F %T" }, Moment.from_seconds(instant))
}

fn WallClock.resolve(self, day: Day, at: time.TimeOfDay) -> zone.LocalResult {
  @zone.to_moment(zone.LocalTime { date: time.Date.from_day_number(day), time: at })
}

// When the clock shows this time. On the day that it changes, that may be twice or never.
pub fn WallClock.instants(self, day: Day, at: time.TimeOfDay) -> List<Int> {
  claim every instant in result { (day - 1) * 86_400 < instant < (day + 2) * 86_400 }

  found: List<Int> = match @resolve(day, at) {
    :unique(only) => [only.seconds()]
    :ambiguous(first, second) => [first.seconds(), second.seconds()]
    :skipped(_, _) => []
  }

  if not found.all(instant => (day - 1) * 86_400 < instant < (day + 2) * 86_400) {
    panic("no time zone is as much as a day from UTC")
  }

  found
}

// When the clock first shows this time, or jumps over it.
pub fn WallClock.first_reaches(self, day: Day, at: time.TimeOfDay) -> Int {
  moment = match @resolve(day, at) {
    :unique(first) | :ambiguous(first, _) => first
    :skipped(before, _) => @zone.next_change(before) else panic("only a clock change skips a time")
  }

  moment.seconds()
}

// When the day begins.
pub fn WallClock.midnight(self, day: Day) -> Int {
  @first_reaches(day, time.TimeOfDay.from_ms_since_midnight(0))
}

// Reads a playlist's start, such as "2027-01-11 06:00".
pub fn WallClock.read_start(self, cell: Str) -> Int {
  for pattern in ["%F %R", "%F %T", "%F %R %z", "%F %T %z"] {
    parsed = zone.parse(pattern, cell) else continue

    // zone.parse takes this for a leap second, and moves it to the next minute.
    if cell.contains(":60") { break }

    start = match parsed.moment_in(@zone) {
      :unique(first) | :ambiguous(first, _) => first
      :skipped(_, _) => fail bad_cell("start", cell, "is skipped when the clocks go forward")
    }

    // An offset only says which pass of a repeated hour is meant. A show's hours, "06:00-10:00",
    // look like one too.
    if parsed.offset is some(offset) and offset != @zone.offset_at(start).seconds {
      fail bad_cell(
        "start",
        cell,
        "ends in an offset from UTC that isn't the station's at that time",
      )
    }

    return start.seconds()
  }

  fail bad_cell("start", cell, "isn't a date and a time, such as 2027-01-11 06:00")
}

// Reads 7:30, 07:30 or 07:30:15.
pub fn parse_time(text: Str) -> time.TimeOfDay? {
  at = try time.TimeOfDay.parse(if text.find(':') == 1 { "0{text}" } else { "{text}" })
  if text.has('.') { none } else { at }
}

type Weekday = mon | tue | wed | thu | fri | sat | sun

pub type Weekdays { chosen: Set<Weekday> }

// Reads days and ranges of days, such as "mon-wed; sat". A range may run through Sunday.
pub fn Weekdays.read(column: Str, cell: Str, if_blank: Str) -> Weekdays {
  parse_weekdays(if cell.is_empty() { if_blank } else { cell })
    else fail bad_cell(column, cell, "isn't a list of days, such as mon-fri or sat; sun")
}

fn parse_weekdays(text: Str) -> Weekdays? {
  var chosen = Set<Weekday>()
  for item in sheets.items(text) {
    (first_name, last_name) = item.cut('-')
    first = Int(try Weekday.from_name(first_name.trim().lower_ascii()))
    last = Int(try Weekday.from_name((last_name else first_name).trim().lower_ascii()))
    for step in 0..=(last - first).floor_mod(7) { chosen.add(Weekday.all[(first + step) % 7]) }
  }

  if chosen.is_empty() { none } else { Weekdays { chosen } }
}

pub fn Weekdays.count(self) -> Int { @chosen.size }

pub fn Weekdays.has(self, day: Day) -> Bool {
  @chosen.has(Weekday.all[time.Date.from_day_number(day).weekday() - 1])
}

// The proof that no break is missed rests on this. Rules after 2050 only repeat earlier ones.
test "no time zone is ever as much as a day from UTC" {
  for name in tzdata.names() {
    clock = WallClock.read(name)
    var moment = time.parse("0001-01-01T00:00:00Z") else panic("that's a time")
    while time.date(moment).year <= 2050 {
      expect clock.zone.offset_at(moment).seconds.abs() < 86_400
      moment = clock.zone.next_change(moment) else break
    }
  }
}

test "days of the week" {
  expect parse_weekdays("Sat - mon; wed")?.chosen == Set.of([Weekday.sat, :sun, :mon, :wed])
  expect parse_weekdays(each(";", "mon-", "monday", "mon tue")) is none
}

test "times of day" {
  expect parse_time(each("7:30", "07:30", "07:30:00")) == time.TimeOfDay.of(7, 30, 0)
  expect parse_time(each("", "7", "24:00", "07:30:00.5")) is none
}
