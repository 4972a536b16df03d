// When a station's commuters listen, and what they hear.
import time
import ./habits { Hearing }
import ./rules { DayCount }
import ./schedule { Play }
import ./sheets { bad_cell }
import ./timing { Span }
import ./wall_clock { Day, WallClock, Weekdays }

pub type Commute {
  from: time.TimeOfDay,
  until: time.TimeOfDay,
  days: Weekdays,
  pub readonly mornings: DayCount,
}

// Returns none if all three cells are blank.
pub fn Commute.read(times_cell: Str, days_cell: Str, mornings_cell: Str) -> Commute? {
  if times_cell.is_empty() and days_cell.is_empty() and mornings_cell.is_empty() { return none }
  (from, until) = parse_times(times_cell)
    else fail bad_cell("commute", times_cell, "isn't a part of one day, such as 07:00-09:00")

  days = Weekdays.read("commute_days", days_cell, if_blank: "mon-fri")
  every_morning =
    DayCount.of(days.count()) else fail bad_cell("commute_days", days_cell, "is only one day")
  mornings = rules.read_day_count("commute_mornings", mornings_cell) else every_morning
  if mornings > every_morning {
    fail bad_cell(
      "commute_mornings",
      mornings_cell,
      "is more than the {every_morning} commute days",
    )
  }

  Commute { from, until, days, mornings }
}

fn parse_times(text: Str) -> (time.TimeOfDay, time.TimeOfDay)? {
  (left, right) = text.cut('-')
  from = try wall_clock.parse_time(left.trim())
  until = try wall_clock.parse_time((try right).trim())
  if from.ms_since_midnight() < until.ms_since_midnight() { (from, until) } else { none }
}

// A commuter hears a play if any second of it falls in that day's commute.
pub fn Commute.hearings(self, play: Play, clock: WallClock) -> List<Hearing> {
  claim every hearing in result { hearing.play == play and @is_heard(play, hearing.day, clock) }
  claim every day in clock.day(play.on_air.start)..=clock.day(play.on_air.end) {
    if @is_heard(play, day, clock) { result.has(Hearing { day, play }) }
  }

  var hearings = List<Hearing>()
  for day in clock.day(play.on_air.start)..=clock.day(play.on_air.end) {
    if @on(day, clock) is some(trip) and trip.overlaps(play.on_air) {
      hearings.push(Hearing { day, play })
    }
  }

  hearings
}

spec fn Commute.is_heard(self, play: Play, day: Day, clock: WallClock) -> Bool {
  @days.has(day)
    and max(play.on_air.start, clock.first_reaches(day, @from))
      < min(play.on_air.end, clock.first_reaches(day, @until))
}

// Returns none on a day off, or if a clock change skips the whole commute.
fn Commute.on(self, day: Day, clock: WallClock) -> Span? {
  if not @days.has(day) { return none }
  start = clock.first_reaches(day, @from)
  end = clock.first_reaches(day, @until)
  if start < end { Span { start, end } } else { none }
}
