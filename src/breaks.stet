// A station's fixed news breaks, which recur by its own clock.
import time
import ./lengths
import ./sheets { bad_cell }
import ./timing { Length, Span }
import ./wall_clock { WallClock, Weekdays }

pub type FixedBreak { days: Weekdays, times: List<time.TimeOfDay>, length: Length }

pub fn FixedBreak.read(days: Str, at: Str, length: Str) -> FixedBreak {
  times = parse_times(at)
    else fail bad_cell("at", at, "isn't a time, such as 13:00, or *:30 for every hour")
  FixedBreak {
    days: Weekdays.read("days", days, if_blank: "mon-sun"),
    times,
    length: lengths.read_length(length),
  }
}

fn parse_times(at: Str) -> List<time.TimeOfDay>? {
  past_hour = at.strip_prefix("*:") else return [try wall_clock.parse_time(at)]
  var times = List<time.TimeOfDay>()
  for hour in 0..24 { times.push(try wall_clock.parse_time("{hour}:{past_hour}")) }
  times
}

// Every airing of these breaks that touches `period`, and some on either side of it.
pub fn around(period: Span, breaks: [FixedBreak], clock: WallClock) -> List<Span> {
  claim timing.in_start_order(result)

  var spans = List<Span>()

  // A break lasts up to 24 hours, which can reach across the whole of a 23-hour day.
  for day in clock.day(period.start) - 2..=clock.day(period.end) + 1 {
    for fixed in breaks {
      if not fixed.days.has(day) { continue }
      for start in fixed.times.flat_map(at => clock.instants(day, at)) {
        spans.push(Span { start, end: start + fixed.length })
      }
    }
  }

  spans.sort_by_int(span => span.start)
  spans
}
