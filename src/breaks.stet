// A station's fixed news breaks, which recur by its own clock.
import time
import ./lengths
import ./sheets { Source, bad_cell }
import ./timing { Length, Span }
import ./wall_clock { Day, WallClock, Weekdays }

pub type FixedBreak {
  days: Weekdays,
  times: List<time.TimeOfDay>,
  pub readonly length: Length,
  pub readonly source: Source,
}

pub fn FixedBreak.read(days: Str, at: Str, length: Str, source: Source) -> FixedBreak {
  times = parse_times(at)
    else fail bad_cell("at", at, "isn't a time, such as 13:00, or *:30 for every hour")
  FixedBreak {
    days: Weekdays.read("days", days, if_blank: "mon-sun"),
    times,
    length: lengths.read_length(length),
    source,
  }
}

fn parse_times(at: Str) -> List<time.TimeOfDay>? {
  past_hour = at.strip_prefix("*:") else return [try wall_clock.parse_time(at)]
  var times = List<time.TimeOfDay>()
  for hour in 0..24 { times.push(try wall_clock.parse_time("{hour}:{past_hour}")) }
  times
}

// Every airing of these breaks that touches `period`, and some on either side of it.
pub fn around(period: Span, breaks: [FixedBreak], clock: WallClock) -> List<Span> {
  claim timing.in_start_order(result)
  claim every news in result {
    every second in news.start..news.end { is_on_air(second, breaks, clock) }
  }

  claim every second in period.start..period.end {
    if is_on_air(second, breaks, clock) { timing.is_news(result, second) }
  }

  var spans = List<Span>()

  // A break lasts up to a day, and a clock is less than a day from UTC.
  first_day = period.start.floor_div(86_400) - 2
  for day in first_day..period.end.floor_div(86_400) + 2 {
    invariant every news in spans {
      every second in news.start..news.end { is_on_air(second, breaks, clock) }
    }

    invariant every fixed in breaks {
      every done in first_day..day {
        every start: Int {
          if fixed.starts(done, start, clock) {
            any news in spans { news.start == start and news.end == start + fixed.length }
          }
        }
      }
    }

    spans += breaks.flat_map(fixed => fixed.airings(day, clock))
  }

  prove every second in period.start..period.end {
    if is_on_air(second, breaks, clock) { timing.is_news(spans, second) }
  }

  spans.sort_by_int(span => span.start)
  spans
}

// How many seconds of `period` aren't in any of these breaks.
pub fn seconds_without(period: Span, breaks: [FixedBreak], clock: WallClock) -> Int {
  claim result == count_without(period.start, period.end, breaks, clock)

  // A mistyped year leaves a gap of centuries, whose breaks wouldn't all fit in memory.
  var seconds = 0, start = period.start
  while start < period.end {
    piece = Span { start, end: min(start + 365 * 86_400, period.end) }
    seconds += piece.seconds_outside(around(piece, breaks, clock))
    start = piece.end
  }

  seconds
}

pub spec fn count_without(from: Int, until: Int, breaks: [FixedBreak], clock: WallClock) -> Int {
  range_list(from, until).count(second => not is_on_air(second, breaks, clock))
}

fn FixedBreak.airings(self, day: Day, clock: WallClock) -> List<Span> {
  claim every news in result {
    @starts(day, news.start, clock) and news.end == news.start + @length
  }

  claim every start: Int {
    if @starts(day, start, clock) {
      any news in result { news.start == start }
    }
  }

  if not @days.has(day) { return [] }
  @times.flat_map(at => clock.instants(day, at)).map(start => Span { start, end: start + @length })
}

// Whether the break starts at this instant, as one of the airings of that day.
spec fn FixedBreak.starts(self, day: Day, instant: Int, clock: WallClock) -> Bool {
  claim if result { (day - 1) * 86_400 < instant < (day + 2) * 86_400 }

  @days.has(day) and any at in @times {
    clock.instants(day, at) returns _ and clock.instants(day, at).has(instant)
  }
}

// Whether any airing of these breaks, on any day at all, covers this second.
pub spec fn is_on_air(second: Int, breaks: [FixedBreak], clock: WallClock) -> Bool {
  opaque

  any fixed in breaks {
    any day: time.DayNumber {
      any start: Int {
        fixed.starts(day, start, clock) and start <= second < start + fixed.length
      }
    }
  }
}
