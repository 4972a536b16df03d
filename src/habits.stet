// Finds a song that's heard at the same time of day, day after day.
import ./schedule { Play }
import ./wall_clock { Day }

const week = 7

pub data Hearing { day: Day, play: Play }

// Takes the hearings of one song at one time of day. Keeps those in a week that has `threshold` or
// more days with a hearing. A week is any seven days in a row.
pub fn habitual(hearings: [Hearing], threshold: Int) -> List<Hearing> {
  days = Set.of(hearings.map(hearing => hearing.day))
  hearings.filter(hearing => is_in_crowded_week(hearing.day, days, threshold))
}

fn is_in_crowded_week(day: Day, days: Set<Day>, threshold: Int) -> Bool {
  for first in day - week + 1..day + 1 {
    if count_in_week(first, days) >= threshold { return true }
  }

  false
}

fn count_in_week(first: Day, days: Set<Day>) -> Int {
  var count = 0
  for day in first..first + week {
    if days.has(day) { count += 1 }
  }

  count
}
