// Finds a song that's heard at the same time of day, day after day.
import ./schedule { Play }
import ./wall_clock { Day }

const week = 7

pub data Hearing { day: Day, play: Play }

// Takes the hearings of one song at one time of day. Keeps those in a week that has `threshold` or
// more days with a hearing. A week is any seven days in a row.
pub fn habitual(hearings: [Hearing], threshold: Int) -> List<Hearing> {
  claim every hearing in result {
    hearings.has(hearing) and is_habit(hearing.day, hearings, threshold)
  }

  claim every hearing in hearings {
    if is_habit(hearing.day, hearings, threshold) { result.has(hearing) }
  }

  days = Set.of(hearings.map(hearing => hearing.day))

  // The set has the same days as the hearings, so every week counts the same in both.
  prove every first: Int { days_in_week(first, days) == days_heard(first, hearings) }
  prove every hearing in hearings {
    is_crowded(hearing.day, days, threshold) == is_habit(hearing.day, hearings, threshold)
  }

  hearings.filter(hearing => is_in_crowded_week(hearing.day, days, threshold))
}

fn is_in_crowded_week(day: Day, days: Set<Day>, threshold: Int) -> Bool {
  claim result == is_crowded(day, days, threshold)

  for first in day - week + 1..day + 1 {
    if count_in_week(first, days) >= threshold { return true }
  }

  false
}

fn count_in_week(first: Day, days: Set<Day>) -> Int {
  claim result == days_in_week(first, days)

  var count = 0
  for day in first..first + week {
    if days.has(day) { count += 1 }
  }

  count
}

pub spec fn is_habit(day: Day, hearings: [Hearing], threshold: Int) -> Bool {
  any first in day - 6..=day { days_heard(first, hearings) >= threshold }
}

spec fn days_heard(first: Day, hearings: [Hearing]) -> Int {
  range_list(first, first + 7).count(day => hearings.any(hearing => hearing.day == day))
}

spec fn is_crowded(day: Day, days: Set<Day>, threshold: Int) -> Bool {
  any first in day - 6..=day { days_in_week(first, days) >= threshold }
}

spec fn days_in_week(first: Day, days: Set<Day>) -> Int {
  range_list(first, first + 7).count(day => days.has(day))
}
