// A station's rotation rules, and how each is read from its cell.
import ./commutes { Commute }
import ./sheets { bad_cell }

// On how many days in a week it takes for a song to be reported.
pub type DayCount = Int where 2 <= it <= 7

pub data Rules {
  // The fewest seconds from one start to the next.
  artist_spacing: Size,
  song_spacing: Size,

  same_hour_days: DayCount?,
  commute: Commute?,
}

// Reads minutes, and returns seconds.
pub fn read_spacing(column: Str, cell: Str) -> Size {
  if cell.is_empty() { return 0 }
  minutes_as_seconds(cell) else fail bad_cell(column, cell, "isn't a number of minutes, such as 90")
}

fn minutes_as_seconds(text: Str) -> Size? { Size.of(try (try text.to_int()).checked_mul(60)) }

pub fn read_day_count(column: Str, cell: Str) -> DayCount? {
  if cell.is_empty() { return none }
  if cell.to_int() is some(number) and DayCount.of(number) is some(count) { return count }
  fail bad_cell(column, cell, "isn't a number of days from 2 to 7")
}
