// A station's rotation rules, and how each is read from its cell.
import ./sheets { bad_cell }

pub data Rules {
  // The fewest seconds from one start to the next.
  artist_spacing: Size,
  song_spacing: Size,
}

// Reads minutes, and returns seconds.
pub fn read_spacing(column: Str, cell: Str) -> Size {
  if cell.is_empty() { return 0 }
  minutes_as_seconds(cell) else fail bad_cell(column, cell, "isn't a number of minutes, such as 90")
}

fn minutes_as_seconds(text: Str) -> Size? { Size.of(try (try text.to_int()).checked_mul(60)) }
