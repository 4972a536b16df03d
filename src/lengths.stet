// Lengths of time in whole seconds, as schedulers write them.
import ./sheets { bad_cell }
import ./timing { Cue, Length }

// Reads 225, 3:45 or 0:03:45.
fn parse(text: Str) -> Int? {
  var seconds = 0
  for index, part in text.split(':').list() {
    number = try Int.of(try part.to_u64())
    if index > 2 or (index > 0 and (part.size != 2 or number > 59)) { return none }
    seconds = try (try seconds.checked_mul(60)).checked_add(number)
  }

  seconds
}

pub fn read_length(cell: Str) -> Length {
  if parse(cell) is some(seconds) and Length.of(seconds) is some(length) { return length }
  fail bad_cell("length", cell, "isn't a length from a second to a day, such as 3:45")
}

// Gives a track the overlap that a cell holds, or `if_blank`.
pub fn read_cue(length: Length, overlap_cell: Str, if_blank: Int) -> Cue {
  seconds = if overlap_cell.is_empty() { some(if_blank) } else { parse(overlap_cell) }
  if seconds is some(overlap) and overlap < length { return Cue { length, overlap } }
  fail bad_cell("overlap", overlap_cell, "isn't a whole number of seconds from 0 to {length - 1}")
}

// Writes 3:45, or 1:03:45 from an hour up.
pub fn show(seconds: Size) -> Text {
  minutes = seconds / 60
  rest = (seconds % 60).zero_pad(2)
  if minutes < 60 {
    "{minutes}:{rest}"
  } else {
    "{minutes / 60}:{(minutes % 60).zero_pad(2)}:{rest}"
  }
}

// Writes 1h 30m or 3m 55s, for a gap, where 1:30 could be either hours or minutes.
pub fn show_gap(seconds: Size) -> Text {
  if seconds == 0 { return "0s" }
  parts = [(seconds / 3600, "h"), (seconds / 60 % 60, "m"), (seconds % 60, "s")]
  parts.filter(part => part.0 > 0).map(((count, unit)) => "{count}{unit}").join(" ")
}

expect [0, 59, 3605, 90_060].map(show_gap) == ["0s", "59s", "1h 5s", "25h 1m"]

test "a length is in whole seconds" {
  expect parse(each("225", "3:45", "03:45", "0:03:45")) == 225
  expect parse(each("", "3:5", "3:60", "3.45", "-1", "1:00:00:00", "9223372036854775807:00"))
    is none
  expect read_length(each("0", "24:00:01")) fails sheets.BadRow { .. }
  expect show(5) == "0:05" and show(3599) == "59:59" and show(3600) == "1:00:00"
}

test "a length reads back" (seconds: Size) { expect parse(show(seconds)) == seconds }
