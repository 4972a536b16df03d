// Clocks for the model, written out by hand. They're right for 2027, and use no time zone library.
import time

pub const hour = 3600
pub const day = 86_400

// 01:00 UTC on two Sundays, when all of the clocks below that change do so.
const spring_forward = 1_806_195_600  // 2027-03-28
const fall_back = 1_824_944_400       // 2027-10-31

// Nuuk's clocks change at its midnight, and Kolkata's hours begin at half past London's.
pub table Place | zone: Str       | winter: Int     | summer: Int     | winter_name: Str | summer_name: Str {
  utc           | "UTC"           | 0               | 0               | ""               | ""
  london        | "Europe/London" | 0               | hour            | "GMT"            | "BST"
  paris         | "Europe/Paris"  | hour            | 2 * hour        | "CET"            | "CEST"
  nuuk          | "America/Nuuk"  | -2 * hour       | -hour           | "-02"            | "-01"
  kolkata       | "Asia/Kolkata"  | 5 * hour + 1800 | 5 * hour + 1800 | ""               | ""
}

// `sunday` is midnight in UTC.
pub table Season | sunday: Int {
  spring         | spring_forward - hour
  autumn         | fall_back - hour
  winter         | spring_forward - hour - 70 * day
}

pub type Weekday = mon | tue | wed | thu | fri | sat | sun

// What the clock shows, as seconds since it showed midnight on 1970-01-01.
pub fn Place.reading(self, second: Int) -> Int {
  second + if spring_forward <= second < fall_back { @summer } else { @winter }
}

// The latest time that the clock has shown so far, which stands still in a repeated hour.
pub fn Place.furthest_reading(self, second: Int) -> Int {
  if second < fall_back { @reading(second) } else { max(@reading(second), @reading(fall_back - 1)) }
}

pub fn weekday(reading: Int) -> Weekday { Weekday.all[(reading / day + 3) % 7] }

// Such as "06:55:00".
pub fn time_of_day(reading: Int) -> Text {
  [reading % day / hour, reading % hour / 60, reading % 60].map(part => part.zero_pad(2)).join(":")
}

fn Place.date_and_time(self, second: Int) -> Text {
  "{time.date(Moment.from_seconds(@reading(second)))} {time_of_day(@reading(second))}"
}

fn Place.repeats_in_an_hour(self, second: Int) -> Bool {
  @reading(second) == @reading(second + hour)
}

// As a log has it. The second time round a repeated hour needs an offset.
pub fn Place.written(self, second: Int) -> Text {
  if not @repeats_in_an_hour(second - hour) { return @date_and_time(second) }
  sign = if @winter < 0 { "-" } else { "+" }
  "{@date_and_time(second)} {sign}{(@winter.abs() / hour).zero_pad(2)}:00"
}

// As a report has it.
pub fn Place.printed(self, second: Int) -> Text {
  name = weekday(@reading(second)).name
  text = "{name[..1].upper_ascii()}{name[1..]} {@date_and_time(second)}"
  if @repeats_in_an_hour(second) { return "{text} {@summer_name}" }
  if @repeats_in_an_hour(second - hour) { "{text} {@winter_name}" } else { text }
}
