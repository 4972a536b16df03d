import server/scenarios { CommandResult, run_command }
import ./clocks { Place, Season, hour }
import ./commands { Folder, with_group }

// Every half hour around a clock change is written with every offset, in steps of half an hour.
test "a start is the time that's written, by the station's clock, or else is refused" {
  (place, season) = (each(Place.all), each(Season.all))
  clock = WallClock.read(place.zone)
  for reading in season.sunday - 3 * hour..season.sunday + 5 * hour by 1800 {
    for offset in -12 * hour..14 * hour by 1800 {
      sign = if offset < 0 { "-" } else { "+" }
      cell = "{Place.utc.written(reading)} {sign}{clocks.time_of_day(offset.abs())[..5]}"
      if place.reading(reading - offset) == reading {
        expect clock.read_start(cell) == reading - offset
      } else {
        expect clock.read_start(cell) fails sheets.BadRow { .. }
      }
    }
  }
}

test "any two digits in any part of a start are taken as written, or else are refused" {
  clock = WallClock.read("Asia/Kolkata")
  (form, low, high) = each(
    ("2027-#-11 06:10:20", 1, 12),
    ("2027-02-# 06:10:20", 1, 28),
    ("2027-01-11 #:00:00", 0, 23),
    ("2027-01-11 06:#:00", 0, 59),
    ("2027-01-11 06:10:#", 0, 59),
    ("2016-12-31 23:59:#", 0, 59),
    ("20#-01-11 06:10:20", 0, 99),
  )

  offset = each("", " +05:30", "+0530")
  for number in 0..100 {
    written = form.replace("#", number.zero_pad(2))
    if low <= number <= high {
      expect clock.show(clock.read_start(written + offset)).ends_with(written)
    } else {
      expect clock.read_start(written + offset) fails sheets.BadRow { .. }
    }
  }
}

test "a start at second 60 is refused as one at second 61 is" with scenarios {
  start = "2027-01-11 06:10:{each(61, 60)}{each("", " +00:00")}"
  log = "Coast,2027-01-11 05:10:59,neon\nCoast,{start},sea"
  stderr =
    "rotation: week.csv:3: start: \"{start}\" isn't a date and a time, such as 2027-01-11 06:00\n"
  with_group(Folder {}, [log], () => {
    expect run_command("times g week.csv") == CommandResult { exit_code: 2, stderr }
  })
}
