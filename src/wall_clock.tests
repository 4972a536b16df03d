import ./clocks { Place, Season, hour }

// Every half hour around a clock change is written with every offset, in steps of half an hour.
test "a start is the time that's written, by the station's clock, or else is refused" {
  (place, season) = (each(Place.all), each(Season.all))
  clock = WallClock.read(place.zone)
  for reading in season.sunday - 3 * hour..season.sunday + 5 * hour by 1800 {
    for offset in -12 * hour..14 * hour by 1800 {
      sign = if offset < 0 { "-" } else { "+" }
      cell = "{Place.utc.written(reading)} {sign}{clocks.time_of_day(offset.abs())[..5]}"
      if place.reading(reading - offset) == reading {
        expect clock.read_start(cell) == reading - offset
      } else {
        expect clock.read_start(cell) fails sheets.BadRow { .. }
      }
    }
  }
}
