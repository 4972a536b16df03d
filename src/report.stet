// Words the results for a music scheduler.
import unicode
import ./lengths
import ./schedule { Play, Schedule }
import ./stations { Station, StationId }

// Each station's running order.
pub fn times(schedule: Schedule) -> Text {
  var rows = List<List<Text>>()
  for id: StationId, station in schedule.group.stations {
    for play in schedule.timeline(id).plays { rows.push(play_row(schedule, station, play)) }
  }

  unicode.format_table(rows, [])
}

fn play_row(schedule: Schedule, station: Station, play: Play) -> List<Text> {
  track = schedule.library.tracks[play.track]
  heard = play.on_air.end - play.on_air.start
  fade = if heard < track.cue.length {
    " [faded for the news after {lengths.show(heard)}]"
  } else {
    ""
  }

  [
    station.name,
    station.clock.show(play.on_air.start),
    play.source.show(),
    "{schedule.library.credit(track)} - {track.title}{fade}",
  ]
}
