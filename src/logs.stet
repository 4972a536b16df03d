// Reads planned logs into playlists. A row with a start begins a playlist, and each row below it
// follows on.
import csv
import ./lengths
import ./library { Library, TrackId }
import ./sheets { BadRow, Sheet, Source, bad_cell }
import ./stations { Group, StationId }
import ./timing { Cue }
import ./wall_clock

pub data Entry { track: TrackId, cue: Cue, source: Source }

pub data Playlist { station: StationId, start: Int, source: Source, entries: List<Entry> = [] }

data LogRow is csv.Csv { station: Text, start: Text, track: Text, overlap: Text = "" }

pub fn read(log: Sheet, group: Group, library: Library) -> List<Playlist> {
  name = Frozen.of(log.name)
  var playlists = List<Playlist>()

  // The rows under a bad start belong to no playlist, which isn't a mistake of their own.
  var is_under_bad_start = false

  log.each_row<LogRow>(["overlap"], (row, line) => {
    source = Source { file: name, line }
    if not row.start.is_empty() or not (is_under_bad_start or follows_on(row, playlists, group)) {
      is_under_bad_start = true
      playlists.push(begin_playlist(row, source, group))
      is_under_bad_start = false
    }

    if is_under_bad_start and not row.station.is_empty() { _ = group.find("station", row.station) }
    entry = read_entry(row, source, library)
    if not is_under_bad_start { playlists[playlists.size - 1].entries.push(entry) }
  })

  if playlists.is_empty() {
    fail Source { file: name, line: 1 }.mistake("the log has no tracks")
  }

  playlists
}

fn follows_on(row: LogRow, playlists: [Playlist], group: Group) -> Bool {
  above = playlists.last() else return false
  row.station.is_empty() or group.find("station", row.station) == above.station
}

fn begin_playlist(row: LogRow, source: Source, group: Group) -> Playlist {
  if row.station.is_empty() or row.start.is_empty() {
    fail BadRow { message: "the first row of a playlist needs a station and a start" }
  }

  station = group.find("station", row.station)
  start = group.stations[station].clock.read_start(row.start)
  if not wall_clock.is_in_calendar(start) {
    fail bad_cell("start", row.start, "isn't in the years 1 to 9998")
  }

  Playlist { station, start, source }
}

fn read_entry(row: LogRow, source: Source, library: Library) -> Entry {
  sheets.refuse_blank("track", row.track)
  track = library.find("track", row.track)
  usual = library.tracks[track].cue
  Entry { track, cue: lengths.read_cue(usual.length, row.overlap, if_blank: usual.overlap), source }
}
