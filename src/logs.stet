// Reads planned logs into playlists. A row with a start begins a playlist, and each row below it
// follows on.
import csv
import ./lengths
import ./library { Library, TrackId }
import ./sheets { BadRow, Sheet, Source, bad_cell }
import ./stations { Group, StationId }
import ./timing { Cue }
import ./wall_clock

pub data Entry { track: TrackId, cue: Cue, source: Source }

pub data Playlist { station: StationId, start: Int, source: Source, entries: List<Entry> = [] }

data LogRow is csv.Csv { station: Text, start: Text, track: Text, overlap: Text = "" }

// What a row with no start would follow on from.
type Above = header | playlist(StationId) | bad_start

pub fn read(log: Sheet, group: Group, library: Library) -> List<Playlist> {
  name = Frozen.of(log.name)
  var playlists = List<Playlist>(), above = Above.header
  log.each_row<LogRow>(["overlap"], (row, line) => {
    source = Source { file: name, line }
    if above == :bad_start and row.start.is_empty() {
      check_stray_row(row, source, group, library)
      return
    }

    if not follows_on(row, above, group) {
      playlist = begin_playlist(row, source, group) catch mistake {
        above = :bad_start
        fail mistake
      }

      above = :playlist(playlist.station)
      playlists.push(playlist)
    }

    playlists[playlists.size - 1].entries.push(read_entry(row, source, library))
  })

  if playlists.is_empty() {
    fail Source { file: name, line: 1 }.mistake("the log has no tracks")
  }

  playlists
}

// A row under a bad start belongs to no playlist. That isn't a mistake of its own, but a bad cell
// is.
fn check_stray_row(row: LogRow, source: Source, group: Group, library: Library) {
  if not row.station.is_empty() { _ = group.find("station", row.station) }
  _ = read_entry(row, source, library)
}

fn follows_on(row: LogRow, above: Above, group: Group) -> Bool {
  row.start.is_empty()
    and above is :playlist(station)
    and (row.station.is_empty() or group.find("station", row.station) == station)
}

fn begin_playlist(row: LogRow, source: Source, group: Group) -> Playlist {
  if row.station.is_empty() or row.start.is_empty() {
    fail BadRow { message: "the first row of a playlist needs a station and a start" }
  }

  station = group.find("station", row.station)
  start = group.stations[station].clock.read_start(row.start)
  if not wall_clock.is_in_calendar(start) {
    fail bad_cell("start", row.start, "isn't in the years 1 to 9998")
  }

  Playlist { station, start, source }
}

fn read_entry(row: LogRow, source: Source, library: Library) -> Entry {
  sheets.refuse_blank("track", row.track)
  track = library.find("track", row.track)
  usual = library.tracks[track].cue
  Entry { track, cue: lengths.read_cue(usual.length, row.overlap, if_blank: usual.overlap), source }
}
