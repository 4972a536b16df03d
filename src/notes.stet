// Finds signs that the inputs aren't what the scheduler meant, though they break no rule.
import time
import ./artists { ArtistId }
import ./breaks { FixedBreak }
import ./library { Library, TrackId }
import ./schedule { Schedule }
import ./sheets { Source }
import ./stations { StationId }
import ./view { View, is_on_earlier_date }

// A track or a break of this many seconds may be right, or a 3:45 that a spreadsheet saved as
// 3:45:00.
const doubtful_length = 3600

pub type Note =
  | no_log(StationId)
  | no_log_from(StationId, time.Date)
  | no_playlist_from(StationId, time.Date, last_start: Int)
  | late_start(Source, delay: Int)
  | unheard_band(ArtistId)
  | long_track(TrackId)
  | long_break(FixedBreak)

// In the order that they're printed.
pub fn find(view: View) -> List<Note> {
  schedule = view.schedule
  var found = List<Note>()
  for station: StationId, _ in schedule.group.stations {
    if forgotten_log(view, station) is some(note) { found.push(note) }
    found += late_starts(view, station)
  }

  found + unheard_bands(schedule.library) + long_tracks(schedule) + long_breaks(schedule)
}

fn forgotten_log(view: View, station: StationId) -> Note? {
  // However late earlier playlists run, only one that starts from the date stops the warning.
  claim (result is none) == any item in view.schedule.items_on(Int(station)) {
    not is_on_earlier_date(item.planned, station, view.schedule, view.from)
  }

  items = view.schedule.timeline(station).items
  if items.is_empty() { return :no_log(station) }
  date = try view.from
  if not items.all(item => view.is_before_date(item.planned, station)) { return none }
  if items.all(item => view.is_past(item)) { return :no_log_from(station, date) }
  last = items[items.size - 1].on_air else panic("a station's last playlist drops nothing")
  :no_playlist_from(station, date, last.start)
}

// The playlists that have to wait, because whole tracks of an earlier one are still to come.
fn late_starts(view: View, station: StationId) -> List<Note> {
  items = view.schedule.timeline(station).items
  var found = List<Note>()
  for at in 1..items.size {
    previous = items[at - 1]
    item = items[at]
    begins_playlist = item.planned != previous.planned
    is_held_up = previous.on_air is some(span) and span.start >= item.planned
    if begins_playlist and is_held_up and not view.is_past(item) {
      on_air = item.on_air else panic("only a station that drops nothing starts a track that late")
      found.push(:late_start(item.source, on_air.start - item.planned))
    }
  }

  found
}

// The acts that have members but appear on no track, as happens when a name is spelled two ways.
fn unheard_bands(library: Library) -> List<Note> {
  heard = Set.of(library.tracks.flat_map(track => track.performers))
  library.artists.bands().filter(band => not heard.has(band)).map(band => Note.unheard_band(band))
}

// The long tracks that are in a log, in the order of the library.
fn long_tracks(schedule: Schedule) -> List<Note> {
  logged = Set.of(schedule.timelines.flat_map(timeline => timeline.items.map(item => item.track)))
  var found = List<Note>()
  for id: TrackId, track in schedule.library.tracks {
    if track.cue.length >= doubtful_length and logged.has(id) { found.push(:long_track(id)) }
  }

  found
}

// The long breaks of the stations that have a log, in the order of their rows.
fn long_breaks(schedule: Schedule) -> List<Note> {
  var found = List<FixedBreak>()
  for id: StationId, station in schedule.group.stations {
    if schedule.timeline(id).items.is_empty() { continue }
    found += station.breaks.filter(fixed => fixed.length >= doubtful_length)
  }

  found.sorted_by(fixed => fixed.source.line).map(fixed => Note.long_break(fixed))
}
