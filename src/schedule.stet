// Joins each station's playlists into one timeline of plays, which is what the checks look at.
import ./breaks
import ./library { Library, SongId, TrackId }
import ./logs { Playlist, Source }
import ./sheets { Sheet }
import ./stations { Group, Station, StationId }
import ./timing { Slot, Span }
import ./wall_clock

// Breaks repeat weekly, and a clock change can hide one week's gap between them. So a track that
// waits this many seconds would wait forever.
const endless_wait = 15 * 86_400

pub data Play { station: StationId, track: TrackId, song: SongId, on_air: Span, source: Source }

// A playlist that has to wait, because whole tracks of an earlier one are still to come.
pub data LateStart { planned: Int, actual: Int, source: Source }

pub type Timeline {
  pub readonly plays: List<Play> = [],
  pub readonly late_starts: List<LateStart> = [],
  handover: Int? = none,  // When the last play lets another start.
}
  claim in_time_order(@plays)
  claim every play in @plays { @handover is some(ready) and play.on_air.start < ready }

pub spec fn in_time_order(plays: [Play]) -> Bool {
  every j in 0..plays.size {
    every i in 0..j { plays[i].on_air.start < plays[j].on_air.start }
  }
}

pub type Schedule {
  pub readonly group: Group,
  pub readonly library: Library,
  timelines: List<Timeline>,  // One for each station.
}

pub fn Schedule.read(take group: Group, take library: Library, sheets: [Sheet]) -> Schedule {
  var playlists = sheets.flat_map(log => logs.read(log, group, library))
  refuse_double_starts(playlists)
  playlists.sort_by_int(playlist => playlist.start)

  var timelines = List.filled(group.stations.size, Timeline {})
  for playlist in playlists {
    timelines[Int(playlist.station)].add(playlist, group.stations[playlist.station], library)
  }

  Schedule { group, library, timelines }
}

pub fn Schedule.timeline(self, station: StationId) -> read Timeline { @timelines[Int(station)] }

// Every play, a station at a time.
pub fn Schedule.plays(self) -> List<Play> { @timelines.flat_map(timeline => timeline.plays) }

// These are most likely two drafts of one list, and nothing says which is meant.
fn refuse_double_starts(playlists: [Playlist]) {
  var sources = Map<(StationId, Int), Source>()
  for playlist in playlists {
    key = (playlist.station, playlist.start)
    if sources.get(key) is some(first) {
      fail playlist.source.mistake("this playlist has the same station and start as {first.show()}")
    }

    sources[key] = playlist.source
  }
}

fn Timeline.add(edit self, playlist: Playlist, station: Station, library: Library) {
  slots = time_playlist(playlist, max(playlist.start, @handover else playlist.start), station)
  if @plays.last() is some(last) and last.on_air.start >= playlist.start {
    @late_starts.push(LateStart {
      planned: playlist.start,
      actual: slots[0].on_air.start,
      source: playlist.source,
    })
  }

  for index, entry in playlist.entries {
    @plays.push(Play {
      station: playlist.station,
      track: entry.track,
      song: library.song(entry.track),
      on_air: slots[index].on_air,
      source: entry.source,
    })

    @handover = slots[index].handover
  }
}

// Which breaks matter depends on when the playlist ends, and that depends on the breaks. So this
// looks further and further ahead until the playlist fits.
fn time_playlist(playlist: Playlist, from: Int, station: Station) -> List<Slot> {
  cues = playlist.entries.map(entry => entry.cue)
  var period = Span { start: from, end: from + 3600 + cues.sum(cue => Int(cue.length)) }
  loop {
    if not wall_clock.is_in_calendar(period.end) {
      fail playlist.source.mistake("this playlist runs too near the end of the year 9998")
    }

    slots = timing.time_cues(cues, from, breaks.around(period, station.breaks, station.clock))
    if waits_forever(slots, from) {
      fail playlist.source.mistake("the breaks on {station.name} leave no time for music")
    }

    if slots.all(slot => slot.on_air.end <= period.end) { return slots }
    period.end += period.end - from
  }
}

fn waits_forever(slots: [Slot], from: Int) -> Bool {
  var ready = from
  for slot in slots {
    if slot.on_air.start - ready >= endless_wait { return true }
    ready = slot.handover
  }

  false
}
