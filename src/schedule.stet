// Joins each station's playlists into one timeline, which is what the checks look at.
part schedule_spec, schedule_proofs

import ./breaks
import ./library { Library, SongId, TrackId }
import ./logs { Entry, Playlist }
import ./sheets { Sheet, Source }
import ./stations { Group, Overrun, Station, StationId }
import ./timing { Cue, Deadline, Slot, Span }
import ./wall_clock

// Breaks repeat weekly, and a clock change can hide one week's gap between them. So a track that
// waits this many seconds would wait forever.
const endless_wait = 15 * 86_400

// What becomes of a row of a log, whatever its kind. Its timeline, its play and its findings all
// share one copy.
pub type Item = Frozen<ItemData>

pub data ItemData {
  station: StationId,
  position: Size,  // Among its station's items. Claims tell two rows apart by this.
  track: TrackId,
  planned: Int,   // Its playlist's start, which no other playlist on the station has.
  on_air: Span?,  // This is none if the row is dropped.
  is_cut: Bool,   // Whether the next playlist fades it out.
  source: Source,
}

pub fn ItemData.seconds_heard(self) -> Int {
  if @on_air is some(span) { span.end - span.start } else { 0 }
}

// An item that's a song and airs. The rotation rules see only these.
pub type Play { pub readonly item: Item, pub readonly song: SongId, pub readonly on_air: Span }
  claim @item.on_air == @on_air

fn play_of(item: Item, library: Library) -> Play? {
  claim result == as_play(item, library)

  if library.tracks[item.track].kind != :song { return none }
  Play { item, song: library.song(item.track), on_air: try item.on_air }
}

pub type Timeline {
  pub readonly items: List<Item> = [],
  pub readonly plays: List<Play> = [],
  handover: Int? = none,  // When the last track lets another start.
}
  claim are_numbered(@items)
  claim in_time_order(@plays)
  claim every play in @plays { @handover is some(ready) and play.on_air.start < ready }

pub spec fn are_numbered(items: [Item]) -> Bool {
  every at, item in items { item.position == at }
}

pub spec fn in_time_order(plays: [Play]) -> Bool {
  every j in 0..plays.size {
    every i in 0..j { plays[i].on_air.start < plays[j].on_air.start }
  }
}

pub type Schedule {
  pub readonly group: Group,
  pub readonly library: Library,
  pub readonly timelines: List<Timeline>,  // One for each station.
}
  claim @timelines.size == @group.stations.size
  claim every at, timeline in @timelines {
    every play in timeline.plays { Int(play.item.station) == at }
  }
  claim every at, timeline in @timelines {
    every item in timeline.items { Int(item.station) == at }
  }

pub fn Schedule.read(take group: Group, take library: Library, sheets: [Sheet]) -> Schedule {
  playlists = sheets.flat_map(log => logs.read(log, group, library))
  refuse_double_starts(playlists)
  Schedule.join(group, library, playlists)
}

fn Schedule.join(
  take group: Group,
  take library: Library,
  take playlists: List<Playlist>,
) -> Schedule {
  // Every row becomes one item on its own station, and playlists air in order of their starts.
  claim if succeeds {
    any ordered: List<Playlist> {
      is_permutation(ordered, old playlists)
        and ordered.sorted((a, b) => a.start < b.start)
        and result.airs(ordered)
    }
  }

  claim if succeeds {
    every at, timeline in result.timelines {
      waits_out_the_news(timeline.items, result.group.stations[at])
    }
  }

  claim if succeeds {
    every at, timeline in result.timelines {
      respects_playlists(timeline.items, at, old playlists, result.group.stations[at])
    }
  }

  claim if succeeds {
    identical(result.group, old group) and identical(result.library, old library)
  }

  playlists.sort_by_int(playlist => playlist.start)

  var timelines = List.filled(group.stations.size, Timeline {})
  for done, playlist in playlists {
    invariant every at, timeline in timelines {
      timeline.airs(rows_for(at, playlists[..done], playlists), group.stations[at], library)
    }

    station = group.stations[playlist.station]
    timelines[Int(playlist.station)].add(playlist, start_of_next(playlists, done), station, library)
  }

  prove every at, timeline in timelines {
    waits_out_the_news(timeline.items, group.stations[at])
  } by {
    timed_rows_wait_out_the_news(
      timeline.items,
      rows_for(at, playlists, playlists),
      group.stations[at],
    )
  }

  prove every at, timeline in timelines {
    respects_playlists(timeline.items, at, playlists, group.stations[at])
  } by {
    timed_rows_respect_playlists(timeline.items, at, playlists, group.stations[at])
  }

  Schedule { group, library, timelines }
}

// When the same station's next playlist starts, after the one at `at`.
fn start_of_next(ordered: [Playlist], at: Int) -> Int? {
  proved require 0 <= at < ordered.size and ordered.sorted((a, b) => a.start < b.start)
  claim result == start_after(ordered[at], ordered)

  playlist = ordered[at]
  ordered[at + 1..].first_where(
    other => other.station == playlist.station and other.start > playlist.start
  )?.start
}

pub fn Schedule.timeline(self, station: StationId) -> read Timeline { @timelines[Int(station)] }

pub spec fn Schedule.plays_on(self, station: Int) -> [Play] {
  claim every play in result { Int(play.item.station) == station }

  if @timelines.get(station) is some(timeline) { timeline.plays } else { [] }
}

pub spec fn Schedule.items_on(self, station: Int) -> [Item] {
  if @timelines.get(station) is some(timeline) { timeline.items } else { [] }
}

// These are most likely two drafts of one list, and nothing says which is meant.
fn refuse_double_starts(playlists: [Playlist]) {
  var sources = Map<(StationId, Int), Source>()
  for playlist in playlists {
    key = (playlist.station, playlist.start)
    if sources.get(key) is some(first) {
      fail playlist.source.mistake("this playlist has the same station and start as {first.show()}")
    }

    sources[key] = playlist.source
  }
}

// `next_start` is the start of the station's next playlist, if it has one.
fn Timeline.add(
  edit self,
  playlist: Playlist,
  next_start: Int?,
  station: Station,
  library: Library,
) {
  claim every rows: List<Row> {
    if succeeds and (old self).airs(rows, station, library) {
      @airs(rows + rows_in(playlist, next_start), station, library)
    }
  }

  claim every play in @plays {
    (old @plays).has(play) or play.item.station == playlist.station
  }

  claim every item in @items { (old @items).has(item) or item.station == playlist.station }

  from = max(playlist.start, @handover else playlist.start)
  deadline = deadline_of(station.overrun, next_start)
  slots = time_playlist(playlist, from, deadline, station)

  spec before = self
  items = place(playlist, slots, first_position: @items.size)
  plays = items.filter_map(item => play_of(item, library))
  proof placed_plays_are_in_order(items, playlist, slots, from, deadline, station, library)
  prove plays == items.filter_map(item => as_play(item, library))
  @plays += plays
  @items += items
  if slots.last() is some(last) { @handover = last.handover }

  prove every rows: List<Row> {
    if before.airs(rows, station, library) {
      @airs(rows + rows_in(playlist, next_start), station, library)
    }
  } by {
    adding_a_playlist(before.items, rows, items, playlist, next_start, slots, station)
  }
}

// The rows after the last slot are dropped.
fn place(playlist: Playlist, slots: [Slot], first_position: Size) -> List<Item> {
  claim are_placed(result, playlist, slots)
  claim every index, item in result { item.position == first_position + index }

  List.filled_by(playlist.entries.size, index => Frozen.of(ItemData {
    station: playlist.station,
    position: first_position + index,
    track: playlist.entries[index].track,
    planned: playlist.start,
    on_air: slots.get(index)?.on_air,
    is_cut: slots.get(index)?.is_cut else false,
    source: playlist.entries[index].source,
  }))
}

fn deadline_of(overrun: Overrun, next_start: Int?) -> Deadline? {
  match overrun {
    :wait => none
    :drop => Deadline { at: try next_start }
    :cut => Deadline { at: try next_start, cuts: true }
  }
}

// Which breaks matter depends on when the playlist ends, and that depends on the breaks. So this
// looks further and further ahead until the playlist fits. The rows after the last slot are
// dropped.
fn time_playlist(
  playlist: Playlist,
  from: Int,
  deadline: Deadline?,
  station: Station,
) -> List<Slot> {
  claim if succeeds { are_slots_of(result, playlist, from, deadline, station) }

  cues = playlist.entries.map(entry => entry.cue)
  var length = cues.sum(cue => Int(cue.length))
  if deadline is some(next) { length = min(length, max(next.at - from, 0)) }

  var period = Span { start: from, end: from + 3600 + length }
  loop {
    if not wall_clock.is_in_calendar(period.end) {
      fail playlist.source.mistake("this playlist runs too near the end of the year 9998")
    }

    news = breaks.around(period, station.breaks, station.clock)
    slots = timing.time_cues(cues, from, news, deadline)
    if waits_forever(slots, from) {
      fail playlist.source.mistake("the breaks on {station.name} leave no time for music")
    }

    // The second after a track has to be in the period too, since news then would hold the next.
    if slots.all(slot => slot.on_air.end < period.end) { return slots }
    period.end += period.end - from
  }
}

fn waits_forever(slots: [Slot], from: Int) -> Bool {
  var ready = from
  for slot in slots {
    if slot.on_air.start - ready >= endless_wait { return true }
    ready = slot.handover
  }

  false
}
