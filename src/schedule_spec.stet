// What it means for a station's items to be its logs' rows, each at the right time. Only claims use
// these, and the code that times the rows must never share them.
part of schedule

// A row of a log, with the start of its playlist and of its station's next one.
data Row { planned: Int, next_start: Int?, entry: Entry }

spec fn rows_in(playlist: Playlist, next_start: Int?) -> [Row] {
  playlist.entries.map(entry => Row { planned: playlist.start, next_start, entry })
}

// `ordered` has all of the group's playlists, in order of their starts.
spec fn start_after(playlist: Playlist, ordered: [Playlist]) -> Int? {
  ordered.first_where(
    other => other.station == playlist.station and other.start > playlist.start
  )?.start
}

spec fn rows_for(station: Int, playlists: [Playlist], ordered: [Playlist]) -> [Row] {
  playlists.flat_map(playlist => if Int(playlist.station) == station {
    rows_in(playlist, start_after(playlist, ordered))
  } else {
    []
  })
}

// Only a station that says so has deadlines, and its last playlist has none.
spec fn deadline_at(next_start: Int?, station: Station) -> Deadline? {
  if station.overrun == :wait { return none }
  Deadline { at: try next_start, cuts: station.overrun == :cut }
}

spec fn is_news(second: Int, station: Station) -> Bool {
  breaks.is_on_air(second, station.breaks, station.clock)
}

// Whether a track has to end at this second, if it's on air until then.
spec fn is_stop(second: Int, deadline: Deadline?, station: Station) -> Bool {
  is_news(second, station) or deadline == Deadline { at: second, cuts: true }
}

// A track that's ready at this time waits only for the news, and plays until its end or a stop.
spec fn is_timed(
  on_air: Span,
  cue: Cue,
  ready: Int,
  deadline: Deadline?,
  station: Station,
) -> Bool {
  ready <= on_air.start
    and (if deadline is some(next) { on_air.start < next.at })
    and (every second in ready..on_air.start { is_news(second, station) })
    and (every second in on_air.start..on_air.end { not is_news(second, station) })
    and (if deadline is some(next) and next.cuts { on_air.end <= next.at })
    and (on_air.end == on_air.start + cue.length
      or (on_air.end < on_air.start + cue.length and is_stop(on_air.end, deadline, station)))
}

// Whether a track that's ready at this time has no second before the deadline in which to start.
spec fn is_too_late(ready: Int, deadline: Deadline?, station: Station) -> Bool {
  deadline is some(next) and every second in ready..next.at { is_news(second, station) }
}

// A track that's faded out is faded for the news if any begins then.
spec fn is_cut(on_air: Span, cue: Cue, station: Station) -> Bool {
  on_air.end < on_air.start + cue.length and not is_news(on_air.end, station)
}

// A track that runs up to a stop has no overlap.
spec fn handover(on_air: Span, cue: Cue, deadline: Deadline?, station: Station) -> Int {
  if is_stop(on_air.end, deadline, station) { on_air.end } else { on_air.end - cue.overlap }
}

// Whether the playlist's first rows have these slots, and the rest come too late.
spec fn are_slots_of(
  slots: [Slot],
  playlist: Playlist,
  from: Int,
  deadline: Deadline?,
  station: Station,
) -> Bool {
  slots.size <= playlist.entries.size
    and (if slots.size < playlist.entries.size {
      is_too_late(timing.due(slots, slots.size, from), deadline, station)
    })
    and every index, slot in slots {
      cue = playlist.entries[index].cue
      is_timed(slot.on_air, cue, timing.due(slots, index, from), deadline, station)
        and slot.handover == handover(slot.on_air, cue, deadline, station)
        and slot.is_cut == is_cut(slot.on_air, cue, station)
        and from <= slot.on_air.start
    }
}

spec fn is_placed(item: Item, entry: Entry, slot: Slot?) -> Bool {
  item.track == entry.track
    and item.source == entry.source
    and item.on_air == slot?.on_air
    and item.is_cut == (slot?.is_cut else false)
}

spec fn are_placed(items: [Item], playlist: Playlist, slots: [Slot]) -> Bool {
  items.size == playlist.entries.size and every index, item in items {
    item.station == playlist.station
      and item.planned == playlist.start
      and is_placed(item, playlist.entries[index], slots.get(index))
  }
}

// When the last track that airs before the item at `index` hands over.
spec fn handover_before(index: Int, items: [Item], rows: [Row], station: Station) -> Int? {
  decreases index

  item = try items.get(index - 1)
  row = try rows.get(index - 1)
  on_air = item.on_air else return handover_before(index - 1, items, rows, station)
  handover(on_air, row.entry.cue, deadline_at(row.next_start, station), station)
}

spec fn is_item_of(item: Item, row: Row, previous: Int?, station: Station) -> Bool {
  ready = max(row.planned, previous else row.planned)
  item.track == row.entry.track
    and item.source == row.entry.source
    and item.planned == row.planned
    and match item.on_air {
      some(on_air) => is_timed(
        on_air,
        row.entry.cue,
        ready,
        deadline_at(row.next_start, station),
        station,
      ) and item.is_cut == is_cut(on_air, row.entry.cue, station)
      none => is_too_late(ready, deadline_at(row.next_start, station), station)
    }
}

// The play that an item is, if it's a song that airs.
spec fn as_play(item: Item, library: Library) -> Play? {
  if library.kind_of(item.track) != :song { return none }
  Play { item, song: try library.song_of(item.track), on_air: try item.on_air }
}

// Whether each row has become exactly one item, in order, and airs on time or has to be dropped.
spec fn are_items_of(items: [Item], rows: [Row], station: Station) -> Bool {
  items.size == rows.size and every index, row in rows {
    is_item_of(items[index], row, handover_before(index, items, rows, station), station)
  }
}

spec fn Timeline.airs(self, rows: [Row], station: Station, library: Library) -> Bool {
  are_items_of(@items, rows, station)
    and @plays == @items.filter_map(item => as_play(item, library))
    and @handover == handover_before(rows.size, @items, rows, station)
}

// The harm, however tracks hand over: one starts under the end of a track that runs up to the news,
// and is used up there.
spec fn waits_out_the_news(items: [Item], station: Station) -> Bool {
  every j in 0..items.size {
    every i in 0..j {
      if items[i].on_air is some(earlier)
          and items[j].on_air is some(later)
          and is_news(earlier.end, station) {
        earlier.end < later.start
      }
    }
  }
}

// Two more harms, whichever playlist is taken to be next: a station that waits loses a row, or one
// that cuts has a track on air across the start of any of its playlists.
spec fn respects_playlists(
  items: [Item],
  at: Int,
  playlists: [Playlist],
  station: Station,
) -> Bool {
  every item in items {
    (if station.overrun == :wait { item.on_air is not none and not item.is_cut })
      and every playlist in playlists {
        if station.overrun == :cut and Int(playlist.station) == at and item.on_air is some(on_air) {
          not (on_air.start < playlist.start < on_air.end)
        }
      }
  }
}

spec fn Schedule.airs(self, playlists: [Playlist]) -> Bool {
  every at, timeline in @timelines {
    timeline.airs(rows_for(at, playlists, playlists), @group.stations[at], @library)
  }
}
