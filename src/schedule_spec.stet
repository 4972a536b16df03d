// What it means for a station's items to be its logs' rows, each at the right time. Only claims use
// these, and the code that times the rows must never share them.
part of schedule

// A row of a log, with the start of its playlist.
spec data Row { planned: Int, entry: Entry }

spec fn rows_in(playlist: Playlist) -> [Row] {
  playlist.entries.map(entry => Row { planned: playlist.start, entry })
}

spec fn rows_for(station: Int, playlists: [Playlist]) -> [Row] {
  playlists.flat_map(playlist => if Int(playlist.station) == station {
    rows_in(playlist)
  } else {
    []
  })
}

spec fn is_news(second: Int, station: Station) -> Bool {
  breaks.is_on_air(second, station.breaks, station.clock)
}

// A track that's ready at this time waits only for the news, and plays until its end or the news.
spec fn is_timed(on_air: Span, cue: Cue, ready: Int, station: Station) -> Bool {
  ready <= on_air.start
    and (every second in ready..on_air.start { is_news(second, station) })
    and (every second in on_air.start..on_air.end { not is_news(second, station) })
    and (on_air.end == on_air.start + cue.length
      or (on_air.end < on_air.start + cue.length and is_news(on_air.end, station)))
}

// A track that runs up to the news has no overlap.
spec fn handover(on_air: Span, cue: Cue, station: Station) -> Int {
  if is_news(on_air.end, station) { on_air.end } else { on_air.end - cue.overlap }
}

// When the item before the one at `index` hands over.
spec fn handover_before(index: Int, items: [Item], rows: [Row], station: Station) -> Int? {
  handover((try items.get(index - 1)).on_air, (try rows.get(index - 1)).entry.cue, station)
}

spec fn is_item_of(item: Item, row: Row, previous: Int?, station: Station) -> Bool {
  item.track == row.entry.track
    and item.source == row.entry.source
    and is_timed(item.on_air, row.entry.cue, max(row.planned, previous else row.planned), station)
}

// The play that an item is, if it's a song.
spec fn as_play(item: Item, library: Library) -> Play? {
  if library.kind_of(item.track) != :song { return none }
  Play {
    station: item.station,
    track: item.track,
    song: try library.song_of(item.track),
    on_air: item.on_air,
    source: item.source,
  }
}

// Whether each row has become exactly one item, in order and on time, and the plays are the songs
// among them.
spec fn Timeline.airs(self, rows: [Row], station: Station, library: Library) -> Bool {
  @items.size == rows.size
    and @plays == @items.filter_map(item => as_play(item, library))
    and @handover == handover_before(rows.size, @items, rows, station)
    and every index, row in rows {
      is_item_of(@items[index], row, handover_before(index, @items, rows, station), station)
    }
}

// The harm, however tracks hand over: one starts under the end of a track that runs up to the news,
// and is used up there.
spec fn waits_out_the_news(items: [Item], station: Station) -> Bool {
  every j in 0..items.size {
    every i in 0..j {
      if is_news(items[i].on_air.end, station) { items[i].on_air.end < items[j].on_air.start }
    }
  }
}

spec fn Schedule.airs(self, playlists: [Playlist]) -> Bool {
  every at, timeline in @timelines {
    timeline.airs(rows_for(at, playlists), @group.stations[at], @library)
  }
}
