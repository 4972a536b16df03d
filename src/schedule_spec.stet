// What it means for a station's plays to be its logs' rows, each at the right time. Only claims use
// these, and the code that times the plays must never share them.
part of schedule

// A row of a log, with the start of its playlist.
spec data Row { planned: Int, entry: Entry }

spec fn rows_in(playlist: Playlist) -> [Row] {
  playlist.entries.map(entry => Row { planned: playlist.start, entry })
}

spec fn rows_for(station: Int, playlists: [Playlist]) -> [Row] {
  playlists.flat_map(playlist => if Int(playlist.station) == station {
    rows_in(playlist)
  } else {
    []
  })
}

spec fn is_news(second: Int, station: Station) -> Bool {
  breaks.is_on_air(second, station.breaks, station.clock)
}

// A track that's ready at this time waits only for the news, and plays until its end or the news.
spec fn is_timed(on_air: Span, cue: Cue, ready: Int, station: Station) -> Bool {
  ready <= on_air.start
    and (every second in ready..on_air.start { is_news(second, station) })
    and (every second in on_air.start..on_air.end { not is_news(second, station) })
    and (on_air.end == on_air.start + cue.length
      or (on_air.end < on_air.start + cue.length and is_news(on_air.end, station)))
}

// A track that runs up to the news has no overlap.
spec fn handover(on_air: Span, cue: Cue, station: Station) -> Int {
  if is_news(on_air.end, station) { on_air.end } else { on_air.end - cue.overlap }
}

// When the play before the one at `index` hands over.
spec fn handover_before(index: Int, plays: [Play], rows: [Row], station: Station) -> Int? {
  handover((try plays.get(index - 1)).on_air, (try rows.get(index - 1)).entry.cue, station)
}

spec fn is_play_of(
  play: Play,
  row: Row,
  previous: Int?,
  station: Station,
  library: Library,
) -> Bool {
  play.track == row.entry.track
    and play.source == row.entry.source
    and library.song_of(play.track) == play.song
    and is_timed(play.on_air, row.entry.cue, max(row.planned, previous else row.planned), station)
}

// Whether each row has become exactly one play, in order and on time.
spec fn Timeline.airs(self, rows: [Row], station: Station, library: Library) -> Bool {
  @plays.size == rows.size
    and @handover == handover_before(rows.size, @plays, rows, station)
    and every index, row in rows {
      is_play_of(
        @plays[index],
        row,
        handover_before(index, @plays, rows, station),
        station,
        library,
      )
    }
}

// The harm, however tracks hand over: one starts under the end of a track that runs up to the news,
// and is used up there.
spec fn waits_out_the_news(plays: [Play], station: Station) -> Bool {
  every j in 0..plays.size {
    every i in 0..j {
      if is_news(plays[i].on_air.end, station) { plays[i].on_air.end < plays[j].on_air.start }
    }
  }
}

spec fn Schedule.airs(self, playlists: [Playlist]) -> Bool {
  every at, timeline in @timelines {
    timeline.airs(rows_for(at, playlists), @group.stations[at], @library)
  }
}
