// Steps in the proof that a timeline is its station's rows, each aired on time or dropped.
part of schedule

// `slots` time the first of the rows that are added, and the rest are dropped.
proof fn adding_a_playlist(
  items: [Item],
  rows: [Row],
  added: [Item],
  playlist: Playlist,
  next_start: Int?,
  slots: [Slot],
  station: Station,
) {
  spec previous = handover_before(rows.size, items, rows, station)
  spec from = max(playlist.start, previous else playlist.start)
  spec latest = if slots.last() is some(last) { some(last.handover) } else { previous }
  spec all_items = items + added
  spec all_rows = rows + rows_in(playlist, next_start)

  require are_items_of(items, rows, station), are_placed(added, playlist, slots)
  require are_slots_of(slots, playlist, from, deadline_at(next_start, station), station)

  claim are_items_of(all_items, all_rows, station)
  claim handover_before(all_rows.size, all_items, all_rows, station) == latest

  // The earlier rows hand over as they did, and the dropped ones leave the handover as it is.
  prove every index in 0..=rows.size {
    handover_before(index, all_items, all_rows, station)
      == handover_before(index, items, rows, station)
  }

  first_dropped = rows.size + slots.size
  prove every index in first_dropped..=all_rows.size {
    handover_before(index, all_items, all_rows, station) == latest
  }
}

proof fn placed_plays_are_in_order(
  items: [Item],
  playlist: Playlist,
  slots: [Slot],
  from: Int,
  deadline: Deadline?,
  station: Station,
  library: Library,
) {
  spec plays = items.filter_map(item => as_play(item, library))

  require are_placed(items, playlist, slots), are_slots_of(slots, playlist, from, deadline, station)

  claim in_time_order(plays)
  claim every play in plays {
    slots.last() is some(last) and from <= play.on_air.start < last.handover
  }

  songs_keep_their_order(items, library)
}

proof fn songs_keep_their_order(items: [Item], library: Library) {
  require every j in 0..items.size {
    every i in 0..j {
      if items[i].on_air is some(a) and items[j].on_air is some(b) { a.start < b.start }
    }
  }

  claim in_time_order(items.filter_map(item => as_play(item, library)))

  if items.last() is some(last) {
    earlier = items[..items.size - 1]
    songs_keep_their_order(earlier, library)
  }
}

proof fn timed_rows_wait_out_the_news(items: [Item], rows: [Row], station: Station) {
  require are_items_of(items, rows, station)
  claim waits_out_the_news(items, station)

  // Nothing is ready to start before the end of an earlier track that runs up to the news.
  prove every j in 0..items.size {
    every i in 0..j {
      if items[i].on_air is some(earlier) and is_news(earlier.end, station) {
        handover_before(j, items, rows, station) is some(ready) and earlier.end <= ready
      }
    }
  }
}

proof fn timed_rows_respect_playlists(
  items: [Item],
  at: Int,
  ordered: [Playlist],
  station: Station,
) {
  require ordered.sorted((a, b) => a.start < b.start)
  require are_items_of(items, rows_for(at, ordered, ordered), station)
  claim respects_playlists(items, at, ordered, station)
}
