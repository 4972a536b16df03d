// Steps in the proof that a timeline is its station's rows, each aired on time or dropped.
part of schedule

// Adding rows doesn't change when the earlier ones hand over.
proof fn earlier_handovers_stay(
  index: Int,
  items: [Item],
  rows: [Row],
  all_items: [Item],
  all_rows: [Row],
  station: Station,
) {
  require index <= items.size, items.size == rows.size
  require items.is_prefix_of(all_items), rows.is_prefix_of(all_rows)
  claim handover_before(index, all_items, all_rows, station)
    == handover_before(index, items, rows, station)

  if index > 0 {
    earlier_handovers_stay(index - 1, items, rows, all_items, all_rows, station)
  }
}

proof fn dropping_keeps_the_handover(
  from: Int,
  until: Int,
  items: [Item],
  rows: [Row],
  station: Station,
) {
  require 0 <= from <= until <= items.size, items.size == rows.size
  require every index in from..until { items[index].on_air is none }
  claim handover_before(until, items, rows, station) == handover_before(from, items, rows, station)
  decreases until - from

  if from < until {
    dropping_keeps_the_handover(from, until - 1, items, rows, station)
  }
}

// `slots` time the first of the rows that are added, and the rest are dropped.
proof fn adding_a_playlist(
  items: [Item],
  rows: [Row],
  added: [Item],
  playlist: Playlist,
  next_start: Int?,
  slots: [Slot],
  station: Station,
) {
  spec previous = handover_before(rows.size, items, rows, station)
  spec from = max(playlist.start, previous else playlist.start)
  spec latest = if slots.last() is some(last) { some(last.handover) } else { previous }
  spec all_items = items + added
  spec all_rows = rows + rows_in(playlist, next_start)

  require are_items_of(items, rows, station), are_placed(added, playlist, slots)
  require are_slots_of(slots, playlist, from, deadline_at(next_start, station), station)

  claim are_items_of(all_items, all_rows, station)
  claim handover_before(all_rows.size, all_items, all_rows, station) == latest

  prove every index in 0..=rows.size {
    handover_before(index, all_items, all_rows, station)
      == handover_before(index, items, rows, station)
  } by {
    earlier_handovers_stay(index, items, rows, all_items, all_rows, station)
  }

  prove every index, slot in slots {
    handover_before(rows.size + index + 1, all_items, all_rows, station) == slot.handover
  }

  first_dropped = rows.size + slots.size
  prove handover_before(first_dropped, all_items, all_rows, station) == latest
  prove every index in first_dropped..all_rows.size {
    is_placed(all_items[index], playlist.entries[index - rows.size], none)
  }

  prove every index in first_dropped..=all_rows.size {
    handover_before(index, all_items, all_rows, station) == latest
  } by {
    dropping_keeps_the_handover(first_dropped, index, all_items, all_rows, station)
  }

  prove every index in 0..rows.size {
    is_item_of(
      all_items[index],
      all_rows[index],
      handover_before(index, all_items, all_rows, station),
      station,
    )
  }

  prove every index in rows.size..first_dropped {
    is_item_of(
      all_items[index],
      all_rows[index],
      handover_before(index, all_items, all_rows, station),
      station,
    )
  } by {
    prove is_placed(all_items[index], playlist.entries[index - rows.size], slots[index - rows.size])
    prove handover_before(index, all_items, all_rows, station)
      == if index == rows.size { previous } else { some(slots[index - rows.size - 1].handover) }
  }

  prove every index in first_dropped..all_rows.size {
    is_item_of(
      all_items[index],
      all_rows[index],
      handover_before(index, all_items, all_rows, station),
      station,
    )
  }
}

proof fn placed_plays_are_in_order(
  items: [Item],
  playlist: Playlist,
  slots: [Slot],
  from: Int,
  deadline: Deadline?,
  station: Station,
  library: Library,
) {
  spec plays = items.filter_map(item => as_play(item, library))

  require are_placed(items, playlist, slots), are_slots_of(slots, playlist, from, deadline, station)

  claim in_time_order(plays)
  claim every play in plays {
    slots.last() is some(last) and from <= play.on_air.start < last.handover
  }

  prove every slot in slots { slot.on_air.start < slot.handover }
  prove every j in 1..slots.size { slots[j - 1].on_air.start < slots[j].on_air.start }
  prove every j in 0..slots.size {
    every i in 0..j { slots[i].on_air.start < slots[j].on_air.start }
  }

  songs_keep_their_order(items, library)
}

proof fn songs_keep_their_order(items: [Item], library: Library) {
  require every j in 0..items.size {
    every i in 0..j {
      if items[i].on_air is some(a) and items[j].on_air is some(b) { a.start < b.start }
    }
  }

  claim in_time_order(items.filter_map(item => as_play(item, library)))

  if items.last() is some(last) {
    earlier = items[..items.size - 1]
    songs_keep_their_order(earlier, library)
    prove every play in earlier.filter_map(item => as_play(item, library)) {
      if last.on_air is some(on_air) { play.on_air.start < on_air.start }
    }

    prove items == earlier + [last]
  }
}

// Nothing is ready to start before the end of an earlier track that runs up to the news.
proof fn the_news_holds_later_rows(
  at: Int,
  later: Int,
  items: [Item],
  rows: [Row],
  station: Station,
) {
  require are_items_of(items, rows, station), 0 <= at < later <= items.size
  claim if items[at].on_air is some(on_air) and is_news(on_air.end, station) {
    handover_before(later, items, rows, station) is some(ready) and on_air.end <= ready
  }

  decreases later

  if at < later - 1 {
    the_news_holds_later_rows(at, later - 1, items, rows, station)
  }
}

proof fn timed_rows_wait_out_the_news(items: [Item], rows: [Row], station: Station) {
  require are_items_of(items, rows, station)
  claim waits_out_the_news(items, station)

  prove every j in 0..items.size {
    every i in 0..j {
      if items[i].on_air is some(earlier) and is_news(earlier.end, station) {
        handover_before(j, items, rows, station) is some(ready) and earlier.end <= ready
      }
    }
  } by {
    the_news_holds_later_rows(i, j, items, rows, station)
  }
}

proof fn timed_rows_respect_playlists(
  items: [Item],
  at: Int,
  ordered: [Playlist],
  station: Station,
) {
  require ordered.sorted((a, b) => a.start < b.start)
  require are_items_of(items, rows_for(at, ordered, ordered), station)
  claim respects_playlists(items, at, ordered, station)

  rows = rows_for(at, ordered, ordered)
  prove every playlist in ordered {
    every other in ordered {
      if other.station == playlist.station and playlist.start < other.start {
        start_after(playlist, ordered) is some(next) and next <= other.start
      }
    }
  }

  prove every row in rows {
    every other in ordered {
      if Int(other.station) == at and row.planned < other.start {
        row.next_start is some(next) and next <= other.start
      }
    }
  }

  prove every index, item in items {
    if station.overrun == :cut and item.on_air is some(on_air) {
      rows[index].planned <= on_air.start
        and if rows[index].next_start is some(next) {
          not (on_air.start <= next < on_air.end) and on_air.start < next
        }
    }
  }
}
