// Finds the holes in a station's output, where neither a track nor a break is on air.
import ./breaks
import ./schedule { Item }
import ./stations { Station }
import ./timing { Span }

pub data Silence { before: Item, after: Item, seconds: Int }

pub fn over_limit(items: [Item], station: Station) -> List<Silence> {
  proved require schedule.are_numbered(items)
  claim every silence in result { is_over_limit(silence, items, station) }
  claim every after in 0..items.size {
    if follows_too_much(after, items, station) {
      any silence in result { silence.after == items[after] }
    }
  }

  claim every j in 0..result.size {
    every i in 0..j { result[i].after.position < result[j].after.position }
  }

  limit = station.silence_limit else return []

  // A short track may end inside the overlap of the one before it, so `ended` isn't always the end
  // of `latest`.
  var found = List<Silence>(), latest: Size? = none, ended: Int? = none
  for after, item in items {
    invariant ended == last_end(items[..after])
    invariant (latest is none) == (ended is none)
    invariant if latest is some(before) { is_last_to_air(before, after, items) }

    on_air = item.on_air else continue
    if latest is some(before) and ended is some(start) and start < on_air.start {
      seconds =
        breaks.seconds_without(Span { start, end: on_air.start }, station.breaks, station.clock)
      if seconds > limit {
        found.push(Silence { before: items[before], after: item, seconds })
      }
    }

    latest = after
    ended = max(on_air.end, ended else on_air.end)
  }

  found
}

spec fn last_end(items: [Item]) -> Int? { items.filter_map(item => item.on_air?.end).max() }

spec fn is_last_to_air(before: Int, after: Int, items: [Item]) -> Bool {
  0 <= before < after <= items.size
    and items[before].on_air is not none
    and every between in before + 1..after { items[between].on_air is none }
}

// The seconds that aren't in a break, from when all earlier tracks have ended until this one
// starts.
spec fn seconds_before(index: Int, items: [Item], station: Station) -> Int? {
  on_air = try (try items.get(index)).on_air
  ended = try last_end(items[..index])
  breaks.count_without(ended, on_air.start, station.breaks, station.clock)
}

pub spec fn follows_too_much(index: Int, items: [Item], station: Station) -> Bool {
  station.silence_limit is some(limit)
    and seconds_before(index, items, station) is some(seconds)
    and seconds > limit
}

pub spec fn is_over_limit(silence: Silence, items: [Item], station: Station) -> Bool {
  (before, after) = (silence.before.position, silence.after.position)
  items.get(before) == silence.before
    and items.get(after) == silence.after
    and is_last_to_air(before, after, items)
    and follows_too_much(after, items, station)
    and seconds_before(after, items, station) == silence.seconds
}
