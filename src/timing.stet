// Works out when each track of a playlist is on air. Times are whole seconds since 1970 in UTC, so
// midnight and clock changes mean nothing here.

pub type Length = Int where 1 <= it <= 86_400

// The seconds from `start` up to `end`, which isn't included.
pub data Span { start: Int, end: Int } where start < end

// What timing needs to know of a track. The next one starts `overlap` seconds before it ends.
pub data Cue { length: Length, overlap: Int } where 0 <= overlap < length

// When a track is on air, and when it lets the next one start. It's cut if the next playlist fades
// it out, and not the news.
pub data Slot { on_air: Span, handover: Int, is_cut: Bool = false }

// The start of the next playlist, on a station that doesn't let it wait. If it cuts, it acts as
// the beginning of a break does.
pub data Deadline { at: Int, cuts: Bool = false }

pub fn Span.overlaps(self, other: Span) -> Bool {
  claim result == (max(@start, other.start) < min(@end, other.end))

  @start < other.end and other.start < @end
}

// How many of these seconds aren't in a break. Breaks may touch or overlap.
pub fn Span.seconds_outside(self, breaks: [Span]) -> Int {
  proved require in_start_order(breaks)
  claim result == range_list(@start, @end).count(second => not is_news(breaks, second))

  var seconds = 0, from = @start
  for done, news in breaks {
    invariant @start <= from <= @end
    invariant seconds == range_list(@start, from).count(second => not is_news(breaks, second))
    invariant every i in 0..done { min(breaks[i].end, @end) <= from }

    spec begins = min(max(from, news.start), @end)
    spec ends = min(max(from, news.end), @end)
    prove range_list(from, begins).count(second => not is_news(breaks, second)) == begins - from
    prove range_list(begins, ends).count(second => not is_news(breaks, second)) == 0

    if from < news.start { seconds += min(news.start, @end) - from }
    from = min(max(from, news.end), @end)
  }

  seconds + @end - from
}

// Times the cues in order, from `from` on. A break fades out the track that's on air, and the next
// one starts when it's over, as it does after a track that ends right on the break. Breaks may
// touch or overlap. The cues that would start at the deadline or after it get no slot.
pub fn time_cues(cues: [Cue], from: Int, breaks: [Span], deadline: Deadline?) -> List<Slot> {
  proved require in_start_order(breaks)

  claim result.size <= cues.size
  claim every i, slot in result {
    is_timed(slot, cues[i], due(result, i, from), breaks, deadline)
  }

  // Just the cues that can't start before the deadline are left out.
  claim every slot in result {
    if deadline is some(next) { slot.on_air.start < next.at }
  }

  claim if result.size < cues.size {
    deadline is some(next)
      and every second in due(result, result.size, from)..next.at { is_news(breaks, second) }
  }

  // No music is on air during a break, and no track jumps the queue.
  claim every slot in result {
    every news in breaks { not slot.on_air.overlaps(news) }
  }

  claim every i in 1..result.size { result[i - 1].on_air.start < result[i].on_air.start }

  claim every slot in result { from <= slot.on_air.start < slot.handover }

  var slots = List<Slot>(), ready = from, passed: Size = 0
  for cue in cues {
    var slot = time_cue(cue, ready, breaks, edit passed)
    if deadline is some(next) {
      if slot.on_air.start >= next.at { break }
      if next.cuts and slot.on_air.end >= next.at { slot = slot.ending_at(next.at) }
    }

    slots.push(slot)
    ready = slot.handover
  }

  slots
}

// A track that ends at this second anyway, by itself or for the news, only loses its overlap.
fn Slot.ending_at(self, end: Int) -> Slot {
  Slot { on_air: Span { start: @on_air.start, end }, handover: end, is_cut: end < @on_air.end }
}

// `passed` counts the breaks that are known to be over, so that each is looked at only once.
fn time_cue(cue: Cue, ready: Int, breaks: [Span], edit passed: Size) -> Slot {
  proved require in_start_order(breaks)
  proved require passed <= breaks.size and every i in 0..passed { breaks[i].end <= ready }
  claim passed <= breaks.size and every i in 0..passed { breaks[i].end <= result.on_air.start }
  claim every news in breaks { not result.on_air.overlaps(news) }

  var start = ready
  while passed < breaks.size and breaks[passed].start <= start {
    start = max(start, breaks[passed].end)
    passed += 1
  }

  full_end = start + cue.length
  if breaks.get(passed) is some(next) and next.start <= full_end {
    return Slot { on_air: Span { start, end: next.start }, handover: next.start }
  }

  Slot { on_air: Span { start, end: full_end }, handover: full_end - cue.overlap }
}

pub spec fn in_start_order(breaks: [Span]) -> Bool {
  every j in 0..breaks.size {
    every i in 0..j { breaks[i].start <= breaks[j].start }
  }
}

// The time from which the track at `index` may start.
pub spec fn due(slots: [Slot], index: Int, from: Int) -> Int {
  if slots.get(index - 1) is some(previous) { previous.handover } else { from }
}

pub spec fn is_news(breaks: [Span], second: Int) -> Bool {
  any news in breaks { news.start <= second < news.end }
}

// Only the news delays a track. Only that or a deadline that cuts can end it early, or keep its
// overlap from being used.
spec fn is_timed(slot: Slot, cue: Cue, ready: Int, breaks: [Span], deadline: Deadline?) -> Bool {
  start = slot.on_air.start
  end = slot.on_air.end
  is_stopped = is_news(breaks, end) or deadline == Deadline { at: end, cuts: true }
  ready <= start
    and (every second in ready..start { is_news(breaks, second) })
    and (end == start + cue.length or (end < start + cue.length and is_stopped))
    and (if deadline is some(next) and next.cuts { end <= next.at })
    and slot.is_cut == (end < start + cue.length and not is_news(breaks, end))
    and slot.handover == if is_stopped { end } else { end - cue.overlap }
}
