// Takes (length, overlap) for each track and (start, end) for each break, and starts at 0.
fn on_air(
  tracks: [(Int, Int)],
  breaks: [(Int, Int)],
  deadline: Deadline? = none,
) -> List<(Int, Int)> {
  cues = tracks.map(((length, overlap)) => Cue { length, overlap })
  slots = time_cues(cues, 0, breaks.map(((start, end)) => Span { start, end }), deadline)
  slots.map(slot => (slot.on_air.start, slot.on_air.end))
}

test "a track starts during the overlap of the one before" {
  expect on_air([(200, 5), (100, 0), (60, 9)], []) == [(0, 200), (195, 295), (295, 355)]
  expect on_air([], [(0, 60)]).is_empty()
}

test "the news fades a track out, and the next starts when it's over" {
  expect on_air([(500, 5), (100, 0)], [(150, 210)]) == [(0, 150), (210, 310)]
}

test "a track that runs up to the news has no overlap, and one that ends a second before it does" {
  first = each((150, 0), (150, 1), (150, 5), (152, 5))
  expect on_air([first, (100, 0)], [(150, 210)]) == [(0, 150), (210, 310)]
  expect on_air([(149, 0), (100, 0)], [(150, 210)]) == [(0, 149), (149, 150)]
  expect on_air([(149, 5), (100, 0)], [(150, 210)]) == [(0, 149), (144, 150)]
}

test "breaks that touch or overlap act as one" {
  expect on_air([(100, 0)], [(-10, 60), (0, 30), (60, 90)]) == [(90, 190)]
}

test "a track that starts before the deadline plays on, and no later one starts" {
  tracks = [(100, 5), (100, 0), (1, 0)]
  expect on_air(tracks, [], Deadline { at: 96 }) == [(0, 100), (95, 195)]
  expect on_air(tracks, [], Deadline { at: 95 }) == [(0, 100)]
  expect on_air(tracks, [], Deadline { at: each(0, -1) }).is_empty()
}

test "a wait for the news counts towards the deadline" {
  tracks = [(100, 0), (100, 0)]
  expect on_air(tracks, [(50, 80)], Deadline { at: each(50, 51, 80) }) == [(0, 50)]
  expect on_air(tracks, [(50, 80)], Deadline { at: 81 }) == [(0, 50), (80, 180)]
}

test "a deadline that cuts fades a track, and one that runs up to it has no overlap" {
  cut = Deadline { at: 150, cuts: true }
  expect on_air([each((150, 0), (150, 5), (152, 5), (500, 5)), (100, 0)], [], cut) == [(0, 150)]
  expect on_air([(149, 5), (100, 0)], [], cut) == [(0, 149), (144, 150)]
}

test "a second in two breaks is taken off once, and one outside the span isn't" {
  times = [(-50, -20), (-10, 10), (30, 60), (40, 50), (55, 70), (70, 80), (95, 120), (130, 140)]
  breaks = times.map(((start, end)) => Span { start, end })
  expect Span { start: 0, end: 100 }.seconds_outside(breaks) == 35
  expect Span { start: 30, end: 80 }.seconds_outside(breaks) == 0
}
