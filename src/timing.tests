// Takes (length, overlap) for each track and (start, end) for each break, and starts at 0.
fn on_air(tracks: [(Int, Int)], breaks: [(Int, Int)]) -> List<(Int, Int)> {
  cues = tracks.map(((length, overlap)) => Cue { length, overlap })
  slots = time_cues(cues, 0, breaks.map(((start, end)) => Span { start, end }))
  slots.map(slot => (slot.on_air.start, slot.on_air.end))
}

test "a track starts during the overlap of the one before" {
  expect on_air([(200, 5), (100, 0), (60, 9)], []) == [(0, 200), (195, 295), (295, 355)]
  expect on_air([], [(0, 60)]).is_empty()
}

test "the news fades a track out, and the next starts when it's over" {
  expect on_air([(500, 5), (100, 0)], [(150, 210)]) == [(0, 150), (210, 310)]
}

test "a track that's due on the first second of the news waits, and one before that doesn't" {
  expect on_air([(150, 0), (100, 0)], [(150, 210)]) == [(0, 150), (210, 310)]
  expect on_air([(150, 1), (100, 0)], [(150, 210)]) == [(0, 150), (149, 150)]
}

test "breaks that touch or overlap act as one" {
  expect on_air([(100, 0)], [(-10, 60), (0, 30), (60, 90)]) == [(90, 190)]
}
