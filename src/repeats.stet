// Finds what comes back too soon on one station. The subject is an artist or a song.
import ./schedule { Play }

pub data Appearance<Subject> { subject: Subject, play: Play }

// Two positions in a list of appearances.
pub data Repeat { earlier: Size, later: Size }

// Pairs each appearance with the latest one of its subject before it, if their starts are less than
// `spacing` seconds apart.
pub fn too_soon<Subject: Key + Copy + Owned>(
  appearances: [Appearance<Subject>],
  spacing: Int,
) -> List<Repeat> {
  proved require in_time_order(appearances)

  // Nothing that keeps the spacing is reported.
  claim every repeat in result {
    repeat.earlier < repeat.later < appearances.size
      and is_too_soon(appearances[repeat.earlier], appearances[repeat.later], spacing)
  }

  // Nothing that's too close to any earlier appearance is missed.
  claim every later in 0..appearances.size {
    every earlier in 0..later {
      if is_too_soon(appearances[earlier], appearances[later], spacing) {
        any repeat in result { repeat.later == later }
      }
    }
  }

  // Each is reported once, against the latest appearance of its subject before it.
  claim every j in 0..result.size {
    every i in 0..j { result[i].later < result[j].later }
  }

  claim every repeat in result {
    every between in repeat.earlier + 1..repeat.later {
      appearances[between].subject != appearances[repeat.later].subject
    }
  }

  var repeats = List<Repeat>(), latest = Map<Subject, Size>()
  for later, appearance in appearances {
    invariant every subject, at in latest { at < later and appearances[at].subject == subject }
    invariant every i in 0..later { latest.get(appearances[i].subject) is some(at) and i <= at }

    if latest.get(appearance.subject) is some(earlier)
        and appearance.play.on_air.start - appearances[earlier].play.on_air.start < spacing {
      repeats.push(Repeat { earlier, later })
    }

    latest[appearance.subject] = later
  }

  repeats
}

spec fn is_too_soon<Subject: Key>(
  earlier: Appearance<Subject>,
  later: Appearance<Subject>,
  spacing: Int,
) -> Bool {
  earlier.subject == later.subject and later.play.on_air.start < earlier.play.on_air.start + spacing
}

pub spec fn in_time_order<Subject>(appearances: [Appearance<Subject>]) -> Bool {
  every j in 0..appearances.size {
    every i in 0..j {
      appearances[i].play.on_air.start <= appearances[j].play.on_air.start
    }
  }
}
