// Finds what comes back too soon on one station. The subject is an artist or a song.
import ./schedule { Play }

pub data Appearance<Subject> { subject: Subject, play: Play }

// Two positions in a list of appearances.
pub data Repeat { earlier: Size, later: Size }

// Pairs each appearance with the latest one of its subject before it, if their starts are less than
// `spacing` seconds apart.
pub fn too_soon<Subject: Key + Copy + Owned>(
  appearances: [Appearance<Subject>],
  spacing: Int,
) -> List<Repeat> {
  var repeats = List<Repeat>(), latest = Map<Subject, Size>()
  for later, appearance in appearances {
    if latest.get(appearance.subject) is some(earlier)
        and appearance.play.on_air.start - appearances[earlier].play.on_air.start < spacing {
      repeats.push(Repeat { earlier, later })
    }

    latest[appearance.subject] = later
  }

  repeats
}
