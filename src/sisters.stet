// Finds a song that's on air on two stations at once.
import ./schedule { Play }

pub data Clash { first: Play, second: Play }

// Each station's plays have to be in time order.
pub fn clashes(ours: [Play], theirs: [Play]) -> List<Clash> {
  var found = List<Clash>()
  for first in ours {
    for second in joining(first, theirs, first.on_air.start) { found.push(Clash { first, second }) }
  }

  // Plays that start in the same second were found above.
  for first in theirs {
    for second in joining(first, ours, first.on_air.start + 1) {
      found.push(Clash { first, second })
    }
  }

  found
}

// The other plays of this song that start while it's on air, at `from` or later.
fn joining(play: Play, others: [Play], from: Int) -> List<Play> {
  later = others[others.partition_point(other => other.on_air.start < from)..]
  during = later[..later.partition_point(other => other.on_air.start < play.on_air.end)]
  during.filter(other => other.song == play.song)
}

pub fn Clash.seconds(self) -> Int {
  min(@first.on_air.end, @second.on_air.end) - @second.on_air.start
}
