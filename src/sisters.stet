// Finds a song that's on air on two stations at once.
import ./schedule { Play }

pub data Clash { first: Play, second: Play }

pub fn clashes(ours: [Play], theirs: [Play]) -> List<Clash> {
  proved require schedule.in_time_order(ours) and schedule.in_time_order(theirs)

  // Each clash is real, and is between the two stations.
  claim every clash in result {
    is_heard_together(clash.first, clash.second)
      and ((ours.has(clash.first) and theirs.has(clash.second))
        or (theirs.has(clash.first) and ours.has(clash.second)))
  }

  // None is missed.
  claim has_every_clash(result, ours, theirs)

  // A pair is reported once, with the play that starts first in front.
  claim every clash in result { clash.first.on_air.start <= clash.second.on_air.start }
  claim if ours.all(our => not theirs.has(our)) { has_each_pair_once(result) }

  // Plays that start in the same second belong to the first list only.
  led_by(ours, theirs, head_start: 0) + led_by(theirs, ours, head_start: 1)
}

// The clashes in which the leader starts at least `head_start` seconds before the follower.
fn led_by(leaders: [Play], followers: [Play], head_start: Int) -> List<Clash> {
  proved require schedule.in_time_order(leaders) and schedule.in_time_order(followers)
  claim every clash in result {
    leaders.has(clash.first)
      and followers.has(clash.second)
      and joins(clash.second, clash.first, clash.first.on_air.start + head_start)
  }

  claim result.all_distinct(clash => clash)
  claim every first in leaders {
    every second in followers {
      if joins(second, first, first.on_air.start + head_start) {
        result.has(Clash { first, second })
      }
    }
  }

  var found = List<Clash>()
  for first in leaders {
    found += joining(first, followers, first.on_air.start + head_start)
      .map(second => Clash { first, second })
  }

  found
}

// The other plays of this song that start while it's on air, at `from` or later.
fn joining(play: Play, others: [Play], from: Int) -> List<Play> {
  proved require schedule.in_time_order(others)
  claim every other in result { others.has(other) and joins(other, play, from) }
  claim schedule.in_time_order(result)
  claim every other in others {
    if joins(other, play, from) { result.has(other) }
  }

  later = others[others.partition_point(other => other.on_air.start < from)..]
  during = later[..later.partition_point(other => other.on_air.start < play.on_air.end)]
  during.filter(other => other.song == play.song)
}

pub fn Clash.seconds(self) -> Int {
  min(@first.on_air.end, @second.on_air.end) - @second.on_air.start
}

pub spec fn has_every_clash(found: [Clash], ours: [Play], theirs: [Play]) -> Bool {
  every our in ours {
    every their in theirs {
      if is_heard_together(our, their) {
        found.has(Clash { first: our, second: their })
          or found.has(Clash { first: their, second: our })
      }
    }
  }
}

pub spec fn is_same_pair(a: Clash, b: Clash) -> Bool {
  a == b or (a.first == b.second and a.second == b.first)
}

pub spec fn has_each_pair_once(found: [Clash]) -> Bool {
  every j in 0..found.size {
    every i in 0..j { not is_same_pair(found[i], found[j]) }
  }
}

pub spec fn is_heard_together(a: Play, b: Play) -> Bool {
  a.song == b.song and a.on_air.overlaps(b.on_air)
}

spec fn joins(other: Play, play: Play, from: Int) -> Bool {
  other.song == play.song and from <= other.on_air.start < play.on_air.end
}
