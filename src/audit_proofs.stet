// Steps in the proof that joining the stations' findings loses none and repeats none.
part of audit

proof fn joining_keeps_coverage(a: [Finding], b: [Finding], schedule: Schedule) {
  claim every at: Int {
    if covers_station(a, at, schedule) or covers_station(b, at, schedule) {
      covers_station(a + b, at, schedule)
    }
  }
}

// The station whose rule is broken, or -1 if the finding is about two.
spec fn station_of(finding: Finding) -> Int {
  match finding {
    :artist_repeat(_, later, _) | :song_repeat(_, later) => Int(later.item.station)
    :same_hour(_, hearings) | :commute(hearings) => if hearings.first() is some(first) {
      Int(first.play.item.station)
    } else {
      -1
    }
    :advert_lost(advert) => Int(advert.station)
    :dead_air(silence) => Int(silence.after.station)
    :simultaneous(_) => -1
  }
}

proof fn joining_adds_no_duplicates(a: [Finding], b: [Finding]) {
  require has_no_duplicates(a), has_no_duplicates(b)
  require every one in a {
    every other in b { station_of(one) != station_of(other) }
  }

  claim has_no_duplicates(a + b)
}

spec fn stations_of(clash: Clash) -> (StationId, StationId) {
  (one, other) = (clash.first.item.station, clash.second.item.station)
  if one < other { (one, other) } else { (other, one) }
}

// A clash's two plays, in an order that doesn't depend on which starts first.
spec fn plays_by_station(clash: Clash) -> (Play, Play) {
  if clash.first.item.station < clash.second.item.station {
    (clash.first, clash.second)
  } else {
    (clash.second, clash.first)
  }
}
