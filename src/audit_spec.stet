// What each finding means, in terms of a station's plays and items. Only claims use these, and the
// searches must never share code with them.
part of audit

spec fn is_within(earlier: Play, later: Play, spacing: Int) -> Bool {
  earlier.on_air.start < later.on_air.start < earlier.on_air.start + spacing
}

spec fn is_between(play: Play, earlier: Play, later: Play) -> Bool {
  earlier.on_air.start < play.on_air.start < later.on_air.start
}

spec fn appears(artist: ArtistId, play: Play, library: Library) -> Bool {
  library.performers(play.item.track).has(artist)
}

// Whether `later` is the artist's next play after `earlier`, and comes too soon.
spec fn artist_returns(
  artist: ArtistId,
  earlier: Play,
  later: Play,
  plays: [Play],
  station: Station,
  library: Library,
) -> Bool {
  plays.has(earlier)
    and plays.has(later)
    and appears(artist, earlier, library)
    and appears(artist, later, library)
    and is_within(earlier, later, station.rules.artist_spacing)
    and every play in plays {
      not (is_between(play, earlier, later) and appears(artist, play, library))
    }
}

spec fn is_artist_repeat(
  finding: Finding,
  plays: [Play],
  station: Station,
  library: Library,
) -> Bool {
  finding is :artist_repeat(earlier, later, artists)
    and not artists.is_empty()
    and every artist in artists {
      artist_returns(artist, earlier, later, plays, station, library)
    }
}

spec fn has_artist_repeats(
  found: [Finding],
  plays: [Play],
  station: Station,
  library: Library,
) -> Bool {
  every earlier in plays {
    every later in plays {
      every artist in library.performers(later.item.track) {
        if artist_returns(artist, earlier, later, plays, station, library) {
          any finding in found {
            finding is :artist_repeat(a, b, _) and a == earlier and b == later
          }
        }
      }
    }
  }
}

// Whether `later` is the song's next play after `earlier`, and comes too soon.
spec fn song_returns(earlier: Play, later: Play, plays: [Play], station: Station) -> Bool {
  plays.has(earlier)
    and plays.has(later)
    and earlier.song == later.song
    and is_within(earlier, later, station.rules.song_spacing)
    and every play in plays {
      not (is_between(play, earlier, later) and play.song == later.song)
    }
}

spec fn is_song_repeat(finding: Finding, plays: [Play], station: Station) -> Bool {
  finding is :song_repeat(earlier, later) and song_returns(earlier, later, plays, station)
}

spec fn has_song_repeats(found: [Finding], plays: [Play], station: Station) -> Bool {
  every earlier in plays {
    every later in plays {
      if song_returns(earlier, later, plays, station) { found.has(:song_repeat(earlier, later)) }
    }
  }
}

// The harm, whichever play a finding blames: a listener hears an artist twice within the spacing,
// and the second play goes unflagged.
spec fn flags_close_artists(
  found: [Finding],
  plays: [Play],
  station: Station,
  library: Library,
) -> Bool {
  every earlier in plays {
    every later in plays {
      every artist in library.performers(later.item.track) {
        if appears(artist, earlier, library)
            and is_within(earlier, later, station.rules.artist_spacing) {
          any finding in found {
            finding is :artist_repeat(_, flagged, _) and flagged == later
          }
        }
      }
    }
  }
}

// The same, for a song.
spec fn flags_close_songs(found: [Finding], plays: [Play], station: Station) -> Bool {
  every earlier in plays {
    every later in plays {
      if earlier.song == later.song and is_within(earlier, later, station.rules.song_spacing) {
        any finding in found { finding is :song_repeat(_, flagged) and flagged == later }
      }
    }
  }
}

// The plays of a song that start in one hour of the clock, each with its day.
spec fn hour_hearings(song: SongId, hour: Int, plays: [Play], station: Station) -> [Hearing] {
  plays
    .filter(play => play.song == song and station.clock.hour(play.on_air.start) == hour)
    .map(play => Hearing { day: station.clock.day(play.on_air.start), play })
}

// Whether the play's song starts in the play's hour on enough days, in some week that has the play.
spec fn is_stuck_in_hour(play: Play, plays: [Play], station: Station) -> Bool {
  threshold = station.rules.same_hour_days else return false
  alike = hour_hearings(play.song, station.clock.hour(play.on_air.start), plays, station)
  habits.is_habit(station.clock.day(play.on_air.start), alike, threshold)
}

spec fn is_same_hour(finding: Finding, plays: [Play], station: Station) -> Bool {
  finding is :same_hour(hour, hearings) and not hearings.is_empty() and every hearing in hearings {
    plays.has(hearing.play)
      and hearing.play.song == hearings[0].play.song
      and hearing.day == station.clock.day(hearing.play.on_air.start)
      and hour == station.clock.hour(hearing.play.on_air.start)
      and is_stuck_in_hour(hearing.play, plays, station)
  }
}

spec fn has_same_hours(found: [Finding], plays: [Play], station: Station) -> Bool {
  every play in plays {
    if is_stuck_in_hour(play, plays, station) {
      any finding in found {
        finding is :same_hour(_, hearings) and hearings.any(hearing => hearing.play == play)
      }
    }
  }
}

// All that the station's commuters hear.
spec fn commute_hearings(plays: [Play], station: Station) -> [Hearing] {
  commute = station.rules.commute else return []
  plays.flat_map(play => commute.hearings(play, station.clock))
}

// Whether commuters hear the song on enough mornings, in some week that has this hearing.
spec fn is_stuck_in_commute(hearing: Hearing, plays: [Play], station: Station) -> Bool {
  of_song = commute_hearings(plays, station).filter(other => other.play.song == hearing.play.song)
  station.rules.commute is some(commute) and habits.is_habit(hearing.day, of_song, commute.mornings)
}

spec fn is_commute(finding: Finding, plays: [Play], station: Station) -> Bool {
  finding is :commute(hearings) and not hearings.is_empty() and every hearing in hearings {
    plays.has(hearing.play)
      and hearing.play.song == hearings[0].play.song
      and commute_hearings(plays, station).has(hearing)
      and is_stuck_in_commute(hearing, plays, station)
  }
}

spec fn has_commutes(found: [Finding], plays: [Play], station: Station) -> Bool {
  every hearing in commute_hearings(plays, station) {
    if is_stuck_in_commute(hearing, plays, station) {
      any finding in found { finding is :commute(hearings) and hearings.has(hearing) }
    }
  }
}

spec fn is_same_song_and_station(a: [Hearing], b: [Hearing]) -> Bool {
  a.first() is some(one)
    and b.first() is some(other)
    and one.play.song == other.play.song
    and one.play.item.station == other.play.item.station
}

spec fn breaks_a_rule(finding: Finding, plays: [Play], station: Station, library: Library) -> Bool {
  is_artist_repeat(finding, plays, station, library)
    or is_song_repeat(finding, plays, station)
    or is_same_hour(finding, plays, station)
    or is_commute(finding, plays, station)
}

spec fn has_broken_rules(
  found: [Finding],
  plays: [Play],
  station: Station,
  library: Library,
) -> Bool {
  has_artist_repeats(found, plays, station, library)
    and flags_close_artists(found, plays, station, library)
    and has_song_repeats(found, plays, station)
    and flags_close_songs(found, plays, station)
    and has_same_hours(found, plays, station)
    and has_commutes(found, plays, station)
}

// Whether the item is an advert that's dropped, or is on air for less than its length.
spec fn is_lost(item: Item, library: Library) -> Bool {
  library.tracks.get(Int(item.track)) is some(track)
    and track.kind == :advert
    and not (item.on_air is some(on_air) and on_air.start + track.cue.length <= on_air.end)
}

spec fn is_lost_advert(finding: Finding, items: [Item], library: Library) -> Bool {
  finding is :advert_lost(item) and items.has(item) and is_lost(item, library)
}

spec fn has_lost_adverts(found: [Finding], items: [Item], library: Library) -> Bool {
  every item in items {
    if is_lost(item, library) { found.has(:advert_lost(item)) }
  }
}

spec fn is_dead_air(finding: Finding, items: [Item], station: Station) -> Bool {
  finding is :dead_air(silence) and dead_air.is_over_limit(silence, items, station)
}

spec fn has_dead_air(found: [Finding], items: [Item], station: Station) -> Bool {
  every index, item in items {
    if dead_air.follows_too_much(index, items, station) {
      any finding in found { finding is :dead_air(silence) and silence.after == item }
    }
  }
}

spec fn is_playout_fault(
  finding: Finding,
  items: [Item],
  station: Station,
  library: Library,
) -> Bool {
  is_lost_advert(finding, items, library) or is_dead_air(finding, items, station)
}

spec fn covers_station(found: [Finding], at: Int, schedule: Schedule) -> Bool {
  schedule.group.stations.get(at) is some(station)
    and has_broken_rules(found, schedule.plays_on(at), station, schedule.library)
    and has_lost_adverts(found, schedule.items_on(at), schedule.library)
    and has_dead_air(found, schedule.items_on(at), station)
}

spec fn is_simultaneous(finding: Finding, schedule: Schedule) -> Bool {
  finding is :simultaneous(clash)
    and sisters.is_heard_together(clash.first, clash.second)
    and clash.first.on_air.start <= clash.second.on_air.start
    and schedule.plays_on(Int(clash.first.item.station)).has(clash.first)
    and schedule.plays_on(Int(clash.second.item.station)).has(clash.second)
    and (schedule.group.sisters.has((clash.first.item.station, clash.second.item.station))
      or schedule.group.sisters.has((clash.second.item.station, clash.first.item.station)))
}

spec fn has_simultaneous_plays(found: [Finding], schedule: Schedule) -> Bool {
  every pair in schedule.group.sisters {
    every our in schedule.plays_on(Int(pair.0)) {
      every their in schedule.plays_on(Int(pair.1)) {
        if sisters.is_heard_together(our, their) {
          found.has(:simultaneous(Clash { first: our, second: their }))
            or found.has(:simultaneous(Clash { first: their, second: our }))
        }
      }
    }
  }
}

spec fn is_duplicate(a: Finding, b: Finding) -> Bool {
  match (a, b) {
    (:artist_repeat(earlier, later, _), :artist_repeat(other_earlier, other_later, _)) =>
      earlier == other_earlier and later == other_later
    (:song_repeat(_, later), :song_repeat(_, other_later)) => later == other_later
    (:same_hour(hour, hearings), :same_hour(other_hour, others)) =>
      hour == other_hour and is_same_song_and_station(hearings, others)
    (:commute(hearings), :commute(others)) => is_same_song_and_station(hearings, others)
    (:advert_lost(_), :advert_lost(_)) => a == b
    (:dead_air(silence), :dead_air(other)) => silence.after == other.after
    (:simultaneous(clash), :simultaneous(other)) => sisters.is_same_pair(clash, other)
    _ => false
  }
}

pub spec fn has_no_duplicates(found: [Finding]) -> Bool {
  every j in 0..found.size {
    every i in 0..j { not is_duplicate(found[i], found[j]) }
  }
}
