// Applies each station's rules to a schedule.
part audit_spec, audit_proofs

import ./artists { ArtistId }
import ./dead_air { Silence }
import ./habits { Hearing }
import ./library { Library, SongId }
import ./repeats { Appearance }
import ./schedule { Item, Play, Schedule, are_numbered, in_time_order }
import ./sisters { Clash }
import ./stations { Station, StationId }

pub type Finding =
  | artist_repeat(earlier: Play, later: Play, artists: List<ArtistId>)
  | song_repeat(earlier: Play, later: Play)
  | same_hour(hour: Int, hearings: List<Hearing>)
  | commute(hearings: List<Hearing>)
  | advert_lost(Item)
  | dead_air(Silence)
  | simultaneous(Clash)

// The rows that are printed under the finding.
pub fn Finding.rows(self) -> List<Item> {
  match self {
    :artist_repeat(earlier, later, _) | :song_repeat(earlier, later) => [earlier.item, later.item]
    :same_hour(_, hearings) | :commute(hearings) => hearings.map(hearing => hearing.play.item)
    :advert_lost(advert) => [advert]
    :dead_air(silence) => [silence.before, silence.after]
    :simultaneous(clash) => [clash.first.item, clash.second.item]
  }
}

pub fn findings(schedule: Schedule) -> List<Finding> {
  // Nothing is reported without cause, nothing is missed, and nothing is reported twice.
  claim every finding in result {
    is_simultaneous(finding, schedule) or any at, station in schedule.group.stations {
      breaks_a_rule(finding, schedule.plays_on(at), station, schedule.library)
        or is_playout_fault(finding, schedule.items_on(at), station, schedule.library)
    }
  }

  claim every at in 0..schedule.group.stations.size { covers_station(result, at, schedule) }
  claim has_simultaneous_plays(result, schedule)
  claim has_no_duplicates(result)

  var found = List<Finding>()
  for id: StationId, _ in schedule.group.stations {
    invariant every at in 0..Int(id) { covers_station(found, at, schedule) }

    // Findings on different stations can't be duplicates.
    invariant has_no_duplicates(found)
    invariant every finding in found { 0 <= station_of(finding) < Int(id) }

    more = station_findings(id, schedule)

    // All of these are on this station, so none is among the earlier ones.
    proof joining_adds_no_duplicates(found, more)

    // This station's findings cover it, and adding them loses nothing for the earlier ones.
    proof joining_keeps_coverage(found, more, schedule)
    found += more
  }

  together = simultaneous_plays(schedule)
  proof joining_keeps_coverage(found, together, schedule)
  found + together
}

fn station_findings(id: StationId, schedule: Schedule) -> List<Finding> {
  claim every finding in result {
    station_of(finding) == Int(id)
      and (breaks_a_rule(
        finding,
        schedule.plays_on(Int(id)),
        schedule.group.stations[id],
        schedule.library,
      )
        or is_playout_fault(
          finding,
          schedule.items_on(Int(id)),
          schedule.group.stations[id],
          schedule.library,
        ))
  }

  claim covers_station(result, Int(id), schedule)
  claim has_no_duplicates(result)

  timeline = schedule.timeline(id)
  station = schedule.group.stations[id]
  broken_rules(timeline.plays, station, schedule.library)
    + lost_adverts(timeline.items, schedule.library)
    + silences(timeline.items, station)
}

fn broken_rules(plays: [Play], station: Station, library: Library) -> List<Finding> {
  proved require in_time_order(plays)
  claim every finding in result { breaks_a_rule(finding, plays, station, library) }
  claim has_broken_rules(result, plays, station, library)
  claim has_no_duplicates(result)

  artist_repeats(plays, station, library)
    + song_repeats(plays, station)
    + stuck_in_hours(plays, station)
    + stuck_in_commute(plays, station)
}

// Two plays make one finding, however many artists they share.
fn artist_repeats(plays: [Play], station: Station, library: Library) -> List<Finding> {
  proved require in_time_order(plays)
  claim every finding in result { is_artist_repeat(finding, plays, station, library) }
  claim has_artist_repeats(result, plays, station, library)
  claim flags_close_artists(result, plays, station, library)
  claim has_no_duplicates(result)

  returning_artists(plays, station, library).map(
    (pair, artists) => Finding.artist_repeat(
      pair.0,
      pair.1,
      library.artists.without_members(artists),
    )
  )
}

// The artists who return too soon, by their earlier play and their later one.
fn returning_artists(
  plays: [Play],
  station: Station,
  library: Library,
) -> Map<(Play, Play), List<ArtistId>> {
  proved require in_time_order(plays)
  claim every pair, artists in result {
    not artists.is_empty() and every artist in artists {
      artist_returns(artist, pair.0, pair.1, plays, station, library)
    }
  }

  claim every earlier in plays {
    every later in plays {
      every artist in library.performers(later.item.track) {
        if artist_returns(artist, earlier, later, plays, station, library) {
          result.has((earlier, later))
        }
      }
    }
  }

  claim every earlier in plays {
    every later in plays {
      every artist in library.performers(later.item.track) {
        if appears(artist, earlier, library)
            and is_within(earlier, later, station.rules.artist_spacing) {
          any pair, _ in result { pair.1 == later }
        }
      }
    }
  }

  appearances = artist_appearances(plays, library)
  var artists_by_pair = Map<(Play, Play), List<ArtistId>>()
  for repeat in repeats.too_soon(appearances, station.rules.artist_spacing) {
    later = appearances[repeat.later]
    artists_by_pair.get_or_insert((appearances[repeat.earlier].play, later.play), [])
      .push(later.subject)
  }

  artists_by_pair
}

fn artist_appearances(plays: [Play], library: Library) -> List<Appearance<ArtistId>> {
  proved require in_time_order(plays)
  claim repeats.in_time_order(result)
  claim every seen in result {
    plays.has(seen.play) and library.performers(seen.play.item.track).has(seen.subject)
  }

  claim every play in plays {
    every subject in library.performers(play.item.track) {
      result.has(Appearance { subject, play })
    }
  }

  claim result.all_distinct(seen => seen)

  var appearances = List<Appearance<ArtistId>>()
  for play in plays {
    appearances += library.tracks[play.item.track].performers.map(subject => Appearance {
      subject,
      play,
    })
  }

  appearances
}

fn song_repeats(plays: [Play], station: Station) -> List<Finding> {
  proved require in_time_order(plays)
  claim every finding in result { is_song_repeat(finding, plays, station) }
  claim has_song_repeats(result, plays, station)
  claim flags_close_songs(result, plays, station)
  claim has_no_duplicates(result)

  appearances = plays.map(play => Appearance { subject: play.song, play })
  repeats.too_soon(appearances, station.rules.song_spacing)
    .map(repeat => Finding.song_repeat(plays[repeat.earlier], plays[repeat.later]))
}

fn stuck_in_hours(plays: [Play], station: Station) -> List<Finding> {
  claim every finding in result { is_same_hour(finding, plays, station) }
  claim has_same_hours(result, plays, station)
  claim has_no_duplicates(result)

  threshold = station.rules.same_hour_days else return []
  by_hour = plays.group_by(play => (play.song, station.clock.hour(play.on_air.start)))
  var found = List<Finding>()
  for (song, hour), in_hour in by_hour {
    // The findings so far are all sound, and are those of the groups that are done.
    invariant every finding in found { is_same_hour(finding, plays, station) }
    invariant every finding in found {
      finding is :same_hour(at, hearings) and every other, _ in by_hour {
        if _rest.has(other) { other.0 != hearings[0].play.song or other.1 != at }
      }
    }

    invariant has_no_duplicates(found)
    invariant every play in plays {
      if is_stuck_in_hour(play, plays, station)
          and not _rest.has((play.song, station.clock.hour(play.on_air.start))) {
        any finding in found {
          finding is :same_hour(_, hearings) and hearings.any(hearing => hearing.play == play)
        }
      }
    }

    prove in_hour
      == plays.filter(play => play.song == song and station.clock.hour(play.on_air.start) == hour)
    hearings = in_hour.map(play => Hearing { day: station.clock.day(play.on_air.start), play })

    // The group is the very list that the claims count days in.
    prove hearings == hour_hearings(song, hour, plays, station)
    stuck = habits.habitual(hearings, threshold)
    if not stuck.is_empty() { found.push(:same_hour(hour, stuck)) }
  }

  found
}

fn stuck_in_commute(plays: [Play], station: Station) -> List<Finding> {
  claim every finding in result { is_commute(finding, plays, station) }
  claim has_commutes(result, plays, station)
  claim has_no_duplicates(result)

  commute = station.rules.commute else return []
  heard = plays.flat_map(play => commute.hearings(play, station.clock))
  prove every hearing in heard { plays.has(hearing.play) }
  by_song = heard.group_by(hearing => hearing.play.song)
  var found = List<Finding>()
  for _, hearings in by_song {
    invariant every finding in found { is_commute(finding, plays, station) }
    invariant every finding in found {
      finding is :commute(stuck) and not _rest.has(stuck[0].play.song)
    }

    invariant every hearing in heard {
      if is_stuck_in_commute(hearing, plays, station) and not _rest.has(hearing.play.song) {
        any finding in found { finding is :commute(stuck) and stuck.has(hearing) }
      }
    }

    stuck = habits.habitual(hearings, commute.mornings)
    if not stuck.is_empty() { found.push(:commute(stuck)) }
  }

  found
}

fn lost_adverts(items: [Item], library: Library) -> List<Finding> {
  proved require are_numbered(items)
  claim every finding in result { is_lost_advert(finding, items, library) }
  claim has_lost_adverts(result, items, library)
  claim has_no_duplicates(result)

  var found = List<Finding>()
  for item in items {
    track = library.tracks[item.track]
    if track.kind == :advert and item.seconds_heard() < track.cue.length {
      found.push(:advert_lost(item))
    }
  }

  found
}

fn silences(items: [Item], station: Station) -> List<Finding> {
  proved require are_numbered(items)
  claim every finding in result { is_dead_air(finding, items, station) }
  claim has_dead_air(result, items, station)
  claim has_no_duplicates(result)

  dead_air.over_limit(items, station).map(silence => Finding.dead_air(silence))
}

fn simultaneous_plays(schedule: Schedule) -> List<Finding> {
  claim every finding in result { is_simultaneous(finding, schedule) }
  claim has_simultaneous_plays(result, schedule)
  claim has_no_duplicates(result)

  var clashes = sister_clashes(schedule)
  clashes.sort_by_int(clash => clash.second.on_air.start)
  clashes.map(clash => Finding.simultaneous(clash))
}

fn sister_clashes(schedule: Schedule) -> List<Clash> {
  claim every clash in result { is_simultaneous(:simultaneous(clash), schedule) }
  claim every pair in schedule.group.sisters {
    sisters.has_every_clash(result, schedule.plays_on(Int(pair.0)), schedule.plays_on(Int(pair.1)))
  }

  claim result.all_distinct(clash => plays_by_station(clash))

  var clashes = List<Clash>()
  for (station, sister) in schedule.group.sisters {
    invariant every clash in clashes { not _rest.has(stations_of(clash)) }

    clashes += sisters.clashes(schedule.timeline(station).plays, schedule.timeline(sister).plays)
  }

  clashes
}
