// Words the results for a music scheduler.
import printf
import unicode
import ./audit { Finding }
import ./habits { Hearing }
import ./lengths
import ./library { Track }
import ./notes { Note }
import ./schedule { Item, Play, Schedule }
import ./view { View }

// Each station's running order.
pub fn times(view: View) -> Text {
  table_of(view.rows().map(item => cells(view.schedule, item)))
}

pub fn findings(view: View, found: [Finding], notes: [Note]) -> Text {
  schedule = view.schedule
  var report = ""
  for finding in found {
    report.add("{printf.replace_control_chars(headline(schedule, finding))}\n")
    rows = finding.rows().map(item => cells(schedule, item))
    for row in table_of(rows).lines() { report.add("  {row}\n") }
    report.add("\n")
  }

  for note in notes {
    report.add("Note: {printf.replace_control_chars(wording(schedule, note))}\n")
  }

  report + summary(view, found)
}

fn summary(view: View, found: [Finding]) -> Text {
  plays = view.play_count()
  dropped = view.dropped_count()
  counts = "{found.size.with_noun("finding")} in {plays.with_noun("play")}"
  if dropped == 0 { "{counts}.\n" } else { "{counts}, with {dropped.with_noun("row")} dropped.\n" }
}

fn wording(schedule: Schedule, note: Note) -> Text {
  match note {
    :no_log(id) => "{schedule.group.stations[id].name} has no log, so it wasn't checked."
    :no_log_from(id, date) =>
      "{schedule.group.stations[id].name} has no log from {date}, so it wasn't checked."
    :no_playlist_from(id, date, last_start) => {
      station = schedule.group.stations[id]
      start = station.clock.show(last_start)
      "{station.name} has no playlist from {date}, and its last track starts at {start}."
    }
    :late_start(source, delay) => {
      gap = lengths.show_gap(delay)
      "{source.show()} starts {gap} late, because an earlier playlist overruns."
    }
    :unheard_band(band) => {
      name = schedule.library.artists.name(band)
      "{name} has members but no tracks. Is it spelled differently in the library?"
    }
    :long_track(id) => {
      track = schedule.library.tracks[id]
      length = lengths.show(track.cue.length)
      "track {track.code} ({track.title}) is {length} long. Is that right?"
    }
    :long_break(fixed) =>
      "the break at {fixed.source.show()} is {lengths.show(fixed.length)} long. Is that right?"
  }
}

fn headline(schedule: Schedule, finding: Finding) -> Text {
  match finding {
    :artist_repeat(earlier, later, artists) => {
      names = artists.map(id => schedule.library.artists.name(id)).join(" + ")
      spacing = schedule.group.stations[earlier.item.station].rules.artist_spacing
      "Artist too soon: {names} {back_after(earlier, later, spacing)}"
    }
    :song_repeat(earlier, later) => {
      spacing = schedule.group.stations[earlier.item.station].rules.song_spacing
      "Song too soon: {title_of(schedule, earlier.item)} {back_after(earlier, later, spacing)}"
    }
    :same_hour(hour, hearings) => {
      title = title_of(schedule, hearings[0].play.item)
      "Same hour: {title} starts in the {hour.zero_pad(2)}:00 hour on {day_count(hearings)} days"
    }
    :commute(hearings) => {
      title = title_of(schedule, hearings[0].play.item)
      "Commute: {title} is heard on {day_count(hearings)} mornings"
    }
    :advert_lost(advert) => "Advert lost: {title_of(schedule, advert)}"
    :dead_air(silence) => {
      limit = schedule.group.stations[silence.after.station].silence_limit
        else panic("only a limit can be exceeded")
      "Dead air: {lengths.show_gap(silence.seconds)} (the limit is {lengths.show_gap(limit)})"
    }
    :simultaneous(clash) => {
      title = title_of(schedule, clash.first.item)
      "Simultaneous: {title} is on two stations for {lengths.show_gap(clash.seconds())}"
    }
  }
}

fn title_of(schedule: Schedule, item: Item) -> Str { schedule.library.tracks[item.track].title }

fn back_after(earlier: Play, later: Play, spacing: Size) -> Text {
  gap = later.on_air.start - earlier.on_air.start
  "back after {lengths.show_gap(gap)} (the rule is {lengths.show_gap(spacing)})"
}

fn day_count(hearings: [Hearing]) -> Int { Set.of(hearings.map(hearing => hearing.day)).size }

fn table_of(rows: [List<Text>]) -> Text { unicode.format_table(rows, []) }

fn cells(schedule: Schedule, item: Item) -> List<Text> {
  station = schedule.group.stations[item.station]
  track = schedule.library.tracks[item.track]
  label = if track.kind == :song {
    "{schedule.library.credit(track)} -"
  } else {
    "[{track.kind.name}]"
  }

  [
    station.name,
    if item.on_air is some(span) { station.clock.show(span.start) } else { "dropped" },
    item.source.show(),
    "{label} {track.title}{fade(item, track)}",
  ]
}

fn fade(item: Item, track: Track) -> Text {
  heard = item.seconds_heard()
  if item.on_air is none or heard == track.cue.length { return "" }
  cause = if item.is_cut { "the next playlist" } else { "the news" }
  " [faded for {cause} after {lengths.show(heard)}]"
}
