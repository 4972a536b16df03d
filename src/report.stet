// Words the results for a music scheduler.
import printf
import unicode
import ./audit { Finding }
import ./breaks { FixedBreak }
import ./habits { Hearing }
import ./lengths
import ./library { Track, TrackId }
import ./schedule { Item, Play, Schedule }
import ./stations { Station, StationId }
import ./view { Missing, View }

// A track or a break of this many seconds may be right, or a 3:45 that a spreadsheet saved as
// 3:45:00.
const doubtful_length = 3600

// Each station's running order.
pub fn times(view: View) -> Text {
  table_of(view.rows().map(item => cells(view.schedule, item)))
}

pub fn findings(view: View, found: [Finding]) -> Text {
  schedule = view.schedule
  var report = ""
  for finding in found {
    report.add("{printf.replace_control_chars(headline(schedule, finding))}\n")
    rows = finding.rows().map(item => cells(schedule, item))
    for row in table_of(rows).lines() { report.add("  {row}\n") }
    report.add("\n")
  }

  for note in notes(view) { report.add("Note: {printf.replace_control_chars(note)}\n") }
  report + summary(view, found)
}

fn summary(view: View, found: [Finding]) -> Text {
  plays = view.play_count()
  dropped = view.dropped_count()
  counts = "{found.size.with_noun("finding")} in {plays.with_noun("play")}"
  if dropped == 0 { "{counts}.\n" } else { "{counts}, with {dropped.with_noun("row")} dropped.\n" }
}

// Signs that the inputs aren't what the scheduler meant, though they break no rule.
fn notes(view: View) -> List<Text> {
  schedule = view.schedule
  var found = List<Text>()
  for id: StationId, station in schedule.group.stations {
    if view.missing(id) is some(missing) { found.push(missing_note(station, missing)) }
    for late in view.late_starts(id) {
      delay = lengths.show_gap(late.actual - late.planned)
      found.push("{late.source.show()} starts {delay} late, because an earlier playlist overruns.")
    }
  }

  for band in schedule.library.unheard_bands() {
    name = schedule.library.artists.name(band)
    found.push("{name} has members but no tracks. Is it spelled differently in the library?")
  }

  logged = Set.of(schedule.timelines.flat_map(timeline => timeline.items.map(item => item.track)))
  for id: TrackId, track in schedule.library.tracks {
    if track.cue.length >= doubtful_length and logged.has(id) {
      length = lengths.show(track.cue.length)
      found.push("track {track.code} ({track.title}) is {length} long. Is that right?")
    }
  }

  for fixed in doubtful_breaks(schedule) {
    length = lengths.show(fixed.length)
    found.push("the break at {fixed.source.show()} is {length} long. Is that right?")
  }

  found
}

// The long breaks of the stations that have a log, in the order of their rows.
fn doubtful_breaks(schedule: Schedule) -> List<FixedBreak> {
  var found = List<FixedBreak>()
  for id: StationId, station in schedule.group.stations {
    if schedule.timeline(id).items.is_empty() { continue }
    found += station.breaks.filter(fixed => fixed.length >= doubtful_length)
  }

  found.sorted_by(fixed => fixed.source.line)
}

fn missing_note(station: Station, missing: Missing) -> Text {
  match missing {
    :any_log => "{station.name} has no log, so it wasn't checked."
    :log_from(date) => "{station.name} has no log from {date}, so it wasn't checked."
    :playlist_from(date, last_start) => {
      start = station.clock.show(last_start)
      "{station.name} has no playlist from {date}, and its last track starts at {start}."
    }
  }
}

fn headline(schedule: Schedule, finding: Finding) -> Text {
  match finding {
    :artist_repeat(earlier, later, artists) => {
      names = artists.map(id => schedule.library.artists.name(id)).join(" + ")
      spacing = schedule.group.stations[earlier.item.station].rules.artist_spacing
      "Artist too soon: {names} {back_after(earlier, later, spacing)}"
    }
    :song_repeat(earlier, later) => {
      spacing = schedule.group.stations[earlier.item.station].rules.song_spacing
      "Song too soon: {title_of(schedule, earlier.item)} {back_after(earlier, later, spacing)}"
    }
    :same_hour(hour, hearings) => {
      title = title_of(schedule, hearings[0].play.item)
      "Same hour: {title} starts in the {hour.zero_pad(2)}:00 hour on {day_count(hearings)} days"
    }
    :commute(hearings) => {
      title = title_of(schedule, hearings[0].play.item)
      "Commute: {title} is heard on {day_count(hearings)} mornings"
    }
    :advert_lost(advert) => "Advert lost: {title_of(schedule, advert)}"
    :dead_air(silence) => {
      limit = schedule.group.stations[silence.after.station].silence_limit
        else panic("only a limit can be exceeded")
      "Dead air: {lengths.show_gap(silence.seconds)} (the limit is {lengths.show_gap(limit)})"
    }
    :simultaneous(clash) => {
      title = title_of(schedule, clash.first.item)
      "Simultaneous: {title} is on two stations for {lengths.show_gap(clash.seconds())}"
    }
  }
}

fn title_of(schedule: Schedule, item: Item) -> Str { schedule.library.tracks[item.track].title }

fn back_after(earlier: Play, later: Play, spacing: Size) -> Text {
  gap = later.on_air.start - earlier.on_air.start
  "back after {lengths.show_gap(gap)} (the rule is {lengths.show_gap(spacing)})"
}

fn day_count(hearings: [Hearing]) -> Int { Set.of(hearings.map(hearing => hearing.day)).size }

fn table_of(rows: [List<Text>]) -> Text { unicode.format_table(rows, []) }

fn cells(schedule: Schedule, item: Item) -> List<Text> {
  station = schedule.group.stations[item.station]
  track = schedule.library.tracks[item.track]
  label = if track.kind == :song {
    "{schedule.library.credit(track)} -"
  } else {
    "[{track.kind.name}]"
  }

  [
    station.name,
    if item.on_air is some(span) { station.clock.show(span.start) } else { "dropped" },
    item.source.show(),
    "{label} {track.title}{fade(item, track)}",
  ]
}

fn fade(item: Item, track: Track) -> Text {
  heard = item.seconds_heard()
  if item.on_air is none or heard == track.cue.length { return "" }
  cause = if item.is_cut { "the next playlist" } else { "the news" }
  " [faded for {cause} after {lengths.show(heard)}]"
}
