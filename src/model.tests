// Compares what the command prints with a slow model, which plays each station a second at a time
// and then looks at every pair of plays. The model calls none of the program's code.
import time
import server/scenarios { CommandResult, run_command }
import ./clocks { Place, Season, day, hour }
import ./main
import ./plans { Act, Bulletin, Channel, Commute, Kind, Mark, Plan, Recording, Row, Station, Tune }

data Timed {
  row: Row,
  place: Place,
  recording: Recording,
  kind: Kind,
  song: Tune,
  artists: List<Act>,
  start: Int,
  end: Int,
  ends_at_news: Bool,
  is_dropped: Bool,  // If so, its start and end mean nothing.
  is_past: Bool = false,
}

// The other acts whose names stand in this one's, from the left and the longest first.
table acts_inside(act: Act) -> List<Act> {
  :pair => [:ann, :bo]
  :trio => [:pair, :ann, :bo, :tides]
  else  => []
}

fn Plan.songs(self) -> List<Recording> {
  Tune.all.filter(tune => @kind(tune) == :song).map(tune => @recording(tune))
}

fn Plan.is_known(self, act: Act) -> Bool {
  @members.any(pair => pair.0 == act or pair.1 == act)
    or @songs().any(recording => recording.leads.has(act) or recording.guests.has(act))
}

fn Plan.members_of(self, act: Act) -> List<Act> {
  listed = @members.filter(pair => pair.0 == act).map(pair => pair.1)
  if listed.is_empty() { acts_inside(act).filter(inside => @is_known(inside)) } else { listed }
}

// The acts, and then each member of an act that's already in the list.
fn Plan.line_up(self, acts: [Act]) -> List<Act> {
  var found = List<Act>(), next = 0
  for act in acts { _ = found.push_unique(act) }
  while next < found.size {
    for member in @members_of(found[next]) { _ = found.push_unique(member) }
    next += 1
  }

  found
}

// A song goes by the first of its versions.
fn Plan.song(self, tune: Tune) -> Tune {
  var versions = Set.of([tune])
  for _ in Tune.all {
    for other in Tune.all {
      if @kind(other) != :song { continue }
      original = @version_of(other) else continue
      if versions.has(other) or versions.has(original) { versions.extend([other, original]) }
    }
  }

  Tune.all.filter(other => versions.has(other))[0]
}

// Looks back to when the clock last showed the bulletin's time, in winter time and in summer time.
fn Bulletin.is_on(self, place: Place, second: Int) -> Bool {
  (at, period, length) = match @recurrence {
    :hourly(minute, seconds) => (minute * 60, hour, Int(seconds))
    :daily(mark, seconds) => (mark.at, day, Int(seconds))
  }

  [place.winter, place.summer].any(offset => {
    start = second - (second + offset - at) % period
    second < start + length
      and place.reading(start) == start + offset
      and (@days?.has(clocks.weekday(start + offset)) else true)
  })
}

fn Station.is_news(self, second: Int) -> Bool { @news.any(news => news.is_on(@place, second)) }

fn Plan.air(self, channel: Channel) -> List<Timed> {
  station = @station(channel)
  rows = @rows().filter(row => row.channel == channel).sorted_by(row => row.planned)
  var timed = List<Timed>(), ready = 0, dropping: Int? = none
  for row in rows {
    next = rows.map(other => other.planned).filter(planned => planned > row.planned).min()
    var start = max(ready, row.planned)
    while station.is_news(start) { start += 1 }
    if station.overrun is some(:drop | :cut) and next is some(due) and start >= due {
      dropping = row.planned
    }

    cut = if station.overrun == :cut { next } else { none }
    var end = start
    recording = @recording(row.tune)
    while end < start + recording.length and not station.is_news(end) and end != cut { end += 1 }
    timed.push(Timed {
      row,
      place: station.place,
      recording,
      kind: @kind(row.tune),
      song: @song(row.tune),
      artists: @line_up(recording.leads + recording.guests),
      start,
      end,
      ends_at_news: station.is_news(end),
      is_dropped: dropping == row.planned,
    })

    if dropping == row.planned { continue }
    overlap = row.overlap else recording.fit(recording.overlap) else 0
    ready = if station.is_news(end) or end == cut { end } else { end - overlap }
  }

  timed
}

// Here and below, `from` is the date of --from, in days since 1970.
fn is_before(second: Int, place: Place, from: Int?) -> Bool {
  from is some(date) and place.reading(second) / day < date
}

fn mark_past(rows: [Timed], from: Int?) -> List<Timed> {
  rows.map(timed => {
    aired = rows.filter(other => other.row.planned == timed.row.planned and not other.is_dropped)
    starts: List<Int> = if timed.is_dropped {
      [timed.row.planned] + aired.map(other => other.start)
    } else {
      [timed.start]
    }

    Timed { ..timed, is_past: starts.all(start => is_before(start, timed.place, from)) }
  })
}

// Such as "1h 5s".
fn gap(seconds: Int) -> Text {
  var parts = List<Text>()
  if seconds >= hour { parts.push("{seconds / hour}h") }
  if seconds % hour >= 60 { parts.push("{seconds % hour / 60}m") }
  if seconds % 60 > 0 or seconds == 0 { parts.push("{seconds % 60}s") }
  parts.join(" ")
}

fn names(acts: [Act]) -> Text { acts.map(act => act.written).join(" + ") }

fn credit(recording: Recording) -> Text {
  match recording.billing {
    _ if recording.guests.is_empty() => names(recording.leads)
    :own_column => "{names(recording.leads)} feat. {names(recording.guests)}"
    :after_feat | :in_brackets => names(recording.leads + recording.guests)
    :in_title => names(recording.leads)
  }
}

fn Timed.title(self) -> Text { @recording.title(@row.tune) }

fn line(play: Timed) -> Text {
  when = if play.is_dropped { "dropped" } else { play.place.printed(play.start) }
  heard = play.end - play.start
  cause = if play.ends_at_news { "the news" } else { "the next playlist" }
  fade = " [faded for {cause} after {heard / 60}:{(heard % 60).zero_pad(2)}]"
  label = if play.kind == :song { "{credit(play.recording)} -" } else { "[{play.kind.name}]" }
  "{play.row.channel.name} {when} {play.row.source} {label} {play.title()}"
    + if not play.is_dropped and heard < play.recording.length { fade } else { "" }
}

// This is empty if all of the rows are past.
fn finding(headline: Str, plays: [Timed]) -> List<Text> {
  if plays.all(play => play.is_past) { return [] }
  ["{headline}\n{plays.map(line).join("\n")}"]
}

fn repeat(subject: Str, earlier: Timed, later: Timed, minutes: Int) -> List<Text> {
  apart = later.start - earlier.start
  if apart >= minutes * 60 { return [] }
  finding("{subject} back after {gap(apart)} (the rule is {gap(minutes * 60)})", [earlier, later])
}

fn Plan.repeats(self, station: Station, aired: [Timed]) -> List<Text> {
  var found = List<Text>()
  for index, play in aired {
    for at, before in aired[..index] {
      between = aired[at + 1..index]
      shared = play.artists.filter(
        act => before.artists.has(act) and not between.any(other => other.artists.has(act))
      )

      // A band is named without its members.
      named = shared.filter(act => not @line_up(shared[..shared.find(act) else 0]).has(act))
      if not shared.is_empty() {
        found += repeat(
          "Artist too soon: {names(named)}",
          before,
          play,
          station.artist_minutes else 0,
        )
      }

      if before.song == play.song and not between.any(other => other.song == play.song) {
        found += repeat(
          "Song too soon: {before.title()}",
          before,
          play,
          station.song_minutes else 0,
        )
      }
    }
  }

  found
}

// Keeps the plays, each with its day, that are in a week with enough different days.
fn habit(heard: [(Int, Timed)], threshold: Int) -> List<(Int, Timed)> {
  var crowded = Set<Int>()
  for (first, _) in heard {
    days = Set.of(heard.map(item => item.0).filter(on => first <= on < first + 7))
    if days.size >= threshold { crowded.add_all(days) }
  }

  heard.filter(item => crowded.has(item.0))
}

fn day_count(heard: [(Int, Timed)]) -> Int { Set.of(heard.map(item => item.0)).size }

fn Station.stuck_in_hours(self, aired: [Timed]) -> List<Text> {
  threshold = @same_hour_days else return []
  var found = List<Text>()
  for song in Tune.all {
    plays = aired.filter(play => play.song == song)
    for clock_hour in 0..24 {
      in_hour = plays.filter(play => @place.reading(play.start) % day / hour == clock_hour)
      stuck = habit(in_hour.map(play => (@place.reading(play.start) / day, play)), threshold)
      (_, first) = stuck.first() else continue
      when = "in the {clock_hour.zero_pad(2)}:00 hour on {day_count(stuck)} days"
      headline = "Same hour: {first.title()} starts {when}"
      found += finding(headline, stuck.map(item => item.1))
    }
  }

  found
}

// The days on which a commuter hears some second of the play.
fn Commute.days_heard(self, play: Timed) -> List<Int> {
  weekdays = @weekdays()
  var days = List<Int>()
  for second in play.start..play.end {
    reading = play.place.furthest_reading(second)
    if @from.at <= reading % day < @until.at and weekdays.has(clocks.weekday(reading)) {
      _ = days.push_unique(reading / day)
    }
  }

  days
}

fn Station.stuck_in_commute(self, aired: [Timed]) -> List<Text> {
  commute = @commute else return []
  heard = aired.flat_map(play => commute.days_heard(play).map(on => (on, play)))
  var found = List<Text>()
  for song in Tune.all {
    stuck = habit(heard.filter(item => item.1.song == song), commute.threshold())
    (_, first) = stuck.first() else continue
    headline = "Commute: {first.title()} is heard on {day_count(stuck)} mornings"
    found += finding(headline, stuck.map(item => item.1))
  }

  found
}

// Each finding, with the second from which both stations have the song.
fn clashes(ours: [Timed], theirs: [Timed]) -> List<(Text, Int)> {
  var found = List<(Text, Int)>()
  for our in ours {
    for their in theirs {
      (from, until) = (max(our.start, their.start), min(our.end, their.end))
      if our.song != their.song or from >= until { continue }
      pair = [our, their].sorted_by(play => play.start)
      headline = "Simultaneous: {pair[0].title()} is on two stations for {gap(until - from)}"
      found += finding(headline, pair).map(text => (text, from))
    }
  }

  found
}

fn lost_adverts(rows: [Timed]) -> List<Text> {
  rows
    .filter(row => row.kind == :advert and (row.is_dropped or line(row).contains("[faded")))
    .flat_map(row => finding("Advert lost: {row.title()}", [row]))
}

// Listens from each track's start until the next one's, and counts the seconds with nothing on.
fn Station.dead_air(self, aired: [Timed], from: Int?) -> List<Text> {
  limit = @silence_seconds else return []
  var found = List<Text>()
  for index in 1..aired.size {
    (before, after) = (aired[index - 1], aired[index])
    playing = aired.filter(track => track.start < after.start and before.start < track.end)
    var silent = 0, is_past = true
    for second in before.start..after.start {
      if not playing.any(track => track.start <= second < track.end) and not @is_news(second) {
        silent += 1
        is_past = is_past and is_before(second, @place, from)
      }
    }

    if silent > limit and not is_past {
      found += finding("Dead air: {gap(silent)} (the limit is {gap(limit)})", [before, after])
    }
  }

  found
}

fn date_of(days: Int) -> time.Date { time.date(Moment.from_seconds(days * day)) }

fn notes(channel: Channel, rows: [Timed], from: Int?) -> List<Text> {
  aired = rows.filter(row => not row.is_dropped)
  if aired.is_empty() {
    return ["Note: {channel.name} has no log, so it wasn't checked."]
  }

  var found = List<Text>()
  if from is some(date) and rows.all(timed => is_before(timed.row.planned, timed.place, from)) {
    last = aired[aired.size - 1]
    found.push(
      "Note: {channel.name} has no "
        + if rows.all(row => row.is_past) {
          "log from {date_of(date)}, so it wasn't checked."
        } else {
          "playlist from {date_of(date)}, and its last track starts at {last.place.printed(last.start)}."
        }
    )
  }

  for index in 1..aired.size {
    (before, play) = (aired[index - 1], aired[index])
    if before.row.planned < play.row.planned <= before.start and not play.is_past {
      late = "starts {gap(play.start - play.row.planned)} late"
      found.push("Note: {play.row.source} {late}, because an earlier playlist overruns.")
    }
  }

  found
}

fn Plan.unheard_bands(self) -> List<Text> {
  heard = @line_up(@songs().flat_map(recording => recording.leads + recording.guests))
  listed = Set.of(@members.flat_map(((act, member)) => [act, member])).keys()
  listed
    .filter(act => @members.any(pair => pair.0 == act) and not heard.has(act))
    .map(
      act => "Note: {act.written} has members but no tracks. Is it spelled differently in the library?"
    )
}

fn Plan.long_breaks(self) -> List<Text> {
  var found = List<Text>(), line_number = 1
  for channel in Channel.all {
    for news in @station(channel).news {
      line_number += 1
      if news.recurrence is :daily(_, length)
          and length >= hour
          and @rows().any(row => row.channel == channel) {
        written = clocks.time_of_day(length).trim_prefix("0")
        found.push(
          "Note: the break at g/breaks.csv:{line_number} is {written} long. Is that right?"
        )
      }
    }
  }

  found
}

// A finding's station, or one past the last if it's about two, and then its place there.
type Rank = (Int, Int)

// `findings` gives each one's rank. They're printed by rank, and in any order within one.
data Expected { times: List<Text>, findings: List<(Text, Rank)>, ending: List<Text> }

fn Plan.expected(self, from: Int?) -> Expected {
  timed = Channel.all.map(channel => mark_past(@air(channel), from))
  aired = timed.map(rows => rows.filter(row => not row.is_dropped))
  var findings = List<(Text, Rank)>(), ending = List<Text>()
  songs = aired.map(tracks => tracks.filter(track => track.kind == :song))
  for index, plays in songs {
    station = @stations[index]
    findings += (
      @repeats(station, plays) + station.stuck_in_hours(plays) + station.stuck_in_commute(plays)
    ).map(text => (text, (index, 0)))
    in_order = lost_adverts(timed[index]) + station.dead_air(aired[index], from)
    for place, text in in_order { findings.push((text, (index, 1 + place))) }
    ending += notes(Channel.all[index], timed[index], from)
    for other in index + 1..aired.size {
      if station.sisters.has(Channel.all[other])
          or @stations[other].sisters.has(Channel.all[index]) {
        findings += clashes(plays, songs[other]).map(((text, at)) => (text, (aired.size, at)))
      }
    }
  }

  ending += @unheard_bands() + @long_breaks()
  listed = timed.flat_map(rows => rows.filter(row => not row.is_past))
  play_count = listed.count(row => row.kind == :song and not row.is_dropped)
  dropped = listed.count(row => row.is_dropped)
  spare = if dropped > 0 { ", with {dropped.with_noun("row")} dropped" } else { "" }
  ending.push("{findings.size.with_noun("finding")} in {play_count.with_noun("play")}{spare}.")
  Expected { times: listed.map(line), findings, ending }
}

// The model doesn't line up its columns. The examples in main.tests check that.
fn unpadded(output: Str) -> List<Text> { output.lines().map(text => text.words().list().join(" ")) }

fn expect_as_modeled(plan: Plan, from: Int? = none) {
  var arguments = plan.write_files()
  if from is some(date) { arguments = "--from {date_of(date)} {arguments}" }
  (times, check) = (run_command("times {arguments}"), run_command("check {arguments}"))
  if plan.rows().is_empty() {
    stderr = "rotation: first.csv:1: the log has no tracks\n"
    expect times == CommandResult { exit_code: 2, stderr } and check == times
    return
  }

  expected = plan.expected(from)
  expect (times.exit_code, times.stderr) == (0, "")
  expect unpadded(times.stdout) == expected.times

  var findings = check.stdout.split_text("\n\n").map(block => unpadded(block).join("\n"))
  expect (check.exit_code, check.stderr) == (if expected.findings.is_empty() { 0 } else { 1 }, "")
  expect findings.pop() == expected.ending.join("\n")
  expect findings.sorted() == expected.findings.map(item => item.0).sorted()

  ranks = Map.of_pairs(expected.findings)
  expect findings.map(text => ranks[text]).is_sorted()
}

test "both commands print what the model does" (plan: Plan) with scenarios {
  scenarios.run(main.main, autostart: false, () => expect_as_modeled(plan))
}

// Most plans have few playlists that overrun, and fewer that do so to the very second.
test "crowded playlists match the model" (plan: Plan) with scenarios {
  scenarios.run(main.main, autostart: false, () => expect_as_modeled(plan.crowded()))
}

// From the season's Sunday. These reach beyond the logs at both ends.
type StartDay = Int where -5 <= it <= 6

test "both commands print what the model does from a date" (plan: Plan, start: StartDay)
    with scenarios {
  from = plan.season.sunday / day + start
  scenarios.run(main.main, autostart: false, () => expect_as_modeled(plan, from))
}

test "playlists that crowd the date's midnight match the model" (plan: Plan) with scenarios {
  monday = plan.season.sunday / day + 1
  scenarios.run(
    main.main,
    autostart: false,
    () => expect_as_modeled(plan.crowded_at_midnight(), monday),
  )
}

test "a date on which the clocks change, and the next, match the model" with scenarios {
  plan = plans.overnight(each(Season.all), each(Place.all), :midnight, :half_past_one)
  from = plan.season.sunday / day + each(0, 1)
  scenarios.run(main.main, autostart: false, () => expect_as_modeled(plan, from))
}

// Generated plans seldom have a habit in the very hour that the clocks change.
test "commutes around midnight and clock changes match the model" with scenarios {
  (from, until) = each(
    (Mark.midnight, Mark.half_past_one),
    (:one, :half_past_one),
    (:half_past_one, :half_past_two),
    (:half_past_two, :five),
    (:nine, :half_past_eleven),
    (:half_past_eleven, :last_minute),
  )

  plan = plans.overnight(each(Season.all), each(Place.all), from, until)
  scenarios.run(main.main, autostart: false, () => expect_as_modeled(plan))
}
