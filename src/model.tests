// Compares the checker with a slow model, which plays each station a second at a time and then
// looks at every pair of plays. The model calls none of the program's code.
import time
import ./audit { Finding }
import ./samples { group_of, library_of, log_header, sheet }
import ./schedule { Schedule }

const hour = 3600
const day = 86_400
const monday = 1_799_625_600  // 2027-01-11 00:00 in UTC. The model counts from here.
const members: [Str] = ["Two,Ann; Bo"]

// `artists` has the initial of each person and band that appears, worked out by hand.
table Tune | credit: Str | version_of: Str | length: Int | song: Int | artists: Str {
  ann      | "Ann,"      | ""              | 240         | 1         | "A"
  cover    | "Cy,"       | "ann"           | 600         | 1         | "C"
  remix    | "Di,Bo"     | "cover"         | 61          | 1         | "DB"
  band     | "Two,"      | ""              | 299         | 2         | "TAB"
  duet     | "Cy; Di,"   | ""              | 180         | 3         | "CD"
}

// Playlists start just before an hour, the commute or midnight.
table Show | at: Int {
  early    | 6 * hour + 3300
  late     | 7 * hour + 3360
  night    | 23 * hour + 3000
}

type Channel = one | two
type DayNumber = Int where 0 <= it <= 8
type Overlap = Int where 0 <= it <= 60
type Minute = Int where 0 <= it <= 59
type NewsLength = Int where 1 <= it <= 900
type Threshold = Int where 2 <= it <= 4
type Spacing = Int where 0 <= it <= 1500
type Rows = List<(Tune, Overlap)> where 1 <= it.size <= 6
type Bulletins = List<(Minute, NewsLength)> where it.size <= 3

data Plan {
  playlists: Map<(Channel, DayNumber, Show), Rows>,
  news: Bulletins,  // Every hour, on the first channel.
  artist_minutes: Spacing,
  song_minutes: Spacing,
  same_hour_days: Threshold,
  mornings: Threshold,
}

data Aired { channel: Channel, tune: Tune, line: Int, start: Int, end: Int }

fn Plan.is_news(self, channel: Channel, second: Int) -> Bool {
  channel == :one
    and @news.any(((minute, length)) => (second - minute * 60).floor_mod(hour) < length)
}

fn Plan.air(self, channel: Channel) -> List<Aired> {
  var queue = List<(Int, Int, Tune, Int)>(), next_line = 2
  for (owner, day_number, show), rows in @playlists {
    for (tune, overlap) in rows {
      if owner == channel {
        queue.push((day_number * day + show.at, next_line, tune, overlap))
      }

      next_line += 1
    }
  }

  var aired = List<Aired>(), now = 0
  for (not_before, line, tune, overlap) in queue.sorted_by(item => item.0) {
    now = max(now, not_before)
    while @is_news(channel, now) { now += 1 }
    var end = now
    while end < now + tune.length and not @is_news(channel, end) { end += 1 }
    aired.push(Aired { channel, tune, line, start: now, end })
    now = min(end, now + tune.length - overlap)
  }

  aired
}

fn Plan.repeats(self, aired: [Aired]) -> List<Text> {
  var found = Set<Text>()
  for index, play in aired {
    for artist in play.tune.artists.bytes {
      before =
        aired[..index].last_where(other => other.tune.artists.bytes.has(artist)) else continue
      if play.start - before.start < @artist_minutes * 60 {
        found.add("artist {before.line} {play.line}")
      }
    }

    before = aired[..index].last_where(other => other.tune.song == play.tune.song) else continue
    if play.start - before.start < @song_minutes * 60 {
      found.add("song {before.line} {play.line}")
    }
  }

  found.keys()
}

fn habit(label: Str, plays: [Aired], threshold: Int) -> List<Text> {
  var lines = Set<Int>()
  for first in -7..14 {
    week = plays.filter(play => first <= play.start / day < first + 7)
    if Set.of(week.map(play => play.start / day)).size >= threshold {
      lines.extend(week.map(play => play.line))
    }
  }

  if lines.is_empty() { [] } else { ["{label} {lines.keys()}"] }
}

fn Plan.habits(self, aired: [Aired]) -> List<Text> {
  var found = List<Text>()
  for song in 1..=3 {
    plays = aired.filter(play => play.tune.song == song)
    for clock_hour in 0..24 {
      in_hour = plays.filter(play => play.start % day / hour == clock_hour)
      found += habit("hour {clock_hour}", in_hour, @same_hour_days)
    }

    on_weekdays = plays.filter(play => play.start / day % 7 < 5)
    heard = on_weekdays.filter(play => play.start % day < 8 * hour and play.end % day > 7 * hour)
    found += habit("commute", heard, @mornings)
  }

  found
}

fn Plan.expected(self) -> List<Text> {
  (one, two) = (@air(:one), @air(:two))
  var facts = (one + two).map(play => "play {play.line} {play.start} {play.end}")
  facts += @repeats(one) + @repeats(two) + @habits(one) + @habits(two)
  for ours in one {
    for theirs in two {
      if ours.tune.song == theirs.tune.song
          and ours.start < theirs.end
          and theirs.start < ours.end {
        facts.push("together {[ours.line, theirs.line].sorted()}")
      }
    }
  }

  facts.sorted()
}

fn Plan.schedule(self) -> Schedule {
  rules = "UTC,{@artist_minutes},{@song_minutes},{@same_hour_days},7:00-8:00,,{@mornings}"
  breaks = @news.map(((minute, length)) => "one,,*:{minute.zero_pad(2)},{length}")
  tracks = Tune.all.map(tune => "{tune.name},Title,{tune.credit},{tune.length},,{tune.version_of}")
  var log = ""
  for (channel, day_number, show), rows in @playlists {
    start = Moment.from_seconds(monday + day_number * day + show.at)
    log.add("{channel.name},{time.date(start)} {time.time_of_day(start)}")
    log.add(rows.map(((tune, overlap)) => ",{tune.name},{overlap}\n").join(","))
  }

  Schedule.read(
    group_of(["one,{rules},two", "two,{rules},"], [breaks.join("\n")]),
    library_of([tracks.join("\n")], members),
    [sheet("log", log_header, [log])],
  )
}

fn fact_of(finding: Finding) -> Text {
  match finding {
    :artist_repeat(earlier, later, _) => "artist {earlier.source.line} {later.source.line}"
    :song_repeat(earlier, later) => "song {earlier.source.line} {later.source.line}"
    :same_hour(at, hearings) => "hour {at} {hearings.map(hearing => hearing.play.source.line)}"
    :commute(hearings) => "commute {hearings.map(hearing => hearing.play.source.line)}"
    :simultaneous(clash) =>
      "together {[clash.first.source.line, clash.second.source.line].sorted()}"
  }
}

fn Plan.actual(self) -> List<Text> {
  schedule = @schedule()
  plays = schedule.plays()
    .map(play => "play {play.source.line} {play.on_air.start - monday} {play.on_air.end - monday}")
  (plays + audit.findings(schedule).map(fact_of)).sorted()
}

test "every time and every finding matches the model" (plan: Plan) {
  if plan.playlists.is_empty() {
    expect samples.mistakes_of(() => plan.actual()) == ["log:1: the log has no tracks"]
  } else {
    expect plan.actual() == plan.expected()
  }
}
