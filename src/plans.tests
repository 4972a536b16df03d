// A generated radio group with its logs, and the files that a scheduler would write for it.
import time
import server/scenarios { write_file }
import ./samples { sheet }

pub const hour = 3600
pub const day = 86_400
const monday = 1_799_625_600  // 2027-01-11 00:00 in UTC. A plan's times count from here.

// There are few of each, so that tracks often have an artist or a song in common.
pub type Tune = sea | neon | home | kite | rain
pub type Act = ann | bo | cy | di | duo | tides

type Leads = List<Act> where 1 <= it.size <= 2
type Guests = List<Act> where it.size <= 2
type TrackLength = Int where 1 <= it <= 900
type Memberships = List<(Act, Act)> where it.size <= 4

// Where a library names a track's guests.
pub type Billing = own_column | after_feat

pub data Recording {
  leads: Leads,
  guests: Guests,
  billing: Billing,
  length: TrackLength,
  overlap: Overlap?,
  version_of: Tune?,
}

// Playlists start just before an hour, the commute or midnight.
table Show | at: Int {
  early    | 6 * hour + 3300
  late     | 7 * hour + 3360
  night    | 23 * hour + 3000
}

pub type Channel = one | two
type LogFile = first | second
type DayNumber = Int where 0 <= it <= 8
type Overlap = Int where 0 <= it <= 60
type Minute = Int where 0 <= it <= 59
type NewsLength = Int where 1 <= it <= 900
type Threshold = Int where 2 <= it <= 4
type Spacing = Int where 0 <= it <= 1500
type Rows = List<(Tune, Overlap?)> where 1 <= it.size <= 6
type Bulletins = List<(Minute, NewsLength)> where it.size <= 3

pub data Plan {
  recordings: [Recording; 5],  // One for each Tune.
  members: Memberships,        // An act, and one of its members.
  playlists: Map<(Channel, DayNumber, Show), (LogFile, Rows)>,
  news: Bulletins,  // Every hour, on the first channel.
  artist_minutes: Spacing,
  song_minutes: Spacing,
  same_hour_days: Threshold,
  mornings: Threshold,
}

pub fn Plan.recording(self, tune: Tune) -> read Recording { @recordings[Int(tune)] }

// An overlap has to be shorter than its track.
pub fn Recording.fit(self, overlap: Int?) -> Int? { min(try overlap, @length - 1) }

// A row of a log. `planned` is its playlist's start, and `place` is such as "first.csv:2".
pub data Row { channel: Channel, planned: Int, tune: Tune, overlap: Int?, place: Text }

fn Plan.rows_in(self, file: LogFile) -> List<Row> {
  var rows = List<Row>()
  for (channel, day_number, show), (owner, tunes) in @playlists {
    if owner != file { continue }
    for (tune, wanted) in tunes {
      overlap = @recording(tune).fit(wanted)
      place = "{file.name}.csv:{rows.size + 2}"
      rows.push(Row { channel, planned: day_number * day + show.at, tune, overlap, place })
    }
  }

  rows
}

pub fn Plan.rows(self) -> List<Row> { LogFile.all.flat_map(file => @rows_in(file)) }

// Such as "2027-01-11 06:55:00".
pub fn date_and_time(second: Int) -> Text {
  moment = Moment.from_seconds(monday + second)
  time_of_day = [second.floor_mod(day) / hour, second.floor_mod(hour) / 60, second.floor_mod(60)]
  "{time.date(moment)} {time_of_day.map(part => part.zero_pad(2)).join(":")}"
}

fn cell(number: Int?) -> Text {
  if number is some(value) { "{value}" } else { "" }
}

fn Recording.line(self, tune: Tune) -> Text {
  leads = @leads.map(act => act.name).join("; ")
  guests = @guests.map(act => act.name).join("; ")
  credit = match @billing {
    _ if guests.is_empty() => "{leads},"
    :own_column => "{leads},{guests}"
    :after_feat => "{leads} feat. {guests},"
  }

  original = if @version_of is some(other) { other.name.upper_ascii() } else { "" }
  "{tune.name},{tune.name},{credit},{@length},{cell(@fit(@overlap))},{original}"
}

fn log_lines(rows: [Row]) -> List<Text> {
  var lines = List<Text>()
  for playlist in rows.chunks_by(row => (row.channel, row.planned)) {
    for index, row in playlist {
      heading = if index == 0 { "{row.channel.name},{date_and_time(row.planned)}" } else { "," }
      lines.push("{heading},{row.tune.name},{cell(row.overlap)}")
    }
  }

  lines
}

fn write_sheet(path: Str, header: Str, lines: [Text]) {
  write_file(path, sheet(path, header, [lines.join("\n")]).text)
}

// Puts the plan's files on the simulated machine, and returns the arguments that name them.
pub fn Plan.write_files(self) -> Text {
  rules = "UTC,{@artist_minutes},{@song_minutes},{@same_hour_days},7:00-8:00,,{@mornings}"
  breaks = @news.map(((minute, length)) => "one,,*:{minute.zero_pad(2)},{length}")
  tracks = Tune.all.map(tune => @recording(tune).line(tune))
  members = @members.map(((act, member)) => "{act.name},{member.name}")

  write_sheet("g/stations.csv", samples.stations_header, ["one,{rules},two", "two,{rules},"])
  write_sheet("g/breaks.csv", samples.breaks_header, breaks)
  write_sheet("g/library.csv", samples.tracks_header, tracks)
  write_sheet("g/members.csv", samples.members_header, members)

  // A log with no rows is left out, unless the plan has none at all.
  used = LogFile.all.filter(file => not @rows_in(file).is_empty())
  var arguments = "g"
  for file in if used.is_empty() { [LogFile.first] } else { used } {
    write_sheet("{file.name}.csv", samples.log_header, log_lines(@rows_in(file)))
    arguments.add(" {file.name}.csv")
  }

  arguments
}
