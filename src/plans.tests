// A generated radio group with its logs, and the files that a scheduler would write for it.
import time
import server/scenarios { write_file }
import ./samples { sheet }

pub const hour = 3600
pub const day = 86_400
const monday = 1_799_625_600  // 2027-01-11 00:00 in UTC. A plan's times count from here.

// `artists` has each person and band that appears, worked out by hand.
pub table Tune | credit: Str | shown: Str | version_of: Str | length: Int | song: Int
    | artists: Str {
  ann   | "Ann,"    | "Ann"         | ""      | 240 | 1 | "Ann"
  cover | "Cy,"     | "Cy"          | "ann"   | 600 | 1 | "Cy"
  remix | "Di,Bo"   | "Di feat. Bo" | "cover" | 61  | 1 | "Di Bo"
  band  | "Two,"    | "Two"         | ""      | 299 | 2 | "Two Ann Bo"
  duet  | "Cy; Di," | "Cy + Di"     | ""      | 180 | 3 | "Cy Di"
}

// Playlists start just before an hour, the commute or midnight.
table Show | at: Int {
  early    | 6 * hour + 3300
  late     | 7 * hour + 3360
  night    | 23 * hour + 3000
}

pub type Channel = one | two
type LogFile = first | second
type DayNumber = Int where 0 <= it <= 8
type Overlap = Int where 0 <= it <= 60
type Minute = Int where 0 <= it <= 59
type NewsLength = Int where 1 <= it <= 900
type Threshold = Int where 2 <= it <= 4
type Spacing = Int where 0 <= it <= 1500
type Rows = List<(Tune, Overlap)> where 1 <= it.size <= 6
type Bulletins = List<(Minute, NewsLength)> where it.size <= 3

pub data Plan {
  playlists: Map<(Channel, DayNumber, Show), (LogFile, Rows)>,
  news: Bulletins,  // Every hour, on the first channel.
  artist_minutes: Spacing,
  song_minutes: Spacing,
  same_hour_days: Threshold,
  mornings: Threshold,
}

// A row of a log. `planned` is its playlist's start, and `place` is such as "first.csv:2".
pub data Row { channel: Channel, planned: Int, tune: Tune, overlap: Int, place: Text }

fn Plan.rows_in(self, file: LogFile) -> List<Row> {
  var rows = List<Row>()
  for (channel, day_number, show), (owner, tunes) in @playlists {
    if owner != file { continue }
    for (tune, overlap) in tunes {
      place = "{file.name}.csv:{rows.size + 2}"
      rows.push(Row { channel, planned: day_number * day + show.at, tune, overlap, place })
    }
  }

  rows
}

pub fn Plan.rows(self) -> List<Row> { LogFile.all.flat_map(file => @rows_in(file)) }

// Such as "2027-01-11 06:55:00".
pub fn date_and_time(second: Int) -> Text {
  moment = Moment.from_seconds(monday + second)
  time_of_day = [second.floor_mod(day) / hour, second.floor_mod(hour) / 60, second.floor_mod(60)]
  "{time.date(moment)} {time_of_day.map(part => part.zero_pad(2)).join(":")}"
}

fn log_lines(rows: [Row]) -> List<Text> {
  var lines = List<Text>()
  for playlist in rows.chunks_by(row => (row.channel, row.planned)) {
    for index, row in playlist {
      heading = if index == 0 { "{row.channel.name},{date_and_time(row.planned)}" } else { "," }
      lines.push("{heading},{row.tune.name},{row.overlap}")
    }
  }

  lines
}

fn write_sheet(path: Str, header: Str, lines: [Text]) {
  write_file(path, sheet(path, header, [lines.join("\n")]).text)
}

// Puts the plan's files on the simulated machine, and returns the arguments that name them.
pub fn Plan.write_files(self) -> Text {
  rules = "UTC,{@artist_minutes},{@song_minutes},{@same_hour_days},7:00-8:00,,{@mornings}"
  breaks = @news.map(((minute, length)) => "one,,*:{minute.zero_pad(2)},{length}")
  tracks =
    Tune.all.map(tune => "{tune.name},{tune.name},{tune.credit},{tune.length},,{tune.version_of}")

  write_sheet("g/stations.csv", samples.stations_header, ["one,{rules},two", "two,{rules},"])
  write_sheet("g/breaks.csv", samples.breaks_header, breaks)
  write_sheet("g/library.csv", samples.tracks_header, tracks)
  write_sheet("g/members.csv", samples.members_header, ["Two,Ann; Bo"])

  // A log with no rows is left out, unless the plan has none at all.
  used = LogFile.all.filter(file => not @rows_in(file).is_empty())
  var arguments = "g"
  for file in if used.is_empty() { [LogFile.first] } else { used } {
    write_sheet("{file.name}.csv", samples.log_header, log_lines(@rows_in(file)))
    arguments.add(" {file.name}.csv")
  }

  arguments
}
