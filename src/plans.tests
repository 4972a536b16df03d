// A generated radio group with its logs, and the files that a scheduler would write for it.
import server/scenarios { write_file }
import ./clocks { Place, Season, Weekday, day, hour }
import ./samples

// There are few of each, so that tracks often have an artist or a song in common.
pub type Tune = sea | neon | home | kite | rain

pub table Act | written: Str {
  ann         | "ann"
  bo          | "bo"
  cy          | "cy"
  di          | "di"
  duo         | "duo"
  tides       | "tides"
  pair        | "ann & bo"
  trio        | "ann & bo X tides"
}

type Leads = List<Act> where 1 <= it.size <= 2
type Guests = List<Act> where it.size <= 2
type TrackLength = Int where 1 <= it <= 900
type Memberships = List<(Act, Act)> where it.size <= 4

// Where a library names a track's guests.
pub type Billing = own_column | after_feat | in_brackets | in_title

// A track is a song unless its row says otherwise.
pub type Kind = song | advert | jingle | talk
type Kinds = List<(Tune, Kind)> where it.size <= 3

pub data Recording {
  leads: Leads,
  guests: Guests,
  billing: Billing,
  length: TrackLength,
  overlap: Overlap?,
  version_of: Tune?,
}

pub type Channel = one | two | three

type Overlap = Int where 0 <= it <= 60
type Minute = Int where 0 <= it <= 59
type HourlyLength = Int where 1 <= it <= 900
type DailyLength = Int where 1 <= it <= 7200
type Threshold = Int where 2 <= it <= 7
type Spacing = Int where 0 <= it <= 1500
type SilenceLimit = Int where 0 <= it <= 90_000
type Days = Set<Weekday> where it.size >= 1
type CommuteDays = Set<Weekday> where it.size >= 2
type Bulletins = List<Bulletin> where it.size <= 3

// Times on a station's own clock, which fall near the shows and in the hours that clocks change.
pub table Mark     | at: Int {
  midnight         | 0
  one              | hour
  half_past_one    | hour + 1800
  two              | 2 * hour
  half_past_two    | 2 * hour + 1800
  five             | 5 * hour
  seven            | 7 * hour
  eight            | 8 * hour
  nine             | 9 * hour
  half_past_twelve | 12 * hour + 1800
  half_past_eleven | 23 * hour + 1800
  last_minute      | day - 60
}

pub type Recurrence = hourly(Minute, HourlyLength) | daily(Mark, DailyLength)
pub data Bulletin { recurrence: Recurrence, days: Days? }

pub data Commute { from: Mark, until: Mark, days: CommuteDays?, mornings: Threshold? }
  where Int(from) < Int(until)

pub type Overrun = wait | drop | cut

pub data Station {
  place: Place,
  artist_minutes: Spacing?,
  song_minutes: Spacing?,
  same_hour_days: Threshold?,
  commute: Commute?,
  news: Bulletins,
  sisters: Set<Channel>,
  overrun: Overrun?,
  silence_seconds: SilenceLimit?,
}

// When playlists start, in UTC: around midnight, the clock change and the morning commute.
table Show      | at: Int {
  before_change | 3300
  after_change  | hour + 1500
  early         | 6 * hour + 3300
  seven         | 7 * hour
  late          | 7 * hour + 3360
  night         | 23 * hour + 3000
  closing       | day - 150
}

type LogFile = first | second
type DayNumber = Int where -4 <= it <= 4  // From the season's Sunday.
type Airings = List<(Channel, DayNumber)> where 1 <= it.size <= 8
type Tunes = List<(Tune, Overlap?)> where 1 <= it.size <= 6

// In a crowded plan, all times are whole numbers of these, so that they often fall in one second.
const tick = 15
type Delay = Int where 0 <= it <= 20  // In ticks, from the start of a show.

// One list that airs several times, which makes habits and clashes likely.
data Playlist { show: Show, delay: Delay?, airings: Airings, file: LogFile, tunes: Tunes }
type Playlists = List<Playlist> where it.size <= 6

pub data Plan {
  season: Season,
  stations: [Station; 3],      // One for each Channel.
  recordings: [Recording; 5],  // One for each Tune.
  kinds: Kinds,                // The cells of the kind column that aren't blank.
  members: Memberships,        // An act, and one of its members.
  playlists: Playlists,
}

pub fn Plan.station(self, channel: Channel) -> read Station { @stations[Int(channel)] }

pub fn Commute.weekdays(self) -> Set<Weekday> { @days else Set.of(Weekday.all[..5]) }

// A commute can't ask for more mornings than it has.
pub fn Commute.threshold(self) -> Int { min(@mornings else 7, @weekdays().size) }

pub fn Plan.recording(self, tune: Tune) -> read Recording { @recordings[Int(tune)] }

fn Plan.written_kind(self, tune: Tune) -> Kind? { @kinds.first_where(pair => pair.0 == tune)?.1 }

pub fn Plan.kind(self, tune: Tune) -> Kind { @written_kind(tune) else :song }

// A song can only be a version of a song. Any other track's version_of may name anything.
pub fn Plan.version_of(self, tune: Tune) -> Tune? {
  original = try @recording(tune).version_of
  if @kind(tune) == :song and @kind(original) != :song { none } else { original }
}

// An overlap has to be shorter than its track.
pub fn Recording.fit(self, overlap: Int?) -> Int? { min(try overlap, @length - 1) }

// A row of a log. `planned` is its playlist's start, and `source` is such as "first.csv:2".
pub data Row { channel: Channel, planned: Int, tune: Tune, overlap: Int?, source: Text }

fn Plan.rows_in(self, file: LogFile) -> List<Row> {
  var rows = List<Row>(), taken = Set<(Channel, Int)>()
  for playlist in @playlists {
    for (channel, day_number) in playlist.airings {
      // A station can't have two playlists with one start.
      planned =
        @season.sunday + day_number * day + playlist.show.at + (playlist.delay else 0) * tick
      if not taken.add((channel, planned)) or playlist.file != file { continue }
      for (tune, wanted) in playlist.tunes {
        overlap = @recording(tune).fit(wanted)
        rows.push(Row {
          channel,
          planned,
          tune,
          overlap,
          source: "{file.name}.csv:{rows.size + 2}",
        })
      }
    }
  }

  rows
}

pub fn Plan.rows(self) -> List<Row> { LogFile.all.flat_map(file => @rows_in(file)) }

fn cell(number: Int?) -> Text {
  if number is some(value) { "{value}" } else { "" }
}

fn days_cell(days: Set<Weekday>?) -> Text { (days else Set()).map(one => one.name).join("; ") }

fn Commute.cells(self) -> Text {
  times = "{clocks.time_of_day(@from.at)}-{clocks.time_of_day(@until.at)}"
  "{times},{days_cell(@days)},{cell(@mornings.map(_ => @threshold()))}"
}

fn Station.line(self, channel: Channel) -> Text {
  rules = [cell(@artist_minutes), cell(@song_minutes), cell(@same_hour_days)].join(",")
  sisters = @sisters.filter(other => other != channel).map(other => other.name).join("; ")
  playout = "{@overrun?.name else ""},{cell(@silence_seconds)}"
  "{channel.name},{@place.zone},{rules},{@commute?.cells() else ",,"},{sisters},{playout}"
}

fn Bulletin.line(self, channel: Channel) -> Text {
  at_and_length = match @recurrence {
    :hourly(minute, length) => "*:{minute.zero_pad(2)},{length}"
    :daily(mark, length) => "{clocks.time_of_day(mark.at)},{length}"
  }

  "{channel.name},{days_cell(@days)},{at_and_length}"
}

pub fn Recording.title(self, tune: Tune) -> Text {
  if @billing != :in_title or @guests.is_empty() { return tune.name }
  "{tune.name} (feat. {@guests.map(act => act.written).join("; ")})"
}

fn Recording.line(self, tune: Tune, version_of: Tune?, kind: Kind?) -> Text {
  leads = @leads.map(act => act.written).join("; ")
  guests = @guests.map(act => act.written).join("; ")
  credit = match @billing {
    _ if guests.is_empty() => "{leads},"
    :own_column => "{leads},{guests}"
    :after_feat => "{leads} feat. {guests},"
    :in_brackets => "{leads} (Ft. {guests}),"
    :in_title => "{leads},"
  }

  original = if version_of is some(other) { other.name.upper_ascii() } else { "" }
  "{tune.name},{@title(tune)},{credit},{@length},{cell(@fit(@overlap))},{original},{kind?.name else ""}"
}

fn Plan.log_lines(self, rows: [Row]) -> List<Text> {
  var lines = List<Text>()
  for playlist in rows.chunks_by(row => (row.channel, row.planned)) {
    for index, row in playlist {
      start = @station(row.channel).place.written(row.planned)
      heading = if index == 0 { "{row.channel.name},{start}" } else { "," }
      lines.push("{heading},{row.tune.name},{cell(row.overlap)}")
    }
  }

  lines
}

// A CSV file's name and lines, of which the first is the header.
pub data File { name: Text, lines: List<Text> }

fn file_of(name: Str, header: Str, rows: List<Text>) -> File {
  File { name, lines: ["{header}"] + rows }
}

pub fn Plan.files(self) -> List<File> {
  stations = Channel.all.map(channel => @station(channel).line(channel))
  breaks = Channel.all.flat_map(channel => @station(channel).news.map(news => news.line(channel)))
  tracks = Tune.all.map(tune => @recording(tune).line(tune, @version_of(tune), @written_kind(tune)))
  members = @members.map(((act, member)) => "{act.written},{member.written}")
  var files: List<File> = [
    file_of("g/stations.csv", samples.full_stations_header, stations),
    file_of("g/breaks.csv", samples.breaks_header, breaks),
    file_of("g/library.csv", samples.full_tracks_header, tracks),
    file_of("g/members.csv", samples.members_header, members),
  ]

  // A log with no rows is left out, unless the plan has none at all.
  used = LogFile.all.filter(log => not @rows_in(log).is_empty())
  for log in if used.is_empty() { [LogFile.first] } else { used } {
    files.push(file_of("{log.name}.csv", samples.full_log_header, @log_lines(@rows_in(log))))
  }

  files
}

// Puts the plan's files on the simulated machine, and returns the arguments that name them.
pub fn Plan.write_files(self) -> Text {
  var arguments = "g"
  for file in @files() {
    write_file(file.name, "{file.lines.join("\n")}\n")
    if not file.name.starts_with("g/") { arguments.add(" {file.name}") }
  }

  arguments
}

// One station that plays one song through the nights on either side of the season's Sunday.
pub fn overnight(season: Season, place: Place, from: Mark, until: Mark) -> Plan {
  commute = Commute { from, until, days: Set.of(Weekday.all), mornings: 2 }
  station = Station {
    place,
    artist_minutes: none,
    song_minutes: none,
    same_hour_days: 2,
    commute,
    news: [],
    sisters: Set(),
    overrun: none,
    silence_seconds: none,
  }

  recording = Recording {
    leads: [:ann],
    guests: [],
    billing: :own_column,
    length: 900,
    overlap: none,
    version_of: none,
  }

  playlists = [Show.night, :before_change].map(show => Playlist {
    show,
    delay: none,
    airings: [(:one, -1), (:one, 0), (:one, 1)],
    file: :first,
    tunes: List.filled(6, (Tune.sea, none)),
  })

  Plan {
    season,
    stations: [station, station, station],
    recordings: [recording, recording, recording, recording, recording],
    kinds: [],
    members: [],
    playlists,
  }
}

// The same group, with short tracks, and every playlist and break within five minutes of one
// morning.
pub fn Plan.crowded(self) -> Plan {
  var plan = copy self
  for edit recording in plan.recordings {
    recording.length = (1 + recording.length % 6) * tick
    recording.overlap = recording.overlap.map(in_ticks)
  }

  for edit station in plan.stations {
    station.place = :london
    station.silence_seconds = station.silence_seconds.map(limit => limit % 4 * tick)
    station.news = station.news.map(news => match news.recurrence {
      :hourly(minute, length) => Bulletin {
        recurrence: :hourly(55 + minute % 5, (1 + length % 5) * tick),
        days: none,
      }
      :daily(_, _) => news
    })
  }

  for edit playlist in plan.playlists {
    playlist.show = :early
    playlist.airings = playlist.airings.map(((channel, _)) => (channel, DayNumber(0)))
    playlist.tunes = playlist.tunes.map(((tune, overlap)) => (tune, overlap.map(in_ticks)))
  }

  plan
}

// A crowded group whose five minutes lie across the end of the season's Sunday.
pub fn Plan.crowded_at_midnight(self) -> Plan {
  var plan = @crowded()
  for edit station in plan.stations { station.place = :utc }
  for edit playlist in plan.playlists { playlist.show = :closing }
  plan
}

fn in_ticks(overlap: Overlap) -> Overlap { overlap % 4 * tick }
