// The group's stations, each with its clock, its breaks and its rules.
import csv
import unicode
import ./breaks { FixedBreak }
import ./commutes { Commute }
import ./rules { Rules }
import ./sheets { Sheet, Source, bad_cell }
import ./wall_clock { WallClock }

pub type StationId = index of Group.stations

// What happens at the start of a station's next playlist, if this one isn't over.
pub type Overrun = wait | drop | cut

// The most seconds of dead air that are allowed in one place.
pub type SilenceLimit = Int where 0 <= it

pub data Station {
  name: Text,
  clock: WallClock,
  rules: Rules,
  overrun: Overrun,
  silence_limit: SilenceLimit?,
  breaks: List<FixedBreak> = [],
}

pub type Group {
  pub readonly stations: List<Station> = [],
  ids: Map<Text, StationId> = Map(),

  // Each pair of stations that share an audience, with the lower id first.
  pub readonly sisters: Set<(StationId, StationId)> = Set(),
}
  claim every pair in @sisters { pair.0 < pair.1 }

data StationRow is csv.Csv {
  station: Text,
  time_zone: Text,
  artist_minutes: Text,
  song_minutes: Text,
  same_hour_days: Text,
  commute: Text,
  commute_days: Text,
  commute_mornings: Text,
  shares_audience_with: Text,
  overrun: Text,
  silence_seconds: Text,
}

const optional_columns: [Str] = ["overrun", "silence_seconds"]

data BreakRow is csv.Csv { station: Text, days: Text, at: Text, length: Text }

pub fn Group.read(stations: Sheet, fixed_breaks: Sheet) -> Group {
  var group = Group {}
  stations.each_row<StationRow>(optional_columns, (row, _) => group.add(row))
  stations.each_row<StationRow>(optional_columns, (row, _) => group.link_sisters(row))
  file = Frozen.of(fixed_breaks.name)
  fixed_breaks.each_row<BreakRow>((row, line) => {
    id = group.find("station", row.station)
    fixed = FixedBreak.read(row.days, row.at, row.length, Source { file, line })
    group.stations[id].breaks.push(fixed)
  })

  group
}

fn Group.add(edit self, row: StationRow) {
  sheets.refuse_blank("station", row.station)
  key = unicode.name_key(row.station)
  if @ids.has(key) { fail bad_cell("station", row.station, "is listed twice") }

  @stations.push(Station {
    name: row.station,
    clock: WallClock.read(row.time_zone),
    rules: row.rules(),
    overrun: read_overrun(row.overrun),
    silence_limit: read_silence_limit(row.silence_seconds),
  })

  @ids[key] = StationId.at(@stations, @stations.size - 1)
}

fn Group.link_sisters(edit self, row: StationRow) {
  station = @find("station", row.station)
  for name in sheets.items(row.shares_audience_with) {
    sister = @find("shares_audience_with", name)
    if sister == station {
      fail bad_cell("shares_audience_with", name, "is this station")
    }

    @sisters.add(if station < sister { (station, sister) } else { (sister, station) })
  }
}

fn StationRow.rules(self) -> Rules {
  Rules {
    artist_spacing: rules.read_spacing("artist_minutes", @artist_minutes),
    song_spacing: rules.read_spacing("song_minutes", @song_minutes),
    same_hour_days: rules.read_day_count("same_hour_days", @same_hour_days),
    commute: Commute.read(@commute, @commute_days, @commute_mornings),
  }
}

fn read_overrun(cell: Str) -> Overrun {
  if cell.is_empty() { return :wait }
  Overrun.from_name(cell.lower_ascii())
    else fail bad_cell("overrun", cell, "isn't wait, drop or cut")
}

fn read_silence_limit(cell: Str) -> SilenceLimit? {
  if cell.is_empty() { return none }
  if cell.to_int() is some(number) and SilenceLimit.of(number) is some(limit) { return limit }
  fail bad_cell("silence_seconds", cell, "isn't a whole number of seconds, such as 30")
}

// Finds the station that's named in a cell of `column`.
pub fn Group.find(self, column: Str, name: Str) -> StationId {
  @ids.get(unicode.name_key(name)) else fail bad_cell(column, name, "isn't one of the stations")
}
