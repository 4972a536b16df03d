// Builds inputs for tests from the rows of their sheets, without the headers.
import csv
import random
import ./library { Library }
import ./schedule { Schedule }
import ./sheets { BadSheet, Sheet }
import ./stations { Group }

const tracks_header = "track,title,artists,guests,length,overlap,version_of"
const stations_header = "station,time_zone,artist_minutes,song_minutes,same_hour_days,commute,commute_days,commute_mornings,shares_audience_with"
const log_header = "station,start,track"
pub const members_header = "act,members"
pub const breaks_header = "station,days,at,length"

// With the optional columns. A sheet has those only if one of its rows has a cell for them.
pub const full_tracks_header = "{tracks_header},kind"
pub const full_stations_header = "{stations_header},overrun,silence_seconds"
pub const full_log_header = "{log_header},overlap"

// A station's row may leave off its last cells, which are then blank.
pub fn stations_sheet(rows: [Str]) -> Sheet {
  header = header_for(rows, stations_header, full_stations_header)
  padded = rows.map(row => row + ",".repeat(cell_count(header) - cell_count(row)))
  sheet("stations", header, [padded.join("\n")])
}

pub fn breaks_sheet(rows: [Str]) -> Sheet { sheet("breaks", breaks_header, rows) }

pub fn tracks_sheet(rows: [Str]) -> Sheet {
  sheet("library", header_for(rows, tracks_header, full_tracks_header), rows)
}

pub fn members_sheet(rows: [Str]) -> Sheet { sheet("members", members_header, rows) }

pub fn log_sheet(rows: [Str]) -> Sheet {
  sheet("log", header_for(rows, log_header, full_log_header), rows)
}

fn sheet(name: Str, header: Str, rows: [Str]) -> Sheet {
  Sheet { name, text: "{header}\n{rows.join("\n")}\n" }
}

fn header_for(rows: [Str], short: Str, full: Str) -> Text {
  if rows.any(row => cell_count(row) > cell_count(short)) { full } else { short }
}

fn cell_count(row: Str) -> Int {
  var reader = csv.reader(row, ',')
  _ = reader.next() catch _ { panic("a test's row has to be CSV") }
  reader.row.size
}

pub fn group_of(stations: [Str], breaks: [Str] = []) -> Group {
  Group.read(stations_sheet(stations), breaks_sheet(breaks))
}

pub fn library_of(tracks: [Str], members: [Str] = []) -> Library {
  Library.read(tracks_sheet(tracks), members_sheet(members))
}

// The station is A, in London, and its one track is t.
pub fn schedule_of(log: [Str], breaks: [Str] = []) -> Schedule {
  group = group_of(["A,Europe/London"], breaks)
  Schedule.read(group, library_of(["t,T,Ann,,4:00,5,"]), [log_sheet(log)])
}

// Who appears on the track in this row.
pub fn performers(track: Str, members: [Str] = []) -> List<Text> {
  library = library_of([track], members)
  library.tracks[0].performers.map(id => "{library.artists.name(id)}")
}

// Writes the text as a word processor or a web page might. The seed chooses how.
pub fn typeset(text: Str, seed: Int) -> Text {
  unseen: [Str] = ["\u{ad}", "\u{200b}", "\u{200e}", "\u{202c}", "\u{2060}", "\u{fe0f}", "\u{feff}"]
  var rng = random.new(seed), written = ""
  for character in text.chars {
    forms: List<Text> = match character {
      '\'' | '"' => ["'", "‘", "’", "‚", "ʼ", "´", "`", `""`, "“", "”", "„", "«", "»", "‹", "›"]
      'i' => ["i", "ı", "I", "İ"]
      '-' => ["-", "\u{2010}", "\u{2011}", "–"]
      ' ' => [" ", "  ", "\u{a0}", "\u{2009}", "\u{202f}", " \u{200b} "]
      'é' => ["é", "É", "e\u{301}"]
      _ => ["{character}", "{character}".upper_ascii()]
    }

    written.add(forms[rng.below(forms.size)])
    if rng.below(4) == 0 { written.add(unseen[rng.below(unseen.size)]) }
  }

  written
}

pub fn mistakes_of<T>(read: fn() -> T fails BadSheet) -> List<Text> {
  _ = read() catch e { return e.messages() }
  []
}
