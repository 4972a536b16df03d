// Builds inputs for tests from the rows of their sheets, without the headers.
import ./library { Library }
import ./sheets { BadSheet, Sheet }
import ./stations { Group }

pub const tracks_header = "track,title,artists,guests,length,overlap,version_of"
pub const members_header = "act,members"
pub const stations_header = "station,time_zone,artist_minutes,song_minutes,same_hour_days,commute,commute_days,commute_mornings,shares_audience_with"
pub const breaks_header = "station,days,at,length"
pub const log_header = "station,start,track,overlap"

// With the optional columns.
pub const full_tracks_header = "{tracks_header},kind"
pub const full_stations_header = "{stations_header},overrun,silence_seconds"

pub fn sheet(name: Str, header: Str, rows: [Str]) -> Sheet {
  Sheet { name, text: "{header}\n{rows.join("\n")}\n" }
}

pub fn library_of(tracks: [Str], members: [Str] = []) -> Library {
  Library.read(sheet("library", tracks_header, tracks), sheet("members", members_header, members))
}

pub fn mistakes_of<T>(read: fn() -> T fails BadSheet) -> List<Text> {
  _ = read() catch e { return e.messages() }
  []
}

// A station's row may leave off its last cells, which are then blank.
pub fn stations_sheet(stations: [Str], header: Str = stations_header) -> Sheet {
  rows = stations.map(row => row + ",".repeat(header.count(",") - row.count(",")))
  sheet("stations", header, [rows.join("\n")])
}

pub fn group_of(stations: [Str], breaks: [Str] = []) -> Group {
  Group.read(stations_sheet(stations), sheet("breaks", breaks_header, breaks))
}
