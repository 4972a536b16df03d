// Builds inputs for tests from the rows of their sheets, without the headers.
import ./library { Library }
import ./sheets { BadSheet, Sheet }

pub const tracks_header = "track,title,artists,guests,length,overlap,version_of"
pub const members_header = "act,members"

pub fn sheet(name: Str, header: Str, rows: [Str]) -> Sheet {
  Sheet { name, text: "{header}\n{rows.join("\n")}\n" }
}

pub fn library_of(tracks: [Str], members: [Str] = []) -> Library {
  Library.read(sheet("library", tracks_header, tracks), sheet("members", members_header, members))
}

pub fn mistakes_of<T>(read: fn() -> T fails BadSheet) -> List<Text> {
  _ = read() catch e { return e.messages() }
  []
}
