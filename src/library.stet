// The music library: each track's length, who appears on it, and which song it's a version of.
import csv
import graph
import unicode
import ./artists { ArtistId, Artists }
import ./lengths
import ./sheets { Sheet, bad_cell }
import ./timing { Cue }

pub type TrackId = index of Library.tracks

// All versions of a song have the same one.
pub type SongId = distinct Int

pub data Track {
  code: Text,
  title: Text,
  leads: List<ArtistId>,
  guests: List<ArtistId>,
  performers: List<ArtistId>,  // The leads, the guests and all of their members.
  cue: Cue,
}

pub type Library {
  pub readonly artists: Artists,
  pub readonly tracks: List<Track> = [],
  ids: Map<Text, TrackId> = Map(),
  songs: List<SongId> = [],  // One for each track.
}

data TrackRow is csv.Csv {
  track: Text,
  title: Text,
  artists: Text,
  guests: Text,
  length: Text,
  overlap: Text,
  version_of: Text,
}

pub fn Library.read(tracks: Sheet, members: Sheet) -> Library {
  var library = Library { artists: Artists.read(members) }
  tracks.each_row<TrackRow>((row, _) => library.add(row))

  // This takes a second pass, since a version may be listed above its original.
  var versions = graph.UnionFind.new()
  tracks.each_row<TrackRow>((row, _) => {
    if row.version_of.is_empty() { return }
    original = library.find("version_of", row.version_of)
    _ = versions.union(Int(library.find("track", row.track)), Int(original))
  })

  library.songs = versions.labels(library.tracks.size).map(label => SongId(label))
  library
}

fn Library.add(edit self, row: TrackRow) {
  sheets.refuse_blank("track", row.track)
  sheets.refuse_blank("title", row.title)
  key = unicode.name_key(row.track)
  if @ids.has(key) { fail bad_cell("track", row.track, "is listed twice") }

  cue = lengths.read_cue(lengths.read_length(row.length), row.overlap, if_blank: 0)
  leads = @artists.add_all(row.artists)
  if leads.is_empty() { fail bad_cell("artists", row.artists, "names nobody") }
  guests = @artists.add_all(row.guests)
  performers = @artists.with_members(leads + guests)

  @tracks.push(Track { code: row.track, title: row.title, leads, guests, performers, cue })
  @ids[key] = TrackId.at(@tracks, @tracks.size - 1)
}

// Finds the track whose code is in a cell of `column`.
pub fn Library.find(self, column: Str, code: Str) -> TrackId {
  @ids.get(unicode.name_key(code)) else fail bad_cell(column, code, "isn't in the library")
}

pub fn Library.song(self, track: TrackId) -> SongId { @songs[Int(track)] }

// The acts that have members but appear on no track, as happens when a name is spelled two ways.
pub fn Library.unheard_bands(self) -> List<ArtistId> {
  heard = Set.of(@tracks.flat_map(track => track.performers))
  @artists.bands().filter(band => not heard.has(band))
}

// Such as "Ann + Bo feat. Cy".
pub fn Library.credit(self, track: Track) -> Text {
  leads = track.leads.map(id => @artists.name(id)).join(" + ")
  guests = track.guests.map(id => @artists.name(id)).join(" + ")
  if guests.is_empty() { leads } else { "{leads} feat. {guests}" }
}
