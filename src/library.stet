// The music library: each track's length, who appears on it, and which song it's a version of.
import csv
import graph
import unicode
import ./artists { ArtistId, Artists }
import ./credits
import ./lengths
import ./sheets { Sheet, bad_cell }
import ./timing { Cue }

pub type TrackId = index of Library.tracks

// All versions of a song have the same one.
pub type SongId = distinct Int

// Only a song has performers and versions, and comes under the rotation rules.
pub type Kind = song | advert | jingle | talk

pub data Track {
  code: Text,
  title: Text,
  kind: Kind,
  leads: List<ArtistId> = [],
  guests: List<ArtistId> = [],
  title_guests: List<ArtistId> = [],  // These aren't part of the credit.
  performers: List<ArtistId> = [],    // All of the above, and their members.
  cue: Cue,
}

pub type Library {
  pub readonly artists: Artists,
  pub readonly tracks: List<Track>,
  positions: Map<Text, Size>,  // Of each track, by its code.
  songs: List<SongId> = [],    // One for each track.
}
  claim every track in @tracks {
    @artists.is_line_up(track.performers, track.leads + track.guests + track.title_guests)
  }

data VersionLink { version: TrackId, original: TrackId }

data TrackRow is csv.Csv {
  track: Text,
  title: Text,
  artists: Text,
  guests: Text,
  length: Text,
  overlap: Text,
  version_of: Text,
  kind: Text,
}

const optional_columns: [Str] = ["kind"]

pub fn Library.read(sheet: Sheet, members: Sheet) -> Library {
  var artists = Artists.read(members)
  var (tracks, positions) = read_tracks(sheet, edit artists)

  // A name prints as it's first spelled, so titles come last, where they can't respell a credit.
  add_title_guests(edit tracks, edit artists)
  artists.link_joint_names()
  add_performers(edit tracks, artists)

  // Links take a second pass, since a version may be listed above its original.
  var library = Library { artists, tracks, positions }
  library.songs = link_versions(library.tracks.size, read_version_links(sheet, library))
  library
}

// Returns the tracks, and the position of each by its code.
fn read_tracks(sheet: Sheet, edit artists: Artists) -> (List<Track>, Map<Text, Size>) {
  var tracks = List<Track>(), positions = Map<Text, Size>()
  sheet.each_row<TrackRow>(optional_columns, (row, _) => {
    sheets.refuse_blank("track", row.track)
    sheets.refuse_blank("title", row.title)
    key = unicode.name_key(row.track)
    if positions.has(key) { fail bad_cell("track", row.track, "is listed twice") }
    tracks.push(read_track(row, edit artists))
    positions[key] = tracks.size - 1
  })

  (tracks, positions)
}

fn add_title_guests(edit tracks: List<Track>, edit artists: Artists) {
  for edit track in tracks {
    if track.kind != :song { continue }
    for list in credits.guest_lists(track.title) { track.title_guests += artists.add_all(list) }
  }
}

fn add_performers(edit tracks: List<Track>, artists: Artists) {
  for edit track in tracks {
    track.performers = artists.with_members(track.leads + track.guests + track.title_guests)
  }
}

fn read_version_links(sheet: Sheet, library: Library) -> List<VersionLink> {
  var links = List<VersionLink>()
  sheet.each_row<TrackRow>(optional_columns, (row, _) => {
    if row.version_of.is_empty() { return }
    version = library.find("track", row.track)
    if library.tracks[version].kind != :song { return }
    original = library.find("version_of", row.version_of)
    if library.tracks[original].kind != :song {
      fail bad_cell("version_of", row.version_of, "isn't a song")
    }

    links.push(VersionLink { version, original })
  })

  links
}

// Returns each track's song.
fn link_versions(track_count: Size, links: [VersionLink]) -> List<SongId> {
  require every link in links {
    Int(link.version) < track_count and Int(link.original) < track_count
  }

  claim result.size == track_count and keeps_together(result, links)

  // Only a chain of links makes two tracks one song, since no grouping that keeps the links can
  // part them.
  claim every grouping: List<SongId> {
    if grouping.size == track_count and keeps_together(grouping, links) {
      every a in 0..track_count {
        every b in 0..track_count {
          if result[a] == result[b] { grouping[a] == grouping[b] }
        }
      }
    }
  }

  var versions = graph.UnionFind.new()
  for index, link in links {
    invariant every done in links[..index] {
      versions.smallest_in_set(Int(done.version)) == versions.smallest_in_set(Int(done.original))
    }

    invariant every grouping: List<SongId> {
      if keeps_together(grouping, links) {
        every track in 0..track_count {
          grouping.get(versions.smallest_in_set(track)) == grouping.get(track)
        }
      }
    }

    _ = versions.union(Int(link.version), Int(link.original))
  }

  versions.labels(track_count).map(label => SongId(label))
}

spec fn keeps_together(songs: [SongId], links: [VersionLink]) -> Bool {
  every link in links {
    songs.get(Int(link.version)) == songs.get(Int(link.original))
  }
}

fn read_track(row: TrackRow, edit artists: Artists) -> Track {
  cue = lengths.read_cue(lengths.read_length(row.length), row.overlap, if_blank: 0)
  kind = read_kind(row.kind)
  if kind != :song {
    return Track { code: row.track, title: row.title, kind, cue }
  }

  leads = artists.add_all(row.artists)
  if leads.is_empty() { fail bad_cell("artists", row.artists, "names nobody") }
  Track { code: row.track, title: row.title, kind, leads, guests: artists.add_all(row.guests), cue }
}

fn read_kind(cell: Str) -> Kind {
  if cell.is_empty() { return :song }
  Kind.from_name(cell.lower_ascii())
    else fail bad_cell("kind", cell, "isn't song, advert, jingle or talk")
}

// Finds the track whose code is in a cell of `column`.
pub fn Library.find(self, column: Str, code: Str) -> TrackId {
  at = @positions.get(unicode.name_key(code))
    else fail bad_cell(column, code, "isn't in the library")
  TrackId.at(@tracks, at)
}

pub fn Library.song(self, track: TrackId) -> SongId { @songs[Int(track)] }

pub spec fn Library.song_of(self, track: TrackId) -> SongId? { @songs.get(Int(track)) }

pub spec fn Library.kind_of(self, track: TrackId) -> Kind? { @tracks.get(Int(track))?.kind }

pub spec fn Library.performers(self, track: TrackId) -> [ArtistId] {
  claim result.all_distinct(act => act)

  if @tracks.get(Int(track)) is some(found) { found.performers } else { [] }
}

// Such as "Ann + Bo feat. Cy".
pub fn Library.credit(self, track: Track) -> Text {
  leads = track.leads.map(id => @artists.name(id)).join(" + ")
  guests = track.guests.map(id => @artists.name(id)).join(" + ")
  if guests.is_empty() { leads } else { "{leads} feat. {guests}" }
}
