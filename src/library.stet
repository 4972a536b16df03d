// The music library: each track's length, who appears on it, and which song it's a version of.
import csv
import graph
import unicode
import ./artists { ArtistId, Artists }
import ./lengths
import ./sheets { Sheet, bad_cell }
import ./timing { Cue }

pub type TrackId = index of Library.tracks

// All versions of a song have the same one.
pub type SongId = distinct Int

pub data Track {
  code: Text,
  title: Text,
  leads: List<ArtistId>,
  guests: List<ArtistId>,
  performers: List<ArtistId>,  // The leads, the guests and all of their members.
  cue: Cue,
}

pub type Library {
  pub readonly artists: Artists,
  pub readonly tracks: List<Track> = [],
  ids: Map<Text, TrackId> = Map(),
  songs: List<SongId> = [],  // One for each track.
}
  claim every track in @tracks {
    @artists.is_line_up(track.performers, track.leads + track.guests)
  }

data VersionLink { version: TrackId, original: TrackId }

data TrackRow is csv.Csv {
  track: Text,
  title: Text,
  artists: Text,
  guests: Text,
  length: Text,
  overlap: Text,
  version_of: Text,
}

pub fn Library.read(tracks: Sheet, members: Sheet) -> Library {
  var library = Library { artists: Artists.read(members) }
  tracks.each_row<TrackRow>((row, _) => library.add(row))

  // This takes a second pass, since a version may be listed above its original.
  var links = List<VersionLink>()
  tracks.each_row<TrackRow>((row, _) => {
    if row.version_of.is_empty() { return }
    original = library.find("version_of", row.version_of)
    links.push(VersionLink { version: library.find("track", row.track), original })
  })

  library.songs = link_versions(library.tracks.size, links)
  library
}

// Returns each track's song.
fn link_versions(track_count: Size, links: [VersionLink]) -> List<SongId> {
  require every link in links {
    Int(link.version) < track_count and Int(link.original) < track_count
  }

  claim result.size == track_count and keeps_together(result, links)

  // Only a chain of links makes two tracks one song, since no grouping that keeps the links can
  // part them.
  claim every grouping: List<SongId> {
    if grouping.size == track_count and keeps_together(grouping, links) {
      every a in 0..track_count {
        every b in 0..track_count {
          if result[a] == result[b] { grouping[a] == grouping[b] }
        }
      }
    }
  }

  var versions = graph.UnionFind.new()
  for index, link in links {
    invariant every done in links[..index] {
      versions.smallest_in_set(Int(done.version)) == versions.smallest_in_set(Int(done.original))
    }

    invariant every grouping: List<SongId> {
      if keeps_together(grouping, links) {
        every track in 0..track_count {
          grouping.get(versions.smallest_in_set(track)) == grouping.get(track)
        }
      }
    }

    _ = versions.union(Int(link.version), Int(link.original))
  }

  versions.labels(track_count).map(label => SongId(label))
}

spec fn keeps_together(songs: [SongId], links: [VersionLink]) -> Bool {
  every link in links {
    songs.get(Int(link.version)) == songs.get(Int(link.original))
  }
}

fn Library.add(edit self, row: TrackRow) {
  sheets.refuse_blank("track", row.track)
  sheets.refuse_blank("title", row.title)
  key = unicode.name_key(row.track)
  if @ids.has(key) { fail bad_cell("track", row.track, "is listed twice") }

  cue = lengths.read_cue(lengths.read_length(row.length), row.overlap, if_blank: 0)
  leads = @artists.add_all(row.artists)
  if leads.is_empty() { fail bad_cell("artists", row.artists, "names nobody") }
  guests = @artists.add_all(row.guests)
  performers = @artists.with_members(leads + guests)

  @tracks.push(Track { code: row.track, title: row.title, leads, guests, performers, cue })
  @ids[key] = TrackId.at(@tracks, @tracks.size - 1)
}

// Finds the track whose code is in a cell of `column`.
pub fn Library.find(self, column: Str, code: Str) -> TrackId {
  @ids.get(unicode.name_key(code)) else fail bad_cell(column, code, "isn't in the library")
}

pub fn Library.song(self, track: TrackId) -> SongId { @songs[Int(track)] }

pub spec fn Library.song_of(self, track: TrackId) -> SongId? { @songs.get(Int(track)) }

pub spec fn Library.performers(self, track: TrackId) -> [ArtistId] {
  claim result.all_distinct(act => act)

  if @tracks.get(Int(track)) is some(found) { found.performers } else { [] }
}

// The acts that have members but appear on no track, as happens when a name is spelled two ways.
pub fn Library.unheard_bands(self) -> List<ArtistId> {
  heard = Set.of(@tracks.flat_map(track => track.performers))
  @artists.bands().filter(band => not heard.has(band))
}

// Such as "Ann + Bo feat. Cy".
pub fn Library.credit(self, track: Track) -> Text {
  leads = track.leads.map(id => @artists.name(id)).join(" + ")
  guests = track.guests.map(id => @artists.name(id)).join(" + ")
  if guests.is_empty() { leads } else { "{leads} feat. {guests}" }
}
