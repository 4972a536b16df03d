// Who performs: the acts that tracks are credited to, and the members of bands and duos.
import csv
import graph
import ./credits
import ./joint_names { KnownNames }
import ./sheets { Sheet }
import ./spelling

pub type ArtistId = index of Artists.acts

// A band, a duo or one person. Its members come from its rows in members.csv if it's listed there,
// and otherwise from its name.
pub type Act { name: Text, members: List<ArtistId> = [], is_listed: Bool = false }

pub type Artists { acts: List<Act> = [], ids: Map<Text, ArtistId> = Map() }

data MembersRow is csv.Csv { act: Text, members: Text }

pub fn Artists.read(members: Sheet) -> Artists {
  var artists = Artists {}
  members.each_row<MembersRow>((row, _) => {
    sheets.refuse_blank("act", row.act)
    act = artists.add(row.act)
    ids = artists.add_all(row.members)
    if ids.is_empty() { fail sheets.bad_cell("members", row.members, "names nobody") }
    artists.acts[act].members.append(ids)
    artists.acts[act].is_listed = true
  })

  artists
}

// Returns the id of each name in a cell, and adds the ones that are new.
pub fn Artists.add_all(edit self, cell: Str) -> List<ArtistId> {
  claim every act: ArtistId { @members_of(act) == (old self).members_of(act) }

  credits.names(cell).map(name => @add(name))
}

fn Artists.add(edit self, name: Str) -> ArtistId {
  key = spelling.key(name)
  if @ids.get(key) is some(known) { return known }

  @acts.push(Act { name })
  id = ArtistId.at(@acts, @acts.size - 1)
  @ids[key] = id
  id
}

// Makes the acts in a joint name its members. Call this once every name has been added, so that
// the order of the rows doesn't matter.
pub fn Artists.link_joint_names(edit self) {
  known = KnownNames(@ids.keys())
  for key, id in @ids {
    if not @acts[id].is_listed {
      @acts[id].members = known.inside(key).map(part => @ids[part])
    }
  }
}

pub fn Artists.name(self, id: ArtistId) -> Str { @acts[id].name }

// The acts that have a row in members.csv.
pub fn Artists.bands(self) -> List<ArtistId> { @ids.values().filter(id => @acts[id].is_listed) }

fn Artists.members(self, act: ArtistId) -> List<ArtistId> {
  claim result == @members_of(act)

  @acts[act].members
}

// These acts, and then their members, and the members of those.
pub fn Artists.with_members(self, acts: [ArtistId]) -> List<ArtistId> {
  claim @is_line_up(result, acts)

  performers = graph.reachable(acts, act => @members(act)).keys()
  prove every act in performers { @members(act) == @members_of(act) }
  performers
}

pub spec fn Artists.members_of(self, act: ArtistId) -> [ArtistId] {
  if @acts.get(Int(act)) is some(found) { found.members } else { [] }
}

// Whether `performers` has the credited acts and their members at any depth, each once, and nobody
// else.
pub spec fn Artists.is_line_up(self, performers: [ArtistId], credited: [ArtistId]) -> Bool {
  (every act in credited { performers.has(act) })
    and (every act in performers {
      every member in @members_of(act) { performers.has(member) }
    })
    and (every at, act in performers {
      credited.has(act) or any earlier in 0..at { @members_of(performers[earlier]).has(act) }
    })
    and performers.all_distinct(act => act)
}

// Leaves out the members of each act that's earlier in the list, so that a report can name a band
// without its whole line-up.
pub fn Artists.without_members(self, acts: [ArtistId]) -> List<ArtistId> {
  claim every act in result { acts.has(act) }
  claim result.is_empty() == acts.is_empty()

  var named = List<ArtistId>(), covered = Set<ArtistId>()
  for act in acts {
    if covered.has(act) { continue }
    named.push(act)
    covered.extend(@with_members([act]))
  }

  named
}
