// Finds the names that stand inside a longer one, as "Ann Reed" does in "Kit Vale & Ann Reed". Text
// alone can't tell that from "Earth, Wind & Fire", so only a name that's already known counts.

// A comma needs no space, but one beside it is no part of a name.
const joiners: [Str] = [
  ",", ", ", " ,", " & ", " + ", " / ", " and ", " with ", " x ", " vs ", " vs. ", " feat ", " ft ",
]

// Every name here is a `spelling.key`.
pub type KnownNames {
  names: Set<Text>,

  // Longest first. A search tries only these, since a name with many joiners has too many parts.
  sizes: List<Int>,
}

pub fn KnownNames.new(names: [Text]) -> KnownNames {
  sizes = Set.of(names.map(name => name.size)).keys().sorted().reversed()
  KnownNames { names: Set.of(names), sizes }
}

// The shorter names that have a joiner or an end of `name` on each side. They come from the left
// and the longest first, so that each is ahead of those inside it.
pub fn KnownNames.inside(self, name: Str) -> List<Str> {
  // Each joiner is found on its own, as two may share a space, in "Lil Nas X & Bo".
  var starts = Set.of([0]), ends = Set.of([name.size])
  for at, byte in name.bytes {
    if byte is not ' ' | ',' { continue }
    for joiner in joiners {
      if name[at..].starts_with(joiner) {
        _ = ends.add(at)
        _ = starts.add(at + joiner.size)
      }
    }
  }

  var found = List<Str>()
  for start in starts {
    for size in @sizes {
      if 0 < size < name.size and ends.has(start + size) and @names.has(name[start..start + size]) {
        found.push(name[start..start + size])
      }
    }
  }

  found
}

test "a joiner may be part of a name, and may share its space with another" {
  known = KnownNames(["bo", "lil nas", "lil nas x", "and one", "", "lil nas x & bo"])
  expect known.inside("lil nas x & bo") == ["lil nas x", "lil nas", "bo"]
  expect known.inside("bo,, and one") == ["bo", "and one"]
}
