// Finds the names that stand inside a longer one, as "Ann Reed" does in "Kit Vale & Ann Reed". Text
// alone can't tell that from "Earth, Wind & Fire", so only a name that's already known counts.
import ./joiners

// Every name here is a `spelling.key`.
pub type KnownNames {
  names: Set<Text>,

  // Longest first. A search tries only these, since a name with many joiners has too many parts.
  sizes: List<Int>,
}
  claim every name in @names { @sizes.has(name.size) }

pub fn KnownNames.new(names: [Text]) -> KnownNames {
  sizes = Set.of(names.map(name => name.size)).keys().sorted().reversed()
  KnownNames { names: Set.of(names), sizes }
}

// The shorter names that have a joiner or an end of `name` on each side. They come from the left
// and the longest first, so that each is ahead of those inside it.
pub fn KnownNames.inside(self, name: Str) -> List<Text> {
  // Nobody is made up, and nobody is missed.
  claim every part in result {
    @names.has(part) and any start in 0..name.size { stands_at(part, start, name) }
  }

  claim every part in @names {
    every start in 0..name.size {
      if stands_at(part, start, name) { result.has(part) }
    }
  }

  var found = List<Text>()
  for start in 0..name.size {
    if can_start(start, name) { found += @starting_at(start, name) }
  }

  found
}

fn KnownNames.starting_at(self, start: Size, name: Str) -> List<Text> {
  claim every part in result { @names.has(part) and runs_from(part, start, name) }
  claim every part in @names {
    if runs_from(part, start, name) { result.has(part) }
  }

  var found = List<Text>()
  for done, size in @sizes {
    invariant every part in @names {
      if runs_from(part, start, name) and @sizes[..done].has(part.size) { found.has(part) }
    }

    if 0 < size < name.size and start + size <= name.size and can_end(start + size, name) {
      part = name[start..start + size]
      if @names.has(part) { found.push(part) }
    }
  }

  found
}

// Each side of a name is judged alone, as two joiners may share a space, in "Lil Nas X & Bo".
fn can_start(at: Size, name: Str) -> Bool {
  at == 0 or joiners.in_joint_name.any(joiner => name.bytes[..at].ends_with(joiner))
}

fn can_end(at: Size, name: Str) -> Bool {
  at == name.size or joiners.in_joint_name.any(joiner => name.bytes[at..].starts_with(joiner))
}

spec fn runs_from(part: Str, start: Int, name: Str) -> Bool {
  0 < part.size < name.size
    and 0 <= start <= name.size - part.size
    and name.bytes[start..start + part.size] == part.bytes
    and can_end(start + part.size, name)
}

spec fn stands_at(part: Str, start: Int, name: Str) -> Bool {
  runs_from(part, start, name) and can_start(start, name)
}
