// The sets that the search has so far, and where each part is.
import ./neighbors { Group }
import ./plan { MatchedSet }

// `set_of` has each part's index in `sets`. `is_spare` is true where that's none, and is kept
// apart so that the search for groups reads one byte for each part.
pub type Draft {
  pub readonly sets: List<MatchedSet>,
  pub readonly set_of: List<Size?>,
  pub readonly is_spare: List<Bool>,
}

pub fn Draft.new(parts: Size) -> Draft {
  Draft { sets: [], set_of: List.filled(parts, none), is_spare: List.filled(parts, true) }
}

pub fn Draft.sets_made(self, circuit: Size) -> Int { @sets.count(set => set.circuit == circuit) }

pub fn Draft.add(edit self, circuit: Size, group: Group) {
  require group.parts.all(part => @is_spare[part])

  for part in group.parts { @place(part, @sets.size) }
  @sets.push(MatchedSet { circuit, parts: group.parts, spread: group.spread })
}

fn Draft.place(edit self, part: Size, set: Size?) {
  @set_of[part] = set
  @is_spare[part] = set is none
}
