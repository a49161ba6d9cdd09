// The sets that the search has so far, and where each part is.
import ./differences { Differences }
import ./neighbors { Group }
import ./plan { MatchedSet }

// `set_of` has each part's index in `sets`. `is_spare` is true where that's none, and is kept
// apart so that the search for groups reads one byte for each part.
pub type Draft {
  pub readonly sets: List<MatchedSet>,
  pub readonly set_of: List<Size?>,
  pub readonly is_spare: List<Bool>,
}

pub fn Draft.new(parts: Size) -> Draft {
  Draft { sets: [], set_of: List.filled(parts, none), is_spare: List.filled(parts, true) }
}

pub fn Draft.sets_made(self, circuit: Size) -> Int { @sets.count(set => set.circuit == circuit) }

pub fn Draft.add(edit self, circuit: Size, group: Group) {
  require group.parts.all(part => @is_spare[part])

  for part in group.parts { @place(part, @sets.size) }
  @sets.push(MatchedSet { circuit, parts: group.parts, spread: group.spread })
}

// Gives a set new parts, and returns its old ones, which become spare.
pub fn Draft.rebuild(edit self, set: Size, group: Group) -> ignorable List<Size> {
  require group.parts.all(part => @is_spare[part])

  released = replace(edit @sets[set].parts, group.parts)
  @sets[set].spread = group.spread
  for part in released { @place(part, none) }
  for part in group.parts { @place(part, set) }
  released
}

// Has two parts trade places. One of them may be spare.
pub fn Draft.swap(edit self, a: Size, b: Size, differences: Differences) {
  require @set_of[a] != @set_of[b]

  (set_of_a, set_of_b) = (@set_of[a], @set_of[b])
  if set_of_a is some(set) { substitute(edit @sets[set], a, b, differences) }
  if set_of_b is some(set) { substitute(edit @sets[set], b, a, differences) }
  @place(a, set_of_b)
  @place(b, set_of_a)
}

fn substitute(edit set: MatchedSet, leaving: Size, joining: Size, differences: Differences) {
  set.spread = spread_with(set, leaving, joining, differences)
  for edit part in set.parts {
    if part == leaving { part = joining }
  }
}

// Returns the spread that a set would have if one of its parts gave way to another.
pub fn spread_with(set: MatchedSet, leaving: Size, joining: Size, differences: Differences) -> Int {
  var spread = 0
  for at, part in set.parts {
    if part == leaving { continue }
    spread = max(spread, differences.between(joining, part))
    for other in set.parts[..at] {
      if other != leaving { spread = max(spread, differences.between(part, other)) }
    }
  }

  spread
}

fn Draft.place(edit self, part: Size, set: Size?) {
  @set_of[part] = set
  @is_spare[part] = set is none
}
