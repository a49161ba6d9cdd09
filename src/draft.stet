// The sets that the search has so far, and where each part is.
import ./build_list { Circuit, Kind }
import ./differences { Members, Part }
import ./groups { Group }
import ./lineup { Lineup, PartSet }

// What `set_of` has for a spare part.
pub const no_set = u32.max_value()

// `kind` and `tolerance` are its circuit's, and are kept here to save a lookup in each swap.
pub data DraftSet { group: Group, circuit: u32, kind: Kind, tolerance: u32 }

// `set_of` has each part's index in `sets`.
pub type Draft {
  pub readonly sets: List<DraftSet>,
  pub readonly set_of: List<u32>,
  pub readonly spares: PartSet,
}

pub fn Draft.new(lineup: Lineup) -> Draft {
  Draft { sets: [], set_of: List.filled(lineup.parts.size, no_set), spares: lineup.all_parts() }
}

pub fn Draft.is_spare(self, part: Part) -> Bool { @set_of[part] == no_set }
pub fn Draft.sets_made(self, circuit: Size) -> Int { @sets.count(set => set.circuit == circuit) }

pub fn Draft.add(edit self, circuit: Size, wanted: Circuit, group: Group, lineup: Lineup) {
  require group.members.all(part => @is_spare(part))

  for part in group.members { @place(part, u32(@sets.size), lineup) }
  tolerance = u32(wanted.tolerance)
  @sets.push(DraftSet { group, circuit: u32(circuit), kind: wanted.kind, tolerance })
}

// Gives a set new parts, and returns its old ones, which become spare.
pub fn Draft.rebuild(edit self, set: Size, group: Group, lineup: Lineup) -> ignorable Members {
  require group.members.all(part => @is_spare(part))

  released = replace(edit @sets[set].group, group).members
  for part in released { @place(part, no_set, lineup) }
  for part in group.members { @place(part, u32(set), lineup) }
  released
}

// Has two parts trade places. One of them may be spare.
pub inline fn Draft.swap(edit self, a: Part, b: Part, lineup: Lineup) {
  require @set_of[a] != @set_of[b]

  (set_of_a, set_of_b) = (@set_of[a], @set_of[b])
  if set_of_a != no_set { @sets[set_of_a].group = @group_with(a, b, lineup) }
  if set_of_b != no_set { @sets[set_of_b].group = @group_with(b, a, lineup) }
  @place(a, set_of_b, lineup)
  @place(b, set_of_a, lineup)
}

// Returns what the set that `leaving` is in would be, if that part gave way to another.
pub inline fn Draft.group_with(self, leaving: Part, joining: Part, lineup: Lineup) -> Group {
  had = @sets[@set_of[leaving]].group.members
  var members = [joining; 4]
  for slot in 0..4 {
    members[slot] = if had[slot] == leaving { joining } else { had[slot] }
  }

  Group { members, spread: lineup.differences.spread(members) }
}

inline fn Draft.place(edit self, part: Part, set: u32, lineup: Lineup) {
  if @is_spare(part) or set == no_set { @spares.put(part, set == no_set, lineup) }
  @set_of[part] = set
}
