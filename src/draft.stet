// The sets that the search has so far, and where each part is.
import ./circuit { Circuit, Kind, serving_order }
import ./differences { Members, Part }
import ./groups { Group }
import ./lineup { Ends, Lineup, PartSet }

// What `set_of` has for a spare part.
pub const no_set = u32.max_value()

// The fields after `circuit` are copies, so that a swap can be judged from this record alone.
pub type DraftSet {
  pub readonly group: Group,
  pub readonly circuit: u32,
  pub readonly kind: Kind,
  pub readonly tolerance: u32,
  pub readonly ends: [Ends; 4],
}

// Returns false if the parts' ends already show that the set would be wider than `limit`.
pub inline fn DraftSet.may_trade(self, leaving: Ends, joining: Ends, limit: u32) -> Bool {
  most = u16(min(limit, u16.max_value()))
  newcomer = [joining; 4]
  var members = [u32(0); 4], theirs = [u16(0); 8], its = [u16(0); 8]
  for k in 0..4 {
    members[k] = if @ends[k] == leaving { joining } else { @ends[k] }
  }

  for k in 0..8 { theirs[k] = u16.wrap(members[k / 2] >> (k % 2 * 16)) }
  for k in 0..8 { its[k] = u16.wrap(newcomer[k / 2] >> (k % 2 * 16)) }

  var misfits: u32 = 0
  for k in 0..8 {
    misfits |= if i16.wrap(theirs[k] -% its[k]).abs() > most { u32(1) << k } else { 0 }
  }

  misfits == 0
}

inline fn DraftSet.put(edit self, group: Group, lineup: Lineup) {
  @group = group
  for slot in 0..4 { @ends[slot] = lineup.ends[group.members[slot]] }
}

// `set_of` has each part's index in `sets`.
pub type Draft {
  pub readonly sets: List<DraftSet>,
  pub readonly set_of: List<u32>,
  pub readonly spares: PartSet,
}

pub fn Draft.new(lineup: Lineup) -> Draft {
  Draft { sets: [], set_of: List.filled(lineup.parts.size, no_set), spares: lineup.all_parts() }
}

pub fn Draft.is_spare(self, part: Part) -> Bool { @set_of[part] == no_set }
pub fn Draft.sets_made(self, circuit: Size) -> Int { @sets.count(set => set.circuit == circuit) }

pub fn Draft.add(edit self, circuit: Size, wanted: Circuit, group: Group, lineup: Lineup) {
  require group.members.all(part => @is_spare(part))

  for part in group.members { @place(part, u32(@sets.size), lineup) }
  tolerance = u32(wanted.tolerance)
  @sets.push(DraftSet { group, circuit: u32(circuit), kind: wanted.kind, tolerance, ends: [0; 4] })
  @sets[@sets.size - 1].put(group, lineup)
}

// Returns a draft with the sets of only these circuits.
pub fn Draft.keeping(self, kept: [Size], circuits: [Circuit], lineup: Lineup) -> Draft {
  var draft = Draft(lineup)
  for set in @sets {
    if kept.has(set.circuit) {
      draft.add(set.circuit, circuits[set.circuit], set.group, lineup)
    }
  }

  draft
}

// Gives a set new parts, and returns its old ones, which become spare.
pub fn Draft.rebuild(edit self, set: Size, group: Group, lineup: Lineup) -> ignorable Members {
  require group.members.all(part => @is_spare(part))

  released = @sets[set].group.members
  @sets[set].put(group, lineup)
  for part in released { @place(part, no_set, lineup) }
  for part in group.members { @place(part, u32(set), lineup) }
  released
}

// Has two parts trade places, unless they're in one set or a set would miss its tolerance. `a` may
// be spare.
pub inline fn Draft.try_swap(edit self, a: Part, b: Part, lineup: Lineup) -> Bool {
  require not @is_spare(b)

  (set_of_a, set_of_b) = (@set_of[a], @set_of[b])
  if set_of_a == set_of_b { return false }

  with_a = @group_with(b, a, lineup)
  if with_a.spread > @sets[set_of_b].tolerance { return false }
  if set_of_a != no_set {
    with_b = @group_with(a, b, lineup)
    if with_b.spread > @sets[set_of_a].tolerance { return false }
    @sets[set_of_a].put(with_b, lineup)
  }

  @sets[set_of_b].put(with_a, lineup)
  @place(a, set_of_b, lineup)
  @place(b, set_of_a, lineup)
  true
}

// Has two sets trade circuits, unless they're of different kinds or one would miss its tolerance.
pub inline fn Draft.try_trade(edit self, a: Size, b: Size) {
  (one, other) = (@sets[a], @sets[b])
  if one.kind == other.kind
      and one.group.spread <= other.tolerance
      and other.group.spread <= one.tolerance {
    @sets[a] = DraftSet { ..one, circuit: other.circuit, tolerance: other.tolerance }
    @sets[b] = DraftSet { ..other, circuit: one.circuit, tolerance: one.tolerance }
  }
}

// Deals the sets out afresh, closest first, each to the tightest circuit that can still use it.
pub fn Draft.deal(edit self, circuits: [Circuit]) {
  order = serving_order(circuits)
  var closest_first = List.filled_by(@sets.size, index => Size(index))
  closest_first.sort_by_int(index => @sets[index].group.spread)

  var missing = circuits.map(circuit => Int(circuit.sets))
  for index in closest_first {
    edit set = @sets[index]
    circuit = order.first_where(at => {
      missing[at] > 0
        and circuits[at].kind == set.kind
        and set.group.spread <= circuits[at].tolerance
    }) else panic("every set had a circuit, and the closer ones have taken the tighter circuits")

    missing[circuit] -= 1
    (set.circuit, set.tolerance) = (u32(circuit), u32(circuits[circuit].tolerance))
  }
}

// Returns what the set that `leaving` is in would be, if that part gave way to another.
pub inline fn Draft.group_with(self, leaving: Part, joining: Part, lineup: Lineup) -> Group {
  had = @sets[@set_of[leaving]].group.members
  var members = [joining; 4]
  for slot in 0..4 {
    members[slot] = if had[slot] == leaving { joining } else { had[slot] }
  }

  Group { members, spread: lineup.differences.spread(members) }
}

inline fn Draft.place(edit self, part: Part, set: u32, lineup: Lineup) {
  if @is_spare(part) or set == no_set { @spares.put(part, set == no_set, lineup) }
  @set_of[part] = set
}
