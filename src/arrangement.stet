// Any way of putting parts in sets. A bound on the sets is proved by showing that it's no less than
// what an arbitrary arrangement has, which the proofs call the rival.
import ./circuit { Kind }
import ./differences { Differences }

// `set_of` has each part's set. A number that isn't in `0..sets` means that it's spare.
pub spec data Arrangement { set_of: List<Int> = [], sets: Size = 0 }

pub spec fn Arrangement.label(self, part: Int) -> Int { @set_of.get(part) else -1 }

pub spec fn Arrangement.members(self, set: Int, parts: Int) -> List<Int> {
  range_list(0, parts).filter(part => @label(part) == set)
}

pub spec fn Arrangement.joins(self, a: Int, b: Int) -> Bool {
  0 <= @label(a) < @sets and @label(a) == @label(b)
}

pub spec fn Arrangement.is_within(self, limit: Int, all: Differences) -> Bool {
  every a in 0..all.parts {
    every b in 0..all.parts {
      if @joins(a, b) { all.plain(a, b) <= limit }
    }
  }
}

// How many sets of a kind could be cut from its own, if each had only `tally` of its parts.
pub spec fn Arrangement.worth(self, kind: Kind, tally: fn(Int) -> Int) -> Int {
  range_list(0, @sets).sum(set => sets_in(tally(set), kind))
}

pub spec fn sets_in(parts: Int, kind: Kind) -> Int {
  match kind {
    :pair => parts / 2
    :quartet => parts / 4
  }
}
