// What some of a cluster's parts are worth to the rival, and how that falls as parts are taken.
part of packing

// How many of one set's parts are among the bits.
spec fn tally(set: Int, bits: u64, rival: Arrangement) -> Int {
  opaque

  claim result >= 0

  range_list(0, rival.set_of.size).count(k => has_bit(bits, k) and rival.label(k) == set)
}

spec fn worth(bits: u64, kind: Kind, rival: Arrangement) -> Int {
  opaque
  rival.worth(kind, set => tally(set, bits, rival))
}

// The same, once some of one set's parts have been taken.
spec fn worth_without(taken: Int, set: Int, bits: u64, kind: Kind, rival: Arrangement) -> Int {
  worth(bits, kind, rival)
    - sets_in(tally(set, bits, rival), kind)
    + sets_in(tally(set, bits, rival) - taken, kind)
}

proof fn no_bits_no_worth(kind: Kind, rival: Arrangement) {
  claim every set in 0..rival.sets { tally(set, 0, rival) == 0 }
  claim worth(0, kind, rival) == 0
}

proof fn tally_of_all(set: Int, bits: u64, rival: Arrangement) {
  require every k in 0..rival.set_of.size { has_bit(bits, k) }
  claim tally(set, bits, rival) == rival.set_of.count(label => label == set)
}

proof fn one_bit_less(bits: u64, rest: u64, at: Int, kind: Kind, rival: Arrangement) {
  require has_bit(bits, at), every k in 0..64 { has_bit(rest, k) == (has_bit(bits, k) and k != at) }
  claim every set in 0..rival.sets {
    tally(set, rest, rival) == tally(set, bits, rival) - Int(rival.label(at) == set)
  }

  claim worth(rest, kind, rival)
    == if rival.joins(at, at) {
      worth_without(1, rival.label(at), bits, kind, rival)
    } else {
      worth(bits, kind, rival)
    }

  prove every set in 0..rival.sets {
    tally(set, rest, rival) == tally(set, bits, rival) - Int(rival.label(at) == set)
  } by {
    if at < rival.set_of.size {
      count_differs_at(
        range_list(0, rival.set_of.size),
        at,
        k => has_bit(bits, k) and rival.label(k) == set,
        k => has_bit(rest, k) and rival.label(k) == set,
      )
    }
  }

  own = rival.label(at)
  lost = sets_in(tally(own, bits, rival), kind) - sets_in(tally(own, rest, rival), kind)
  prove every end in 0..rival.sets + 1 {
    range_list(0, end).sum(set => sets_in(tally(set, bits, rival), kind))
      == range_list(0, end).sum(set => sets_in(tally(set, rest, rival), kind))
        + if 0 <= own < end { lost } else { 0 }
  }
}

proof fn matches_keep_the_set(packing: Packing, bits: u64, at: Int) {
  spec rival = packing.rival
  claim if rival.joins(at, at) and packing.matches.get(at) is some(matches) {
    tally(rival.label(at), bits & matches, rival) == tally(rival.label(at), bits, rival)
  }
}
