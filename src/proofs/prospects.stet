// Why the bound is never too low. Each of the rival's sets lies in one cluster, so the clusters'
// counts add up to at least what it has.
part of prospects

spec fn keeps(kept: PartSet, part: Int, kind: Kind, limit: Int, lineup: Lineup) -> Bool {
  kept.holds(part, lineup)
    or not fits_a_set(part, kind, limit, lineup.differences.curves, _ => true)
}

spec fn is_taken_from(cluster: [Part], before: PartSet, after: PartSet, lineup: Lineup) -> Bool {
  every part in 0..lineup.parts.size {
    after.holds(part, lineup)
      == (before.holds(part, lineup) and every taken in cluster { taken != part })
  }
}

spec fn is_cut_off(part: Int, among: PartSet, limit: Int, lineup: Lineup) -> Bool {
  every other in 0..lineup.parts.size {
    if among.holds(other, lineup) { lineup.differences.plain(part, other) > limit }
  }
}

// How many of one set's parts are among these.
spec fn tally(set: Int, among: PartSet, rival: Arrangement, lineup: Lineup) -> Int {
  opaque

  claim result >= 0

  rival.members(set, lineup.parts.size).count(part => among.holds(part, lineup))
}

spec fn worth(among: PartSet, kind: Kind, rival: Arrangement, lineup: Lineup) -> Int {
  opaque
  rival.worth(kind, set => tally(set, among, rival, lineup))
}

proof fn list_members(set: Int, parts: Int, rival: Arrangement) {
  spec members = rival.members(set, parts)
  claim members.all_distinct(part => part)
  claim every part in members { 0 <= part < parts and rival.label(part) == set }
  claim every part in 0..parts {
    if rival.label(part) == set { members.has(part) }
  }
}

proof fn no_parts_no_worth(among: PartSet, kind: Kind, rival: Arrangement, lineup: Lineup) {
  require every part in 0..lineup.parts.size { not among.holds(part, lineup) }
  claim worth(among, kind, rival, lineup) == 0

  prove every set in 0..rival.sets { tally(set, among, rival, lineup) == 0 }
}

proof fn set_is_in_or_out(
  set: Int,
  cluster: [Part],
  before: PartSet,
  after: PartSet,
  limit: Int,
  rival: Arrangement,
  lineup: Lineup,
) {
  require 0 <= set < rival.sets, rival.is_within(limit, lineup.differences)
  require is_taken_from(cluster, before, after, lineup),
    every part in cluster { is_cut_off(part, after, limit, lineup) }

  spec had = tally(set, before, rival, lineup)
  claim had == tally(set, after, rival, lineup)
    or had <= cluster.count(part => rival.label(part) == set)

  list_members(set, lineup.parts.size, rival)
  members = rival.members(set, lineup.parts.size)
  if cluster.first_where(part => members.has(part)) is some(inside) {
    prove every part in members { rival.joins(inside, part) and not after.holds(part, lineup) }
    pigeonhole(
      members.filter(part => before.holds(part, lineup)),
      part => part,
      cluster.filter(part => rival.label(part) == set).map(part => Int(part)),
    )
  } else {
    count_same(members, part => before.holds(part, lineup), part => after.holds(part, lineup))
  }
}

proof fn cluster_takes_its_worth(
  cluster: [Part],
  before: PartSet,
  after: PartSet,
  kind: Kind,
  limit: Int,
  rival: Arrangement,
  lineup: Lineup,
) {
  require rival.is_within(limit, lineup.differences)
  require is_taken_from(cluster, before, after, lineup),
    every part in cluster { is_cut_off(part, after, limit, lineup) }
  claim worth(before, kind, rival, lineup)
    <= worth(after, kind, rival, lineup)
      + rival.worth(kind, set => cluster.count(part => rival.label(part) == set))

  prove every set in 0..rival.sets {
    sets_in(tally(set, before, rival, lineup), kind)
      <= sets_in(tally(set, after, rival, lineup), kind)
        + sets_in(cluster.count(part => rival.label(part) == set), kind)
  } by {
    set_is_in_or_out(set, cluster, before, after, limit, rival, lineup)
  }
}

proof fn worth_is_limited(cluster: [Part], kind: Kind, rival: Arrangement) {
  claim rival.worth(kind, set => cluster.count(part => rival.label(part) == set))
    <= sets_in(cluster.size, kind)

  prove every end in 0..rival.sets + 1 {
    range_list(0, end).sum(set => sets_in(cluster.count(part => rival.label(part) == set), kind))
      <= sets_in(cluster.count(part => 0 <= rival.label(part) < end), kind)
  } by {
    prove if end > 0 {
      cluster.count(part => 0 <= rival.label(part) < end)
        == cluster.count(part => 0 <= rival.label(part) < end - 1)
          + cluster.count(part => rival.label(part) == end - 1)
    }
  }
}

proof fn fair_is_within(rival: Arrangement, draft: Draft, wanted: Circuit, lineup: Lineup) {
  require is_fair(rival, draft, wanted, lineup),
    draft.sets.all(set => set.tolerance <= wanted.tolerance)
  claim rival.is_within(wanted.tolerance, lineup.differences)

  prove every a in 0..lineup.parts.size {
    every b in 0..lineup.parts.size {
      if rival.joins(a, b) { lineup.differences.plain(a, b) <= wanted.tolerance }
    }
  } by {
    list_members(rival.label(a), lineup.parts.size, rival)
  }
}

proof fn member_fits(
  part: Int,
  limit: Int,
  rival: Arrangement,
  draft: Draft,
  wanted: Circuit,
  lineup: Lineup,
) {
  spec terms = terms_of(rival.label(part), draft, wanted)

  require is_fair(rival, draft, wanted, lineup),
    0 <= part < lineup.parts.size,
    rival.joins(part, part),
    terms.1 <= limit

  claim fits_a_set(part, terms.0, limit, lineup.differences.curves, _ => true)

  list_members(rival.label(part), lineup.parts.size, rival)
  members = rival.members(rival.label(part), lineup.parts.size)
  prove every i, a in members {
    every j, b in members {
      i == j or are_matched(a, b, limit, lineup.differences.curves)
    }
  }

  if members.find_where(each => each == part) is some(at) {
    a = members[(at + 1) % members.size]
    prove are_matched(part, a, limit, lineup.differences.curves)
    if terms.0 == :quartet {
      (b, c) = (members[(at + 2) % 4], members[(at + 3) % 4])
      prove every (x, y) in [(part, b), (part, c), (a, b), (a, c), (b, c)] {
        are_matched(x, y, limit, lineup.differences.curves)
      }
    }
  }
}

// The number of quartets among the first few sets.
spec fn quartets_in(sets: Int, draft: Draft, wanted: Circuit) -> Int {
  require sets >= 0

  made = min(sets, draft.sets.size)
  draft.sets[..made].count(set => set.kind == :quartet)
    + if wanted.kind == :quartet { sets - made } else { 0 }
}

proof fn worth_in_pairs(
  among: PartSet,
  rival: Arrangement,
  draft: Draft,
  wanted: Circuit,
  lineup: Lineup,
) {
  require is_fair(rival, draft, wanted, lineup)
  require every part in 0..lineup.parts.size {
    if rival.joins(part, part) { among.holds(part, lineup) }
  }

  claim worth(among, :pair, rival, lineup) >= rival.sets + quartets_in(rival.sets, draft, wanted)

  prove every set in 0..rival.sets {
    tally(set, among, rival, lineup) == terms_of(set, draft, wanted).0.parts
  } by {
    list_members(set, lineup.parts.size, rival)
  }

  prove every end in 0..rival.sets + 1 {
    range_list(0, end).sum(set => sets_in(tally(set, among, rival, lineup), :pair))
      >= end + quartets_in(end, draft, wanted)
  }
}

proof fn worth_in_quartets(
  among: PartSet,
  rival: Arrangement,
  draft: Draft,
  wanted: Circuit,
  lineup: Lineup,
) {
  require is_fair(rival, draft, wanted, lineup)
  require every part in 0..lineup.parts.size {
    if rival.joins(part, part) and terms_of(rival.label(part), draft, wanted).0 == :quartet {
      among.holds(part, lineup)
    }
  }

  claim worth(among, :quartet, rival, lineup) >= quartets_in(rival.sets, draft, wanted)

  prove every set in 0..rival.sets {
    if terms_of(set, draft, wanted).0 == :quartet { tally(set, among, rival, lineup) == 4 }
  } by {
    list_members(set, lineup.parts.size, rival)
  }

  prove every end in 0..rival.sets + 1 {
    range_list(0, end).sum(set => sets_in(tally(set, among, rival, lineup), :quartet))
      >= quartets_in(end, draft, wanted)
  }
}
