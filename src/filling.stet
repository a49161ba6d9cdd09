// Serves the circuits in turn, and makes up each one's shortage by swapping.
//
// Taking the closest sets first strands parts: of four in a row, it pairs the middle two. So a walk
// of random swaps moves the spare parts around, until enough of them meet to form another set.
//
// Most of a walk comes after its last new set, and is undone. So once one has stalled, the later
// circuits start beside it on other cores, and start again if it finds another set after all. The
// result is the same as if each had waited.
import ./circuit { Circuit, serving_order }
import ./draft { Draft, DraftSet }
import ./groups { closest_groups }
import ./lineup { Lineup }
import ./neighbors { Neighbors }
import ./prospects
import ./walk { Walk, full_patience }

const most_walks = 4

// `turn` is the circuit's place in the serving order.
data Job { walk: Walk, turn: Size, has_stalled: Bool = false }

pub fn serve(circuits: [Circuit], lineup: Lineup) -> Draft {
  serve_from(0, Draft(lineup), circuits, lineup)
}

// Serves a longer list than `had` was made for. Each circuit starts with those of its old sets that
// the earlier circuits haven't broken up, so that a long walk needn't be made again.
pub fn serve_more(take had: Draft, circuits: [Circuit], lineup: Lineup, patience: Int) -> Draft {
  // New sets come from the spare parts where they can, since that breaks up nothing.
  for circuit in serving_order(circuits) {
    add_closest(edit had, circuit, circuits[circuit], lineup)
  }

  serve_from(0, Draft(lineup), circuits, lineup, had.sets, patience)
}

// Swaps for a later circuit may turn up a set that an earlier one's walk missed. If so, this gives
// it to the earlier one, and serves the rest again.
pub fn serve_again(draft: Draft, circuits: [Circuit], lineup: Lineup) -> Draft? {
  order = serving_order(circuits)
  for turn, circuit in order {
    if draft.sets_made(circuit) == circuits[circuit].sets { continue }

    var so_far = draft.keeping(order[..=turn], circuits, lineup)
    made = so_far.sets.size
    if made == draft.sets.size { break }

    add_closest(edit so_far, circuit, circuits[circuit], lineup)
    if so_far.sets.size > made { return serve_from(turn, so_far, circuits, lineup) }
  }

  none
}

fn serve_from(
  first_turn: Size,
  take earlier: Draft,
  circuits: [Circuit],
  lineup: Lineup,
  old_sets: [DraftSet] = [],
  patience: Int = full_patience,
) -> Draft {
  order = serving_order(circuits)
  var jobs = List<Job>(), lists = Map<Int, Neighbors>()

  // What the circuits before `turn` get, if none of the jobs finds anything more.
  var draft = earlier, turn = first_turn

  while turn < order.size or not jobs.is_empty() {
    if turn < order.size and jobs.size < most_walks and jobs.all(job => job.has_stalled) {
      keep_unbroken(edit draft, old_sets, order[turn], circuits[order[turn]], lineup)
      if start(edit draft, order[turn], circuits[order[turn]], lineup, patience) is some(walk) {
        jobs.push(Job { walk, turn })
        prepare_lists(edit lists, jobs, lineup)
      }

      turn += 1
      continue
    }

    jobs.parallel_each((_, edit job) => {
      job.has_stalled = not job.walk.advance(lineup, lists[job.walk.wanted.tolerance])
    })

    if jobs.find_where(job => not job.has_stalled) is some(first) {
      jobs.truncate(first + 1)
      (draft, turn) = (copy jobs[first].walk.draft, jobs[first].turn + 1)
    }

    jobs.retain(job => not job.walk.is_over())
  }

  draft.deal(circuits)
  draft
}

fn keep_unbroken(
  edit draft: Draft,
  old_sets: [DraftSet],
  circuit: Size,
  wanted: Circuit,
  lineup: Lineup,
) {
  for set in old_sets {
    if set.circuit == circuit and set.group.members.all(part => draft.is_spare(part)) {
      draft.add(circuit, wanted, set.group, lineup)
    }
  }
}

// Makes as many of a circuit's missing sets as the spare parts allow, closest first.
pub fn add_closest(edit draft: Draft, circuit: Size, wanted: Circuit, lineup: Lineup) {
  missing = wanted.sets - draft.sets_made(circuit)
  if missing == 0 { return }

  latest = draft.sets.last_where(set => set.kind == wanted.kind)?.group.spread else 0
  found = closest_groups(lineup, wanted.kind, wanted.tolerance, missing, draft.spares, latest)
  for group in found { draft.add(circuit, wanted, group, lineup) }
}

// Adds a circuit's closest sets, and returns a walk if swapping might make more.
fn start(
  edit draft: Draft,
  circuit: Size,
  wanted: Circuit,
  lineup: Lineup,
  patience: Int,
) -> Walk? {
  add_closest(edit draft, circuit, wanted, lineup)
  missing = min(wanted.sets - draft.sets_made(circuit), draft.spares.size / wanted.kind.parts)
  if missing == 0 { return none }

  goal = min(missing, prospects.most_new_sets(draft, wanted, lineup))
  if goal == 0 { none } else { Walk(draft, circuit, wanted, goal, patience) }
}

// Leaves the lists of neighbors for the jobs' tolerances, and no others.
fn prepare_lists(edit lists: Map<Int, Neighbors>, jobs: [Job], lineup: Lineup) {
  tolerances = jobs.map(job => Int(job.walk.wanted.tolerance))
  lists.retain((tolerance, _) => tolerances.has(tolerance))
  for tolerance in tolerances {
    if not lists.has(tolerance) { lists[tolerance] = Neighbors(lineup, u32(tolerance)) }
  }
}
