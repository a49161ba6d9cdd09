import ./build_list { Kind, Tolerance }
import ./differences { Differences }
import ./helpers { Level, curves_of, least_spread, on_a_line, spread_of }

fn order(sets: Size, kind: Kind, tolerance: Tolerance) -> Circuit {
  Circuit { name: "circuit", kind, sets, tolerance }
}

fn plan_for(curves: [Curve], circuits: [Circuit]) -> Plan {
  reach = circuits.map(circuit => circuit.tolerance).max() else 0
  divide(curves, circuits, Neighbors(Differences(curves, curves.first()?.size else 1), reach))
}

fn parts_in(plan: Plan) -> Text { "{plan.sets.map(set => set.parts.sorted())}" }

test "a small order gets the closest parts" {
  plan = plan_for(on_a_line([0, 9, 20, 22, 40, 41]), [order(2, :pair, 10)])
  expect parts_in(plan) == "[[4, 5], [2, 3]]" and plan.missing == [0]
}

test "the tightest circuit is served first, then quartets, then the list's order" {
  curves = on_a_line([0, 1, 2, 3])
  expect plan_for(curves, [order(1, :quartet, 9), order(1, :pair, 8)]).missing == [1, 0]
  expect plan_for(curves, [order(1, :pair, 9), order(1, :quartet, 9)]).missing == [1, 0]
  expect plan_for(curves, [order(2, :pair, 9), order(2, :pair, 9)]).missing == [0, 2]
}

test "an empty batch is short of everything" {
  expect plan_for([], [order(3, :pair, 9), order(0, :quartet, 9)]).missing == [3, 0]
}

test "identical parts are all used" {
  curves = on_a_line([7; 42])
  expect plan_for(curves, [order(99, :quartet, 0), order(99, :pair, 0)]).missing == [89, 98]
}

type FewSets = Int where 0 <= it <= 3

test "a plan keeps the rules, and the spares hold no set that's missing" (
  points: [(Level, Level); 12],
  orders: [(FewSets, Kind, Level); 3],
) {
  curves = curves_of(points)
  circuits = orders.map(((sets, kind, tolerance)) => order(sets, kind, tolerance))
  plan = plan_for(curves, circuits)

  var is_spare = List.filled(curves.size, true)
  for set in plan.sets {
    expect spread_of(set.parts, curves) <= circuits[set.circuit].tolerance
    for part in set.parts { expect replace(edit is_spare[part], false) }
  }

  for index, circuit in circuits {
    closest_spares = least_spread(is_spare, circuit.kind.parts, circuit.tolerance, curves)
    expect plan.missing[index] == 0 or closest_spares is none
  }
}
