import random
import ./circuit { Kind }
import ./helpers { on_a_line, order_of, scattered, spread_of }
import ./plain_search

fn allot(curves: [Curve], order: Order) -> Allotment {
  divide(curves, order, Lineup(curves, curves.first()?.size else 1))
}

fn units_made(curves: [Curve], rows: Str) -> List<Size> {
  allot(curves, order_of(rows)).kits.units.map(units => units.size)
}

test "an earlier instrument comes first, however loose, and a later one gets what's left" {
  curves = on_a_line([0, 1, 2, 3, 4, 5])
  expect units_made(curves, "Drone,2,Ring,quartet,1,900\nLead,3,VCO,pair,1,1") == [1, 1]
  expect units_made(curves, "Lead,3,VCO,pair,1,1\nDrone,2,Ring,quartet,1,900") == [3, 0]
}

test "an earlier instrument gives up its parts only if others will do" {
  rows = "Fuzz,1,Input,pair,1,100\nLead,1,VCO,pair,1,1"
  expect units_made(on_a_line([0, 1, 500, 600]), rows) == [1, 1]
  expect units_made(on_a_line([0, 1, 500, 601]), rows) == [1, 0]
}

test "identical parts make as many units as there's room for, up to the order" {
  (parts, ordered) = (each(0..50), each(1, 5, 1_000_000))
  rows = "Voice,{ordered},VCO,pair,1,0\nVoice,{ordered},Filter,quartet,1,0"
  expect units_made(List.filled(parts, [0]), rows) == [min(ordered, parts / 6)]
}

test "units that the spare parts fill are made, and the last trial is of what's then left" {
  curves = on_a_line([0, 10, 11, 21, 100, 101, 200, 201, 300, 301])
  var progress = Progress { made: [0] }
  trials = progress.use_up_spares(order_of("Voice,9,VCO,pair,2,10"), curves, Lineup(curves, 1))

  // The four closest pairs leave 0 and 21.
  expect progress.made == [2] and trials.map(trial => trial.missing) == [[2]]
}

fn random_order(edit rng: random.Rng, most_units: Int) -> Order {
  var rows = List<Text>()
  for instrument in 0..rng.between(1, 4) {
    units = rng.between(Int(instrument == 0), most_units)
    for circuit in 0..rng.between(1, 3) {
      kind = Kind.all[rng.below(2)]
      rows.push("I{instrument},{units},C{circuit},{kind.name},{rng.between(1, 2)},{rng.below(25)}")
    }
  }

  rng.shuffle(edit rows)
  order_of(rows.join("\n"))
}

// What the plain search leaves missing, for a list that has only the rows that want any sets.
fn plainly_missing(curves: [Curve], order: Order, units_of: fn(Size) -> Int) -> List<Int> {
  circuits = order.rows.map(row => {
    Circuit { ..row.circuit, sets: row.circuit.sets * units_of(row.instrument) }
  })

  plain_search.divide(curves, circuits.filter(circuit => circuit.sets > 0)).missing
}

fn expect_the_rules(curves: [Curve], order: Order) {
  allotment = allot(curves, order)
  made: List<Size> = allotment.kits.units.map(units => units.size)

  var is_spare = List.filled(curves.size, true)
  for instrument, units in allotment.kits.units {
    var needed = List<Size>()
    for index, row in order.rows {
      if row.instrument == instrument { needed.grow_by(row.circuit.sets, index) }
    }

    for kit in units { expect kit.map(set => set.circuit) == needed }
    for set in units.flatten() {
      expect spread_of(set.parts, curves) <= order.rows[set.circuit].circuit.tolerance
      for part in set.parts { expect replace(edit is_spare[part], false) }
    }
  }

  // The sets are as close as a circuit list's, if that's filled.
  from_scratch = plain_search.divide(curves, order.circuits_for(made))
  if from_scratch.missing.sum() == 0 {
    expect allotment.kits.units == kits.deal(from_scratch.sets, made, order)
  }

  spare_curves = helpers.spare_parts(is_spare).map(part => curves[part])
  var lacks = List<(Size, List<Int>)>()
  for index, instrument in order.instruments {
    expect made[index] + allotment.kits.missing[index] == instrument.units
    if made[index] == instrument.units { continue }

    with_one_more = plainly_missing(curves, order, other => {
      if other < index { made[other] } else if other == index { made[other] + 1 } else { 0 }
    })

    on_spares = plainly_missing(spare_curves, order, other => Int(other == index))
    expect with_one_more.sum() > 0 and on_spares.sum() > 0
    lacks.push((index, on_spares.filter(count => count > 0)))
  }

  expect lacks
    == allotment.trials.map(trial => (trial.instrument, trial.missing.filter(count => count > 0)))
}

test "units are whole, and an instrument is only short if the plain search agrees" (seed: u32) {
  set_time_limit(120s)
  var rng = random.new(seed)
  expect_the_rules(scattered(seed, rng.below(50), 2, 40, 6), random_order(edit rng, 4))
}
