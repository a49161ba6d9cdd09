// What several modules' tests use. The plain versions here share none of the search's code.
import random
import ./circuit { Circuit, Kind, Tolerance }
import ./drift { Curve, Offset }
import ./input { Mistake }
import ./orders { Order }

// Few values, so that generated parts often tie and often match.
pub type Level = Int where 0 <= it <= 12

pub fn curves_of(points: [(Level, Level)]) -> List<Curve> {
  points.map(((low, high)) => [Offset(low), Offset(high)])
}

// Curves with a single test current.
pub fn on_a_line(offsets: [Offset]) -> List<Curve> { offsets.map(offset => [offset]) }

// Like real parts: their offsets are scattered far more widely than their shapes differ.
pub fn scattered(seed: Int, parts: Size, currents: Size, scatter: Int, shape: Int) -> List<Curve> {
  var rng = random.new(seed)
  List.filled_by(parts, _ => {
    offset = rng.between(0, scatter) - rng.between(0, scatter)
    List.filled_by(currents, _ => Offset(offset + rng.between(0, shape)))
  })
}

pub fn circuit_of(sets: Size, kind: Kind, tolerance: Tolerance) -> Circuit {
  Circuit { name: "circuit", kind, sets, tolerance }
}

pub fn order_of(rows: Str) -> Order {
  orders.parse("instrument,units,circuit,kind,sets,tolerance_uv\n{rows}")
}

pub fn mistake_in<T: Owned>(text: Str, parse: fn(Str) -> T fails Mistake) -> Text {
  _ = parse(text) catch e { return "{e.line}: {e.message}" }
  "no mistake"
}

pub fn spread_of(parts: [Size], curves: [Curve]) -> Int {
  var spread = 0
  for current in 0..curves[0].size {
    offsets = parts.map(part => Int(curves[part][current])).sorted()
    spread = max(spread, offsets[offsets.size - 1] - offsets[0])
  }

  spread
}

// Every way to choose `count` of the parts.
pub fn choices(parts: [Size], count: Int) -> List<List<Size>> {
  if count == 0 { return [[]] }
  var found = List<List<Size>>()
  for at, last in parts {
    for rest in choices(parts[..at], count - 1) { found.push(rest + [last]) }
  }

  found
}

pub fn every_part(count: Size) -> List<Size> { List.filled_by(count, part => Size(part)) }

pub fn spare_parts(is_spare: [Bool]) -> List<Size> {
  var parts = List<Size>()
  for part, spare in is_spare {
    if spare { parts.push(part) }
  }

  parts
}

// The smallest spread that any `size` of the spare parts have, if it's within the limit.
pub fn least_spread(is_spare: [Bool], size: Int, limit: Int, curves: [Curve]) -> Int? {
  spreads = choices(spare_parts(is_spare), size).map(parts => spread_of(parts, curves))
  spreads.filter(spread => spread <= limit).min()
}
