// The plain version of a difference. The vector code's claims are stated in these terms.
import ./drift { Curve }

// The worst gap between two curves, over all the test currents.
pub spec fn difference(a: Curve, b: Curve) -> Int { worst_gap(a, b, max(a.size, b.size)) }

// The same, over the first few.
pub spec fn worst_gap(a: Curve, b: Curve, currents: Int) -> Int {
  claim result >= 0 and every current in 0..currents { gap(a, b, current) <= result }
  claim result == 0 or any current in 0..currents { gap(a, b, current) == result }

  if currents <= 0 { 0 } else { max(worst_gap(a, b, currents - 1), gap(a, b, currents - 1)) }
}

pub spec fn gap(a: Curve, b: Curve, current: Int) -> Int {
  max(offset_at(a, current) - offset_at(b, current), offset_at(b, current) - offset_at(a, current))
}

// It's zero past the curve's end, as a vector's spare lanes are.
pub spec fn offset_at(curve: Curve, current: Int) -> Int {
  if 0 <= current < curve.size { Int(curve[current]) } else { 0 }
}
