// The plain versions of a difference and a match. The fast code's claims are stated in these terms.
import ./circuit { Kind }
import ./drift { Curve }

// The worst gap between two curves, over all the test currents.
pub spec fn difference(a: Curve, b: Curve) -> Int { worst_gap(a, b, max(a.size, b.size)) }

// The same, over the first few.
pub spec fn worst_gap(a: Curve, b: Curve, currents: Int) -> Int {
  claim result >= 0 and every current in 0..currents { gap(a, b, current) <= result }
  claim result == 0 or any current in 0..currents { gap(a, b, current) == result }

  if currents <= 0 { 0 } else { max(worst_gap(a, b, currents - 1), gap(a, b, currents - 1)) }
}

pub spec fn gap(a: Curve, b: Curve, current: Int) -> Int {
  max(offset_at(a, current) - offset_at(b, current), offset_at(b, current) - offset_at(a, current))
}

// It's zero past the curve's end, as a vector's spare lanes are.
pub spec fn offset_at(curve: Curve, current: Int) -> Int {
  if 0 <= current < curve.size { Int(curve[current]) } else { 0 }
}

// They're two parts of the batch, and differ by no more than `limit`.
pub spec fn are_matched(a: Int, b: Int, limit: Int, curves: [Curve]) -> Bool {
  a != b
    and 0 <= a < curves.size
    and 0 <= b < curves.size
    and difference(curves[a], curves[b]) <= limit
}

// Whether a part makes a set with some of the free ones.
pub spec fn fits_a_set(
  part: Int,
  kind: Kind,
  limit: Int,
  curves: [Curve],
  is_free: fn(Int) -> Bool,
) -> Bool {
  any a in 0..curves.size {
    is_free(a)
      and are_matched(part, a, limit, curves)
      and (kind == :pair or any b in 0..curves.size {
        is_free(b)
          and are_matched(part, b, limit, curves)
          and are_matched(a, b, limit, curves)
          and any c in 0..curves.size {
            is_free(c)
              and are_matched(part, c, limit, curves)
              and are_matched(a, c, limit, curves)
              and are_matched(b, c, limit, curves)
          }
      })
  }
}
