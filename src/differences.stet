// The worst difference between every two curves, over all the test currents.
import ./drift { Curve, Offset }

// Four AVX2 vectors, which stay in registers while the currents go by.
const lanes = 32

type Row = [Offset; lanes]

// A square table, with a row for each part.
pub type Differences { pub readonly parts: Size, microvolts: List<u32> }

pub fn Differences.new(curves: [Curve], currents: Size) -> Differences {
  Differences { parts: curves.size, microvolts: compare_all(curves, currents) }
}

// Returns the differences between one part and each part, itself included.
pub fn Differences.row(self, part: Size) -> [u32] {
  @microvolts[part * @parts..(part + 1) * @parts]
}

pub fn Differences.between(self, a: Size, b: Size) -> Int { @microvolts[a * @parts + b] }

// The plain version, which says what the table has to hold.
fn plain_compare_all(curves: [Curve], currents: Size) -> List<u32> {
  require every curve in curves { curve.size == currents }

  var table = List<u32>()
  for a in curves {
    for b in curves {
      var worst = 0
      for current in 0..currents { worst = max(worst, (Int(a[current]) - b[current]).abs()) }
      table.push(u32(worst))
    }
  }

  table
}

// Each difference is computed twice, once for each of its rows. That keeps every write in order,
// which mirroring half of the table wouldn't.
fn compare_all(curves: [Curve], currents: Size) -> List<u32> {
  require every curve in curves { curve.size == currents }
  tested claim same as plain_compare_all

  rows = transpose(curves, currents)
  var table = List<u32>()
  table.reserve(curves.size * curves.size)
  for curve in curves { add_differences(curve, rows, curves.size, edit table) }
  table
}

// Lays the curves out with a part in each lane. Each block of parts has a row for each current, and
// the last block is padded with zeros.
fn transpose(curves: [Curve], currents: Size) -> List<Row> {
  var rows = List.filled(curves.size.ceil_div(lanes) * currents, [Offset(0); lanes])
  for part, curve in curves {
    for current, offset in curve {
      rows[part / lanes * currents + current][part % lanes] = offset
    }
  }

  rows
}

// Adds the worst difference between `curve` and each of the parts in `rows`.
simd fn add_differences(curve: [Offset], rows: [Row], parts: Size, edit table: List<u32>) {
  for block in 0..parts.ceil_div(lanes) {
    others = rows[block * curve.size..][..curve.size]
    var worst = [u32(0); lanes]
    for current, offset in curve {
      for lane in 0..lanes {
        worst[lane] = max(worst[lane], (others[current][lane] - offset).abs())
      }
    }

    table.extend(worst[..min(lanes, parts - block * lanes)])
  }
}
