// Why a search from a seed finds a group if there is one.
part of groups

spec fn has_key(keys: [u64], part: Int) -> Bool {
  any key in keys { Part.wrap(key) == part }
}

spec fn is_quartet(
  seed: Part,
  keys: [u64],
  i: Int,
  j: Int,
  k: Int,
  limit: Int,
  differences: Differences,
) -> Bool {
  0 <= i < j < k < keys.size
    and differences.plain_spread([seed, Part.wrap(keys[i]), Part.wrap(keys[j]), Part.wrap(keys[k])])
      <= limit
}

// No quartet is made with the keys at `middle` and `last`, and one before both.
spec fn is_ruled_out(
  seed: Part,
  keys: [u64],
  middle: Int,
  last: Int,
  limit: Int,
  differences: Differences,
) -> Bool {
  every at in 0..middle {
    not is_quartet(seed, keys, at, middle, last, limit, differences)
  }
}

proof fn one_order_is_enough(seed: Part, keys: [u64], limit: Int, differences: Differences) {
  require every k in 0..keys.size {
    every j in 0..k { is_ruled_out(seed, keys, j, k, limit, differences) }
  }

  claim not fits_a_set(seed, :quartet, limit, differences.curves, part => has_key(keys, part))

  prove every i, a in keys {
    every j, b in keys {
      every k, c in keys {
        if i != j and j != k and i != k {
          differences.plain_spread([seed, Part.wrap(a), Part.wrap(b), Part.wrap(c)]) > limit
        }
      }
    }
  } by {
    (low, high) = (min(i, min(j, k)), max(i, max(j, k)))
    prove not is_quartet(seed, keys, low, i + j + k - low - high, high, limit, differences)
    cases i < j, j < k, i < k
  }
}
