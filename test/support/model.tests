// The slow and obvious way to get each answer, and small cases to try it on. It uses nothing of the
// package's.

import big { Integer }

pub fn sorted_differences(treated: [Int], untreated: [Int]) -> List<i128> {
  var differences = List<i128>()
  for a in treated {
    for b in untreated { differences.push(i128(a) - i128(b)) }
  }

  differences.sorted()
}

// Lists each block's own differences, puts the lists together and sorts them. A block is its
// treated readings and its untreated ones.
pub fn sorted_block_differences(blocks: [(List<Int>, List<Int>)]) -> List<i128> {
  blocks.flat_map(((treated, untreated)) => sorted_differences(treated, untreated)).sorted()
}

// The largest whole number at or below N/2 - (z/1000) * sqrt(S/12), or none if that's under 1. Each
// block is given by its two sizes. The formula is (3000 * N - sqrt(3 * S * z^2)) / 6000, and
// rounding that root up doesn't change the whole part.
pub fn interval_k(sizes: [(Int, Int)], z: Int) -> i128? {
  var count = Integer.from_int(0), weight = Integer.from_int(0)
  for (t, u) in sizes {
    pairs = Integer.from_int(t).mul_int(u)
    count = count.add(pairs)
    weight = weight.add(pairs.mul_int(t + u + 1))
  }

  square = weight.mul_int(3).mul_int(z).mul_int(z)
  var root = square.magnitude.sqrt().to_integer()
  if root.mul(root) != square { root = root.add_int(1) }
  k = (try count.mul_int(3000).sub(root).div_rem_floor(Integer.from_int(6000))).quotient
  if k.sign() > 0 { k.to_i128() } else { none }
}

// Returns each of the 34 sorted arrays that have one to four readings, all from the three values.
pub fn small_groups(low: Int, middle: Int, high: Int) -> List<List<Int>> {
  var groups = List<List<Int>>()
  for size in 1..=4 {
    for lows in 0..=size {
      for middles in 0..=size - lows {
        highs = size - lows - middles
        groups.push(
          List.filled(lows, low) + List.filled(middles, middle) + List.filled(highs, high)
        )
      }
    }
  }

  groups
}

// Calls `check` with the first and the last pivot in some of the gaps between neighboring
// differences, and with one beyond each end.
pub fn for_pivots(listed: [i128], stride: Int, check: fn(i128)) {
  check(listed[0] - 1)
  check(listed[listed.size - 1])
  for index in 1..listed.size by stride {
    check(listed[index - 1])
    next = listed.partition_point(difference => difference <= listed[index - 1])
    if next < listed.size { check(listed[next] - 1) }
  }
}

// Rounds each reading to the nearest multiple of the step.
pub fn rounded(exact: [Int], step: Int, halves_go_up: Bool) -> List<Int> {
  half = if halves_go_up { step / 2 } else { (step - 1) / 2 }
  exact.map(each => (each + half).floor_div(step) * step)
}
