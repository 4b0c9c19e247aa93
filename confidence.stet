// Finds k, the rank of a confidence interval's lower end. It's the largest whole number at or below
// N/2 - (z/1000) * sqrt(S/12), where N is the count of differences and S is the blocks' weight.
//
// A square root would have to be rounded, so this compares squares. They outgrow an i128: S can
// take 170 bits, and z^2 another 126.

import ./field_block { FieldBlock }
import ./listing
import ./split { max_differences }
import ./wide { Wide }

// Returns k for blocks that have `count` differences, or none if it's under 1.
pub fn lower_rank(blocks: [FieldBlock], count: i128, z: Int) -> i128? {
  spec s = listing.weight(blocks)

  require 0 <= count <= max_differences, z > 0
  proved require count == listing.within_blocks(blocks).size
  claim s >= count
  claim (result is not none) == listing.is_within_formula(1, count, s, z)
  claim if result is some(k) { 1 <= k and 2 * k < count and listing.is_k(k, count, s, z) }

  weight = weight_of(blocks)

  // Even the largest z^2 * S fits in a Wide.
  prove s * z * z <= 1 << 296
  last_rank_with_margin(count, weight.times(z).times(z))
}

fn weight_of(blocks: [FieldBlock]) -> Wide {
  spec count = listing.within_blocks(blocks).size

  proved require count <= max_differences
  claim result.value() == listing.weight(blocks) and count <= result.value() <= count * (1 << 58)

  var weight = Wide(0)
  for _at, block in blocks {
    // Each difference so far adds its block's t + u + 1, which is from 1 to 2^58.
    invariant listing.within_blocks(blocks[.._at]).size
      <= weight.value()
      <= listing.within_blocks(blocks[.._at]).size * (1 << 58)

    proof listing.next_block(blocks, _at)
    plants = block.treated.size + block.untreated.size
    weight = Wide(field_block.pair_count(block)).times_plus(plants + 1, weight)
  }

  weight
}

// `spread` is z^2 * S.
fn last_rank_with_margin(count: i128, spread: Wide) -> i128? {
  require 0 <= count <= max_differences
  claim (result is not none) == has_margin(count, spread.value(), 1)
  claim if result is some(k) {
    1 <= k and has_margin(count, spread.value(), k) and not has_margin(count, spread.value(), k + 1)
  }

  var low: i128 = 0, high = count / 2 + 1
  while high - low > 1 {
    decreases high - low

    // k is at least `low`, unless there isn't one.
    invariant low == 0 or has_margin(count, spread.value(), low)

    // It's less than `high`.
    invariant not has_margin(count, spread.value(), high)

    middle = (low + high) / 2
    if leaves_margin(count, spread, middle) { low = middle } else { high = middle }
  }

  if low >= 1 { low } else { none }
}

// This is (z/1000) * sqrt(S/12) <= N/2 - rank, squared and multiplied by 12,000,000.
fn leaves_margin(count: i128, spread: Wide, rank: i128) -> Bool {
  require 0 <= count <= max_differences, 0 <= rank <= count / 2
  claim result == has_margin(count, spread.value(), rank)

  spread.is_at_most(Wide.square_of(count - 2 * rank).times(3_000_000))
}

spec fn has_margin(count: Int, spread: Int, rank: Int) -> Bool {
  2 * rank <= count and spread <= (count - 2 * rank) * (count - 2 * rank) * 3_000_000
}
