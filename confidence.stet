// Finds k, the rank of a confidence interval's lower end. It's the largest whole number at or below
// N/2 - (z/1000) * sqrt(S/12), where N is the count of differences and S is the blocks' weight.
//
// A square root would have to be rounded, so this compares squares. They outgrow an i128: S can
// take 170 bits, and z^2 another 126.

import ./field { FieldBlock }
import ./split { max_cells }
import ./wide { Wide }

// Returns k for blocks that have `count` differences, or none if it's under 1.
pub fn lower_rank(blocks: [FieldBlock], count: i128, z: Int) -> i128? {
  require 0 <= count <= max_cells, z > 0

  last_rank_with_margin(count, weight_of(blocks).times(z).times(z))
}

fn weight_of(blocks: [FieldBlock]) -> Wide {
  var weight = Wide(0)
  for block in blocks {
    plants = block.treated.size + block.untreated.size
    weight = Wide(field.pair_count(block)).times_plus(plants + 1, weight)
  }

  weight
}

// `spread` is z^2 * S.
fn last_rank_with_margin(count: i128, spread: Wide) -> i128? {
  require 0 <= count <= max_cells

  var low: i128 = 0, high = count / 2 + 1
  while high - low > 1 {
    middle = (low + high) / 2
    if leaves_margin(count, spread, middle) { low = middle } else { high = middle }
  }

  if low >= 1 { low } else { none }
}

// This is (z/1000) * sqrt(S/12) <= N/2 - rank, squared and multiplied by 12,000,000.
fn leaves_margin(count: i128, spread: Wide, rank: i128) -> Bool {
  require 0 <= count <= max_cells, 0 <= rank <= count / 2

  spread.is_at_most(Wide.square_of(count - 2 * rank).times(3_000_000))
}
