// What the answers mean. The public calls' claims are written in these terms, so this is what to
// read before trusting them. Nothing here is built, so it can be slow and obvious.

part proofs/lists

import ./field_block { FieldBlock }

// Every difference, one for each pair of readings.
pub spec fn differences(rows: [Int], columns: [Int]) -> [Int] {
  opaque

  rows.flat_map(row => columns.map(column => row - column))
}

// Each block's own differences, put together. No reading meets one of another block.
pub spec fn within_blocks(blocks: [FieldBlock]) -> [Int] {
  opaque

  blocks.flat_map(block => differences(block.treated, block.untreated))
}

pub spec fn are_sorted(blocks: [FieldBlock]) -> Bool {
  every block in blocks { block.treated.is_sorted() and block.untreated.is_sorted() }
}

// How many of the differences are at or below the value. They can be listed in any order.
pub spec fn count_at_most(listed: [Int], value: Int) -> Int {
  opaque

  claim 0 <= result <= listed.size

  listed.count(each => each <= value)
}

// Sorting the differences would put the value at this place, counting from 1.
pub spec fn has_rank(listed: [Int], value: Int, rank: Int) -> Bool {
  count_at_most(listed, value - 1) < rank <= count_at_most(listed, value)
}

// S, in the formula for a confidence interval.
pub spec fn weight(blocks: [FieldBlock]) -> Int {
  blocks.sum(block => block_weight(block.treated.size, block.untreated.size))
}

pub spec fn block_weight(t: Int, u: Int) -> Int { t * u * (t + u + 1) }

// The rank is at or below N/2 - (z/1000) * sqrt(S/12), for a positive z. Claims have no square
// roots, so this says that N/2 - rank isn't negative, and that its square is at least
// (z/1000)^2 * S/12. Each side is multiplied by its divisors.
pub spec fn is_within_formula(rank: Int, n: Int, s: Int, z: Int) -> Bool {
  n - 2 * rank >= 0 and (n - 2 * rank) * (n - 2 * rank) * (1000 * 1000 * 12) >= s * z * z * (2 * 2)
}

pub spec fn is_k(rank: Int, n: Int, s: Int, z: Int) -> Bool {
  is_within_formula(rank, n, s, z) and not is_within_formula(rank + 1, n, s, z)
}
