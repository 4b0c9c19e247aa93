// Checks the answers for tables that are too large to list, by a plain staircase walk. It uses only
// the package's types, and none of its code. Two groups count as one block.

import shift { FieldBlock, Interval, Median }

pub fn as_one_block(treated: [Int], untreated: [Int]) -> [FieldBlock; 1] {
  [FieldBlock { treated, untreated }]
}

pub fn as_blocks(groups: [(List<Int>, List<Int>)]) -> List<FieldBlock> {
  groups.map(((treated, untreated)) => FieldBlock { treated, untreated })
}

pub fn pair_count(blocks: [FieldBlock]) -> i128 {
  blocks.sum(block => i128(block.treated.size) * block.untreated.size)
}

pub fn pairs_at_most(blocks: [FieldBlock], value: i128) -> i128 {
  var count: i128 = 0
  for block in blocks {
    var edge = 0
    for a in block.treated {
      while edge < block.untreated.size and i128(a) - block.untreated[edge] > value { edge += 1 }
      count += block.untreated.size - edge
    }
  }

  count
}

pub fn has_rank(blocks: [FieldBlock], rank: i128, answer: i128) -> Bool {
  pairs_at_most(blocks, answer - 1) < rank <= pairs_at_most(blocks, answer)
}

pub fn check_equal(name: Str, found: i128, expected: i128) {
  if found != expected { panic("{name} is {found}, and should be {expected}") }
}

pub fn check_rank(blocks: [FieldBlock], rank: i128, answer: i128) {
  if not has_rank(blocks, rank, answer) { panic("{answer} doesn't have rank {rank}") }
}

pub fn check_median(blocks: [FieldBlock], median: Median) {
  count = pair_count(blocks)
  check_rank(blocks, (count + 1) / 2, median.lower)
  check_rank(blocks, count / 2 + 1, median.upper)
}

// It's for z = 1960. With a million readings in each group, a float is good to a thousandth.
pub fn check_interval(blocks: [FieldBlock], interval: Interval) {
  count = pair_count(blocks)
  weight = blocks.sum(block => {
    (t, u) = (i128(block.treated.size), i128(block.untreated.size))
    t * u * (t + u + 1)
  })

  formula = F64(count) / 2.0 - 1.96 * (F64(weight) / 12.0).sqrt()
  if F64(interval.k) != formula.floor() { panic("k is {interval.k}, and the formula is {formula}") }
  check_rank(blocks, interval.k, interval.lower)
  check_rank(blocks, count + 1 - interval.k, interval.upper)
}
