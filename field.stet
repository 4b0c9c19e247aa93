// The blocks of a field trial. Each has a table of differences of its own.

import ./split { Split, Trial }
import ./staircase { on_all_cores }

// Plants that grew in the same soil. It borrows their readings.
pub data FieldBlock { treated: [Int], untreated: [Int] }

pub fn pair_count(block: FieldBlock) -> i128 { i128(block.treated.size) * block.untreated.size }

// Walks each block's own staircase, and adds up what the walks find.
pub fn split(blocks: [FieldBlock], trial: Trial) -> Split {
  var found = Split.empty()
  for block in blocks {
    found.add(staircase.split<on_all_cores>(block.treated, block.untreated, trial))
  }

  found
}
