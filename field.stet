// The blocks of a field trial. Each has a table of differences of its own.

import ./block { Block }
import ./facts { far }
import ./search { Answer, Search }
import ./short
import ./split { Split, Trial }
import ./staircase { on_all_cores }

// Plants that grew in the same soil. It borrows their readings.
pub data FieldBlock { treated: [Int], untreated: [Int] }

pub fn pair_count(block: FieldBlock) -> i128 { i128(block.treated.size) * block.untreated.size }

// The blocks that a query covers. They're in two runs, so that leaving one out copies nothing.
pub type Field { before: [FieldBlock], after: [FieldBlock] }

pub fn Field.whole(blocks: [FieldBlock]) -> Field { Field { before: blocks, after: [] } }

pub fn Field.without(blocks: [FieldBlock], number: Int) -> Field {
  require 0 <= number < blocks.size

  Field { before: blocks[..number], after: blocks[number + 1..] }
}

// Returns the difference at a rank, among all that the blocks have.
pub fn Field.select(self, rank: i128) -> Answer {
  // A walk beyond either end finds the difference at that end.
  (under, over) = (@split(-far), @split(far - 1))
  var search = Search.between(under.above, over.below, over.count, rank)
  loop {
    decreases search.max_width

    if search.answer() is some(answer) { return answer }
    search = search.narrowed(@split(search.trial()))
  }
}

// Walks each block's own staircase, and adds up what the walks find.
pub fn Field.split(self, trial: Trial) -> Split {
  var found = walk(@before, trial)
  found.add(walk(@after, trial))
  found
}

fn walk(blocks: [FieldBlock], trial: Trial) -> Split {
  var found = Split.empty()
  for block in blocks {
    table = Block(block.treated, block.untreated, trial)
    if table.length() <= short.max_length {
      short.walk(table, edit found)
    } else {
      found.add(staircase.split<on_all_cores>(block.treated, block.untreated, trial))
    }
  }

  found
}
