// The blocks of a field trial. Each has a table of differences of its own.

import parallel
import ./block { Block }
import ./facts { far }
import ./search { Answer, Search }
import ./short
import ./split { Split, Trial }
import ./staircase { on_all_cores }

const batches = 128  // Far more than there are cores, since the larger blocks may lie together.

// Plants that grew in the same soil. It borrows their readings.
pub data FieldBlock { treated: [Int], untreated: [Int] }

pub fn pair_count(block: FieldBlock) -> i128 { i128(block.treated.size) * block.untreated.size }

// The blocks that a query covers. They're in two runs, so that leaving one out copies nothing.
pub type Field { before: [FieldBlock], after: [FieldBlock] }

pub fn Field.whole(blocks: [FieldBlock]) -> Field { Field { before: blocks, after: [] } }

pub fn Field.without(blocks: [FieldBlock], number: Int) -> Field {
  require 0 <= number < blocks.size

  Field { before: blocks[..number], after: blocks[number + 1..] }
}

// Returns the difference at a rank, among all that the blocks have.
pub fn Field.select(self, rank: i128) -> Answer {
  // A walk beyond either end finds the difference at that end.
  (under, over) = (@split(-far), @split(far - 1))
  var search = Search.between(under.above, over.below, over.count, rank)
  loop {
    decreases search.max_width

    if search.answer() is some(answer) { return answer }
    search = search.narrowed(@split(search.trial()))
  }
}

// Walks each block's own staircase, and adds up what the walks find. Tests pass a small
// `min_shared_length`, to share out a few blocks.
pub fn Field.split(
  self,
  trial: Trial,
  min_shared_length: Size = staircase.default_min_shared_length,
) -> Split {
  var found = walk(@before, trial, min_shared_length)
  found.add(walk(@after, trial, min_shared_length))
  found
}

// Each batch has as many blocks as the others, though they may be far larger. A long staircase is
// shared out again, so one huge block doesn't leave the other cores idle.
fn walk(blocks: [FieldBlock], trial: Trial, min_shared_length: Size) -> Split {
  if not is_worth_sharing(blocks, min_shared_length) { return walk_in_turn(blocks, trial) }

  var splits = [Split.empty(); batches]
  parallel.each_index(batches, k => { splits[k] = walk_in_turn(batch(blocks, k), trial) })

  var found = Split.empty()
  for k in 0..batches { found.add(splits[k]) }
  found
}

// Even a block with no readings takes a step's time.
fn is_worth_sharing(blocks: [FieldBlock], min_shared_length: Size) -> Bool {
  var length = 0
  for block in blocks {
    length += 1 + block.treated.size + block.untreated.size
    if length >= min_shared_length { return blocks.size > 1 }
  }

  false
}

fn batch(blocks: [FieldBlock], k: Int) -> [FieldBlock] {
  require 0 <= k < batches

  blocks[blocks.size * k / batches..blocks.size * (k + 1) / batches]
}

fn walk_in_turn(blocks: [FieldBlock], trial: Trial) -> Split {
  var found = Split.empty()
  for block in blocks {
    table = Block(block.treated, block.untreated, trial)
    if table.length() <= short.max_length {
      short.walk(table, edit found)
    } else {
      found.add(staircase.split<on_all_cores>(block.treated, block.untreated, trial))
    }
  }

  found
}
