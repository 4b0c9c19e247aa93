// Walks and searches the blocks that a query keeps, which are all of a trial's or all but one. Each
// has a table of differences of its own. field_trial.stet has the public calls that lead here.

part proofs/batches

import parallel
import ./facts { far }
import ./field_block { FieldBlock }
import ./listing { are_sorted, within_blocks }
import ./rectangle { Rectangle }
import ./search { Answer, End, Listed, Search }
import ./short
import ./split { Pivot, Split, max_differences }
import ./staircase { on_all_cores }

const batches = 128  // Far more than there are cores, since the larger blocks may lie together.

// The blocks are in two runs, so that leaving one out copies nothing.
pub type KeptBlocks { before: [FieldBlock], after: [FieldBlock] }
  claim are_sorted(@before) and are_sorted(@after)
  claim within_blocks(@before).size + within_blocks(@after).size <= max_differences

pub spec fn KeptBlocks.listed(self) -> [Int] { within_blocks(@before) + within_blocks(@after) }

pub fn KeptBlocks.all_of(blocks: [FieldBlock]) -> KeptBlocks {
  proved require can_walk(blocks)
  claim result.listed() == within_blocks(blocks)

  KeptBlocks { before: blocks, after: [] }
}

pub fn KeptBlocks.without(blocks: [FieldBlock], number: Int) -> KeptBlocks {
  require 0 <= number < blocks.size
  proved require can_walk(blocks)
  claim result.listed() == within_blocks(blocks[..number] + blocks[number + 1..])

  KeptBlocks { before: blocks[..number], after: blocks[number + 1..] }
}

// Returns the difference at a rank, among all that the blocks have. `near` is the difference at a
// nearby rank, if one is known.
pub fn KeptBlocks.select(self, rank: i128, near: i128? = none) -> Answer {
  proved require 1 <= rank <= @listed().size
  claim result.is_right(@listed(), rank) and -far < result.value < far

  // A walk beyond either end finds the difference at that end.
  (under, over) = (@split(-far), @split(far - 1))
  proof none_is_far(self)
  proof listing.counts_rise(@listed(), over.below, under.above - 1)
  low = End { value: under.above, ties: under.ties_above }
  high = End { value: over.below, ties: over.ties_below }
  search = Search.between(low, high, over.count, rank)
  search.finish(proof_only(Listed { differences: @listed() }), pivot => @split(pivot), near)
}

// Walks each block's own staircase, and adds up what the walks find. Tests pass a small
// `min_shared_length`, to share out a few blocks.
pub fn KeptBlocks.split(
  self,
  pivot: Pivot,
  min_shared_length: Size = staircase.default_min_shared_length,
) -> Split {
  claim result.divides(@listed(), pivot)

  var found = walk(@before, pivot, min_shared_length)
  rest = walk(@after, pivot, min_shared_length)
  proof facts.sum_divides_both(
    found.facts(),
    rest.facts(),
    within_blocks(@before),
    within_blocks(@after),
    pivot,
  )
  found.add(rest)
  found
}

// Each batch has as many blocks as the others, though they may be far larger. A long staircase is
// shared out again, so one huge block doesn't leave the other cores idle.
fn walk(blocks: [FieldBlock], pivot: Pivot, min_shared_length: Size) -> Split {
  proved require can_walk(blocks)
  claim result.divides(within_blocks(blocks), pivot)

  if not is_worth_sharing(blocks, min_shared_length) { return walk_in_turn(blocks, pivot) }

  var splits = [Split.empty(); batches]
  parallel.each_index(batches, k => {
    invariant every j in 0..k { is_batch(blocks, j, pivot, splits[j]) }

    splits[k] = walk_batch(blocks, k, pivot)
  })

  var found = Split.empty()
  for k in 0..batches {
    // It's the split of all the differences in the batches so far.
    invariant found.divides(within_blocks(blocks[..batch_start(blocks.size, k)]), pivot)

    proof adding_a_batch(blocks, k, pivot, found, splits[k])
    found.add(splits[k])
  }

  found
}

// Even a block with no readings takes a step's time.
fn is_worth_sharing(blocks: [FieldBlock], min_shared_length: Size) -> Bool {
  var length = 0
  for block in blocks {
    length += 1 + block.treated.size + block.untreated.size
    if length >= min_shared_length { return blocks.size > 1 }
  }

  false
}

fn batch_start(size: Size, k: Int) -> Int {
  require 0 <= k <= batches

  Int(i128(size) * k / batches)
}

fn walk_batch(blocks: [FieldBlock], k: Int, pivot: Pivot) -> Split {
  proved require can_walk(blocks), 0 <= k < batches
  claim is_batch(blocks, k, pivot, result)

  (start, end) = (batch_start(blocks.size, k), batch_start(blocks.size, k + 1))
  walk_in_turn(blocks[start..end], pivot)
}

fn walk_in_turn(blocks: [FieldBlock], pivot: Pivot) -> Split {
  proved require can_walk(blocks)
  claim result.divides(within_blocks(blocks), pivot)

  var found = Split.empty()
  for _at, block in blocks {
    // It's the split of all the differences in the blocks so far.
    invariant found.divides(within_blocks(blocks[.._at]), pivot)

    proof adding_a_block(blocks, _at, pivot, found)
    walk_table(Rectangle(block.treated, block.untreated, pivot), edit found)
  }

  found
}

fn walk_table(table: Rectangle, edit found: Split) {
  proved require found.has_room(table.facts()), found.below <= table.pivot < found.above
  claim found.facts().are_true_of((old found).plus(table.facts()))

  if table.length() <= short.max_length {
    short.walk(table, edit found)
  } else {
    found.add(staircase.split<on_all_cores>(table.rows, table.columns, table.pivot))
  }
}
