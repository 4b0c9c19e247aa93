// Lemmas about adding up the walks of a trial's blocks.

part of kept_blocks

pub spec fn can_walk(blocks: [FieldBlock]) -> Bool {
  are_sorted(blocks) and within_blocks(blocks).size <= max_differences
}

spec fn is_batch(blocks: [FieldBlock], k: Int, pivot: Int, found: Split) -> Bool {
  opaque

  blocks.size <= 1 << 56
    and 0 <= k < batches
    and found.divides(
      within_blocks(blocks[batch_start(blocks.size, k)..batch_start(blocks.size, k + 1)]),
      pivot,
    )
}

proof fn adding_a_batch(blocks: [FieldBlock], k: Int, pivot: Int, found: Split, more: Split) {
  spec (start, end) = (batch_start(blocks.size, k), batch_start(blocks.size, k + 1))

  require blocks.size <= 1 << 56, 0 <= k < batches, within_blocks(blocks).size <= max_differences
  require is_batch(blocks, k, pivot, more), found.divides(within_blocks(blocks[..start]), pivot)

  claim found.has_room(more.facts())
  claim found.plus(more.facts()).divide(within_blocks(blocks[..end]), pivot)

  listing.more_blocks(blocks, start, end)
  spec (earlier, later) = (within_blocks(blocks[..start]), within_blocks(blocks[start..end]))
  facts.sum_divides_both(found.facts(), more.facts(), earlier, later, pivot)
}

proof fn adding_a_block(blocks: [FieldBlock], at: Int, pivot: Pivot, found: Split) {
  spec (rows, columns) = (blocks[at].treated, blocks[at].untreated)
  spec more = facts.of(rows, columns, pivot)

  require 0 <= at < blocks.size, within_blocks(blocks).size <= max_differences
  require found.divides(within_blocks(blocks[..at]), pivot)

  claim found.has_room(more)
  claim found.plus(more).divide(within_blocks(blocks[..at + 1]), pivot)

  listing.next_block(blocks, at)
  facts.sides_have_every_cell(rows, columns, pivot)
  facts.table_is_divided(rows, columns, pivot)
  spec (earlier, later) = (within_blocks(blocks[..at]), listing.differences(rows, columns))
  facts.sum_divides_both(found.facts(), more, earlier, later, pivot)
}

pub proof fn leaving_out(blocks: [FieldBlock], at: Int) {
  require 0 <= at < blocks.size
  claim within_blocks(blocks[..at] + blocks[at + 1..]).size
    == within_blocks(blocks).size - blocks[at].treated.size * blocks[at].untreated.size

  listing.next_block(blocks, at)
  listing.more_blocks(blocks, at + 1, blocks.size)
}

// Every difference is more than `-far`, and less than `far`.
pub spec fn are_near(listed: [Int]) -> Bool {
  listing.count_at_most(listed, -far) == 0 and listing.count_at_most(listed, far - 1) == listed.size
}

pub proof fn none_is_far(kept: KeptBlocks) {
  claim are_near(kept.listed())

  blocks_are_near(kept.before)
  blocks_are_near(kept.after)  // The same goes for the second run.
}

// It's true of each block, and stays true as their lists are joined.
proof fn blocks_are_near(blocks: [FieldBlock]) {
  claim are_near(within_blocks(blocks))

  if blocks.last() is some(last) {
    spec earlier = blocks[..blocks.size - 1]
    blocks_are_near(earlier)
    block_is_near(last)
  }
}

proof fn block_is_near(block: FieldBlock) {
  spec (rows, columns) = (block.treated, block.untreated)

  claim are_near(listing.differences(rows, columns))

  facts.side_is_empty(rows, columns, -far)
  facts.side_is_empty(columns, rows, -far)
  facts.side_counts(rows, columns, -far)
  facts.side_counts(rows, columns, far - 1)
}
