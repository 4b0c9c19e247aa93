// A trial that's laid out in blocks, where a plant is compared only with those of its own block.

part of shift

pub type FieldBlock = field_block.FieldBlock

pub type BadTrial =
  | unsorted(Unsorted)
  | no_differences
  | too_many_differences  // There are more than 2^112.

// `index` is that of the first reading in the block's group that's less than the one before it.
pub data Unsorted { block: Int, group: Group, index: Int }

BadTrial is Shown {
  fn text(self) -> Text {
    match self {
      :unsorted(at) => "in block {at.block}, {BadReadings.unsorted(at.group, at.index)}"
      :no_differences => "no block has both treated and untreated readings"
      :too_many_differences => "the blocks have more than 2^112 differences"
    }
  }
}

// Each case holds the block's number, as it was given.
pub type CannotLeaveOut = no_such_block(Int) | no_differences_left(Int)

CannotLeaveOut is Shown {
  fn text(self) -> Text {
    match self {
      :no_such_block(block) => "there is no block {block}"
      :no_differences_left(block) => "block {block} is the only one that has differences"
    }
  }
}

// Stands for every `treated[i] - untreated[j]` of each block, gathered into one collection. It
// borrows the blocks, and stores nothing for any of them.
pub type FieldTrial { blocks: [FieldBlock], total: i128 }
  claim listing.are_sorted(@blocks)
  claim @total == listing.within_blocks(@blocks).size and 0 < @total <= max_differences

// Checks the readings once, for any number of queries. Each group of each block has to be in
// ascending order, and may have ties or be empty. The blocks are numbered from 0. Each plant
// has to be in just one block, or an interval is too narrow, and that isn't checked.
pub fn FieldTrial.new(blocks: [FieldBlock]) -> FieldTrial fails BadTrial {
  spec count = listing.within_blocks(blocks).size

  claim succeeds == (listing.are_sorted(blocks) and 0 < count <= 1 << 112)
  claim if succeeds { identical(result.blocks, blocks) }
  claim if fails problem {
    match problem {
      :unsorted(fall) => fall.is_first_in(blocks)
      :no_differences => listing.are_sorted(blocks) and count == 0
      :too_many_differences => listing.are_sorted(blocks) and count > 1 << 112
    }
  }

  claim never panics
  claim terminates

  for number, block in blocks {
    check_order(number, :treated, block.treated)
    check_order(number, :untreated, block.untreated)
  }

  FieldTrial { blocks, total: checked_count(blocks) }
}

fn check_order(block: Int, group: Group, readings: [Int]) fails BadTrial {
  claim succeeds == readings.is_sorted()
  claim if fails problem {
    problem is :unsorted(fall) and fall.block == block and fall.is_first_fall(group, readings)
  }

  if order.first_fall(readings) is some(index) { fail :unsorted(Unsorted { block, group, index }) }
}

// Nothing stops blocks from sharing readings, so the size of memory doesn't limit the count. Tests
// pass a small `limit`, since the real one takes too many readings to check.
fn checked_count(blocks: [FieldBlock], limit: i128 = max_differences) -> i128 fails BadTrial {
  spec size = listing.within_blocks(blocks).size

  require 0 <= limit <= max_differences
  claim if succeeds { result == size and 0 < size <= limit }
  claim if fails problem {
    (problem is :no_differences and size == 0)
      or (problem is :too_many_differences and size > limit)
  }

  var count: i128 = 0
  for _at, block in blocks {
    proof listing.next_block(blocks, _at)
    count += field_block.pair_count(block)
    if count > limit { fail :too_many_differences }
  }

  if count == 0 { fail :no_differences }
  count
}

// Returns how many differences there are in all the blocks, including ties.
pub fn FieldTrial.count(self) -> i128 {
  claim result == @listed().size
  claim never allocates

  @total
}

// Returns how many differences are less than or equal to `value`. It takes one walk of each block.
pub fn FieldTrial.count_at_most(self, value: i128) -> i128 {
  claim result == listing.count_at_most(@listed(), value)
  claim never panics
  claim terminates

  kept = KeptBlocks.all_of(@blocks)
  proof kept_blocks.none_is_far(kept)
  proof listing.counts_rise(@listed(), value, -far)     // A lower value has none.
  proof listing.counts_rise(@listed(), far - 1, value)  // A higher one has them all.
  if value < -far { return 0 }
  if value >= far { return @total }
  kept.split(value).count
}

// Returns the kth smallest difference. The smallest has rank 1, and each of a run of ties has a
// rank of its own.
pub fn FieldTrial.at_rank(self, rank: i128) -> i128 fails ImpossibleRank {
  claim succeeds == (1 <= rank <= @listed().size)
  claim if fails problem { problem.rank == rank and problem.count == @listed().size }
  claim if succeeds { listing.has_rank(@listed(), result, rank) }
  claim never panics
  claim terminates

  if not (1 <= rank <= @total) { fail ImpossibleRank { rank, count: @total } }
  KeptBlocks.all_of(@blocks).select(rank).value
}

// Returns the two middle differences, which are the same one if the count is odd.
pub fn FieldTrial.median(self) -> Median {
  claim result.is_middle_of(@listed())
  claim never panics
  claim terminates

  median_of_kept(KeptBlocks.all_of(@blocks), @total)
}

// Returns the median that the trial would have without the block that has this number.
pub fn FieldTrial.median_without(self, block: Int) -> Median fails CannotLeaveOut {
  claim succeeds == (0 <= block < @blocks.size and @listed_without(block).size > 0)
  claim if succeeds {
    0 <= block < @blocks.size and result.is_middle_of(@listed_without(block))
  }

  claim if fails problem {
    problem
      == if 0 <= block < @blocks.size { :no_differences_left(block) } else { :no_such_block(block) }
  }

  claim never panics
  claim terminates

  if not (0 <= block < @blocks.size) { fail :no_such_block(block) }

  proof kept_blocks.leaving_out(@blocks, block)
  count = @total - field_block.pair_count(@blocks[block])
  if count == 0 { fail :no_differences_left(block) }
  median_of_kept(KeptBlocks.without(@blocks, block), count)
}

// Returns the median's confidence interval. `z` is the usual multiplier in thousandths, such as
// 1960 for 95%. That confidence assumes a weighing step much finer than the interval's width, and
// groups that are spread alike. README.md says what to do otherwise.
pub fn FieldTrial.interval(self, z: Int) -> Interval fails NoInterval {
  claim succeeds == (z > 0 and listing.is_within_formula(1, @listed().size, @weight(), z))
  claim if fails problem {
    problem == if z <= 0 { :z_not_positive(z) } else { :too_few_readings(z) }
  }

  claim if succeeds { result.is_of(@listed(), @weight(), z) }
  claim never panics
  claim terminates

  k = checked_k(@blocks, @total, z)
  kept = KeptBlocks.all_of(@blocks)
  lower = kept.select(k).value
  upper = kept.select(@total + 1 - k, near: lower).value
  Interval { lower, upper, k }
}

fn median_of_kept(kept: KeptBlocks, count: i128) -> Median {
  proved require count == kept.listed().size, count > 0
  claim result.is_middle_of(kept.listed())

  proof kept_blocks.none_is_far(kept)
  median_of(count, rank => kept.select(rank), pivot => kept.split(pivot))
}

spec fn FieldTrial.listed(self) -> [Int] { listing.within_blocks(@blocks) }

spec fn FieldTrial.weight(self) -> Int { listing.weight(@blocks) }

spec fn FieldTrial.listed_without(self, block: Int) -> [Int] {
  require 0 <= block < @blocks.size

  listing.within_blocks(@blocks[..block] + @blocks[block + 1..])
}

spec fn Unsorted.is_first_in(self, blocks: [FieldBlock]) -> Bool {
  0 <= @block < blocks.size
    and listing.are_sorted(blocks[..@block])
    and if blocks[@block].treated.is_sorted() {
      @is_first_fall(:untreated, blocks[@block].untreated)
    } else {
      @is_first_fall(:treated, blocks[@block].treated)
    }
}

spec fn Unsorted.is_first_fall(self, group: Group, readings: [Int]) -> Bool {
  BadReadings.unsorted(@group, @index).is_first_fault(group, readings)
}
