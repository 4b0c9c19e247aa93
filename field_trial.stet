// A trial that's laid out in blocks, where a plant is compared only with those of its own block.

part of shift

pub type FieldBlock = field.FieldBlock

pub type BadTrial =
  | unsorted(Unsorted)
  | no_differences
  | too_many_differences  // There are more than 2^112.

// `index` is that of the first reading in the block's group that's less than the one before it.
pub data Unsorted { block: Int, group: Group, index: Int }

BadTrial is Shown {
  fn text(self) -> Text {
    match self {
      :unsorted(at) => "in block {at.block}, {BadReadings.unsorted(at.group, at.index)}"
      :no_differences => "no block has both treated and untreated readings"
      :too_many_differences => "the blocks have more than 2^112 differences"
    }
  }
}

// Each case holds the block's number, as it was given.
pub type CannotLeaveOut = no_such_block(Int) | no_differences_left(Int)

CannotLeaveOut is Shown {
  fn text(self) -> Text {
    match self {
      :no_such_block(block) => "there is no block {block}"
      :no_differences_left(block) => "block {block} is the only one that has differences"
    }
  }
}

// Stands for every `treated[i] - untreated[j]` of each block, gathered into one collection. It
// borrows the blocks, and stores nothing for any of them.
pub type FieldTrial { blocks: [FieldBlock], total: i128 }

// Checks the readings once, for any number of queries. Each group of each block has to be in
// ascending order, and may have ties or be empty. The blocks are numbered from 0.
pub fn FieldTrial.new(blocks: [FieldBlock]) -> FieldTrial fails BadTrial {
  for number, block in blocks {
    check_order(number, :treated, block.treated)
    check_order(number, :untreated, block.untreated)
  }

  FieldTrial { blocks, total: checked_count(blocks) }
}

fn check_order(block: Int, group: Group, readings: [Int]) fails BadTrial {
  if order.first_fall(readings) is some(index) { fail :unsorted(Unsorted { block, group, index }) }
}

// Blocks can share their readings, so the size of memory doesn't limit the count. Tests pass a
// small `limit`, since the real one takes too many readings to check.
fn checked_count(blocks: [FieldBlock], limit: i128 = max_cells) -> i128 fails BadTrial {
  require 0 <= limit <= max_cells

  var count: i128 = 0
  for block in blocks {
    count += field.pair_count(block)
    if count > limit { fail :too_many_differences }
  }

  if count == 0 { fail :no_differences }
  count
}

// Returns how many differences there are in all the blocks, including ties.
pub fn FieldTrial.count(self) -> i128 { @total }

// Returns how many differences are less than or equal to `value`. It takes one walk of each block.
pub fn FieldTrial.count_at_most(self, value: i128) -> i128 {
  if value < -far { return 0 }
  if value >= far { return @total }
  Field.whole(@blocks).split(value).count
}

// Returns the kth smallest difference. The smallest has rank 1, and each of a run of ties has a
// rank of its own.
pub fn FieldTrial.at_rank(self, rank: i128) -> i128 fails ImpossibleRank {
  if not (1 <= rank <= @total) { fail ImpossibleRank { rank, count: @total } }
  Field.whole(@blocks).select(rank).value
}

// Returns the two middle differences, which are the same one if the count is odd.
pub fn FieldTrial.median(self) -> Median { median_of_field(Field.whole(@blocks), @total) }

// Returns the median that the trial would have without the block that has this number.
pub fn FieldTrial.median_without(self, block: Int) -> Median fails CannotLeaveOut {
  if not (0 <= block < @blocks.size) { fail :no_such_block(block) }

  count = @total - field.pair_count(@blocks[block])
  if count == 0 { fail :no_differences_left(block) }
  median_of_field(Field.without(@blocks, block), count)
}

fn median_of_field(kept: Field, count: i128) -> Median {
  median_of(count, rank => kept.select(rank), trial => kept.split(trial))
}
