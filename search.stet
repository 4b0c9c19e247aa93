// Narrows in on the difference at a rank, with one staircase walk for each trial value.

import ./staircase

// The answer is in `low..=high`. Both ends are differences that really occur, so a run of ties or
// an empty stretch of values is passed in one walk.
type Search {
  rank: i128,
  low: i128,
  high: i128,
  under_low: i128,   // How many differences are less than `low`.
  up_to_high: i128,  // How many are at or below `high`.
} where low <= high and under_low < rank <= up_to_high

// The smallest difference has rank 1.
pub fn select(rows: [Int], columns: [Int], rank: i128) -> i128 {
  require rows.size > 0, columns.size > 0
  require 1 <= rank <= i128(rows.size) * columns.size
  proved require rows.is_sorted(), columns.is_sorted()

  var search = Search {
    rank,
    low: staircase.smallest(rows, columns),
    high: staircase.largest(rows, columns),
    under_low: 0,
    up_to_high: i128(rows.size) * columns.size,
  }

  loop {
    if search.answer() is some(difference) { return difference }
    search.narrow(staircase.split(rows, columns, search.trial()))
  }
}

fn Search.answer(self) -> i128? {
  if @low == @high or @rank == @under_low + 1 { return @low }
  if @rank == @up_to_high { return @high }
  none
}

// Returns a value in `low..high`, so that either outcome of the walk moves an end.
fn Search.trial(self) -> i128 { @low + (@high - @low) / 2 }

fn Search.narrow(edit self, split: staircase.Split) {
  if split.count >= @rank {
    @high = split.below
    @up_to_high = split.count
  } else {
    @low = split.above
    @under_low = split.count
  }
}
