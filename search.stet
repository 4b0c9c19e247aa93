// Narrows in on the difference at a rank, with one staircase walk for each trial value.
//
// A trial is a guess, either a sketch's or one from the counts at the two ends of the range.
// Guesses can mislead, so each is kept close enough to the middle that the search never takes more
// than `spare_walks` beyond the 65 that halving can need.

import ./split { Split }
import ./staircase

const spare_walks = 12

// The answer is in `low..=high`. Where it can, a walk moves an end to a difference that really
// occurs, so a run of ties or an empty stretch of values is passed at once.
pub type Search {
  pub readonly rank: i128,
  pub readonly total: i128,
  low: i128,
  high: i128,
  pub readonly under_low: i128,  // How many differences are less than `low`.
  pub readonly up_to_high: i128,  // How many are at or below `high`.
  ties_low: i128,  // At least this many equal `low`.
  ties_high: i128,  // At least this many equal `high`.
  max_width: i128,  // This halves with each walk, which is what limits their number.
  streak: Int,  // How many walks in a row have moved `low`, or if it's negative, `high`.
} where 0 <= high - low <= max_width and 0 <= under_low < rank <= up_to_high <= total

// `value` has the rank that was asked for, and every rank from there up to `last_rank`, if not
// more.
pub data Answer { value: i128, last_rank: i128 }

// The smallest difference has rank 1.
pub fn Search.new(rows: [Int], columns: [Int], rank: i128) -> Search {
  require rows.size > 0, columns.size > 0
  require 1 <= rank <= i128(rows.size) * columns.size

  total = i128(rows.size) * columns.size
  low = staircase.smallest(rows, columns)
  high = staircase.largest(rows, columns)
  Search {
    rank,
    total,
    low,
    high,
    under_low: 0,
    up_to_high: total,
    ties_low: 1,
    ties_high: 1,
    max_width: (high - low) * (1 << spare_walks),
    streak: 0,
  }
}

// Each trial that `walk` gets has a difference on each side.
pub fn Search.finish(edit self, walk: fn(i128) -> Split) -> Answer {
  loop {
    decreases @max_width

    if @answer() is some(answer) { return answer }
    self = @narrowed(walk(@trial()))
  }
}

pub fn Search.answer(self) -> Answer? {
  if @low == @high or @rank > @up_to_high - @ties_high {
    return Answer { value: @high, last_rank: @up_to_high }
  }

  if @rank <= @under_low + @ties_low {
    return Answer { value: @low, last_rank: @under_low + @ties_low }
  }

  none
}

fn Search.trial(self) -> i128 { @allowed(@guess()) }

// Returns the nearest value in `low..high` for which either outcome of the walk leaves the ends no
// more than half of `max_width` apart. Any of them moves an end.
pub fn Search.allowed(self, guess: i128) -> i128 {
  require @low < @high

  reach = min(@max_width / 2, @high - @low - 1)
  guess.clamp(@high - 1 - reach, @low + reach)
}

// Interpolates between the ends. The floats only affect how many walks it takes, never the answer.
fn Search.guess(self) -> i128 {
  target = @log_odds(F64(@rank) - 0.5)

  // On a curve, guesses keep landing on one side. Each repeat halves the pull of the far end, which
  // soon carries a guess across (the Illinois method).
  behind = (target - @log_odds(F64(@under_low))) * 0.5.powi(max(-@streak - 1, 0))
  ahead = (@log_odds(F64(@up_to_high)) - target) * 0.5.powi(max(@streak - 1, 0))

  whole = 1 << 53
  part = (behind / (behind + ahead) * F64(whole)).to_int_clamped(0, whole)
  @low + (@high - @low) * part / whole
}

// Counts follow an S-shaped curve, which this nearly straightens. The quarters keep it finite.
fn Search.log_odds(self, count: F64) -> F64 { ((count + 0.25) / (F64(@total) - count + 0.25)).ln() }

pub fn Search.narrowed(self, split: Split) -> Search {
  max_width = @max_width / 2
  if split.count >= @rank {
    streak = min(@streak, 0) - 1
    ties_high = split.ties_below
    Search { ..self, high: split.below, up_to_high: split.count, ties_high, max_width, streak }
  } else {
    streak = max(@streak, 0) + 1
    ties_low = split.ties_above
    Search { ..self, low: split.above, under_low: split.count, ties_low, max_width, streak }
  }
}
