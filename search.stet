// Narrows in on the difference at a rank, with one staircase walk for each pivot.
//
// Each pivot is a guess, either a sketch's or one from the counts at the two ends of the range.
// Guesses can mislead, so each is kept close enough to the middle that the search never takes more
// than `spare_walks` beyond the 65 that halving can need.

part proofs/narrowing

import ./facts { far }
import ./listing
import ./split { Bound, Count, Pivot, Split, max_differences }
import ./staircase

const spare_walks = 12

const max_walks = 65 + spare_walks

// The answer is in `low..=high`. Where it can, a walk moves an end to a difference that really
// occurs, so a run of ties or an empty stretch of values is passed at once.
pub type Search {
  pub readonly rank: i128,
  pub readonly total: i128,
  low: i128,
  high: i128,
  pub readonly under_low: i128,   // How many differences are less than `low`.
  pub readonly up_to_high: i128,  // How many are at or below `high`.
  ties_low: i128,                 // At least this many equal `low`.
  ties_high: i128,                // At least this many equal `high`.
  pub readonly max_width: i128,   // This halves with each walk, which is what limits their number.
  pub readonly walks: Int,
  streak: Int,  // How many walks in a row have moved `low`, or if it's negative, `high`.
}
  where -far < low <= high < far
    and high - low <= max_width
    and 0 <= under_low < rank <= up_to_high <= total
  claim 0 <= @walks <= max_walks and @max_width < 1 << (max_walks - @walks)
  claim -@walks <= @streak <= @walks and @total <= max_differences
  claim 0 <= @ties_low <= @total and 0 <= @ties_high <= @total

// The search's counts and ties are true of these differences.
pub spec fn Search.is_among(self, listed: [Int]) -> Bool {
  @total == listed.size
    and @under_low == listing.count_at_most(listed, @low - 1)
    and @up_to_high == listing.count_at_most(listed, @high)
    and @under_low + @ties_low <= listing.count_at_most(listed, @low)
    and @up_to_high - @ties_high >= listing.count_at_most(listed, @high - 1)
}

// `value` has the rank that was asked for, and every rank from there up to `last_rank`, if not
// more.
pub data Answer { value: i128, last_rank: i128 }

pub spec fn Answer.is_right(self, listed: [Int], rank: Int) -> Bool {
  listing.has_rank(listed, @value, rank)
    and rank <= @last_rank <= listing.count_at_most(listed, @value)
}

// The smallest or the largest difference. At least `ties` differences equal it.
pub data End { value: Bound, ties: Count }

// Starts a search of one table, whose ends are in its corners. The smallest difference has rank 1.
pub fn Search.new(rows: [Int], columns: [Int], rank: i128) -> Search {
  spec listed = listing.differences(rows, columns)

  require rows.size > 0, columns.size > 0
  require 1 <= rank <= i128(rows.size) * columns.size
  proved require rows.is_sorted(), columns.is_sorted()
  claim result.is_among(listed) and result.rank == rank

  low = End { value: staircase.smallest(rows, columns), ties: 1 }
  high = End { value: staircase.largest(rows, columns), ties: 1 }
  proof listing.beyond_the_ends(rows, columns, low.value - 1)
  proof listing.beyond_the_ends(rows, columns, low.value)
  proof listing.beyond_the_ends(rows, columns, high.value - 1)
  proof listing.beyond_the_ends(rows, columns, high.value)
  Search.between(low, high, i128(rows.size) * columns.size, rank)
}

// Starts a search of any `total` differences, given their two ends.
pub fn Search.between(low: End, high: End, total: i128, rank: i128) -> Search {
  proved require -far < low.value <= high.value < far, 1 <= rank <= total <= max_differences
  proved require low.ties <= total, high.ties <= total

  Search {
    rank,
    total,
    low: low.value,
    high: high.value,
    under_low: 0,
    up_to_high: total,
    ties_low: low.ties,
    ties_high: high.ties,
    max_width: (high.value - low.value) * (1 << spare_walks),
    walks: 0,
    streak: 0,
  }
}

// A proof's list has to be in a spec type to be passed to code, since its numbers outgrow an Int.
pub spec data Listed { differences: [Int] }

// Narrows the search until it has an answer, with `walk` to split `all` the differences. It
// starts from `near`, which saves most of the walks if that's the difference at a nearby rank.
pub inline fn Search.finish(
  self,
  all: ProofOnly<Listed>,
  walk: fn(Pivot) -> Split,
  near: i128? = none,
) -> Answer {
  spec listed = all.differences

  proved require @is_among(listed)
  proved require every pivot: Pivot {
    if walk(pivot) returns found { found.divides(listed, pivot) }
  }

  claim result.is_right(listed, @rank) and -far < result.value < far

  var search = self
  loop {
    decreases search.max_width
    invariant search.is_among(listed) and search.rank == @rank

    if search.answer() is some(answer) {
      // The search's counts are true, so the end that it picks has the rank.
      proof answer_is_right(search, answer, listed)
      return answer
    }

    pivot = if search.walks == 0 and near is some(value) {
      search.allowed(value)
    } else {
      search.pivot()
    }

    found = walk(pivot)
    proof true_split_narrows(search, found, listed, pivot)
    search = search.narrowed(found)
  }
}

pub fn Search.answer(self) -> Answer? {
  claim if result is some(answer) { -far < answer.value < far } else { @low < @high }

  if @low == @high or @rank > @up_to_high - @ties_high {
    return Answer { value: @high, last_rank: @up_to_high }
  }

  if @rank <= @under_low + @ties_low {
    return Answer { value: @low, last_rank: @under_low + @ties_low }
  }

  none
}

pub spec fn Search.allows(self, pivot: Int) -> Bool {
  @low <= pivot < @high and max(pivot - @low, @high - 1 - pivot) <= @max_width / 2
}

// Returns the value to walk at next. It has a difference on each side.
pub fn Search.pivot(self) -> Pivot {
  require @low < @high
  claim @allows(result)

  @allowed(@guess())
}

// Returns the nearest value in `low..high` for which either outcome of the walk leaves the ends no
// more than half of `max_width` apart. Any of them moves an end.
pub fn Search.allowed(self, guess: i128) -> Pivot {
  require @low < @high
  claim @allows(result)

  reach = min(@max_width / 2, @high - @low - 1)
  guess.clamp(@high - 1 - reach, @low + reach)
}

// Interpolates between the ends. The floats only affect how many walks it takes, never the answer.
fn Search.guess(self) -> i128 {
  target = @log_odds(F64(@rank) - 0.5)

  // On a curve, guesses keep landing on one side. Each repeat halves the pull of the far end, which
  // soon carries a guess across (the Illinois method).
  behind = (target - @log_odds(F64(@under_low))) * 0.5.powi(max(-@streak - 1, 0))
  ahead = (@log_odds(F64(@up_to_high)) - target) * 0.5.powi(max(@streak - 1, 0))

  whole = 1 << 53
  part = (behind / (behind + ahead) * F64(whole)).to_int_clamped(0, whole)
  @low + (@high - @low) * part / whole
}

// Counts follow an S-shaped curve, which this nearly straightens. The quarters keep it finite.
fn Search.log_odds(self, count: F64) -> F64 { ((count + 0.25) / (F64(@total) - count + 0.25)).ln() }

// The split moves an end far enough, and not past the other.
pub spec fn Search.accepts(self, split: Split) -> Bool {
  max(split.count, max(split.ties_below, split.ties_above)) <= @total
    and if split.count >= @rank {
      @low <= split.below < @high and split.below - @low <= @max_width / 2
    } else {
      @low < split.above <= @high and @high - split.above <= @max_width / 2
    }
}

pub fn Search.narrowed(self, split: Split) -> Search {
  proved require @accepts(split)
  claim result.rank == @rank and result.total == @total and result.walks == @walks + 1
  claim result.max_width == @max_width / 2

  (max_width, walks) = (@max_width / 2, @walks + 1)
  if split.count >= @rank {
    streak = min(@streak, 0) - 1
    ties_high = split.ties_below
    Search {
      ..self,
      high: split.below,
      up_to_high: split.count,
      ties_high,
      max_width,
      walks,
      streak,
    }
  } else {
    streak = max(@streak, 0) + 1
    ties_low = split.ties_above
    Search { ..self, low: split.above, under_low: split.count, ties_low, max_width, walks, streak }
  }
}
