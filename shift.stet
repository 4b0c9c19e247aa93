// Finds the kth smallest difference between two sorted groups of readings, without listing the
// differences.

pub module

must not panic

part field_trial, interval, median, proofs/intervals, proofs/rounding

import ./confidence
import ./facts { far }
import ./field_block
import ./kept_blocks { KeptBlocks }
import ./listing
import ./order
import ./search { Answer, Listed, Search }
import ./sketch { Sketch }
import ./split { Pivot, Split, max_differences }
import ./staircase { in_turn, on_all_cores }
import ./tally { Tallies }

pub type Group = treated | untreated

pub type BadReadings =
  | empty(Group)
  | unsorted(Group, Int)  // The index of the first reading that's less than the one before it.

BadReadings is Shown {
  fn text(self) -> Text {
    match self {
      :empty(group) => "there are no {group.name} readings"
      :unsorted(group, index) => "the {group.name} readings are out of order at index {index}"
    }
  }
}

// The ranks run from 1 to `count`.
pub data ImpossibleRank { rank: i128, count: i128 }

ImpossibleRank is Shown {
  fn text(self) -> Text {
    "there is no rank {@rank}, since the ranks run from 1 to {@count}"
  }
}

// Stands for every `treated[i] - untreated[j]`. It borrows the readings, and stores only a
// small summary of them.
//
// Differences, counts and ranks are i128s, since an Int can't hold the difference of any two Ints,
// or the product of any two sizes.
pub type Differences { treated: [Int], untreated: [Int], summary: Summary }
  claim @treated.size > 0 and @untreated.size > 0
  claim @treated.is_sorted() and @untreated.is_sorted()
  claim if @summary is :tallies(tallies) { tallies.describe(@treated, @untreated) }
  claim @summary.is_small()

type Summary = nothing | tallies(Tallies) | sketch(Sketch)

// Checks the readings once, for any number of queries. Each group has to be in ascending order,
// and may have ties.
pub fn Differences.new(treated: [Int], untreated: [Int]) -> Differences fails BadReadings {
  claim succeeds
    == (treated.size > 0 and untreated.size > 0 and treated.is_sorted() and untreated.is_sorted())
  claim if succeeds { result.treated == treated and result.untreated == untreated }
  claim if succeeds { result.listed() == listing.differences(treated, untreated) }
  claim if fails problem {
    if treated.size > 0 and treated.is_sorted() {
      problem.is_first_fault(:untreated, untreated)
    } else {
      problem.is_first_fault(:treated, treated)
    }
  }

  claim never panics
  claim terminates

  // Making a summary checks the readings' order, and saves a pass over them.
  if summary_of_sorted(treated, untreated) is some(summary) {
    return Differences { treated, untreated, summary }
  }

  check_readings(:treated, treated)
  check_readings(:untreated, untreated)
  Differences { treated, untreated, summary: :nothing }
}

// Returns none if the readings are bad, or if no summary would help.
fn summary_of_sorted(treated: [Int], untreated: [Int]) -> Summary? {
  claim if result is not none {
    treated.size > 0 and untreated.size > 0 and treated.is_sorted() and untreated.is_sorted()
  }

  claim if result is some(summary) { summary.is_small() }
  claim if result is some(:tallies(tallies)) { tallies.describe(treated, untreated) }

  if treated.is_empty() or untreated.is_empty() { return none }
  if tally.are_worthwhile(treated, untreated) {
    return :tallies(try tally.of_sorted(treated, untreated))
  }

  :sketch(try sketch.of_sorted(treated, untreated))
}

fn check_readings(group: Group, readings: [Int]) fails BadReadings {
  claim succeeds == (readings.size > 0 and readings.is_sorted())
  claim if fails problem { problem.is_first_fault(group, readings) }

  if readings.is_empty() { fail :empty(group) }
  if order.first_fall(readings) is some(index) { fail :unsorted(group, index) }
}

// Returns how many differences there are, including ties.
pub fn Differences.count(self) -> i128 {
  claim result == @listed().size and result == @treated.size * @untreated.size
  claim never allocates

  i128(@treated.size) * @untreated.size
}

// Returns how many differences are less than or equal to `value`. It takes one walk.
pub fn Differences.count_at_most(self, value: i128) -> i128 {
  claim result == listing.count_at_most(@listed(), value)
  claim never panics
  claim terminates

  proof listing.beyond_the_ends(@treated, @untreated, value)
  if value < staircase.smallest(@treated, @untreated) { return 0 }
  if value >= staircase.largest(@treated, @untreated) { return @count() }
  @split<on_all_cores>(value).count
}

// Returns the kth smallest difference. The smallest has rank 1, and each of a run of ties has a
// rank of its own.
pub fn Differences.at_rank(self, rank: i128) -> i128 fails ImpossibleRank {
  claim succeeds == (1 <= rank <= @listed().size)
  claim if fails problem { problem.rank == rank and problem.count == @listed().size }
  claim if succeeds { listing.has_rank(@listed(), result, rank) }
  claim never panics
  claim terminates

  if not (1 <= rank <= @count()) { fail ImpossibleRank { rank, count: @count() } }
  @select<on_all_cores>(rank).value
}

// Returns the two middle differences, which are the same one if the count is odd.
pub fn Differences.median(self) -> Median {
  claim result.is_middle_of(@listed())
  claim never panics
  claim terminates

  proof listing.beyond_the_ends(@treated, @untreated, far - 1)
  median_of(@count(), rank => @select<on_all_cores>(rank), pivot => @split<on_all_cores>(pivot))
}

// Returns the median's confidence interval. `z` is the usual multiplier in thousandths, such as
// 1960 for 95%. That confidence assumes a weighing step much finer than the interval's width, and
// groups that are spread alike. README.md says what to do otherwise.
pub fn Differences.interval(self, z: Int) -> Interval fails NoInterval {
  claim succeeds == (z > 0 and listing.is_within_formula(1, @listed().size, @weight(), z))
  claim if fails problem {
    problem == if z <= 0 { :z_not_positive(z) } else { :too_few_readings(z) }
  }

  claim if succeeds { result.is_of(@listed(), @weight(), z) }
  claim never panics
  claim terminates

  blocks = [FieldBlock { treated: @treated, untreated: @untreated }]
  k = checked_k(blocks, @count(), z)
  lower = @select<on_all_cores>(k).value
  upper = @select<on_all_cores>(@count() + 1 - k).value
  Interval { lower, upper, k }
}

fn Differences.select<sharing>(self, rank: i128) -> Answer {
  proved require 1 <= rank <= @listed().size
  claim result.is_right(@listed(), rank) and -far < result.value < far

  var search = Search(@treated, @untreated, rank)
  if @summary is :sketch(guide) { guide.narrow<sharing>(@treated, @untreated, edit search) }
  search.finish(proof_only(Listed { differences: @listed() }), pivot => @split<sharing>(pivot))
}

fn Differences.split<sharing>(self, pivot: Pivot) -> Split {
  claim result.divides(@listed(), pivot)

  proof if @summary is :tallies(tallies) {
    tally.steps_count_the_cells(tallies, @treated, @untreated, pivot)
  }

  proof listing.counts_rise(@listed(), pivot - 1, pivot)
  proof listing.counts_rise(@listed(), pivot, pivot + 1)
  match @summary {
    :nothing | :sketch(_) => staircase.split<sharing>(@treated, @untreated, pivot)
    :tallies(tallies) => tallies.split(pivot)
  }
}

// Stet counts any parallel loop as allocating, so the public queries can't claim that they never
// do. This runs the same code with a plain loop in its place, which shows that nothing else
// allocates. Only a test calls it.
fn Differences.median_in_turn(self) -> Median {
  claim never allocates

  proof listing.beyond_the_ends(@treated, @untreated, far - 1)
  median_of(@count(), rank => @select<in_turn>(rank), pivot => @split<in_turn>(pivot))
}

spec fn Summary.is_small(self) -> Bool {
  match self {
    :nothing => true
    :tallies(tallies) => tallies.bytes() <= 128 * 1024
    :sketch(guide) => guide.bytes() <= 17 * 1024
  }
}

spec fn BadReadings.is_first_fault(self, group: Group, readings: [Int]) -> Bool {
  match self {
    :empty(named) => named == group and readings.size == 0
    :unsorted(named, index) => named == group
      and 0 < index < readings.size
      and readings[index] < readings[index - 1]
      and readings[..index].is_sorted()
  }
}

spec fn Differences.listed(self) -> [Int] { listing.differences(@treated, @untreated) }

spec fn Differences.weight(self) -> Int { listing.block_weight(@treated.size, @untreated.size) }
