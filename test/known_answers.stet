// Runs large trials whose answers are known from how they're made. Nothing here is timed.

import parallel
import shift { Differences, FieldBlock, FieldTrial, Interval }
import ./support/checks { check_equal, check_interval }

// The soil adds 1000 from each block to the next, and the treatment adds 50.
fn check_rising_soil() {
  groups = List.filled_by(100_000, block => {
    (List.filled_by(10, k => 1000 * block + 50 + k), List.filled_by(10, k => 1000 * block + k))
  })

  blocks = checks.as_blocks(groups)
  trial = FieldTrial(blocks)
  check_equal("the count", trial.count(), 10_000_000)
  check_equal("twice the median", trial.median().doubled(), 100)
  check_equal("the count up to 50", trial.count_at_most(50), 5_500_000)

  // The queries share the trial, and run at the same time.
  ranked = [(1, 41), (100_000, 41), (100_001, 42), (10_000_000, 59)]
  left_out = [0, 41, 50_000, 99_999]
  parallel.each_index(4, caller => {
    (rank, difference) = ranked[caller]
    without = trial.median_without(left_out[caller])
    check_equal("twice the median of the rest", without.doubled(), 100)
    check_equal("rank {rank}", trial.at_rank(rank), difference)
    check_interval(blocks, trial.interval(1960))
  })
}

fn check_empty_blocks_change_nothing() {
  (treated, untreated) = (List.filled_by(129, k => 50 + k), List.filled_by(129, k => k))
  for empty in [1_000_000, 0] {
    blocks = List.filled(7751, FieldBlock { treated, untreated })
      + List.filled(empty, FieldBlock { treated: [], untreated: [] })
    trial = FieldTrial(blocks)
    check_equal("the count", trial.count(), 128_984_391)
    check_equal("twice the median", trial.median().doubled(), 100)
    check_ends(trial.interval(1960), 64_388_780, 50, 50)
  }
}

// Each treated reading is 50 more than an untreated one.
fn check_a_million_as_groups_and_as_a_block() {
  treated = List.filled_by(1_000_000, k => 50 + k)
  untreated = List.filled_by(1_000_000, k => k)
  lost = FieldBlock { treated: [], untreated: [] }
  differences = Differences(treated, untreated)
  trial = FieldTrial([lost, FieldBlock { treated, untreated }, lost])

  for count in [differences.count(), trial.count()] {
    check_equal("the count", count, 1_000_000_000_000)
  }

  for count in [differences.count_at_most(50), trial.count_at_most(50)] {
    check_equal("the count up to 50", count, 500_000_500_000)
  }

  for median in [
    differences.median(),
    trial.median(),
    trial.median_without(0),
    trial.median_without(2),
  ] {
    check_equal("twice the median", median.doubled(), 100)
  }

  for interval in [differences.interval(1960), trial.interval(1960)] {
    check_ends(interval, 499_199_833_150, -750, 850)
  }

  _ = trial.median_without(1) catch :no_differences_left(1) { return }
  panic("the only block with differences was left out")
}

fn check_ends(interval: Interval, k: i128, lower: i128, upper: i128) {
  check_equal("k", interval.k, k)
  check_equal("the lower end", interval.lower, lower)
  check_equal("the upper end", interval.upper, upper)
}

fn main() {
  check_rising_soil()
  check_empty_blocks_change_nothing()
  check_a_million_as_groups_and_as_a_block()
}
