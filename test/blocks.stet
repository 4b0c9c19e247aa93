// Runs trials of a million readings in each group, divided into blocks in several ways. It times
// the check and each query, and checks each answer by counting another way.

import parallel
import random
import shift { FieldBlock, FieldTrial }
import ./support/checks { check_equal, check_interval, check_median, check_rank }
import ./support/spreads { Spread, readings }

type Layout = large | middling | small | tens | pairs | one_huge | lopsided | uneven | mostly_empty

// Returns how many treated and untreated readings each block has.
fn Layout.sizes(self, edit rng: random.Rng) -> List<(Int, Int)> {
  match self {
    :large => List.filled(8, (125_000, 125_000))
    :middling => List.filled(1000, (1000, 1000))
    :small => List.filled(20_000, (50, 50))
    :tens => List.filled(100_000, (10, 10))
    :pairs => List.filled(1_000_000, (1, 1))
    :one_huge => List.filled_by(100_001, k => if k == 50_000 { (800_000, 800_000) } else { (2, 2) })
    :lopsided => List.filled_by(20_000, k => if k % 2 == 0 { (1, 99) } else { (99, 1) })
    :uneven => List.filled_by(400_000, _ => (rng.below(6), rng.below(6)))

    // The slowest that's known, since all the readings fall in one core's batch of blocks.
    :mostly_empty => List.filled(7751, (129, 129)) + List.filled(1_000_000, (0, 0))
  }
}

// The rule is about a second on four cores, and the machine may be busy. `stet test` runs this as a
// development build, which takes 2.4 s for what `stet build` does in 1 s on the slowest layout.
fn Layout.time_limit(self) -> Duration {
  if self is :mostly_empty { 5s } else { 2s }
}

const timed_spreads: List<Spread> = [:tied, :narrow, :whole_range, :every_scale]

fn borrowed(groups: [(List<Int>, List<Int>)]) -> List<FieldBlock> {
  groups.map(((treated, untreated)) => FieldBlock { treated, untreated })
}

fn timed<T: Plain, E>(edit slowest: Duration, query: fn() -> T fails E) -> T fails E {
  start = Clock.monotonic()
  answer = query()
  slowest = max(slowest, Clock.monotonic() - start)
  answer
}

fn check_queries(name: Str, blocks: [FieldBlock], time_limit: Duration) {
  start = Clock.monotonic()
  trial = FieldTrial(blocks)
  var slowest = Clock.monotonic() - start

  count = trial.count()
  middle = blocks.size / 2
  check_equal("the count", count, checks.pair_count(blocks))
  check_median(blocks, timed(edit slowest, () => trial.median()))
  others = blocks[..middle] + blocks[middle + 1..]
  check_median(others, timed(edit slowest, () => trial.median_without(middle)))
  for rank in [1000, count - count / 4] {
    check_rank(blocks, rank, timed(edit slowest, () => trial.at_rank(rank)))
  }

  up_to_zero = timed(edit slowest, () => trial.count_at_most(0))
  check_equal("the count up to zero", up_to_zero, checks.pairs_at_most(blocks, 0))

  // An interval takes two searches, so it's timed apart.
  var interval_time = 0s
  check_interval(blocks, timed(edit interval_time, () => trial.interval(1960)))

  Console.print("{name}: interval in {interval_time.ms()} ms, other calls in {slowest.ms()} ms")
  if max(slowest, interval_time) > time_limit { panic("a call took more than {time_limit}") }
}

// The soil adds 1000 from each block to the next, and the treatment adds 50.
fn check_rising_soil() {
  groups = List.filled_by(100_000, block => {
    (List.filled_by(10, k => 1000 * block + 50 + k), List.filled_by(10, k => 1000 * block + k))
  })

  blocks = borrowed(groups)
  trial = FieldTrial(blocks)
  check_equal("the count", trial.count(), 10_000_000)
  check_equal("twice the median", trial.median().doubled(), 100)
  check_equal("the count up to 50", trial.count_at_most(50), 5_500_000)

  // The queries share the trial, and run at the same time.
  _ = parallel.map([(1, 41), (100_000, 41), (100_001, 42), (10_000_000, 59)], ((rank, value)) => {
    check_equal("twice the median of the rest", trial.median_without(value).doubled(), 100)
    check_equal("rank {rank}", trial.at_rank(rank), value)
    check_interval(blocks, trial.interval(1960))
  })
}

fn check_empty_blocks_change_nothing() {
  (treated, untreated) = (List.filled_by(129, k => 50 + k), List.filled_by(129, k => k))
  for empty in [1_000_000, 0] {
    blocks = List.filled(7751, FieldBlock { treated, untreated })
      + List.filled(empty, FieldBlock { treated: [], untreated: [] })
    trial = FieldTrial(blocks)
    check_equal("the count", trial.count(), 128_984_391)
    check_equal("twice the median", trial.median().doubled(), 100)

    interval = trial.interval(1960)
    check_equal("k", interval.k, 64_388_780)
    check_equal("the lower end", interval.lower, 50)
    check_equal("the upper end", interval.upper, 50)
  }
}

fn main() {
  check_rising_soil()
  check_empty_blocks_change_nothing()

  var rng = random.new(1)
  for layout in Layout.all {
    for spread in timed_spreads {
      groups = layout.sizes(edit rng).map(((treated, untreated)) => {
        seed = rng.below(1 << 62)
        (readings(spread, treated, seed), readings(spread, untreated, seed + 1))
      })

      check_queries("{layout.name}, {spread.name}", borrowed(groups), layout.time_limit())
    }
  }
}
