// Runs trials of a million readings in each group, divided into blocks in several ways. It times
// the check and each query, and checks each answer by counting another way.

import parallel
import random
import shift { FieldBlock, FieldTrial }
import ./support/checks { check_equal, check_interval, check_median, check_rank }
import ./support/spreads { Spread, readings }

type Layout = large | middling | small | tens | pairs | one_huge | lopsided | uneven | mostly_empty

// Returns how many treated and untreated readings each block has.
fn Layout.sizes(self, edit rng: random.Rng) -> List<(Int, Int)> {
  match self {
    :large => List.filled(8, (125_000, 125_000))
    :middling => List.filled(1000, (1000, 1000))
    :small => List.filled(20_000, (50, 50))
    :tens => List.filled(100_000, (10, 10))
    :pairs => List.filled(1_000_000, (1, 1))
    :one_huge => List.filled_by(100_001, k => if k == 50_000 { (800_000, 800_000) } else { (2, 2) })
    :lopsided => List.filled_by(20_000, k => if k % 2 == 0 { (1, 99) } else { (99, 1) })
    :uneven => List.filled_by(400_000, _ => (rng.below(6), rng.below(6)))

    // The slowest that's known, since all the readings fall in one core's batch of blocks.
    :mostly_empty => List.filled(7751, (129, 129)) + List.filled(1_000_000, (0, 0))
  }
}

// The rule is about a second on four cores, and the machine may be busy. `stet test` runs this as a
// development build, which takes 2.4 s for what `stet build` does in 1 s on the slowest layout.
fn Layout.time_limit(self) -> Duration {
  if self is :mostly_empty { 5s } else { 2s }
}

const timed_spreads: List<Spread> = [:tied, :narrow, :whole_range, :every_scale]

fn timed<T: Plain, E>(edit slowest: Duration, query: fn() -> T fails E) -> T fails E {
  start = Clock.monotonic()
  answer = query()
  slowest = max(slowest, Clock.monotonic() - start)
  answer
}

type Query = median | median_without | low_rank | high_rank | count_up_to_zero | interval

fn check_queries(name: Str, blocks: [FieldBlock], time_limit: Duration) {
  start = Clock.monotonic()
  trial = FieldTrial(blocks)
  var slowest = Clock.monotonic() - start

  count = trial.count()
  check_equal("the count", count, checks.pair_count(blocks))

  (middle, low_rank, high_rank) = (blocks.size / 2, 1000, count - count / 4)
  median = timed(edit slowest, () => trial.median())
  without = timed(edit slowest, () => trial.median_without(middle))
  low = timed(edit slowest, () => trial.at_rank(low_rank))
  high = timed(edit slowest, () => trial.at_rank(high_rank))
  up_to_zero = timed(edit slowest, () => trial.count_at_most(0))

  // An interval takes two searches, so it's timed apart.
  var interval_time = 0s
  interval = timed(edit interval_time, () => trial.interval(1960))

  // Nothing is being timed now, so the checks can have all the cores.
  _ = parallel.map(Query.all, query => match query {
    :median => check_median(blocks, median)
    :median_without => check_median(blocks[..middle] + blocks[middle + 1..], without)
    :low_rank => check_rank(blocks, low_rank, low)
    :high_rank => check_rank(blocks, high_rank, high)
    :count_up_to_zero =>
      check_equal("the count up to 0", up_to_zero, checks.pairs_at_most(blocks, 0))
    :interval => check_interval(blocks, interval)
  })

  Console.print("{name}: interval in {interval_time.ms()} ms, other calls in {slowest.ms()} ms")
  if max(slowest, interval_time) > time_limit { panic("a call took more than {time_limit}") }
}

fn main() {
  var rng = random.new(1)
  for layout in Layout.all {
    for spread in timed_spreads {
      sizes = layout.sizes(edit rng)
      seed = rng.below(1 << 62)
      groups = parallel.filled_by(sizes.size, k => {
        (treated, untreated) = sizes[k]
        (readings(spread, treated, seed + 2 * k), readings(spread, untreated, seed + 2 * k + 1))
      })

      check_queries("{layout.name}, {spread.name}", checks.as_blocks(groups), layout.time_limit())
    }
  }
}
