// Runs trials of a million readings in each group, divided into blocks in several ways. It times
// the check and each query, and checks each answer by counting another way.

import random
import shift { FieldBlock, FieldTrial }
import ./support/checks { check_equal, check_interval, check_median, check_rank }
import ./support/spreads { Spread, readings }

type Layout = large | middling | small | tens | pairs | one_huge | lopsided | uneven | mostly_empty

// Returns how many treated and untreated readings each block has.
fn Layout.sizes(self, edit rng: random.Rng) -> List<(Int, Int)> {
  match self {
    :large => List.filled(8, (125_000, 125_000))
    :middling => List.filled(1000, (1000, 1000))
    :small => List.filled(20_000, (50, 50))
    :tens => List.filled(100_000, (10, 10))
    :pairs => List.filled(1_000_000, (1, 1))
    :one_huge => List.filled_by(100_001, k => if k == 50_000 { (800_000, 800_000) } else { (2, 2) })
    :lopsided => List.filled_by(20_000, k => if k % 2 == 0 { (1, 99) } else { (99, 1) })
    :uneven => List.filled_by(400_000, _ => (rng.below(6), rng.below(6)))

    // The slowest that's known, since all the readings fall in one core's batch of blocks.
    :mostly_empty => List.filled(7751, (129, 129)) + List.filled(1_000_000, (0, 0))
  }
}

// The rule is about a second on four cores, and the machine may be busy. `stet test` runs this as a
// development build, which takes 2.4 s for what `stet build` does in 1 s on the slowest layout.
fn Layout.time_limit(self) -> Duration {
  if self is :mostly_empty { 5s } else { 2s }
}

const timed_spreads: List<Spread> = [:tied, :narrow, :whole_range, :every_scale]

fn timed<T: Plain, E>(edit slowest: Duration, query: fn() -> T fails E) -> T fails E {
  start = Clock.monotonic()
  answer = query()
  slowest = max(slowest, Clock.monotonic() - start)
  answer
}

fn check_queries(name: Str, blocks: [FieldBlock], time_limit: Duration) {
  start = Clock.monotonic()
  trial = FieldTrial(blocks)
  var slowest = Clock.monotonic() - start

  count = trial.count()
  middle = blocks.size / 2
  check_equal("the count", count, checks.pair_count(blocks))
  check_median(blocks, timed(edit slowest, () => trial.median()))
  others = blocks[..middle] + blocks[middle + 1..]
  check_median(others, timed(edit slowest, () => trial.median_without(middle)))
  for rank in [1000, count - count / 4] {
    check_rank(blocks, rank, timed(edit slowest, () => trial.at_rank(rank)))
  }

  up_to_zero = timed(edit slowest, () => trial.count_at_most(0))
  check_equal("the count up to zero", up_to_zero, checks.pairs_at_most(blocks, 0))

  // An interval takes two searches, so it's timed apart.
  var interval_time = 0s
  check_interval(blocks, timed(edit interval_time, () => trial.interval(1960)))

  Console.print("{name}: interval in {interval_time.ms()} ms, other calls in {slowest.ms()} ms")
  if max(slowest, interval_time) > time_limit { panic("a call took more than {time_limit}") }
}

fn main() {
  var rng = random.new(1)
  for layout in Layout.all {
    for spread in timed_spreads {
      groups = layout.sizes(edit rng).map(((treated, untreated)) => {
        seed = rng.below(1 << 62)
        (readings(spread, treated, seed), readings(spread, untreated, seed + 1))
      })

      check_queries("{layout.name}, {spread.name}", checks.as_blocks(groups), layout.time_limit())
    }
  }
}
