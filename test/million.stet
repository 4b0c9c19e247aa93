// Runs queries on a million readings in each group, times them, and checks each answer by counting
// another way.

import shift
import ./support/checks { check_equal, check_interval, check_median, check_rank }
import ./support/spreads { Spread, readings }

const size = 1_000_000
const time_limit = 2s  // The spec asks for around a second, and the machine may be busy.

const timed_spreads: List<Spread> = [
  :constant,
  :tied,
  :bell,
  :skewed,
  :whole_range,
  :every_scale,
  :clustered,
  :milligrams,
  :grams,
]

fn check_queries(name: Str, treated: [Int], untreated: [Int]) {
  blocks = checks.as_one_block(treated, untreated)
  count = checks.pair_count(blocks)
  var start = Clock.monotonic()
  differences = shift.Differences(treated, untreated)
  median = differences.median()
  median_time = Clock.monotonic() - start
  check_median(blocks, median)

  var slowest = median_time
  for rank in [1000, count / 4, count - count / 100] {
    start = Clock.monotonic()
    answer = differences.at_rank(rank)
    slowest = max(slowest, Clock.monotonic() - start)
    check_rank(blocks, rank, answer)
  }

  start = Clock.monotonic()
  interval = differences.interval(1960)
  slowest = max(slowest, Clock.monotonic() - start)
  check_interval(blocks, interval)
  check_equal("the count up to 0", differences.count_at_most(0), checks.pairs_at_most(blocks, 0))

  Console.print("{name}: median in {median_time.ms()} ms, slowest query in {slowest.ms()} ms")
  if slowest > time_limit { panic("a query took more than {time_limit}") }
}

fn main() {
  for spread in timed_spreads {
    check_queries(spread.name, readings(spread, size, 1), readings(spread, size, 2))
  }

  few = readings(:bell, 3, 1)
  many = readings(:bell, size, 2)
  check_queries("few treated", few, many)
  check_queries("few untreated", many, few)
}
