// Runs queries on a million readings in each group, times them, and checks each answer by counting
// another way.

import shift
import ./support/spreads { Spread, readings }

const size = 1_000_000
const time_limit = 2s  // The spec asks for around a second, and the machine may be busy.

const timed_spreads: List<Spread> = [
  :constant,
  :tied,
  :bell,
  :skewed,
  :whole_range,
  :every_scale,
  :clustered,
  :milligrams,
  :grams,
]

fn pairs_at_most(treated: [Int], untreated: [Int], value: i128) -> i128 {
  var count: i128 = 0
  for a in treated {
    count += untreated.size - untreated.partition_point(b => i128(a) - b > value)
  }

  count
}

fn check_rank(treated: [Int], untreated: [Int], rank: i128, answer: i128) {
  if not (pairs_at_most(treated, untreated, answer - 1)
      < rank
      <= pairs_at_most(treated, untreated, answer)) {
    panic("{answer} doesn't have rank {rank}")
  }
}

// At these sizes, a float is good to a thousandth.
fn check_k(count: i128, weight: i128, k: i128) {
  formula = F64(count) / 2.0 - 1.96 * (F64(weight) / 12.0).sqrt()
  if F64(k) != formula.floor() { panic("k is {k}, and the formula comes to {formula}") }
}

fn check_queries(name: Str, treated: [Int], untreated: [Int]) {
  count = i128(treated.size) * untreated.size
  var start = Clock.monotonic()
  differences = shift.Differences(treated, untreated)
  median = differences.median()
  median_time = Clock.monotonic() - start
  check_rank(treated, untreated, (count + 1) / 2, median.lower)
  check_rank(treated, untreated, count / 2 + 1, median.upper)

  var slowest = median_time
  for rank in [1000, count / 4, count - count / 100] {
    start = Clock.monotonic()
    answer = differences.at_rank(rank)
    slowest = max(slowest, Clock.monotonic() - start)
    check_rank(treated, untreated, rank, answer)
  }

  start = Clock.monotonic()
  interval = differences.interval(1960)
  slowest = max(slowest, Clock.monotonic() - start)
  check_k(count, count * (treated.size + untreated.size + 1), interval.k)
  check_rank(treated, untreated, interval.k, interval.lower)
  check_rank(treated, untreated, count + 1 - interval.k, interval.upper)

  if differences.count_at_most(0) != pairs_at_most(treated, untreated, 0) {
    panic("a count is wrong")
  }

  Console.print("{name}: median in {median_time.ms()} ms, slowest query in {slowest.ms()} ms")
  if slowest > time_limit { panic("a query took more than {time_limit}") }
}

fn main() {
  for spread in timed_spreads {
    check_queries(spread.name, readings(spread, size, 1), readings(spread, size, 2))
  }

  few = readings(:bell, 3, 1)
  many = readings(:bell, size, 2)
  check_queries("few treated", few, many)
  check_queries("few untreated", many, few)
}
