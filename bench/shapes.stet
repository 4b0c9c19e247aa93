// Times tables that aren't like the season's: tiny, lopsided or oddly spread. Each time is for
// checking the readings and finding the median and two other ranks.
//
//     stet build bench/shapes.stet -o tmp/shapes && tmp/shapes

import shift
import ../test/support/spreads { Spread, readings }

const large_spreads: List<Spread> = [
  :constant,
  :tied,
  :bell,
  :outlier,
  :skewed,
  :whole_range,
  :every_scale,
  :clustered,
]

fn time(spread: Spread, treated_size: Size, untreated_size: Size) {
  treated = readings(spread, treated_size, 1)
  untreated = readings(spread, untreated_size, 2)
  rounds = max(5, 1_000_000 / (treated_size + untreated_size))
  var sum: i128 = 0
  start = Clock.monotonic()
  for _ in 0..rounds {
    differences = shift.Differences(treated, untreated)
    count = differences.count()
    sum += differences.median().doubled()
    sum += differences.at_rank(1 + count / 4) + differences.at_rank(count - count / 100)
  }

  micros = F64((Clock.monotonic() - start).micros()) / F64(rounds)
  name = "{spread.name} {treated_size} x {untreated_size}"
  Console.print("{name.pad_end(30)} {micros.to_fixed(1).pad_start(9)} us, sum {sum / rounds}")
}

fn main() {
  for size in [4, 30, 300, 3000, 30_000] {
    time(:tied, size, size)
    time(:bell, size, size)
  }

  time(:bell, 3, 1_000_000)
  time(:bell, 1_000_000, 3)
  for spread in large_spreads { time(spread, 1_000_000, 1_000_000) }
}
