// Queries a table of more than 2^63 differences, whose answers are known from how it's made.
//
//     stet build slow/huge.stet -o tmp/huge && tmp/huge
//
// The readings span 25 GB of addresses. Nearly all are zeros that are never written, which on Linux
// take no memory. The gate doesn't run this, since a smaller machine may refuse the addresses.

import shift
import unix { Process }
import ../test/support/checks { check_equal }

const huge_size = 3_100_000_000
const values = 1000  // How many there are on each side of zero.
const ties = 100     // How many readings have each of those.

// The readings are symmetric about zero, and so are their differences from themselves.
fn readings(size: Size, gap: Int) -> List<Int> {
  var list = List.filled(size, 0)
  for index in 0..values * ties {
    list[index] = -(values - index / ties) * gap
    list[size - 1 - index] = -list[index]
  }

  list
}

// `k` is that of the interval for z = 1960. It was worked out separately, with exact integers.
fn check(size: Size, gap: Int, k: i128) {
  group = readings(size, gap)
  differences = shift.Differences(group, group)

  count = i128(size) * size
  zero_readings = i128(size - 2 * values * ties)
  zeros = zero_readings * zero_readings + 2 * values * ties * ties
  negatives = (count - zeros) / 2

  check_equal("the count", differences.count(), count)
  check_equal("the count below zero", differences.count_at_most(-1), negatives)
  check_equal("the count up to zero", differences.count_at_most(0), negatives + zeros)
  check_equal("the median", differences.median().doubled(), 0)
  check_equal("the last negative", differences.at_rank(negatives), -gap)
  check_equal("the last zero", differences.at_rank(negatives + zeros), 0)
  check_equal("the first positive", differences.at_rank(negatives + zeros + 1), gap)
  check_equal("the largest", differences.at_rank(count), 2 * values * gap)

  interval = differences.interval(1960)
  check_equal("the interval's k", interval.k, k)
  check_equal("its lower end", interval.lower, 0)
  check_equal("its upper end", interval.upper, 0)
  Console.print("{count} differences, {gap} apart: right")
}

fn main() {
  // If zeros take memory here, it's better to find out on 800 MB of them.
  check(100_000_000, 1, 4_999_199_833_348_690)
  :ok(_, _, peak) = Process.resource_usage() else panic("the system reports its peak memory")
  if peak > 200_000_000 { panic("unwritten zeros take memory on this system") }

  // These get tallies, a sketch, and no summary.
  for gap in [1, 1000, 1 << 50] { check(huge_size, gap, 4_804_861_890_680_004_052) }
}
