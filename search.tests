import sim
import ./staircase
import ./test/support/spreads

test "evenly spread readings take fewer than half the walks that halving would" {
  rows = spreads.readings(:whole_range, 1000, 1)
  columns = spreads.readings(:whole_range, 1000, 2)
  var walks = 0
  ranks = [10_000, 250_000, 500_000, 700_000, 990_000]
  for rank in ranks {
    var search = Search(rows, columns, rank)
    while search.answer() is none {
      search =
        search.narrowed(staircase.split<staircase.on_all_cores>(rows, columns, search.pivot()))
      walks += 1
    }
  }

  // Halving takes about 20 walks to single out one of a million differences.
  expect walks < 10 * ranks.size
}

// No real table is this unhelpful. The answer is always on the wider side of the pivot, the ends
// move as little as they can, and the counts are drawn at random or hardly change.
test "a search ends within 77 walks, whatever the walks find" (seed: u32, is_creeping: Bool) {
  ends = [Int.min_value(), Int.max_value()]
  total = i128(1) << 100
  rank = total / (2 + Int(seed))
  var search = Search { ..Search(ends, ends, 1), rank, total, up_to_high: total }
  var walks = 0
  while search.answer() is none {
    pivot = search.pivot()
    expect search.low <= pivot < search.high

    share: i128 = if is_creeping { total } else { 3 + Sim.below(10) }
    count = if pivot - search.low > search.high - pivot - 1 {
      search.up_to_high - (search.up_to_high - rank) / share
    } else {
      search.under_low + (rank - search.under_low) / share
    }

    search = search.narrowed(Split.of_count(pivot, count))
    walks += 1
  }

  expect walks <= 77
}
