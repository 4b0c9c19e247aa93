import ./staircase
import ./test/support/spreads

test "one walk is usually enough to find a rank in a smooth harvest" {
  rows = spreads.harvest(10_500.0, 10_000, 1)
  columns = spreads.harvest(10_000.0, 10_000, 2)
  sketch = of_sorted(rows, columns) else panic("a harvest has a sketch")
  var walks = 0
  percents = [1, 5, 25, 40, 50, 60, 75, 95, 99]
  for percent in percents {
    var search = Search(rows, columns, percent * 1_000_000)
    sketch.narrow<staircase.on_all_cores>(rows, columns, edit search, min_shared_length: 0)
    expect search.answer() is not none
    walks += search.walks
  }

  expect walks <= percents.size + 3
}

test "small, unsorted and very wide groups have no sketch" {
  sorted = List.filled_by(min_readings, index => index)
  expect of_sorted(sorted, [0]) is not none
  expect of_sorted(sorted[2..], [0]) is none
  expect of_sorted(sorted, [1, 0]) is none
  expect of_sorted(sorted.reversed(), [0]) is none
  expect of_sorted(sorted, [Int.min_value(), Int.max_value()]) is none
}
