import random
import ./lanes
import ./test/support/spreads
import ./test/support/walks

// Takes tiles for as long as they fit, and returns how many rows were left for the lanes.
fn walk_all(rectangle: Rectangle, edit found: Split) -> Int {
  var rest = rectangle
  while rest.staircase(edit found) is some(stairs) {
    rest = walk(stairs, edit found)
    if rest.length() == stairs.rectangle().length() {
      lanes.walk(stairs, edit found)
      return stairs.rows.size
    }
  }

  0
}

fn expect_splits_match(rows: [Int], columns: [Int]) {
  walks.expect_match(rows, columns, 20, pivot => {
    var found = Split.empty()
    _ = walk_all(Rectangle(rows, columns, pivot), edit found)
    found
  })
}

fn spaced(start: Int, max_gap: Int, size: Size, seed: Int) -> List<Int> {
  var rng = random.new(seed), reading = start
  List.filled_by(size, _ => {
    reading += rng.between(0, max_gap)
    reading
  })
}

test "tiles match the listed differences, however the readings are spread" {
  rows = spreads.readings(each(spreads.for_small_tables), 100, 1)
  columns = spreads.readings(each(spreads.for_small_tables), 80, 2)
  expect_splits_match(rows, columns)
}

// Gaps of up to 4000 make tiles that are about as wide as 16 bits can be.
test "tiles match the listed differences, however closely the readings are spaced" {
  rows = spaced(each(0, Int.max_value() - 500_000), each(1, 3, 100, 4000), 110, 1)
  columns = spaced(Int.min_value(), each(1, 3, 100, 4000), 100, 2)
  expect_splits_match(rows, columns)
}

test "a tile can be 65,535 wide and no wider" {
  width = each(65_535, 65_536)
  rows = List.filled(side - 1, 1) + [width]
  columns = [0] + List.filled(side - 2, 1) + [width]
  var found = Split.empty()
  expect walk_all(Rectangle(rows, columns, 0), edit found) == if width == 65_535 { 0 } else { side }
  expect found.count == (side - 1) * (side - 1) + 1
  expect_splits_match(rows, columns)
}

// Each tile adds the most that it can to the first lane's total.
test "a walk of more tiles than a run holds is counted exactly" {
  size = (max_tiles + 200) * (side - 1)
  columns = List.filled_by(size, index => index)
  rows = List.filled_by(size / (side - 1) - 1, index => (index + 1) * (side - 1))
  var found = Split.empty()
  expect walk_all(Rectangle(rows, columns, 0), edit found) <= side
  expect found.count == rows.sum(row => size - row)
}
