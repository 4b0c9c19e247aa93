// A rectangle of the table of differences, and the ways to cut it into smaller ones.
//
// Picture a table with `rows[i] - columns[j]` in each cell. Both arrays are sorted, so the cells
// rise down a column and fall along a row. Those above the trial are then in the bottom left, and
// their edge is a staircase from the top left corner to the bottom right. It steps right from a
// cell that's above the trial, and down from any other.

import ./split { Split }

pub data Block { rows: [Int], columns: [Int], trial: i128 }

// A point on the staircase, at the top left of this cell.
pub data Corner { row: Size, column: Size }

pub inline fn Block.cell(self, row: Int, column: Int) -> i128 {
  i128(@rows[row]) - @columns[column]
}

// Returns how many steps the staircase has.
pub fn Block.length(self) -> Int { @rows.size + @columns.size }

pub fn Block.shorter_side(self) -> Int { min(@rows.size, @columns.size) }

pub fn Block.up_to(self, corner: Corner) -> Block {
  Block { rows: @rows[..corner.row], columns: @columns[..corner.column], trial: @trial }
}

// Returns what comes after the corner. With `up_to`, that leaves out two rectangles that are each
// wholly on one side of the trial, and those are added to `found`.
pub fn Block.past(self, corner: Corner, edit found: Split) -> Block {
  Corner { row, column } = corner
  found.count += i128(row) * (@columns.size - column)
  if row > 0 and column < @columns.size { found.meet_below(@cell(row - 1, column), 1) }
  if column > 0 and row < @rows.size { found.meet_above(@cell(row, column - 1), 1) }
  Block { rows: @rows[row..], columns: @columns[column..], trial: @trial }
}

// Returns where the staircase is after each of these numbers of steps, by a binary search along
// their diagonals. The searches take turns, so that their waits for memory overlap.
pub fn Block.corners<n>(self, steps: [Int; n]) -> [Corner; n] {
  var row = [0; n], left = [0; n]
  for k in 0..n {
    row[k] = max(steps[k] - @columns.size, 0)
    left[k] = min(steps[k], @rows.size) - row[k]
  }

  for _ in 0..u64(@shorter_side()).bit_width() {
    for k in 0..n {
      if left[k] == 0 { continue }
      half = left[k] / 2
      middle = row[k] + half
      row[k] += Int(@cell(middle, steps[k] - middle - 1) <= @trial) * (left[k] - half)
      left[k] = half
    }
  }

  var corners = [Corner { row: 0, column: 0 }; n]
  for k in 0..n {
    corners[k] = Corner { row: row[k], column: steps[k] - row[k] }
  }

  corners
}

// A block whose rows all have cells on both sides of the trial.
pub type Staircase {
  pub readonly rows: [Int],
  pub readonly columns: [Int],
  pub readonly trial: i128,
}
  claim @columns.size > 0
  claim every row in @rows { @columns[0] < row - @trial <= @columns[@columns.size - 1] }

// Adds the rows that are wholly on one side of the trial to `found`, and returns any others.
pub fn Block.staircase(self, edit found: Split) -> Staircase? {
  if @columns.is_empty() { return none }

  last_column = @columns[@columns.size - 1]
  first = @rows.partition_point(row => i128(row) - @columns[0] <= @trial)
  end = @rows.partition_point(row => i128(row) - last_column <= @trial)

  found.count += i128(first) * @columns.size
  if first > 0 { found.meet_below(@cell(first - 1, 0), 1) }
  if end < @rows.size { found.meet_above(@cell(end, @columns.size - 1), 1) }
  if first == end { return none }
  Staircase { rows: @rows[first..end], columns: @columns, trial: @trial }
}

// A row's cell is above the trial if its column's reading is less than this. The row has cells on
// both sides, so its threshold lies between two readings, and 64 bits give it exactly.
pub inline fn Staircase.threshold(self, row: Int) -> Int {
  claim result == @rows[row] - @trial

  @rows[row] -% Int.wrap(@trial)
}

// Two Ints are less than 2^64 apart, so the wrapped subtraction loses nothing as a u64.
pub inline fn distance(a: Int, b: Int) -> u64 {
  claim result == max(a, b) - min(a, b)

  u64.wrap(if a < b { b -% a } else { a -% b })
}
