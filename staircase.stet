// Counts the differences at or below a trial value.
//
// Picture a table with `rows[i] - columns[j]` in each cell. Both arrays are sorted, so the cells
// rise down a column and fall along a row. Those above the trial are then in the bottom left, and
// their edge is a staircase that only goes right and down.
//
// Each step of a walk has to wait for the comparison before it. So the staircase is cut into
// pieces of equal length, which are walked side by side, one in each lane of a vector.

import cpu/simd
import ./split { Split }

const lanes = 16  // This timed faster than 8 or 32.

// A long staircase is walked a stretch at a time, so that a lane's sum stays far inside an Int.
const max_lane_steps = 1 << 16

type LaneSteps = Int where 1 <= it <= max_lane_steps

pub fn smallest(rows: [Int], columns: [Int]) -> i128 {
  require rows.size > 0, columns.size > 0

  i128(rows[0]) - columns[columns.size - 1]
}

pub fn largest(rows: [Int], columns: [Int]) -> i128 {
  require rows.size > 0, columns.size > 0

  i128(rows[rows.size - 1]) - columns[0]
}

// The trial has to have a difference on each side. Tests pass a small `lane_steps`, to get several
// stretches from a small table.
pub fn split(
  rows: [Int],
  columns: [Int],
  trial: i128,
  lane_steps: LaneSteps = max_lane_steps,
) -> Split {
  require rows.size > 0, columns.size > 0
  require smallest(rows, columns) <= trial < largest(rows, columns)
  proved require rows.is_sorted(), columns.is_sorted()

  // The rows before `first` are wholly at or below the trial, and those from `end` wholly above.
  last_column = columns[columns.size - 1]
  first = rows.partition_point(row => i128(row) - columns[0] <= trial)
  end = rows.partition_point(row => i128(row) - last_column <= trial)

  var found = Split {
    count: i128(end) * columns.size,
    below: if first > 0 { i128(rows[first - 1]) - columns[0] } else { smallest(rows, columns) },
    above: if end < rows.size { i128(rows[end]) - last_column } else { largest(rows, columns) },
    ties_below: 1,
    ties_above: 1,
  }

  if first == end { return found }

  stairs = Staircase { rows: rows[first..end], columns, trial }
  length = stairs.length()
  var walked = 0
  while length - walked >= lanes {
    steps = min((length - walked) / lanes, lane_steps)
    stairs.walk<lanes>(walked, steps, edit found)
    walked += lanes * steps
  }

  if walked < length { stairs.walk<1>(walked, length - walked, edit found) }
  found
}

// The rows that have cells on both sides of the trial. The walk starts in the top left, steps right
// from a cell that's above the trial and down from any other, and ends when it leaves the last row.
type Staircase { rows: [Int], columns: [Int], trial: i128 }
  claim @columns.size > 0
  claim every row in @rows { @columns[0] < row - @trial <= @columns[@columns.size - 1] }

// A row's cell is above the trial if its column's reading is less than this. The row has cells on
// both sides, so its threshold lies between two readings, and 64 bits give it exactly.
inline fn Staircase.threshold(self, row: Int) -> Int {
  claim result == @rows[row] - @trial

  @rows[row] -% Int.wrap(@trial)
}

// Returns the first column whose cell in this row is at or below the trial.
fn Staircase.edge(self, row: Int) -> Int {
  @columns.partition_point(reading => reading < @threshold(row))
}

fn Staircase.length(self) -> Int { @rows.size + @edge(@rows.size - 1) }

// Returns the row that the walk is in after this many steps, by a search along their diagonal.
fn Staircase.row_after(self, steps: Int) -> Int {
  min(steps, @rows.size).partition_point(row => {
    column = steps - row - 1
    column >= @columns.size or @columns[column] >= @threshold(row)
  })
}

// Takes `width * steps` steps, from step `start`. It subtracts the cells that are above the trial
// from `found.count`, and brings `found.below` and `found.above` as close as any cell that it
// meets.
simd fn Staircase.walk<width>(self, start: Int, steps: LaneSteps, edit found: Split) {
  simd.enable_gathers()

  var first_row = [0; width], first_column = [0; width]
  for lane in 0..width {
    first_row[lane] = @row_after(start + lane * steps)
    first_column[lane] = start + lane * steps - first_row[lane]
  }

  // The cells left of a lane's path, counted from its first column. That's at most steps^2 / 4.
  var area = [0; width]
  var row = copy first_row, column = copy first_column
  var gap_below = [u64.max_value(); width], gap_above = [u64.max_value(); width]
  for _ in 0..steps {
    var threshold = [0; width], reading = [0; width]
    for lane in 0..width { threshold[lane] = @threshold(row[lane]) }
    for lane in 0..width { reading[lane] = @columns[column[lane]] }
    for lane in 0..width {
      is_above = reading[lane] < threshold[lane]
      gap = distance(reading[lane], threshold[lane])
      gap_above[lane] = min(gap_above[lane], if is_above { gap } else { u64.max_value() })
      gap_below[lane] = min(gap_below[lane], if is_above { u64.max_value() } else { gap })
      area[lane] += if is_above { 0 } else { column[lane] - first_column[lane] }
      column[lane] += Int(is_above)
      row[lane] += Int(not is_above)
    }
  }

  for lane in 0..width {
    downs = row[lane] - first_row[lane]
    found.count -= i128(downs) * first_column[lane] + area[lane]
    if downs > 0 { found.below = max(found.below, @trial - gap_below[lane]) }
    if downs < steps { found.above = min(found.above, @trial + gap_above[lane]) }
  }
}

// Two Ints are less than 2^64 apart, so the wrapped subtraction loses nothing as a u64.
inline fn distance(a: Int, b: Int) -> u64 {
  claim result == max(a, b) - min(a, b)

  u64.wrap(if a < b { b -% a } else { a -% b })
}
