// Walks a staircase one step at a time, whatever its readings are.
//
// Each step has to wait for the comparison before it. So the staircase is cut into stretches of
// equal length, which are walked side by side, one in each lane of a vector.

import cpu/simd
import ./block { Staircase, distance }
import ./split { Split }

const lanes = 16       // This timed faster than 8 or 32.
const min_length = 64  // A shorter staircase takes longer to share out than to walk.

// A long staircase is walked in several rounds, so that a lane's sum stays far inside an Int.
const max_lane_steps = 1 << 16

type LaneSteps = Int where 1 <= it <= max_lane_steps

// Adds the staircase's cells to `found`. Tests pass a small `lane_steps`, to get several rounds
// from a small table.
pub fn walk(stairs: Staircase, edit found: Split, lane_steps: LaneSteps = max_lane_steps) {
  found.count += i128(stairs.rows.size) * stairs.columns.size

  // The walk ends when it leaves the last row.
  length = stairs.rows.size + stairs.columns.size - 1
  var walked = 0
  while length - walked >= min_length {
    steps = min((length - walked) / lanes, lane_steps)
    walk_lanes<lanes>(stairs, walked, steps, edit found)
    walked += lanes * steps
  }

  if walked < length { walk_lanes<1>(stairs, walked, length - walked, edit found) }
}

// Returns the row that the walk is in after this many steps, by a search along their diagonal.
fn row_after(stairs: Staircase, steps: Int) -> Int {
  min(steps, stairs.rows.size).partition_point(row => {
    column = steps - row - 1
    column >= stairs.columns.size or stairs.columns[column] >= stairs.threshold(row)
  })
}

// Takes `width * steps` steps, from step `start`. It subtracts the cells that are above the trial
// from `found.count`, and brings `found.below` and `found.above` as close as any cell that it
// meets.
simd fn walk_lanes<width>(stairs: Staircase, start: Int, steps: LaneSteps, edit found: Split) {
  simd.enable_gathers()

  var first_row = [0; width], first_column = [0; width]
  for lane in 0..width {
    first_row[lane] = row_after(stairs, start + lane * steps)
    first_column[lane] = start + lane * steps - first_row[lane]
  }

  // The cells left of a lane's path, counted from its first column. That's at most steps^2 / 4.
  var area = [0; width]
  var row = copy first_row, column = copy first_column
  var gap_below = [u64.max_value(); width], gap_above = [u64.max_value(); width]
  for _ in 0..steps {
    var threshold = [0; width], reading = [0; width]
    for lane in 0..width { threshold[lane] = stairs.threshold(row[lane]) }
    for lane in 0..width { reading[lane] = stairs.columns[column[lane]] }
    for lane in 0..width {
      is_above = reading[lane] < threshold[lane]
      gap = distance(reading[lane], threshold[lane])
      gap_above[lane] = min(gap_above[lane], if is_above { gap } else { u64.max_value() })
      gap_below[lane] = min(gap_below[lane], if is_above { u64.max_value() } else { gap })
      area[lane] += if is_above { 0 } else { column[lane] - first_column[lane] }
      column[lane] += Int(is_above)
      row[lane] += Int(not is_above)
    }
  }

  for lane in 0..width {
    downs = row[lane] - first_row[lane]
    found.count -= i128(downs) * first_column[lane] + area[lane]
    if downs > 0 { found.meet_below(stairs.trial - gap_below[lane], 1) }
    if downs < steps { found.meet_above(stairs.trial + gap_above[lane], 1) }
  }
}
