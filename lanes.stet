// Walks a staircase one step at a time, whatever its readings are.
//
// Each step has to wait for the comparison before it. So the staircase is cut into stretches of
// equal length, which are walked side by side, one in each lane of a vector.

part proofs/path

import cpu/simd
import ./facts { Facts, Side }
import ./rectangle { Staircase, distance }
import ./split { Pivot, Split, max_differences }

const lanes = 16       // This timed faster than 8 or 32.
const min_length = 64  // A shorter staircase takes longer to share out than to walk.

// A long staircase is walked in several rounds, so that a lane's sum stays far inside an Int.
const max_lane_steps = 1 << 16

type LaneSteps = Int where 1 <= it <= max_lane_steps

// Adds the staircase's cells to `found`. Tests pass a small `lane_steps`, to get several rounds
// from a small table.
pub fn walk(stairs: Staircase, edit found: Split, lane_steps: LaneSteps = max_lane_steps) {
  proved require found.has_room(stairs.facts())
  claim found.facts().are_true_of((old found).plus(stairs.facts()))

  found.count += i128(stairs.rows.size) * stairs.columns.size
  spec counted = found
  proof whole_path(stairs)

  // The walk ends when it leaves the last row.
  length = stairs.rows.size + stairs.columns.size - 1
  var walked = 0
  while length - walked >= min_length {
    invariant found.facts().are_true_of(counted.plus(stretch(stairs, 0, walked)))

    steps = min((length - walked) / lanes, lane_steps)
    proof joining_stretches(stairs, 0, walked, walked + lanes * steps)
    proof joining_stretches(stairs, 0, walked, length)
    walk_lanes<lanes>(stairs, walked, steps, edit found)
    walked += lanes * steps
  }

  proof joining_stretches(stairs, 0, walked, length)
  if walked < length { walk_lanes<1>(stairs, walked, length - walked, edit found) }
  prove found.facts().are_true_of(counted.plus(stretch(stairs, 0, length)))
}

// Returns the row that the walk is in after this many steps, by a search along their diagonal.
fn row_after(stairs: Staircase, steps: Int) -> Int {
  proved require 0 <= steps <= path_length(stairs)
  claim result == row_at(stairs, steps)

  min(steps, stairs.rows.size).partition_point(row => {
    column = steps - row - 1
    column >= stairs.columns.size or stairs.columns[column] >= stairs.threshold(row)
  })
}

// Takes `width * steps` steps, from step `start`. It subtracts the cells that are above the pivot
// from `found.count`, and brings `found.below` and `found.above` as close as any cell that it
// meets.
simd fn walk_lanes<width>(stairs: Staircase, start: Int, steps: LaneSteps, edit found: Split) {
  proved require 0 <= start, start + width * steps <= path_length(stairs)
  proved require found.has_room(stretch(stairs, start, path_length(stairs)))
  claim found.facts().are_true_of((old found).plus(stretch(stairs, start, start + width * steps)))

  simd.enable_gathers()

  var first_row = [0; width], first_column = [0; width]
  for lane in 0..width {
    invariant every k in 0..lane {
      first_row[k] == row_at(stairs, start + k * steps)
        and first_column[k] == start + k * steps - first_row[k]
    }

    first_row[lane] = row_after(stairs, start + lane * steps)
    first_column[lane] = start + lane * steps - first_row[lane]
  }

  // The cells left of a lane's path, counted from its first column. That's at most steps^2 / 4.
  var area = [0; width]
  var row = copy first_row, column = copy first_column
  var gap_below = [u64.max_value(); width], gap_above = [u64.max_value(); width]
  prove every k in 0..width {
    lane_of(start + k * steps, row[k], column[k], 0, gap_below[k], gap_above[k])
      .has_walked(stairs, 0)
  }

  for _step in 0..steps {
    invariant every k in 0..width {
      lane_of(start + k * steps, row[k], column[k], area[k], gap_below[k], gap_above[k])
        .has_walked(stairs, _step)
    }

    var threshold = [0; width], reading = [0; width]
    for lane in 0..width { threshold[lane] = stairs.threshold(row[lane]) }
    for lane in 0..width { reading[lane] = stairs.columns[column[lane]] }
    for lane in 0..width {
      // The lanes before this one are a step ahead.
      invariant every k in 0..width {
        lane_of(start + k * steps, row[k], column[k], area[k], gap_below[k], gap_above[k])
          .has_walked(stairs, _step + Int(k < lane))
      }

      proof next_step(
        stairs,
        lane_of(
          start + lane * steps,
          row[lane],
          column[lane],
          area[lane],
          gap_below[lane],
          gap_above[lane],
        ),
        _step,
      )
      is_above = reading[lane] < threshold[lane]
      gap = distance(reading[lane], threshold[lane])
      gap_above[lane] = min(gap_above[lane], if is_above { gap } else { u64.max_value() })
      gap_below[lane] = min(gap_below[lane], if is_above { u64.max_value() } else { gap })
      area[lane] += if is_above { 0 } else { column[lane] - first_column[lane] }
      column[lane] += Int(is_above)
      row[lane] += Int(not is_above)
    }
  }

  proof no_stretch(stairs, start)
  for lane in 0..width {
    invariant found.facts()
      .are_true_of((old found).plus(stretch(stairs, start, start + lane * steps)))

    proof joining_stretches(stairs, start, start + lane * steps, start + (lane + 1) * steps)
    proof joining_stretches(stairs, start, start + (lane + 1) * steps, path_length(stairs))

    // A lane's totals are what its own stretch finds, so they have room as the rest of the path
    // does.
    spec own = stretch(stairs, start + lane * steps, start + (lane + 1) * steps)
    prove found.count + own.count >= 0
    prove found.ties_below + own.below.cells <= max_differences
    prove found.ties_above + own.above.cells <= max_differences
    downs = row[lane] - first_row[lane]
    proof lane_totals(
      stairs,
      lane_of(
        start + lane * steps,
        row[lane],
        column[lane],
        area[lane],
        gap_below[lane],
        gap_above[lane],
      ),
      steps,
      downs,
      first_column[lane],
    )
    add_lane(
      stairs.pivot,
      steps,
      downs,
      first_column[lane],
      area[lane],
      gap_below[lane],
      gap_above[lane],
      edit found,
    )
  }
}

inline fn add_lane(
  pivot: Pivot,
  steps: LaneSteps,
  downs: Int,
  first_column: Int,
  area: Int,
  gap_below: u64,
  gap_above: u64,
  edit found: Split,
) {
  spec noted = lane_facts(pivot, steps, downs, downs * first_column + area, gap_below, gap_above)

  proved require 0 <= downs <= steps,
    0 <= first_column <= 1 << 56,
    area >= 0,
    found.count + noted.count >= 0
  proved require found.ties_below + noted.below.cells <= max_differences
  proved require found.ties_above + noted.above.cells <= max_differences
  proved require noted.below.nearest >= -facts.far, noted.above.nearest >= -facts.far
  claim found.facts().are_true_of((old found).plus(noted))

  found.count -= i128(downs) * first_column + area
  if downs > 0 { found.meet_below(pivot - gap_below, 1) }
  if downs < steps { found.meet_above(pivot + gap_above, 1) }
}
