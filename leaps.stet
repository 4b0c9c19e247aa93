// Walks a staircase that has far more columns than rows, or the reverse. Its treads are long, so it
// leaps along each one by a binary search, and never reads most of the longer group.

part proofs/leaping

import cpu/simd
import ./facts
import ./rectangle { Staircase, distance }
import ./split { Split, any_table_fits }

const lanes = 32

// Adds the staircase's cells to `found`.
pub fn walk(stairs: Staircase, edit found: Split) {
  proved require found.has_room(stairs.facts())
  claim found.facts().are_true_of((old found).plus(stairs.facts()))

  if stairs.rows.size <= stairs.columns.size { return walk_rows(stairs, edit found) }

  var swapped = Split.empty()
  if stairs.rectangle().swapped().staircase(edit swapped) is some(rest) {
    walk_rows(rest, edit swapped)
  }

  proof facts.sides_have_every_cell(stairs.rows, stairs.columns, stairs.pivot)
  found.add_swapped(swapped, i128(stairs.rows.size) * stairs.columns.size)
}

fn walk_rows(stairs: Staircase, edit found: Split) {
  proved require found.has_room(stairs.facts())
  claim found.facts().are_true_of((old found).plus(stairs.facts()))

  var row: Size = 0
  while row < stairs.rows.size {
    invariant found.facts().are_true_of((old found).plus(stairs.facts_of_rows(0, row)))

    height = min(stairs.rows.size - row, lanes)
    proof rectangle.joining_rows(stairs, 0, row, row + height)
    proof rectangle.joining_rows(stairs, 0, row + height, stairs.rows.size)
    leap(stairs, row, height, edit found)
    row += height
  }
}

// Adds `height` rows to `found`. Their searches run side by side, so that their waits for memory
// overlap. Any spare lanes repeat the last row, and aren't counted.
simd fn leap(stairs: Staircase, first_row: Size, height: Size, edit found: Split) {
  require 1 <= height <= lanes, first_row + height <= stairs.rows.size, stairs.columns.size >= 2
  proved require found.has_room(stairs.facts_of_rows(first_row, first_row + height))
  claim found.facts()
    .are_true_of((old found).plus(stairs.facts_of_rows(first_row, first_row + height)))

  simd.enable_gathers()

  columns = stairs.columns
  var threshold = [0; lanes]
  for lane in 0..lanes {
    threshold[lane] = stairs.threshold(first_row + min(lane, height - 1))
  }

  // The last column whose cell is above the pivot is in `last_above..last_above + left`.
  var last_above = [0; lanes], left = columns.size - 1
  while left > 1 {
    invariant every lane in 0..lanes { 0 <= last_above[lane] < columns.size - left }
    invariant left >= 1
    invariant every lane in 0..lanes {
      columns[last_above[lane]] < threshold[lane] <= columns[last_above[lane] + left]
    }

    half = left / 2
    var reading = [0; lanes]
    for lane in 0..lanes { reading[lane] = columns[last_above[lane] + half] }
    for lane in 0..lanes {
      last_above[lane] += if reading[lane] < threshold[lane] { half } else { 0 }
    }

    left -= half
  }

  prove every lane in 0..height { stairs.is_last_above(first_row + lane, last_above[lane]) }
  prove every lane in height..lanes { last_above[lane] == last_above[height - 1] }

  var gap_above = [u64(0); lanes], gap_below = [u64(0); lanes]
  for lane in 0..lanes {
    gap_above[lane] = distance(columns[last_above[lane]], threshold[lane])
  }

  for lane in 0..lanes {
    gap_below[lane] = distance(columns[last_above[lane] + 1], threshold[lane])
  }

  var cells = 0
  for lane in 0..height {
    invariant cells == stairs.facts_of_rows(first_row, first_row + lane).count

    proof rectangle.next_row(stairs, first_row, first_row + lane, last_above[lane])
    cells += columns.size - 1 - last_above[lane]
  }

  found.count += cells

  (above, ties_above) = least(gap_above, height)
  (below, ties_below) = least(gap_below, height)
  prove ties_above > 0 and ties_below > 0
  proof least_gap_above(stairs, first_row, height, last_above, gap_above, above)
  proof least_gap_below(stairs, first_row, height, last_above, gap_below, below)
  found.meet_above(stairs.pivot + above, ties_above)
  found.meet_below(stairs.pivot - below, ties_below)
}

// Returns the least gap, and how many of the first `height` lanes have it.
inline fn least(gaps: [u64; lanes], height: Size) -> (u64, Int) {
  proved require height <= lanes
  claim (every gap in gaps { result.0 <= gap }) and gaps.has(result.0)
  claim result.1 == gaps[..height].count(gap => gap == result.0)

  var gap = u64.max_value(), ties = 0
  for lane in 0..lanes {
    invariant if lane == 0 { gap == u64.max_value() } else { gaps.has(gap) }

    gap = min(gap, gaps[lane])
  }

  for lane in 0..lanes {
    invariant ties == gaps[..min(lane, height)].count(other => other == gap)

    ties += Int((gaps[lane] == gap) & (lane < height))
  }

  (gap, ties)
}
