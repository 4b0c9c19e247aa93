// Walks a staircase that has far more columns than rows, or the reverse. Its treads are long, so it
// leaps along each one by a binary search, and never reads most of the longer group.

import cpu/simd
import ./block { Staircase, distance }
import ./split { Split }

const lanes = 32

// Adds the staircase's cells to `found`.
pub fn walk(stairs: Staircase, edit found: Split) {
  if stairs.rows.size <= stairs.columns.size { return walk_rows(stairs, edit found) }

  var swapped = Split.empty()
  if stairs.block().swapped().staircase(edit swapped) is some(rest) {
    walk_rows(rest, edit swapped)
  }

  found.add_swapped(swapped, i128(stairs.rows.size) * stairs.columns.size)
}

fn walk_rows(stairs: Staircase, edit found: Split) {
  for row in 0..stairs.rows.size by lanes {
    leap(stairs, row, min(stairs.rows.size - row, lanes), edit found)
  }
}

// Adds `height` rows to `found`. Their searches run side by side, so that their waits for memory
// overlap. Any spare lanes repeat the last row, and aren't counted.
simd fn leap(stairs: Staircase, first_row: Size, height: Size, edit found: Split) {
  require 1 <= height <= lanes, first_row + height <= stairs.rows.size, stairs.columns.size >= 2

  simd.enable_gathers()

  columns = stairs.columns
  var threshold = [0; lanes]
  for lane in 0..lanes {
    threshold[lane] = stairs.threshold(first_row + min(lane, height - 1))
  }

  // The last column whose cell is above the trial is in `last_above..last_above + left`.
  var last_above = [0; lanes], left = columns.size - 1
  while left > 1 {
    invariant every lane in 0..lanes { 0 <= last_above[lane] < columns.size - left }

    half = left / 2
    var reading = [0; lanes]
    for lane in 0..lanes { reading[lane] = columns[last_above[lane] + half] }
    for lane in 0..lanes {
      last_above[lane] += if reading[lane] < threshold[lane] { half } else { 0 }
    }

    left -= half
  }

  var gap_above = [u64(0); lanes], gap_below = [u64(0); lanes]
  for lane in 0..lanes {
    gap_above[lane] = distance(columns[last_above[lane]], threshold[lane])
  }

  for lane in 0..lanes {
    gap_below[lane] = distance(columns[last_above[lane] + 1], threshold[lane])
  }

  var cells = 0
  for lane in 0..height { cells += columns.size - 1 - last_above[lane] }
  found.count += cells

  (above, ties_above) = least(gap_above, height)
  (below, ties_below) = least(gap_below, height)
  found.meet_above(stairs.trial + above, ties_above)
  found.meet_below(stairs.trial - below, ties_below)
}

// Returns the least gap, and how many of the first `height` lanes have it.
inline fn least(gaps: [u64; lanes], height: Size) -> (u64, Int) {
  var gap = u64.max_value(), ties = 0
  for lane in 0..lanes { gap = min(gap, gaps[lane]) }
  for lane in 0..lanes { ties += Int((gaps[lane] == gap) & (lane < height)) }
  (gap, ties)
}
