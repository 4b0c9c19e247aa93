// Walks a staircase that has far more columns than rows, or the reverse. Its treads are long, so it
// leaps along each one by a binary search, and never reads most of the longer group.

import cpu/simd
import ./block { Staircase, distance }
import ./split { Split }

const lanes = 32

// Adds the staircase's cells to `found`.
pub fn walk(stairs: Staircase, edit found: Split) {
  if stairs.rows.size <= stairs.columns.size { return walk_rows(stairs, edit found) }

  var swapped = Split.empty()
  if stairs.block().swapped().staircase(edit swapped) is some(rest) {
    walk_rows(rest, edit swapped)
  }

  found.add_swapped(swapped, i128(stairs.rows.size) * stairs.columns.size)
}

fn walk_rows(stairs: Staircase, edit found: Split) {
  var row = 0
  while stairs.rows.size - row >= lanes {
    leap<lanes>(stairs, row, edit found)
    row += lanes
  }

  for last in row..stairs.rows.size { leap<1>(stairs, last, edit found) }
}

// Adds `width` rows to `found`. Their searches run side by side, so that their waits for memory
// overlap.
simd fn leap<width>(stairs: Staircase, first_row: Int, edit found: Split) {
  require 0 <= first_row <= stairs.rows.size - width, stairs.columns.size >= 2

  simd.enable_gathers()

  columns = stairs.columns
  var threshold = [0; width]
  for lane in 0..width { threshold[lane] = stairs.threshold(first_row + lane) }

  // The last column whose cell is above the trial is in `last_above..last_above + left`.
  var last_above = [0; width], left = columns.size - 1
  while left > 1 {
    invariant every lane in 0..width { 0 <= last_above[lane] < columns.size - left }

    half = left / 2
    var reading = [0; width]
    for lane in 0..width { reading[lane] = columns[last_above[lane] + half] }
    for lane in 0..width {
      last_above[lane] += if reading[lane] < threshold[lane] { half } else { 0 }
    }

    left -= half
  }

  var gap_above = [u64(0); width], gap_below = [u64(0); width]
  for lane in 0..width {
    gap_above[lane] = distance(columns[last_above[lane]], threshold[lane])
  }

  for lane in 0..width {
    gap_below[lane] = distance(columns[last_above[lane] + 1], threshold[lane])
  }

  var cells = 0
  for lane in 0..width { cells += columns.size - 1 - last_above[lane] }
  found.count += cells

  (above, ties_above) = least(gap_above)
  (below, ties_below) = least(gap_below)
  found.meet_above(stairs.trial + above, ties_above)
  found.meet_below(stairs.trial - below, ties_below)
}

// Returns the least gap, and how many lanes have it.
inline fn least<width>(gaps: [u64; width]) -> (u64, Int) {
  var gap = u64.max_value(), ties = 0
  for lane in 0..width { gap = min(gap, gaps[lane]) }
  for lane in 0..width { ties += Int(gaps[lane] == gap) }
  (gap, ties)
}
