// Counts the differences at or below a trial value, by one walk along the staircase that block.stet
// describes. A long one is cut into pieces, which are walked on several cores.

import parallel
import ./block { Block }
import ./lanes
import ./leaps
import ./split { Split }

const pieces = 32
const min_leap = 16  // How many times longer one group has to be, for leaps to beat steps.
const default_min_shared_length = 1 << 15  // A shorter staircase isn't worth waking other cores.

pub fn smallest(rows: [Int], columns: [Int]) -> i128 {
  require rows.size > 0, columns.size > 0

  i128(rows[0]) - columns[columns.size - 1]
}

pub fn largest(rows: [Int], columns: [Int]) -> i128 {
  require rows.size > 0, columns.size > 0

  i128(rows[rows.size - 1]) - columns[0]
}

// The result's `below` and `above` really occur, unless no difference is on that side. Tests pass a
// small `min_shared_length`, to get pieces from a small table.
pub fn split(
  rows: [Int],
  columns: [Int],
  trial: i128,
  min_shared_length: Size = default_min_shared_length,
) -> Split {
  table = Block { rows, columns, trial }
  var found = Split.empty()

  // A row or column takes about as long to leap along as `min_leap` steps do.
  if min(table.length(), table.shorter_side() * min_leap) >= min_shared_length {
    walk_pieces(table, edit found)
  } else {
    walk(table, edit found)
  }

  found
}

fn walk_pieces(table: Block, edit found: Split) {
  var steps = [0; pieces + 1]
  for k in 0..=pieces { steps[k] = table.length() * k / pieces }
  corners = table.corners(steps)

  var splits = [Split.empty(); pieces]
  parallel.each_index(pieces, k => {
    var part = Split.empty()
    walk(table.up_to(corners[k + 1]).past(corners[k], edit part), edit part)
    splits[k] = part
  })

  for part in splits { found.add(part) }
}

fn walk(block: Block, edit found: Split) {
  if is_lopsided(block) { leaps.walk(block, edit found) } else { lanes.walk(block, edit found) }
}

fn is_lopsided(block: Block) -> Bool { block.shorter_side() * min_leap <= block.length() }
