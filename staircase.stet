// Counts the differences at or below a trial value, by one walk along the staircase that block.stet
// describes. A long one is cut into pieces, which are walked on several cores.

import parallel
import ./block { Block, Staircase }
import ./floors
import ./lanes
import ./leaps
import ./split { Split }
import ./tiles

const pieces = 32
const min_leap = 24  // How many times longer one group has to be, for leaps to beat steps.
const first_detour = 512
const default_min_shared_length = 1 << 15  // A shorter staircase isn't worth waking other cores.

pub fn smallest(rows: [Int], columns: [Int]) -> i128 {
  require rows.size > 0, columns.size > 0

  i128(rows[0]) - columns[columns.size - 1]
}

pub fn largest(rows: [Int], columns: [Int]) -> i128 {
  require rows.size > 0, columns.size > 0

  i128(rows[rows.size - 1]) - columns[0]
}

// The result's `below` and `above` really occur, unless no difference is on that side. Tests pass a
// small `min_shared_length`, to get pieces from a small table.
pub fn split(
  rows: [Int],
  columns: [Int],
  trial: i128,
  min_shared_length: Size = default_min_shared_length,
) -> Split {
  proved require rows.is_sorted(), columns.is_sorted()

  table = Block(rows, columns, trial)
  var found = Split.empty()

  // A row or column takes about as long to leap along as `min_leap` steps do.
  if min(table.length(), table.shorter_side() * min_leap) >= min_shared_length {
    rest = floors.remove(table, edit found)
    walk_pieces(rest, edit found)
  } else {
    walk(table, edit found)
  }

  found
}

fn walk_pieces(table: Block, edit found: Split) {
  var steps = [0; pieces + 1]
  for k in 0..=pieces { steps[k] = table.length() * k / pieces }
  corners = table.corners(steps)

  var splits = [Split.empty(); pieces]
  parallel.each_index(pieces, k => {
    var part = Split.empty()
    walk(table.up_to(corners[k + 1]).past(corners[k], edit part), edit part)
    splits[k] = part
  })

  for part in splits { found.add(part) }
}

// Tiles are the fastest way, where they fit. Where they don't, it makes a detour and tries again.
fn walk(block: Block, edit found: Split) {
  claim never allocates
  claim terminates

  var rest = block, detour = first_detour
  while rest.staircase(edit found) is some(stairs) {
    decreases rest.length()
    invariant detour > 0

    trimmed = stairs.block()
    if trimmed.shorter_side() < tiles.side or is_lopsided(trimmed) {
      return walk_without_tiles(stairs, edit found)
    }

    rest = tiles.walk(stairs, edit found)
    if rest.length() < trimmed.length() { continue }
    if trimmed.length() <= 2 * detour { return walk_without_tiles(stairs, edit found) }

    corner = trimmed.corners([detour])[0]
    if trimmed.up_to(corner).staircase(edit found) is some(head) {
      walk_without_tiles(head, edit found)
    }

    rest = trimmed.past(corner, edit found)
    detour *= 16
  }
}

fn walk_without_tiles(stairs: Staircase, edit found: Split) {
  if is_lopsided(stairs.block()) {
    leaps.walk(stairs, edit found)
  } else {
    lanes.walk(stairs, edit found)
  }
}

fn is_lopsided(block: Block) -> Bool { block.shorter_side() * min_leap <= block.length() }
