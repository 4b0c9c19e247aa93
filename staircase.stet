// Counts the differences at or below a pivot, by one walk along the staircase that rectangle.stet
// describes. A long one is cut into pieces, which are walked on several cores.

import parallel
import ./facts
import ./floors
import ./lanes
import ./leaps
import ./listing
import ./rectangle { Corner, Rectangle, Staircase, corners_are_in_order, quarters }
import ./split { Pivot, Split, any_table_fits, true_facts_divide }
import ./tiles

const pieces = 32
const min_leap = 24  // How many times longer one group has to be, for leaps to beat steps.
const first_detour = 512

// A shorter staircase isn't worth waking other cores.
pub const default_min_shared_length = 1 << 15

// The two ways of `sharing` out the pieces. It's a size and not an argument, so that code which
// walks them in turn has no parallel loop in it, and can claim that it never allocates.
pub const in_turn = 0
pub const on_all_cores = 1

pub fn smallest(rows: [Int], columns: [Int]) -> i128 {
  require rows.size > 0, columns.size > 0

  i128(rows[0]) - columns[columns.size - 1]
}

pub fn largest(rows: [Int], columns: [Int]) -> i128 {
  require rows.size > 0, columns.size > 0

  i128(rows[rows.size - 1]) - columns[0]
}

// The result's `below` and `above` really occur, unless no difference is on that side. Tests pass a
// small `min_shared_length`, to get pieces from a small table.
pub fn split<sharing>(
  rows: [Int],
  columns: [Int],
  pivot: Pivot,
  min_shared_length: Size = default_min_shared_length,
) -> Split {
  proved require rows.is_sorted(), columns.is_sorted()
  claim result.divides(listing.differences(rows, columns), pivot)
  claim result.facts().are_true_of(facts.of(rows, columns, pivot))

  table = Rectangle(rows, columns, pivot)
  var found = Split.empty()
  proof any_table_fits(rows, columns, pivot)

  // A row or column takes about as long to leap along as `min_leap` steps do.
  if min(table.length(), table.shorter_side() * min_leap) >= min_shared_length {
    rest = floors.remove(table, edit found)
    walk_pieces<sharing>(rest, edit found)
  } else {
    walk(table, edit found)
  }

  proof true_facts_divide(found, rows, columns, pivot)
  found
}

fn walk_pieces<sharing>(table: Rectangle, edit found: Split) {
  proved require found.has_room(table.facts())
  claim found.facts().are_true_of((old found).plus(table.facts()))

  corners = cut(table)
  var splits = [Split.empty(); pieces]
  if sharing == on_all_cores {
    parallel.each_index(pieces, k => {
      invariant every j in 0..k { is_piece(table, corners[j], corners[j + 1], splits[j]) }

      splits[k] = walk_piece(table, corners[k], corners[k + 1])
    })
  } else {
    for k in 0..pieces { splits[k] = walk_piece(table, corners[k], corners[k + 1]) }
  }

  add_pieces(table, corners, splits, edit found)
}

fn add_pieces(
  table: Rectangle,
  corners: [Corner; pieces + 1],
  splits: [Split; pieces],
  edit found: Split,
) {
  proved require spans(table, corners), found.has_room(table.facts())
  proved require every k in 0..pieces { is_piece(table, corners[k], corners[k + 1], splits[k]) }
  claim found.facts().are_true_of((old found).plus(table.facts()))
  claim never allocates

  for k in 0..pieces {
    invariant found.facts()
      .are_true_of((old found).plus(table.facts_up_to(corners[k].row, corners[k].column)))

    proof unfold is_piece(table, corners[k], corners[k + 1], splits[k])
    proof quarters(table, corners[k + 1].row, corners[k + 1].column)
    found.add(splits[k])
  }
}

spec fn spans(table: Rectangle, corners: [Corner; pieces + 1]) -> Bool {
  corners[0] == Corner { row: 0, column: 0 }
    and corners[pieces] == Corner { row: table.rows.size, column: table.columns.size }
}

// Returns the corners that cut the staircase into pieces of equal length.
fn cut(table: Rectangle) -> [Corner; pieces + 1] {
  claim spans(table, result)
  claim every k in 0..pieces + 1 { table.has_corner(result[k].row, result[k].column) }
  claim every k in 0..pieces {
    result[k].row <= result[k + 1].row and result[k].column <= result[k + 1].column
  }

  claim never allocates

  var steps = [0; pieces + 1]
  for k in 0..=pieces { steps[k] = table.length() * k / pieces }
  corners = table.corners(steps)
  prove every k in 0..pieces {
    corners[k].row <= corners[k + 1].row and corners[k].column <= corners[k + 1].column
  } by {
    corners_are_in_order(table, corners[k], corners[k + 1])
  }

  corners
}

// The split is what the table gains from one corner to the other.
spec fn is_piece(table: Rectangle, from: Corner, to: Corner, piece: Split) -> Bool {
  opaque

  from.row <= to.row <= table.rows.size
    and from.column <= to.column <= table.columns.size
    and piece.plus(table.facts_up_to(from.row, from.column))
      .are_true_of(table.facts_up_to(to.row, to.column))
}

fn walk_piece(table: Rectangle, from: Corner, to: Corner) -> Split {
  proved require table.has_corner(from.row, from.column), table.has_corner(to.row, to.column)
  proved require from.row <= to.row, from.column <= to.column
  claim is_piece(table, from, to, result)
  claim never allocates

  var part = Split.empty()
  proof any_table_fits(table.rows[..to.row], table.columns[..to.column], table.pivot)
  proof quarters(table.up_to(to), from.row, from.column)
  walk(table.up_to(to).past(from, edit part), edit part)
  part
}

// Tiles are the fastest way, where they fit. Where they don't, it makes a detour and tries again.
fn walk(rectangle: Rectangle, edit found: Split) {
  proved require found.has_room(rectangle.facts())
  claim found.facts().are_true_of((old found).plus(rectangle.facts()))
  claim never allocates
  claim terminates

  var rest = rectangle, detour = first_detour
  while rest.staircase(edit found) is some(stairs) {
    decreases rest.length()
    invariant detour > 0
    invariant found.plus(rest.facts()).are_true_of((old found).plus(rectangle.facts()))

    trimmed = stairs.rectangle()
    if trimmed.shorter_side() < tiles.side or is_lopsided(trimmed) {
      return walk_without_tiles(stairs, edit found)
    }

    rest = tiles.walk(stairs, edit found)
    if rest.length() < trimmed.length() { continue }
    if trimmed.length() <= 2 * detour { return walk_without_tiles(stairs, edit found) }

    corner = trimmed.corners([detour])[0]
    proof quarters(trimmed, corner.row, corner.column)
    if trimmed.up_to(corner).staircase(edit found) is some(head) {
      walk_without_tiles(head, edit found)
    }

    rest = trimmed.past(corner, edit found)
    detour *= 16
  }
}

fn walk_without_tiles(stairs: Staircase, edit found: Split) {
  proved require found.has_room(stairs.facts())
  claim found.facts().are_true_of((old found).plus(stairs.facts()))

  if is_lopsided(stairs.rectangle()) {
    leaps.walk(stairs, edit found)
  } else {
    lanes.walk(stairs, edit found)
  }
}

fn is_lopsided(rectangle: Rectangle) -> Bool {
  rectangle.shorter_side() * min_leap <= rectangle.length()
}
