// Walks a staircase of closely spaced readings, up to 32 rows and 32 columns at a time.
//
// The readings of such a tile are within 16 bits of its first column's, so each side fits in one
// vector. All of the rows then find their edges at once, by a binary search of the columns' vector.

part proofs/tiling

import masks
import cpu/simd512
import ./facts { Side }
import ./rectangle { Rectangle, Staircase, distance }
import ./split { Pivot, Split }

pub const side = 32

const max_tiles = 2000  // How many tiles' totals fit in 16 bits.
const prefetch_distance = 512

type Row = [u16; side]

// What each lane has found, over a run of tiles. A gap is a cell's distance from the pivot.
type Totals {
  cells_above: Row = [0; side],  // Not counting the tile's first column.
  gap_below: Row = [u16.max_value(); side],
  gap_above: Row = [u16.max_value(); side],
  at_pivot: Row = [0; side],    // How many rows have a cell that equals the pivot.
  just_above: Row = [0; side],  // How many have one that's 1 more.
}

// Adds up to `max_tiles` to `found`, and returns the rest of the staircase. It stops early if a
// tile is too wide for 16 bits, or no whole one is left.
pub simd fn walk(stairs: Staircase, edit found: Split) -> Rectangle {
  proved require found.has_room(stairs.facts())
  claim found.plus(result.facts()).are_true_of((old found).plus(stairs.facts()))
  claim result.length() <= stairs.rectangle().length()
  claim if result.length() == stairs.rectangle().length() { found == old found }

  simd512.enable()

  Staircase { rows, columns, pivot } = stairs
  var totals = Totals {}, row: Size = 0, column: Size = 0, cells_left: i128 = 0
  proof no_tiles(stairs, totals)
  for tile in 0..max_tiles {
    invariant row <= rows.size and column < columns.size
    invariant row == rows.size or columns[column] < rows[row] - pivot
    invariant totals.describe(stairs, row, cells_left)
    invariant every k in 0..side {
      totals.cells_above[k] <= tile * side
        and totals.at_pivot[k] <= tile
        and totals.just_above[k] <= tile
    }

    if row + side > rows.size or column + side > columns.size { break }

    // A tile's first column is above the pivot, so its reading is less than every threshold.
    // Taking the last of each from the vectors, and not from memory, timed a tenth slower.
    base = columns[column]
    last_threshold = u16.of(distance(base, stairs.threshold(row + side - 1))) else break
    last_reading = u16.of(distance(base, columns[column + side - 1])) else break

    for line in 0..side / 8 {
      rows.prefetch(row + prefetch_distance + 8 * line)
      columns.prefetch(column + prefetch_distance + 8 * line)
    }

    thresholds = narrowed(rows[row..row + side], u16.wrap(base) +% u16.wrap(pivot))
    readings = narrowed(columns[column..column + side], u16.wrap(base))

    prove every k in 0..side { thresholds[k] == rows[row + k] - pivot - base } by {
      low_bits_are_enough(rows[row + k], base, pivot)
    }

    prove every k in 0..side { readings[k] == columns[column + k] - base } by {
      low_bits_are_enough(columns[column + k], base, 0)
    }

    // A row is finished if it ends in this tile. The next tile starts at the last column that's
    // above the pivot in this one's last row.
    downs = leading_lanes(k => thresholds[k] <= last_reading)
    rights = leading_lanes(k => readings[k] < last_threshold) - 1
    spec before = totals
    totals.add(thresholds, readings, last_reading)
    proof next_tile(
      stairs,
      Tile { row, column, downs, thresholds, readings },
      before,
      totals,
      cells_left,
    )
    cells_left += i128(downs) * column
    row += downs
    column += rights
  }

  proof last_tile(stairs, row, column)
  proof unfold totals.describe(stairs, row, cells_left)
  if row > 0 {
    found.count += i128(row) * (columns.size - 1) - cells_left - sum(totals.cells_above)
    meet_gaps(totals, pivot, edit found)
  }

  Rectangle(rows[row..], columns[column..], pivot)
}

// Counts the lanes that pass a test, when those all come before the ones that don't.
inline fn leading_lanes(passes: fn(masks.Lane32) -> Bool) -> Int {
  proved require every k in 1..side { passes(k - 1) or not passes(k) }
  claim 0 <= result <= side
  claim every k in 0..side { passes(k) == (k < result) }

  mask = masks.bitmask_x32(passes)
  mask.count_ones()
}

// Subtracts a base that's within 16 bits of each number, so their low bits give the exact answers.
inline fn narrowed(numbers: [Int], base: u16) -> Row {
  require numbers.size == side
  claim every k in 0..side { result[k] == u16.wrap(numbers[k]) -% base }

  var offsets = [u16(0); side]
  for k in 0..side { offsets[k] = u16.wrap(numbers[k]) -% base }
  offsets
}

// Adds the rows that end in this tile.
inline fn Totals.add(edit self, thresholds: Row, readings: Row, last_reading: u16) {
  proved require readings.is_sorted(), last_reading == readings[side - 1]
  proved require every k in 0..side { readings[0] < thresholds[k] }
  claim every k in 0..side {
    @lane(k) == (old self).lane(k).with_row(thresholds[k], readings)
  }

  var last_above = [u16(0); side]
  for level in reverse 0..5 {
    invariant every j in 0..side { is_within(readings, thresholds[j], last_above[j], level) }

    for k in 0..side {
      invariant every j in 0..k { is_within(readings, thresholds[j], last_above[j], level) }

      proof halving(readings, thresholds[k], last_above[k], level)
      probe = last_above[k] | (u16(1) << level)
      last_above[k] = if readings[Int(probe & 31)] < thresholds[k] { probe } else { last_above[k] }
    }
  }

  // A row that doesn't end here has no cell at or below the pivot, so its `below` wraps, unused.
  prove every j in 0..side { last_above[j] == last_under(readings, thresholds[j]) }

  for k in 0..side {
    is_finished = thresholds[k] <= last_reading
    above = thresholds[k] -% readings[Int(last_above[k] & 31)]
    below = readings[Int((last_above[k] +% 1) & 31)] -% thresholds[k]
    @cells_above[k] += if is_finished { last_above[k] & 31 } else { 0 }
    @gap_above[k] = if is_finished { min(@gap_above[k], above) } else { @gap_above[k] }
    @gap_below[k] = if is_finished { min(@gap_below[k], below) } else { @gap_below[k] }
    @just_above[k] += if is_finished & (above == 1) { 1 } else { 0 }
    @at_pivot[k] += if is_finished & (below == 0) { 1 } else { 0 }
  }
}

inline fn meet_gaps(totals: Totals, pivot: Pivot, edit found: Split) {
  found.meet_below(pivot - least(totals.gap_below), max(sum(totals.at_pivot), 1))
  found.meet_above(pivot + least(totals.gap_above), max(sum(totals.just_above), 1))
}

inline fn sum(lanes: Row) -> Int {
  claim result == lanes.sum()

  var total = 0
  for k in 0..side { total += lanes[k] }
  total
}

inline fn least(lanes: Row) -> u16 {
  claim (every lane in lanes { result <= lane }) and lanes.has(result)

  var lowest = u16.max_value()
  for k in 0..side { lowest = min(lowest, lanes[k]) }

  lowest
}
