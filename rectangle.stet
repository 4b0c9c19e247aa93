// A rectangle of the table of differences, and the ways to cut it into smaller ones.
//
// Picture a table with `rows[i] - columns[j]` in each cell. Both arrays are sorted, so the cells
// rise down a column and fall along a row. Those above the pivot are then in the bottom left, and
// their edge is a staircase from the top left corner to the bottom right. It steps right from a
// cell that's above the pivot, and down from any other.

part proofs/corners, proofs/rows

import ./facts { Facts, Side }
import ./split { Pivot, Split }

pub type Rectangle {
  pub readonly rows: [Int],
  pub readonly columns: [Int],
  pub readonly pivot: Pivot,
}
  claim @rows.is_sorted() and @columns.is_sorted()

pub fn Rectangle.new(rows: [Int], columns: [Int], pivot: Pivot) -> Rectangle {
  proved require rows.is_sorted(), columns.is_sorted()

  Rectangle { rows, columns, pivot }
}

pub spec fn Rectangle.facts(self) -> Facts { facts.of(@rows, @columns, @pivot) }

// A point on the staircase, at the top left of this cell.
pub data Corner { row: Size, column: Size }

pub spec fn Rectangle.has_corner(self, row: Int, column: Int) -> Bool {
  0 <= row <= @rows.size
    and 0 <= column <= @columns.size
    and (row == 0 or column == @columns.size or @rows[row - 1] - @columns[column] <= @pivot)
    and (column == 0 or row == @rows.size or @rows[row] - @columns[column - 1] > @pivot)
}

pub spec fn Rectangle.facts_up_to(self, row: Int, column: Int) -> Facts {
  require 0 <= row <= @rows.size, 0 <= column <= @columns.size

  facts.of(@rows[..row], @columns[..column], @pivot)
}

pub spec fn Rectangle.facts_past(self, row: Int, column: Int) -> Facts {
  require 0 <= row <= @rows.size, 0 <= column <= @columns.size

  facts.of(@rows[..row], @columns[column..], @pivot)
    .plus(facts.of(@rows[row..], @columns[..column], @pivot))
    .plus(facts.of(@rows[row..], @columns[column..], @pivot))
}

pub inline fn Rectangle.cell(self, row: Int, column: Int) -> i128 {
  require 0 <= row < @rows.size, 0 <= column < @columns.size

  i128(@rows[row]) - @columns[column]
}

// Returns how many steps the staircase has.
pub fn Rectangle.length(self) -> Int { @rows.size + @columns.size }

pub fn Rectangle.shorter_side(self) -> Int { min(@rows.size, @columns.size) }

// Swapping the groups negates each cell, so the sides of the pivot change places.
pub fn Rectangle.swapped(self) -> Rectangle {
  Rectangle { rows: @columns, columns: @rows, pivot: -@pivot - 1 }
}

pub fn Rectangle.up_to(self, corner: Corner) -> Rectangle {
  proved require @has_corner(corner.row, corner.column)

  Rectangle { rows: @rows[..corner.row], columns: @columns[..corner.column], pivot: @pivot }
}

// Returns what comes after the corner. With `up_to`, that leaves out two rectangles that are each
// wholly on one side of the pivot, and those are added to `found`.
pub fn Rectangle.past(self, corner: Corner, edit found: Split) -> Rectangle {
  proved require @has_corner(corner.row, corner.column)
  proved require found.has_room(@facts_past(corner.row, corner.column))
  claim result.rows.size == @rows.size - corner.row
    and result.columns.size == @columns.size - corner.column
  claim found.plus(result.facts())
    .are_true_of((old found).plus(@facts_past(corner.row, corner.column)))

  Corner { row, column } = corner
  proof top_right_is_true(self, row, column)
  proof bottom_left_is_true(self, row, column)
  found.count += i128(row) * (@columns.size - column)
  if row > 0 and column < @columns.size { found.meet_below(@cell(row - 1, column), 1) }
  if column > 0 and row < @rows.size { found.meet_above(@cell(row, column - 1), 1) }
  Rectangle { rows: @rows[row..], columns: @columns[column..], pivot: @pivot }
}

// Returns where the staircase is after each of these numbers of steps, by a binary search along
// their diagonals. The searches take turns, so that their waits for memory overlap.
pub fn Rectangle.corners<n>(self, steps: [Int; n]) -> [Corner; n] {
  proved require every k in 0..n { 0 <= steps[k] <= @length() }
  claim every k in 0..n { result[k].row + result[k].column == steps[k] }
  claim every k in 0..n { @has_corner(result[k].row, result[k].column) }

  var row = [0; n], left = [0; n]
  for k in 0..n {
    invariant every j in 0..k { @brackets(steps[j], row[j], left[j], @shorter_side()) }

    row[k] = max(steps[k] - @columns.size, 0)
    left[k] = min(steps[k], @rows.size) - row[k]
  }

  spec var most = @shorter_side()
  for _round in 0..u64(@shorter_side()).bit_width() {
    invariant most == @shorter_side() >> _round
    invariant every j in 0..n { @brackets(steps[j], row[j], left[j], most) }

    for k in 0..n {
      invariant every j in 0..k { @brackets(steps[j], row[j], left[j], most / 2) }
      invariant every j in k..n { @brackets(steps[j], row[j], left[j], most) }

      if left[k] == 0 { continue }
      half = left[k] / 2
      middle = row[k] + half
      row[k] += Int(@cell(middle, steps[k] - middle - 1) <= @pivot) * (left[k] - half)
      left[k] = half
    }

    spec most = most / 2
  }

  prove most == 0

  var corners = [Corner { row: 0, column: 0 }; n]
  for k in 0..n {
    corners[k] = Corner { row: row[k], column: steps[k] - row[k] }
  }

  corners
}

// A rectangle whose rows all have cells on both sides of the pivot. Only its first column is wholly
// above the pivot, and only its last is wholly at or below.
pub type Staircase {
  pub readonly rows: [Int],
  pub readonly columns: [Int],
  pub readonly pivot: Pivot,
}
  claim @rows.is_sorted() and @columns.is_sorted() and @columns.size > 0
  claim every row in @rows { @columns[0] < row - @pivot <= @columns[@columns.size - 1] }
  claim @rows.size > 0 and @columns.size > 1
  claim @columns[@columns.size - 2] < @rows[@rows.size - 1] - @pivot

pub spec fn Staircase.facts(self) -> Facts { facts.of(@rows, @columns, @pivot) }

// Trims the rectangle, and adds what's trimmed off to `found`. Returns none if that's all of it.
pub fn Rectangle.staircase(self, edit found: Split) -> Staircase? {
  proved require found.has_room(@facts())
  claim if result is some(stairs) { stairs.rectangle().length() <= @length() }
  claim if result is some(stairs) {
    found.plus(stairs.facts()).are_true_of((old found).plus(@facts()))
  } else {
    found.facts().are_true_of((old found).plus(@facts()))
  }

  proof if @columns.is_empty() { facts.no_cells(@rows, @columns, @pivot) }
  if @columns.is_empty() { return none }

  last_column = @columns.size - 1
  top = run_length(@rows.size, row => @cell(row, 0) <= @pivot)
  bottom =
    @rows.size - run_length(@rows.size, back => @cell(@rows.size - 1 - back, last_column) > @pivot)

  prove top <= bottom
  proof trimming_rows(self, top, bottom)
  found.count += i128(top) * @columns.size
  if top > 0 { found.meet_below(@cell(top - 1, 0), 1) }
  if bottom < @rows.size { found.meet_above(@cell(bottom, last_column), 1) }
  spec middle = facts.of(@rows[top..bottom], @columns, @pivot)
  prove found.plus(middle).are_true_of((old found).plus(@facts()))

  proof if top == bottom { facts.no_cells(@rows[top..bottom], @columns, @pivot) }
  if top >= bottom { return none }

  left = run_length(last_column, column => @cell(top, column + 1) > @pivot)
  spare = run_length(last_column, back => @cell(bottom - 1, last_column - 1 - back) <= @pivot)
  proof trimming_columns(self, top, bottom, left, @columns.size - spare)
  found.count += i128(bottom - top) * spare
  Staircase {
    rows: @rows[top..bottom],
    columns: @columns[left..@columns.size - spare],
    pivot: @pivot,
  }
}

// Like `partition_point`, but it starts near 0, since a short run then doesn't wait for memory.
pub inline fn run_length(size: Size, is_in_run: fn(Int) -> Bool) -> Int {
  claim 0 <= result <= size
  claim (result == 0 or is_in_run(result - 1)) and (result == size or not is_in_run(result))

  var start: Size = 0, end: Size = min(size, 1)
  while end < size and is_in_run(end - 1) {
    decreases size - end
    invariant start <= end <= size
      and (start == 0 or is_in_run(start - 1))
      and (start < end or size == 0)

    (start, end) = (end, min(4 * end, size))
  }

  start + (end - start).partition_point(index => is_in_run(start + index))
}

pub fn Staircase.rectangle(self) -> Rectangle {
  Rectangle { rows: @rows, columns: @columns, pivot: @pivot }
}

// A row's cell is above the pivot if its column's reading is less than this. The row has cells on
// both sides, so its threshold lies between two readings, and 64 bits give it exactly.
pub inline fn Staircase.threshold(self, row: Int) -> Int {
  proved require 0 <= row < @rows.size
  claim result == @rows[row] - @pivot

  @rows[row] -% Int.wrap(@pivot)
}

// Two Ints are less than 2^64 apart, so the wrapped subtraction loses nothing as a u64.
pub inline fn distance(a: Int, b: Int) -> u64 {
  claim result == max(a, b) - min(a, b)

  u64.wrap(if a < b { b -% a } else { a -% b })
}
