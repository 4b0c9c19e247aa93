// Lemmas about cutting a rectangle at the corners of its staircase.

part of rectangle

// The staircase crosses this diagonal in one of the rows `row..=row + left`.
spec fn Rectangle.brackets(self, steps: Int, row: Int, left: Int, most: Int) -> Bool {
  last = row + left
  0 <= left <= most
    and max(steps - @columns.size, 0) <= row
    and last <= min(steps, @rows.size)
    and (row == 0
      or steps - row == @columns.size
      or @rows[row - 1] - @columns[steps - row] <= @pivot)
    and (last == steps or last == @rows.size or @rows[last] - @columns[steps - last - 1] > @pivot)
}

pub proof fn corners_are_in_order(rectangle: Rectangle, first: Corner, second: Corner) {
  require rectangle.has_corner(first.row, first.column),
    rectangle.has_corner(second.row, second.column)
  require first.row + first.column <= second.row + second.column
  claim first.row <= second.row and first.column <= second.column
}

// What's noted of the rows before `row` in the columns from `column` on, if none is above the
// pivot.
spec fn Rectangle.top_right(self, row: Int, column: Int) -> Facts {
  require 0 <= row <= @rows.size, 0 <= column <= @columns.size

  if row == 0 or column == @columns.size { return Facts.empty() }
  below = Side.tied(@rows[row - 1] - @columns[column], 1)
  Facts { count: row * (@columns.size - column), below, above: Side.empty() }
}

spec fn Rectangle.bottom_left(self, row: Int, column: Int) -> Facts {
  require 0 <= row <= @rows.size, 0 <= column <= @columns.size

  if column == 0 or row == @rows.size { return Facts.empty() }
  Facts { count: 0, below: Side.empty(), above: Side.tied(@columns[column - 1] - @rows[row], 1) }
}

proof fn top_right_is_true(rectangle: Rectangle, row: Int, column: Int) {
  require 0 <= row <= rectangle.rows.size, 0 <= column <= rectangle.columns.size
  require row == 0
    or column == rectangle.columns.size
    or rectangle.rows[row - 1] - rectangle.columns[column] <= rectangle.pivot
  claim rectangle.top_right(row, column)
    .are_true_of(facts.of(rectangle.rows[..row], rectangle.columns[column..], rectangle.pivot))

  if row > 0 and column < rectangle.columns.size {
    facts.all_below(rectangle.rows[..row], rectangle.columns[column..], rectangle.pivot)
  }
}

proof fn bottom_left_is_true(rectangle: Rectangle, row: Int, column: Int) {
  require 0 <= row <= rectangle.rows.size, 0 <= column <= rectangle.columns.size
  require column == 0
    or row == rectangle.rows.size
    or rectangle.rows[row] - rectangle.columns[column - 1] > rectangle.pivot
  claim rectangle.bottom_left(row, column)
    .are_true_of(facts.of(rectangle.rows[row..], rectangle.columns[..column], rectangle.pivot))

  if column == 0 or row == rectangle.rows.size {
    facts.no_cells(rectangle.rows[row..], rectangle.columns[..column], rectangle.pivot)
  } else {
    facts.all_above(rectangle.rows[row..], rectangle.columns[..column], rectangle.pivot)
  }
}

pub proof fn quarters(rectangle: Rectangle, row: Int, column: Int) {
  require 0 <= row <= rectangle.rows.size, 0 <= column <= rectangle.columns.size
  claim rectangle.facts()
    == rectangle.facts_up_to(row, column).plus(rectangle.facts_past(row, column))

  facts.cut_rows(rectangle.rows, rectangle.columns, rectangle.pivot, row)
  facts.cut_columns(rectangle.rows[..row], rectangle.columns, rectangle.pivot, column)
  facts.cut_columns(rectangle.rows[row..], rectangle.columns, rectangle.pivot, column)
}

proof fn trimming_rows(rectangle: Rectangle, top: Int, bottom: Int) {
  require rectangle.has_corner(top, 0),
    rectangle.has_corner(bottom, rectangle.columns.size),
    top <= bottom
  claim rectangle.top_right(top, 0)
    .plus(facts.of(rectangle.rows[top..bottom], rectangle.columns, rectangle.pivot))
    .plus(rectangle.bottom_left(bottom, rectangle.columns.size))
    .are_true_of(rectangle.facts())

  facts.cut_rows(rectangle.rows, rectangle.columns, rectangle.pivot, bottom)
  facts.cut_rows(rectangle.rows[..bottom], rectangle.columns, rectangle.pivot, top)
  top_right_is_true(rectangle, top, 0)
  bottom_left_is_true(rectangle, bottom, rectangle.columns.size)
}

// Columns can be dropped unseen, if one that's kept is on the same side of the pivot and nearer.
pub proof fn trimming_left(rows: [Int], columns: [Int], pivot: Int, left: Int) {
  require rows.size > 0, rows.is_sorted(), columns.is_sorted(), 0 <= left < columns.size
  require pivot < rows[0] - columns[left], rows[0] - columns[0] < facts.far
  claim facts.of(rows, columns[left..], pivot).are_true_of(facts.of(rows, columns, pivot))

  if left > 0 {
    facts.cut_columns(rows, columns, pivot, left)
    facts.all_above(rows, columns[..left], pivot)
  }
}

proof fn trimming_columns(rectangle: Rectangle, top: Int, bottom: Int, left: Int, end: Int) {
  spec rows = rectangle.rows[top..bottom]

  require 0 <= top < bottom <= rectangle.rows.size,
    0 <= left < rectangle.columns.size,
    0 < end <= rectangle.columns.size
  require rectangle.rows[top] - rectangle.columns[left] > rectangle.pivot
  require rectangle.rows[bottom - 1] - rectangle.columns[end - 1] <= rectangle.pivot

  claim left < end - 1
  claim Facts { ..Facts.empty(), count: (bottom - top) * (rectangle.columns.size - end) }.plus(
    facts.of(rows, rectangle.columns[left..end], rectangle.pivot)
  ).are_true_of(facts.of(rows, rectangle.columns, rectangle.pivot))

  trimming_left(rows, rectangle.columns[..end], rectangle.pivot, left)
  if end < rectangle.columns.size {
    facts.cut_columns(rows, rectangle.columns, rectangle.pivot, end)
    facts.all_below(rows, rectangle.columns[end..], rectangle.pivot)
    facts.side_has(rows, rectangle.columns[..end], rectangle.pivot, rows.size - 1, end - 1)
  }
}

pub spec fn Rectangle.facts_from(self, row: Int, column: Int) -> Facts {
  require 0 <= row <= @rows.size, 0 <= column <= @columns.size

  facts.of(@rows[row..], @columns[column..], @pivot)
}

// A step passes the rest of a row or of a column, and its own cell is the nearest of those.
pub proof fn one_step(rectangle: Rectangle, row: Int, column: Int) {
  spec cell = rectangle.rows[row] - rectangle.columns[column]

  require 0 <= row < rectangle.rows.size, 0 <= column < rectangle.columns.size

  claim if cell <= rectangle.pivot {
    Facts {
      count: rectangle.columns.size - column,
      below: Side.tied(cell, 1),
      above: Side.empty(),
    }.plus(rectangle.facts_from(row + 1, column)).are_true_of(rectangle.facts_from(row, column))
  } else {
    Facts { count: 0, below: Side.empty(), above: Side.tied(-cell, 1) }.plus(
      rectangle.facts_from(row, column + 1)
    ).are_true_of(rectangle.facts_from(row, column))
  }

  spec (rows, columns) = (rectangle.rows[row..], rectangle.columns[column..])
  if cell <= rectangle.pivot {
    facts.cut_rows(rows, columns, rectangle.pivot, 1)
    facts.all_below(rows[..1], columns, rectangle.pivot)
  } else {
    facts.cut_columns(rows, columns, rectangle.pivot, 1)
    facts.all_above(rows, columns[..1], rectangle.pivot)
  }
}
