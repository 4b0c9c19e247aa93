// Lemmas about cutting a block at the corners of its staircase.

part of block

// The staircase crosses this diagonal in one of the rows `row..=row + left`.
spec fn Block.brackets(self, steps: Int, row: Int, left: Int, most: Int) -> Bool {
  last = row + left
  0 <= left <= most
    and max(steps - @columns.size, 0) <= row
    and last <= min(steps, @rows.size)
    and (row == 0
      or steps - row == @columns.size
      or @rows[row - 1] - @columns[steps - row] <= @pivot)
    and (last == steps or last == @rows.size or @rows[last] - @columns[steps - last - 1] > @pivot)
}

pub proof fn corners_are_in_order(block: Block, first: Corner, second: Corner) {
  require block.has_corner(first.row, first.column), block.has_corner(second.row, second.column)
  require first.row + first.column <= second.row + second.column
  claim first.row <= second.row and first.column <= second.column
}

// What's noted of the rows before `row` in the columns from `column` on, if none is above the
// pivot.
spec fn Block.top_right(self, row: Int, column: Int) -> Facts {
  require 0 <= row <= @rows.size, 0 <= column <= @columns.size

  if row == 0 or column == @columns.size { return Facts.empty() }
  below = Side.tied(@rows[row - 1] - @columns[column], 1)
  Facts { count: row * (@columns.size - column), below, above: Side.empty() }
}

spec fn Block.bottom_left(self, row: Int, column: Int) -> Facts {
  require 0 <= row <= @rows.size, 0 <= column <= @columns.size

  if column == 0 or row == @rows.size { return Facts.empty() }
  Facts { count: 0, below: Side.empty(), above: Side.tied(@columns[column - 1] - @rows[row], 1) }
}

proof fn top_right_is_true(block: Block, row: Int, column: Int) {
  require 0 <= row <= block.rows.size, 0 <= column <= block.columns.size
  require row == 0
    or column == block.columns.size
    or block.rows[row - 1] - block.columns[column] <= block.pivot
  claim block.top_right(row, column)
    .are_true_of(facts.of(block.rows[..row], block.columns[column..], block.pivot))

  if row > 0 and column < block.columns.size {
    facts.all_below(block.rows[..row], block.columns[column..], block.pivot)
  }
}

proof fn bottom_left_is_true(block: Block, row: Int, column: Int) {
  require 0 <= row <= block.rows.size, 0 <= column <= block.columns.size
  require column == 0
    or row == block.rows.size
    or block.rows[row] - block.columns[column - 1] > block.pivot
  claim block.bottom_left(row, column)
    .are_true_of(facts.of(block.rows[row..], block.columns[..column], block.pivot))

  if column == 0 or row == block.rows.size {
    facts.no_cells(block.rows[row..], block.columns[..column], block.pivot)
  } else {
    facts.all_above(block.rows[row..], block.columns[..column], block.pivot)
  }
}

pub proof fn quarters(block: Block, row: Int, column: Int) {
  require 0 <= row <= block.rows.size, 0 <= column <= block.columns.size
  claim block.facts() == block.facts_up_to(row, column).plus(block.facts_past(row, column))

  facts.cut_rows(block.rows, block.columns, block.pivot, row)
  facts.cut_columns(block.rows[..row], block.columns, block.pivot, column)
  facts.cut_columns(block.rows[row..], block.columns, block.pivot, column)
}

proof fn trimming_rows(block: Block, top: Int, bottom: Int) {
  require block.has_corner(top, 0), block.has_corner(bottom, block.columns.size), top <= bottom
  claim block.top_right(top, 0)
    .plus(facts.of(block.rows[top..bottom], block.columns, block.pivot))
    .plus(block.bottom_left(bottom, block.columns.size))
    .are_true_of(block.facts())

  facts.cut_rows(block.rows, block.columns, block.pivot, bottom)
  facts.cut_rows(block.rows[..bottom], block.columns, block.pivot, top)
  top_right_is_true(block, top, 0)
  bottom_left_is_true(block, bottom, block.columns.size)
}

// Columns can be dropped unseen, if one that's kept is on the same side of the pivot and nearer.
pub proof fn trimming_left(rows: [Int], columns: [Int], pivot: Int, left: Int) {
  require rows.size > 0, rows.is_sorted(), columns.is_sorted(), 0 <= left < columns.size
  require pivot < rows[0] - columns[left], rows[0] - columns[0] < facts.far
  claim facts.of(rows, columns[left..], pivot).are_true_of(facts.of(rows, columns, pivot))

  if left > 0 {
    facts.cut_columns(rows, columns, pivot, left)
    facts.all_above(rows, columns[..left], pivot)
  }
}

proof fn trimming_columns(block: Block, top: Int, bottom: Int, left: Int, end: Int) {
  spec rows = block.rows[top..bottom]

  require 0 <= top < bottom <= block.rows.size,
    0 <= left < block.columns.size,
    0 < end <= block.columns.size
  require block.rows[top] - block.columns[left] > block.pivot
  require block.rows[bottom - 1] - block.columns[end - 1] <= block.pivot

  claim left < end - 1
  claim Facts { ..Facts.empty(), count: (bottom - top) * (block.columns.size - end) }.plus(
    facts.of(rows, block.columns[left..end], block.pivot)
  ).are_true_of(facts.of(rows, block.columns, block.pivot))

  trimming_left(rows, block.columns[..end], block.pivot, left)
  if end < block.columns.size {
    facts.cut_columns(rows, block.columns, block.pivot, end)
    facts.all_below(rows, block.columns[end..], block.pivot)
    facts.side_has(rows, block.columns[..end], block.pivot, rows.size - 1, end - 1)
  }
}

pub spec fn Block.facts_from(self, row: Int, column: Int) -> Facts {
  require 0 <= row <= @rows.size, 0 <= column <= @columns.size

  facts.of(@rows[row..], @columns[column..], @pivot)
}

// A step passes the rest of a row or of a column, and its own cell is the nearest of those.
pub proof fn one_step(block: Block, row: Int, column: Int) {
  spec cell = block.rows[row] - block.columns[column]

  require 0 <= row < block.rows.size, 0 <= column < block.columns.size

  claim if cell <= block.pivot {
    Facts {
      count: block.columns.size - column,
      below: Side.tied(cell, 1),
      above: Side.empty(),
    }.plus(block.facts_from(row + 1, column)).are_true_of(block.facts_from(row, column))
  } else {
    Facts { count: 0, below: Side.empty(), above: Side.tied(-cell, 1) }.plus(
      block.facts_from(row, column + 1)
    ).are_true_of(block.facts_from(row, column))
  }

  spec (rows, columns) = (block.rows[row..], block.columns[column..])
  if cell <= block.pivot {
    facts.cut_rows(rows, columns, block.pivot, 1)
    facts.all_below(rows[..1], columns, block.pivot)
  } else {
    facts.cut_columns(rows, columns, block.pivot, 1)
    facts.all_above(rows, columns[..1], block.pivot)
  }
}
