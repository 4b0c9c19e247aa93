// Lemmas about one side of a trial, each by induction on the rows and then on the columns.

part of facts

pub proof fn side_counts(rows: [Int], columns: [Int], trial: Int) {
  spec found = side(rows, columns, trial)

  claim found.cells == listing.cells_at_most(rows, columns, trial)

  if rows.size > 0 { side_counts(rows[..rows.size - 1], columns, trial) }
}

proof fn row_side_at(row: Int, columns: [Int], trial: Int, value: Int) {
  spec found = row_side(row, columns, trial)

  require found.nearest <= value <= trial

  claim columns.count(column => row - column <= value) == found.cells
  claim columns.count(column => row - column <= value - 1)
    == found.cells - if value == found.nearest { found.ties } else { 0 }
}

// No cell lies between the nearest and the trial.
pub proof fn side_at(rows: [Int], columns: [Int], trial: Int, value: Int) {
  spec found = side(rows, columns, trial)

  require found.nearest <= value <= trial

  claim listing.cells_at_most(rows, columns, value) == found.cells
  claim listing.cells_at_most(rows, columns, value - 1)
    == found.cells - if value == found.nearest { found.ties } else { 0 }

  if rows.size > 0 {
    side_at(rows[..rows.size - 1], columns, trial, value)
    row_side_at(rows[rows.size - 1], columns, trial, value)
  }
}

pub proof fn side_by_rows(rows: [Int], columns: [Int], trial: Int, at: Int) {
  require 0 <= at <= rows.size
  claim side(rows, columns, trial)
    == side(rows[..at], columns, trial).plus(side(rows[at..], columns, trial))

  if at < rows.size { side_by_rows(rows[..rows.size - 1], columns, trial, at) }
}

proof fn row_side_by_columns(row: Int, columns: [Int], trial: Int, at: Int) {
  require 0 <= at <= columns.size
  claim row_side(row, columns, trial)
    == row_side(row, columns[..at], trial).plus(row_side(row, columns[at..], trial))

  if at < columns.size {
    row_side_by_columns(row, columns[..columns.size - 1], trial, at)
  }
}

pub proof fn side_by_columns(rows: [Int], columns: [Int], trial: Int, at: Int) {
  require 0 <= at <= columns.size
  claim side(rows, columns, trial)
    == side(rows, columns[..at], trial).plus(side(rows, columns[at..], trial))

  if rows.size > 0 {
    side_by_columns(rows[..rows.size - 1], columns, trial, at)
    row_side_by_columns(rows[rows.size - 1], columns, trial, at)
  }
}

proof fn row_side_within(row: Int, columns: [Int], trial: Int, value: Int) {
  require value >= -far, every column in columns { row - column <= value or row - column > trial }
  claim row_side(row, columns, trial).nearest <= value
}

pub proof fn side_within(rows: [Int], columns: [Int], trial: Int, value: Int) {
  require value >= -far
  require every row in rows {
    every column in columns { row - column <= value or row - column > trial }
  }

  claim side(rows, columns, trial).nearest <= value

  if rows.size > 0 {
    side_within(rows[..rows.size - 1], columns, trial, value)
    row_side_within(rows[rows.size - 1], columns, trial, value)
  }
}

proof fn row_side_has(row: Int, columns: [Int], trial: Int, column: Int) {
  require 0 <= column < columns.size, row - columns[column] <= trial
  claim row_side(row, columns, trial).nearest >= row - columns[column]
}

pub proof fn side_has(rows: [Int], columns: [Int], trial: Int, row: Int, column: Int) {
  require 0 <= row < rows.size, 0 <= column < columns.size, rows[row] - columns[column] <= trial
  claim side(rows, columns, trial).nearest >= rows[row] - columns[column]

  if row < rows.size - 1 {
    side_has(rows[..rows.size - 1], columns, trial, row, column)
  } else {
    row_side_has(rows[row], columns, trial, column)
  }
}

pub proof fn side_is_empty(rows: [Int], columns: [Int], trial: Int) {
  require every row in rows {
    every column in columns { row - column > trial }
  }

  claim side(rows, columns, trial) == Side.empty()

  if rows.size > 0 { side_is_empty(rows[..rows.size - 1], columns, trial) }
}
