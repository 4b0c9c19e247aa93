// Lemmas about one side of a pivot, each by induction on the rows and then on the columns.

part of facts

pub proof fn side_counts(rows: [Int], columns: [Int], pivot: Int) {
  spec found = side(rows, columns, pivot)

  claim found.cells == listing.cells_at_most(rows, columns, pivot)

  if rows.size > 0 { side_counts(rows[..rows.size - 1], columns, pivot) }
}

proof fn row_side_at(row: Int, columns: [Int], pivot: Int, value: Int) {
  spec found = row_side(row, columns, pivot)

  require found.nearest <= value <= pivot

  claim columns.count(column => row - column <= value) == found.cells
  claim columns.count(column => row - column <= value - 1)
    == found.cells - if value == found.nearest { found.ties } else { 0 }
}

// No cell lies between the nearest and the pivot.
pub proof fn side_at(rows: [Int], columns: [Int], pivot: Int, value: Int) {
  spec found = side(rows, columns, pivot)

  require found.nearest <= value <= pivot

  claim listing.cells_at_most(rows, columns, value) == found.cells
  claim listing.cells_at_most(rows, columns, value - 1)
    == found.cells - if value == found.nearest { found.ties } else { 0 }

  if rows.size > 0 {
    side_at(rows[..rows.size - 1], columns, pivot, value)
    row_side_at(rows[rows.size - 1], columns, pivot, value)
  }
}

pub proof fn side_by_rows(rows: [Int], columns: [Int], pivot: Int, at: Int) {
  require 0 <= at <= rows.size
  claim side(rows, columns, pivot)
    == side(rows[..at], columns, pivot).plus(side(rows[at..], columns, pivot))

  if at < rows.size { side_by_rows(rows[..rows.size - 1], columns, pivot, at) }
}

proof fn row_side_by_columns(row: Int, columns: [Int], pivot: Int, at: Int) {
  require 0 <= at <= columns.size
  claim row_side(row, columns, pivot)
    == row_side(row, columns[..at], pivot).plus(row_side(row, columns[at..], pivot))

  if at < columns.size {
    row_side_by_columns(row, columns[..columns.size - 1], pivot, at)
  }
}

pub proof fn side_by_columns(rows: [Int], columns: [Int], pivot: Int, at: Int) {
  require 0 <= at <= columns.size
  claim side(rows, columns, pivot)
    == side(rows, columns[..at], pivot).plus(side(rows, columns[at..], pivot))

  if rows.size > 0 {
    side_by_columns(rows[..rows.size - 1], columns, pivot, at)
    row_side_by_columns(rows[rows.size - 1], columns, pivot, at)
  }
}

proof fn row_side_within(row: Int, columns: [Int], pivot: Int, value: Int) {
  require value >= -far, every column in columns { row - column <= value or row - column > pivot }
  claim row_side(row, columns, pivot).nearest <= value
}

pub proof fn side_within(rows: [Int], columns: [Int], pivot: Int, value: Int) {
  require value >= -far
  require every row in rows {
    every column in columns { row - column <= value or row - column > pivot }
  }

  claim side(rows, columns, pivot).nearest <= value

  if rows.size > 0 {
    side_within(rows[..rows.size - 1], columns, pivot, value)
    row_side_within(rows[rows.size - 1], columns, pivot, value)
  }
}

proof fn row_side_has(row: Int, columns: [Int], pivot: Int, column: Int) {
  require 0 <= column < columns.size, row - columns[column] <= pivot
  claim row_side(row, columns, pivot).nearest >= row - columns[column]
}

pub proof fn side_has(rows: [Int], columns: [Int], pivot: Int, row: Int, column: Int) {
  require 0 <= row < rows.size, 0 <= column < columns.size, rows[row] - columns[column] <= pivot
  claim side(rows, columns, pivot).nearest >= rows[row] - columns[column]

  if row < rows.size - 1 {
    side_has(rows[..rows.size - 1], columns, pivot, row, column)
  } else {
    row_side_has(rows[row], columns, pivot, column)
  }
}

pub proof fn side_is_empty(rows: [Int], columns: [Int], pivot: Int) {
  require every row in rows {
    every column in columns { row - column > pivot }
  }

  claim side(rows, columns, pivot) == Side.empty()

  if rows.size > 0 { side_is_empty(rows[..rows.size - 1], columns, pivot) }
}
