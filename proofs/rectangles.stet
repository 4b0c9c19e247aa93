// Lemmas about the facts of a whole rectangle, and about cutting one in two.

part of facts

pub proof fn sides_have_every_cell(rows: [Int], columns: [Int], pivot: Int) {
  claim of(rows, columns, pivot).count + of(rows, columns, pivot).above.cells
    == rows.size * columns.size

  side_counts(rows, columns, pivot)
  listing.swapping_counts_the_rest(rows, columns, pivot)
}

pub proof fn cut_rows(rows: [Int], columns: [Int], pivot: Int, at: Int) {
  require 0 <= at <= rows.size
  claim of(rows, columns, pivot)
    == of(rows[..at], columns, pivot).plus(of(rows[at..], columns, pivot))

  side_by_rows(rows, columns, pivot, at)
  side_by_columns(columns, rows, -pivot - 1, at)
}

pub proof fn cut_columns(rows: [Int], columns: [Int], pivot: Int, at: Int) {
  require 0 <= at <= columns.size
  claim of(rows, columns, pivot)
    == of(rows, columns[..at], pivot).plus(of(rows, columns[at..], pivot))

  side_by_columns(rows, columns, pivot, at)
  side_by_rows(columns, rows, -pivot - 1, at)
}

pub proof fn no_cells(rows: [Int], columns: [Int], pivot: Int) {
  require rows.size == 0 or columns.size == 0
  claim of(rows, columns, pivot) == Facts.empty()
}

// If a sorted table's highest cell is at or below the pivot, they all are.
pub proof fn all_below(rows: [Int], columns: [Int], pivot: Int) {
  spec all = of(rows, columns, pivot)

  require rows.size > 0, columns.size > 0, rows.is_sorted(), columns.is_sorted()
  require -far < rows[rows.size - 1] - columns[0] <= pivot

  claim all.count == rows.size * columns.size and all.above == Side.empty()
  claim all.below.nearest == rows[rows.size - 1] - columns[0]

  side_is_empty(columns, rows, -pivot - 1)
  side_has(rows, columns, pivot, rows.size - 1, 0)
  side_within(rows, columns, pivot, rows[rows.size - 1] - columns[0])
}

pub proof fn all_above(rows: [Int], columns: [Int], pivot: Int) {
  spec all = of(rows, columns, pivot)

  require rows.size > 0, columns.size > 0, rows.is_sorted(), columns.is_sorted()
  require pivot < rows[0] - columns[columns.size - 1] < far

  claim all.below == Side.empty() and all.above.nearest == columns[columns.size - 1] - rows[0]
}

// A row's cells are at or below the pivot from its `edge` on.
pub proof fn one_row(rows: [Int], columns: [Int], pivot: Int, row: Int, edge: Int) {
  spec below = side(rows[row..row + 1], columns, pivot)

  require 0 <= row < rows.size, 0 <= edge < columns.size, columns.is_sorted(), rows.is_sorted()
  require edge == 0 or rows[row] - columns[edge - 1] > pivot
  require -far < rows[row] - columns[edge] <= pivot

  claim below.cells == columns.size - edge and below.nearest == rows[row] - columns[edge]

  side_by_columns(rows[row..row + 1], columns, pivot, edge)
  all_below(rows[row..row + 1], columns[edge..], pivot)
}

// The highest cell of a sorted table is tied with those of any rows and columns that repeat its
// own.
pub proof fn highest_ties(rows: [Int], columns: [Int], pivot: Int, height: Int, width: Int) {
  spec top = rows.size - height

  require 0 < height <= rows.size, 0 < width <= columns.size, rows.is_sorted(), columns.is_sorted()
  require rows[top] == rows[rows.size - 1], columns[width - 1] == columns[0]
  require -far < rows[top] - columns[0] <= pivot

  claim side(rows, columns, pivot).ties >= height * width

  all_below(rows, columns, pivot)
  all_below(rows[top..], columns[..width], pivot)
  side_by_rows(rows, columns, pivot, top)
  side_by_columns(rows[top..], columns, pivot, width)
  side_at(rows[top..], columns[..width], pivot, rows[top] - columns[0])
  side_is_empty(rows[top..], columns[..width], rows[top] - columns[0] - 1)
  side_counts(rows[top..], columns[..width], rows[top] - columns[0] - 1)
}
