// What a walk should find out about a rectangle of the table, for claims to use. The facts of two
// rectangles add up to those of both, so each way of walking is proved by itself.

part proofs/dividing, proofs/sides

import ./listing

// Every difference is less than this, and more than its negative.
pub const far: i128 = 1 << 64

// The cells that are at or below a pivot. `ties` of them equal the highest, which is `nearest`.
pub spec data Side { cells: Int, nearest: Int, ties: Int }

pub spec fn Side.empty() -> Side { Side { cells: 0, nearest: -far, ties: 0 } }

// Some cells that all have this value.
pub spec fn Side.tied(value: Int, ties: Int) -> Side { Side { cells: ties, nearest: value, ties } }

pub spec fn Side.plus(self, other: Side) -> Side {
  Side {
    cells: @cells + other.cells,
    nearest: max(@nearest, other.nearest),
    ties: (if @nearest >= other.nearest { @ties } else { 0 })
      + (if other.nearest >= @nearest { other.ties } else { 0 }),
  }
}

// A walk has to find the nearest value, but needn't look at every cell or notice every tie.
pub spec fn Side.is_true_of(self, all: Side) -> Bool {
  @nearest == all.nearest and @ties <= all.ties and @cells <= all.cells
}

spec fn row_side(row: Int, columns: [Int], pivot: Int) -> Side {
  claim result.cells == columns.count(column => row - column <= pivot)
  claim result.is_possible(pivot)

  last = columns.last() else return Side.empty()
  before = row_side(row, columns[..columns.size - 1], pivot)
  if row - last <= pivot { before.plus(Side.tied(row - last, 1)) } else { before }
}

pub spec fn side(rows: [Int], columns: [Int], pivot: Int) -> Side {
  opaque

  claim result.is_possible(pivot)

  last = rows.last() else return Side.empty()
  side(rows[..rows.size - 1], columns, pivot).plus(row_side(last, columns, pivot))
}

pub spec fn Side.is_possible(self, pivot: Int) -> Bool {
  0 <= @ties <= @cells and (@nearest == -far or (-far < @nearest <= pivot and @ties > 0))
}

// Swapping the groups negates each cell, so `above` is the other side of the swapped table.
pub spec data Facts { count: Int, below: Side, above: Side }

pub spec fn of(rows: [Int], columns: [Int], pivot: Int) -> Facts {
  below = side(rows, columns, pivot)
  Facts { count: below.cells, below, above: side(columns, rows, -pivot - 1) }
}

pub spec fn Facts.empty() -> Facts { Facts { count: 0, below: Side.empty(), above: Side.empty() } }

pub spec fn Facts.plus(self, other: Facts) -> Facts {
  Facts {
    count: @count + other.count,
    below: @below.plus(other.below),
    above: @above.plus(other.above),
  }
}

pub spec fn Facts.are_true_of(self, all: Facts) -> Bool {
  @count == all.count and @below.is_true_of(all.below) and @above.is_true_of(all.above)
}

pub proof fn sides_have_every_cell(rows: [Int], columns: [Int], pivot: Int) {
  claim of(rows, columns, pivot).count + of(rows, columns, pivot).above.cells
    == rows.size * columns.size

  side_counts(rows, columns, pivot)
  listing.swapping_counts_the_rest(rows, columns, pivot)
}

pub proof fn cut_rows(rows: [Int], columns: [Int], pivot: Int, at: Int) {
  require 0 <= at <= rows.size
  claim of(rows, columns, pivot)
    == of(rows[..at], columns, pivot).plus(of(rows[at..], columns, pivot))

  side_by_rows(rows, columns, pivot, at)
  side_by_columns(columns, rows, -pivot - 1, at)
}

pub proof fn cut_columns(rows: [Int], columns: [Int], pivot: Int, at: Int) {
  require 0 <= at <= columns.size
  claim of(rows, columns, pivot)
    == of(rows, columns[..at], pivot).plus(of(rows, columns[at..], pivot))

  side_by_columns(rows, columns, pivot, at)
  side_by_rows(columns, rows, -pivot - 1, at)
}

pub proof fn no_cells(rows: [Int], columns: [Int], pivot: Int) {
  require rows.size == 0 or columns.size == 0
  claim of(rows, columns, pivot) == Facts.empty()
}

// If a sorted table's highest cell is at or below the pivot, they all are.
pub proof fn all_below(rows: [Int], columns: [Int], pivot: Int) {
  spec all = of(rows, columns, pivot)

  require rows.size > 0, columns.size > 0, rows.is_sorted(), columns.is_sorted()
  require -far < rows[rows.size - 1] - columns[0] <= pivot

  claim all.count == rows.size * columns.size and all.above == Side.empty()
  claim all.below.nearest == rows[rows.size - 1] - columns[0]

  side_is_empty(columns, rows, -pivot - 1)
  side_has(rows, columns, pivot, rows.size - 1, 0)
  side_within(rows, columns, pivot, rows[rows.size - 1] - columns[0])
}

pub proof fn all_above(rows: [Int], columns: [Int], pivot: Int) {
  spec all = of(rows, columns, pivot)

  require rows.size > 0, columns.size > 0, rows.is_sorted(), columns.is_sorted()
  require pivot < rows[0] - columns[columns.size - 1] < far

  claim all.below == Side.empty() and all.above.nearest == columns[columns.size - 1] - rows[0]
}

// A row's cells are at or below the pivot from its `edge` on.
pub proof fn one_row(rows: [Int], columns: [Int], pivot: Int, row: Int, edge: Int) {
  spec below = side(rows[row..row + 1], columns, pivot)

  require 0 <= row < rows.size, 0 <= edge < columns.size, columns.is_sorted(), rows.is_sorted()
  require edge == 0 or rows[row] - columns[edge - 1] > pivot
  require -far < rows[row] - columns[edge] <= pivot

  claim below.cells == columns.size - edge and below.nearest == rows[row] - columns[edge]

  side_by_columns(rows[row..row + 1], columns, pivot, edge)
  all_below(rows[row..row + 1], columns[edge..], pivot)
}

// The highest cell of a sorted table is tied with those of any rows and columns that repeat its
// own.
pub proof fn highest_ties(rows: [Int], columns: [Int], pivot: Int, height: Int, width: Int) {
  spec top = rows.size - height

  require 0 < height <= rows.size, 0 < width <= columns.size, rows.is_sorted(), columns.is_sorted()
  require rows[top] == rows[rows.size - 1], columns[width - 1] == columns[0]
  require -far < rows[top] - columns[0] <= pivot

  claim side(rows, columns, pivot).ties >= height * width

  all_below(rows, columns, pivot)
  all_below(rows[top..], columns[..width], pivot)
  side_by_rows(rows, columns, pivot, top)
  side_by_columns(rows[top..], columns, pivot, width)
  side_at(rows[top..], columns[..width], pivot, rows[top] - columns[0])
  side_is_empty(rows[top..], columns[..width], rows[top] - columns[0] - 1)
  side_counts(rows[top..], columns[..width], rows[top] - columns[0] - 1)
}
