// What a walk should find out about a rectangle of the table, for claims to use. The facts of two
// rectangles add up to those of both, so each way of walking is proved by itself.

part proofs/dividing, proofs/rectangles, proofs/sides

import ./listing

// Every difference is less than this, and more than its negative.
pub const far: i128 = 1 << 64

// The cells that are at or below a pivot. `ties` of them equal the highest, which is `nearest`.
pub spec data Side { cells: Int, nearest: Int, ties: Int }

pub spec fn Side.empty() -> Side { Side { cells: 0, nearest: -far, ties: 0 } }

// Some cells that all have this value.
pub spec fn Side.tied(value: Int, ties: Int) -> Side { Side { cells: ties, nearest: value, ties } }

pub spec fn Side.plus(self, other: Side) -> Side {
  Side {
    cells: @cells + other.cells,
    nearest: max(@nearest, other.nearest),
    ties: (if @nearest >= other.nearest { @ties } else { 0 })
      + (if other.nearest >= @nearest { other.ties } else { 0 }),
  }
}

// A walk has to find the nearest value, but needn't look at every cell or notice every tie.
pub spec fn Side.is_true_of(self, all: Side) -> Bool {
  @nearest == all.nearest and @ties <= all.ties and @cells <= all.cells
}

spec fn row_side(row: Int, columns: [Int], pivot: Int) -> Side {
  claim result.cells == columns.count(column => row - column <= pivot)
  claim result.is_possible(pivot)

  last = columns.last() else return Side.empty()
  before = row_side(row, columns[..columns.size - 1], pivot)
  if row - last <= pivot { before.plus(Side.tied(row - last, 1)) } else { before }
}

pub spec fn side(rows: [Int], columns: [Int], pivot: Int) -> Side {
  opaque

  claim result.is_possible(pivot)

  last = rows.last() else return Side.empty()
  side(rows[..rows.size - 1], columns, pivot).plus(row_side(last, columns, pivot))
}

pub spec fn Side.is_possible(self, pivot: Int) -> Bool {
  0 <= @ties <= @cells and (@nearest == -far or (-far < @nearest <= pivot and @ties > 0))
}

// Swapping the groups negates each cell, so `above` is the other side of the swapped table.
pub spec data Facts { count: Int, below: Side, above: Side }

pub spec fn of(rows: [Int], columns: [Int], pivot: Int) -> Facts {
  below = side(rows, columns, pivot)
  Facts { count: below.cells, below, above: side(columns, rows, -pivot - 1) }
}

pub spec fn Facts.empty() -> Facts { Facts { count: 0, below: Side.empty(), above: Side.empty() } }

pub spec fn Facts.plus(self, other: Facts) -> Facts {
  Facts {
    count: @count + other.count,
    below: @below.plus(other.below),
    above: @above.plus(other.above),
  }
}

pub spec fn Facts.are_true_of(self, all: Facts) -> Bool {
  @count == all.count and @below.is_true_of(all.below) and @above.is_true_of(all.above)
}
