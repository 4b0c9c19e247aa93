// Describes a staircase a row at a time, which is how leaps and tiles walk it.

part of rectangle

pub spec fn Staircase.facts_of_rows(self, from: Int, to: Int) -> Facts {
  require 0 <= from <= to <= @rows.size

  facts.of(@rows[from..to], @columns, @pivot)
}

pub spec fn Staircase.is_last_above(self, row: Int, column: Int) -> Bool {
  0 <= row < @rows.size
    and 0 <= column < @columns.size - 1
    and @columns[column] < @rows[row] - @pivot <= @columns[column + 1]
}

// What a walk notes of a row, given its last column that's above the pivot.
pub spec fn Staircase.row_facts(self, row: Int, column: Int) -> Facts {
  require @is_last_above(row, column)

  Facts {
    count: @columns.size - 1 - column,
    below: Side.tied(@rows[row] - @columns[column + 1], 1),
    above: Side.tied(@columns[column] - @rows[row], 1),
  }
}

pub proof fn no_rows(stairs: Staircase, row: Int) {
  require 0 <= row <= stairs.rows.size
  claim stairs.facts_of_rows(row, row) == Facts.empty()

  facts.no_cells(stairs.rows[row..row], stairs.columns, stairs.pivot)
}

pub proof fn joining_rows(stairs: Staircase, from: Int, middle: Int, to: Int) {
  require 0 <= from <= middle <= to <= stairs.rows.size
  claim stairs.facts_of_rows(from, to)
    == stairs.facts_of_rows(from, middle).plus(stairs.facts_of_rows(middle, to))

  facts.cut_rows(stairs.rows[from..to], stairs.columns, stairs.pivot, middle - from)
}

pub proof fn next_row(stairs: Staircase, from: Int, row: Int, column: Int) {
  require 0 <= from <= row, stairs.is_last_above(row, column)
  claim stairs.facts_of_rows(from, row)
    .plus(stairs.row_facts(row, column))
    .are_true_of(stairs.facts_of_rows(from, row + 1))

  spec one = stairs.rows[row..row + 1]
  facts.cut_columns(one, stairs.columns, stairs.pivot, column + 1)
  facts.all_above(one, stairs.columns[..column + 1], stairs.pivot)
  facts.all_below(one, stairs.columns[column + 1..], stairs.pivot)
  joining_rows(stairs, from, row, row + 1)
}
