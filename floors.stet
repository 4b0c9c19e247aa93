// Counts the cells of each group's lowest reading apart from the rest.
//
// Many plants may share that reading, as those that yield nothing do. Their cells are then most of
// a value's ties, which a walk would undercount, and a jump in the counts, which a sketch would
// blur.

import ./block { Block, run_length }
import ./split { Split }

// Returns how many readings equal the first.
pub fn size(readings: [Int]) -> Int {
  run_length(readings.size, index => readings[index] == readings[0])
}

// Adds the cells of both floors to `found`, with all of their ties, and returns the other cells.
pub fn remove(table: Block, edit found: Split) -> Block {
  rest = remove_rows(table, edit found)
  var swapped = Split.empty()
  inner = remove_rows(rest.swapped(), edit swapped).swapped()
  found.add_swapped(swapped, i128(rest.rows.size) * (rest.columns.size - inner.columns.size))
  inner
}

fn remove_rows(block: Block, edit found: Split) -> Block {
  if block.rows.is_empty() { return block }

  Block { rows, columns, trial } = block
  height = size(rows)
  edge = columns.size.partition_point(column => block.cell(0, column) > trial)
  found.count += i128(height) * (columns.size - edge)
  if edge < columns.size {
    found.meet_below(block.cell(0, edge), i128(height) * size(columns[edge..]))
  }

  if edge > 0 {
    width = run_length(edge, back => columns[edge - 1 - back] == columns[edge - 1])
    found.meet_above(block.cell(0, edge - 1), i128(height) * width)
  }

  Block(rows[height..], columns, trial)
}
