// Counts the cells of each group's lowest reading apart from the rest.
//
// Many plants may share that reading, as those that yield nothing do. Their cells are then most of
// a value's ties, which a walk would undercount, and a jump in the counts, which a sketch would
// blur.

import ./facts
import ./rectangle { Rectangle, run_length }
import ./split { Split, any_table_fits }

// Returns how many readings equal the first.
pub fn size(readings: [Int]) -> Int {
  claim min(readings.size, 1) <= result <= readings.size
  claim result == 0 or readings[result - 1] == readings[0]

  run_length(readings.size, index => readings[index] == readings[0])
}

// Adds the cells of both floors to `found`, with all of their ties, and returns the other cells.
pub fn remove(table: Rectangle, edit found: Split) -> Rectangle {
  proved require found.has_room(table.facts())
  claim found.plus(result.facts()).are_true_of((old found).plus(table.facts()))
  claim never allocates

  rest = remove_rows(table, edit found)
  var swapped = Split.empty()
  inner = remove_rows(rest.swapped(), edit swapped).swapped()
  proof facts.sides_have_every_cell(rest.rows, rest.columns, rest.pivot)
  proof facts.sides_have_every_cell(inner.rows, inner.columns, inner.pivot)
  found.add_swapped(swapped, i128(rest.rows.size) * (rest.columns.size - inner.columns.size))
  inner
}

fn remove_rows(rectangle: Rectangle, edit found: Split) -> Rectangle {
  proved require found.has_room(rectangle.facts())
  claim found.plus(result.facts()).are_true_of((old found).plus(rectangle.facts()))
  claim result.columns == rectangle.columns and result.pivot == rectangle.pivot

  if rectangle.rows.is_empty() { return rectangle }

  Rectangle { rows, columns, pivot } = rectangle
  height = size(rows)
  edge = columns.size.partition_point(column => rectangle.cell(0, column) > pivot)
  spec floor = rows[..height]
  spec (left, right) =
    (facts.of(floor, columns[..edge], pivot), facts.of(floor, columns[edge..], pivot))

  proof facts.cut_rows(rows, columns, pivot, height)
  proof facts.cut_columns(floor, columns, pivot, edge)
  if edge < columns.size {
    width = size(columns[edge..])
    proof facts.all_below(floor, columns[edge..], pivot)
    proof facts.highest_ties(floor, columns[edge..], pivot, height, width)
    found.count += i128(height) * (columns.size - edge)
    found.meet_below(rectangle.cell(0, edge), i128(height) * width)
  }

  prove found.facts().are_true_of((old found).plus(right)) by {
    if edge == columns.size { facts.no_cells(floor, columns[edge..], pivot) }
  }

  spec with_right = found
  if edge > 0 {
    width = run_length(edge, back => columns[edge - 1 - back] == columns[edge - 1])
    proof facts.all_above(floor, columns[..edge], pivot)
    proof facts.highest_ties(columns[..edge], floor, -pivot - 1, width, height)
    found.meet_above(rectangle.cell(0, edge - 1), i128(height) * width)
  }

  prove found.facts().are_true_of(with_right.plus(left)) by {
    if edge == 0 { facts.no_cells(floor, columns[..edge], pivot) }
  }

  Rectangle(rows[height..], columns, pivot)
}
