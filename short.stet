// Walks a short staircase one step at a time. A trial can have a million of those, and trimming
// each or sharing it among lanes would take longer than its steps.

import ./facts { Facts }
import ./rectangle { Rectangle, one_step }
import ./split { Split }

pub const max_length = 256

// Adds the rectangle's cells to `found`.
pub fn walk(rectangle: Rectangle, edit found: Split) {
  require rectangle.length() <= max_length
  proved require found.has_room(rectangle.facts()), found.below <= rectangle.pivot < found.above
  claim found.facts().are_true_of((old found).plus(rectangle.facts()))

  var row: Size = 0, column: Size = 0, count = 0
  while row < rectangle.rows.size and column < rectangle.columns.size {
    decreases rectangle.length() - row - column
    invariant 0 <= count <= row * max_length and found.below <= rectangle.pivot < found.above
    invariant found
      .plus(Facts { ..Facts.empty(), count })
      .plus(rectangle.facts_from(row, column))
      .are_true_of((old found).plus(rectangle.facts()))

    proof one_step(rectangle, row, column)
    cell = rectangle.cell(row, column)
    down = Int(cell <= rectangle.pivot)
    count += down * (rectangle.columns.size - column)
    row += down
    column += 1 - down

    // After the first few blocks, a nearer cell is rare. Any other branch would be mispredicted.
    if (found.below < cell) & (cell < found.above) {
      if cell <= rectangle.pivot { found.meet_below(cell, 1) } else { found.meet_above(cell, 1) }
    }
  }

  found.count += count
}
