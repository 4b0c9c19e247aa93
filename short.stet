// Walks a short staircase one step at a time. A trial can have a million of those, and trimming
// each or sharing it among lanes would take longer than its steps.

import ./block { Block, one_step }
import ./facts { Facts }
import ./split { Split }

pub const max_length = 256

// Adds the block's cells to `found`.
pub fn walk(block: Block, edit found: Split) {
  require block.length() <= max_length
  proved require found.has_room(block.facts()), found.below <= block.pivot < found.above
  claim found.facts().are_true_of((old found).plus(block.facts()))

  var row: Size = 0, column: Size = 0, count = 0
  while row < block.rows.size and column < block.columns.size {
    decreases block.length() - row - column
    invariant 0 <= count <= row * max_length and found.below <= block.pivot < found.above
    invariant found
      .plus(Facts { ..Facts.empty(), count })
      .plus(block.facts_from(row, column))
      .are_true_of((old found).plus(block.facts()))

    proof one_step(block, row, column)
    cell = block.cell(row, column)
    down = Int(cell <= block.pivot)
    count += down * (block.columns.size - column)
    row += down
    column += 1 - down

    // After the first few blocks, a nearer cell is rare. Any other branch would be mispredicted.
    if (found.below < cell) & (cell < found.above) {
      if cell <= block.pivot { found.meet_below(cell, 1) } else { found.meet_above(cell, 1) }
    }
  }

  found.count += count
}
