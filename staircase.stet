// Counts the differences at or below a trial value.
//
// Picture a table with `rows[i] - columns[j]` in each cell. Both arrays are sorted, so the cells
// rise down a column and fall along a row. Those above the trial are then in the bottom left, and
// their edge is a staircase that only goes right and down.

// How a trial value divides the table.
pub data Split {
  count: i128,  // How many differences are at or below the trial.
  below: i128,  // The largest of those.
  above: i128,  // The smallest of the others.
}

pub fn smallest(rows: [Int], columns: [Int]) -> i128 {
  require rows.size > 0, columns.size > 0

  i128(rows[0]) - columns[columns.size - 1]
}

pub fn largest(rows: [Int], columns: [Int]) -> i128 {
  require rows.size > 0, columns.size > 0

  i128(rows[rows.size - 1]) - columns[0]
}

// Both arrays have to be sorted, and the trial has to have a difference on each side.
pub fn split(rows: [Int], columns: [Int], trial: i128) -> Split {
  require rows.size > 0, columns.size > 0
  require smallest(rows, columns) <= trial < largest(rows, columns)

  var found = Split { count: 0, below: smallest(rows, columns), above: largest(rows, columns) }
  var row = 0, column = 0
  while row < rows.size and column < columns.size {
    difference = i128(rows[row]) - columns[column]
    if difference > trial {
      found.above = min(found.above, difference)
      column += 1
    } else {
      found.below = max(found.below, difference)
      found.count += columns.size - column
      row += 1
    }
  }

  found
}
