// The least of some rows' gaps gives their nearest cell, and each row that has it is a tie.

part of leaps

proof fn least_gap_below(
  stairs: Staircase,
  first_row: Int,
  height: Int,
  last_above: [Int],
  gaps: [u64],
  gap: Int,
) {
  spec side = stairs.facts_of_rows(first_row, first_row + height).below
  spec nearest = stairs.pivot - gap

  require 0 <= height <= min(last_above.size, gaps.size),
    0 <= first_row <= stairs.rows.size - height
  require every lane in 0..height {
    stairs.is_last_above(first_row + lane, last_above[lane])
      and gap <= gaps[lane]
      and gaps[lane]
        == stairs.columns[last_above[lane] + 1] - (stairs.rows[first_row + lane] - stairs.pivot)
  }

  claim height == 0 or side.nearest <= nearest
  claim gaps[..height].count(other => other == gap)
    <= if side.nearest == nearest { side.ties } else { 0 }
  claim height <= side.cells

  if height > 0 {
    least_gap_below(stairs, first_row, height - 1, last_above, gaps, gap)
    rectangle.next_row(stairs, first_row, first_row + height - 1, last_above[height - 1])
  }
}

proof fn least_gap_above(
  stairs: Staircase,
  first_row: Int,
  height: Int,
  last_above: [Int],
  gaps: [u64],
  gap: Int,
) {
  spec side = stairs.facts_of_rows(first_row, first_row + height).above
  spec nearest = -stairs.pivot - gap

  require 0 <= height <= min(last_above.size, gaps.size),
    0 <= first_row <= stairs.rows.size - height
  require every lane in 0..height {
    stairs.is_last_above(first_row + lane, last_above[lane])
      and gap <= gaps[lane]
      and gaps[lane]
        == stairs.rows[first_row + lane] - stairs.pivot - stairs.columns[last_above[lane]]
  }

  claim height == 0 or side.nearest <= nearest
  claim gaps[..height].count(other => other == gap)
    <= if side.nearest == nearest { side.ties } else { 0 }
  claim height <= side.cells

  rectangle.no_rows(stairs, first_row)
  if height > 0 {
    least_gap_above(stairs, first_row, height - 1, last_above, gaps, gap)
    rectangle.next_row(stairs, first_row, first_row + height - 1, last_above[height - 1])
  }
}
