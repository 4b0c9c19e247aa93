// Describes a staircase a step at a time. A step down passes the nearest cell of its row that's at
// or below the pivot, and a step right passes the nearest of its column that's above.

part of lanes

spec fn path_length(stairs: Staircase) -> Int { stairs.rows.size + stairs.columns.size - 1 }

spec fn is_on_path(stairs: Staircase, row: Int, column: Int) -> Bool {
  0 <= row <= stairs.rows.size
    and 0 <= column < stairs.columns.size
    and (row == 0 or stairs.rows[row - 1] - stairs.columns[column] <= stairs.pivot)
    and if row == stairs.rows.size {
      column == stairs.columns.size - 1
    } else {
      column == 0 or stairs.rows[row] - stairs.columns[column - 1] > stairs.pivot
    }
}

// The plain walk.
spec fn row_at(stairs: Staircase, steps: Int) -> Int {
  opaque

  require 0 <= steps <= path_length(stairs)
  claim is_on_path(stairs, result, steps - result)

  if steps == 0 { return 0 }
  row = row_at(stairs, steps - 1)
  if stairs.rows[row] - stairs.columns[steps - 1 - row] > stairs.pivot { row } else { row + 1 }
}

proof fn never_goes_back(stairs: Staircase, from: Int, to: Int) {
  require 0 <= from <= to <= path_length(stairs)
  claim 0 <= row_at(stairs, to) - row_at(stairs, from) <= to - from
}

// What these steps find. The count is negative, since it's of the cells that they subtract.
spec fn stretch(stairs: Staircase, from: Int, to: Int) -> Facts {
  opaque

  require 0 <= from <= to <= path_length(stairs)
  claim -stairs.rows.size * stairs.columns.size <= result.count <= 0
    and result.below.cells >= 0
    and result.above.cells >= 0

  never_goes_back(stairs, from, to)
  rows = stairs.rows[row_at(stairs, from)..row_at(stairs, to)]
  columns = stairs.columns[from - row_at(stairs, from)..to - row_at(stairs, to)]
  below = facts.side(rows, stairs.columns, stairs.pivot)
  facts.sides_have_every_cell(rows, stairs.columns, stairs.pivot)
  above = facts.side(columns, stairs.rows, -stairs.pivot - 1)
  Facts { count: below.cells - rows.size * stairs.columns.size, below, above }
}

proof fn no_stretch(stairs: Staircase, at: Int) {
  require 0 <= at <= path_length(stairs)
  claim stretch(stairs, at, at) == Facts.empty()
}

proof fn joining_stretches(stairs: Staircase, from: Int, middle: Int, to: Int) {
  require 0 <= from <= middle <= to <= path_length(stairs)
  claim stretch(stairs, from, to) == stretch(stairs, from, middle).plus(stretch(stairs, middle, to))

  never_goes_back(stairs, from, middle)
  never_goes_back(stairs, middle, to)
  (top, bottom) = (row_at(stairs, from), row_at(stairs, to))
  downs = row_at(stairs, middle) - top
  facts.side_by_rows(stairs.rows[top..bottom], stairs.columns, stairs.pivot, downs)
  facts.side_by_rows(
    stairs.columns[from - top..to - bottom],
    stairs.rows,
    -stairs.pivot - 1,
    middle - from - downs,
  )
}

proof fn whole_path(stairs: Staircase) {
  spec all = stairs.facts()

  claim stretch(stairs, 0, path_length(stairs))
    == Facts { ..all, count: all.count - stairs.rows.size * stairs.columns.size }

  last = stairs.columns.size - 1
  facts.side_by_rows(stairs.columns, stairs.rows, -stairs.pivot - 1, last)
}

proof fn one_step(stairs: Staircase, at: Int) {
  spec row = row_at(stairs, at)
  spec cell = stairs.rows[row] - stairs.columns[at - row]
  spec step = stretch(stairs, at, at + 1)

  require 0 <= at < path_length(stairs)

  claim row_at(stairs, at + 1) == row + Int(cell <= stairs.pivot)
  claim if cell > stairs.pivot {
    step.count == 0
      and step.below == Side.empty()
      and step.above.nearest == -cell
      and 0 < step.above.ties <= step.above.cells
  } else {
    step.count == row - at
      and step.above == Side.empty()
      and step.below.nearest == cell
      and 0 < step.below.ties <= step.below.cells
  }

  if cell > stairs.pivot {
    facts.one_row(stairs.columns, stairs.rows, -stairs.pivot - 1, at - row, row)
  } else {
    facts.one_row(stairs.rows, stairs.columns, stairs.pivot, row, at - row)
  }
}

// One lane's variables in `walk_lanes`.
spec data Lane { start: Int, row: Int, column: Int, area: Int, gap_below: Int, gap_above: Int }

spec fn lane_of(start: Int, row: Int, column: Int, area: Int, below: Int, above: Int) -> Lane {
  Lane { start, row, column, area, gap_below: below, gap_above: above }
}

spec fn Lane.has_walked(self, stairs: Staircase, steps: Int) -> Bool {
  0 <= @start <= @start + steps <= path_length(stairs)
    and @row == row_at(stairs, @start + steps)
    and @row + @column == @start + steps
    and @has_found(stairs, steps)
}

spec fn Lane.has_found(self, stairs: Staircase, steps: Int) -> Bool {
  opaque

  require 0 <= @start <= @start + steps <= path_length(stairs)

  all = stretch(stairs, @start, @start + steps)
  downs = @row - row_at(stairs, @start)
  0 <= downs <= steps
    and 0 <= @area <= downs * max_lane_steps
    and -all.count == downs * (@start - row_at(stairs, @start)) + @area
    and is_least_gap(@gap_below, all.below, stairs.pivot, downs)
    and is_least_gap(@gap_above, all.above, -stairs.pivot, steps - downs)
}

spec fn is_least_gap(gap: Int, side: Side, pivot: Int, steps: Int) -> Bool {
  if steps == 0 {
    gap == u64.max_value() and side == Side.empty()
  } else {
    side.nearest == pivot - gap and -facts.far < side.nearest and side.ties > 0 and side.cells > 0
  }
}

proof fn next_step(stairs: Staircase, lane: Lane, steps: Int) {
  spec gap = stairs.rows[lane.row] - stairs.pivot - stairs.columns[lane.column]
  spec width = lane.column - (lane.start - row_at(stairs, lane.start))

  require lane.has_walked(stairs, steps),
    lane.start + steps < path_length(stairs),
    steps < max_lane_steps

  claim 0 <= width <= max_lane_steps and 0 <= lane.area <= max_lane_steps * max_lane_steps
  claim if gap > 0 {
    Lane { ..lane, column: lane.column + 1, gap_above: min(lane.gap_above, gap) }.has_walked(
      stairs,
      steps + 1,
    )
  } else {
    Lane {
      ..lane,
      row: lane.row + 1,
      area: lane.area + width,
      gap_below: min(lane.gap_below, -gap),
    }.has_walked(stairs, steps + 1)
  }

  one_step(stairs, lane.start + steps)
  joining_stretches(stairs, lane.start, lane.start + steps, lane.start + steps + 1)
}

// What's noted of a lane, which subtracts this many cells.
spec fn lane_facts(
  pivot: Int,
  steps: Int,
  downs: Int,
  cells: Int,
  below: Int,
  above: Int,
) -> Facts {
  Facts {
    count: -cells,
    below: if downs > 0 { Side.tied(pivot - below, 1) } else { Side.empty() },
    above: if downs < steps { Side.tied(-pivot - above, 1) } else { Side.empty() },
  }
}

proof fn lane_totals(stairs: Staircase, lane: Lane, steps: Int, downs: Int, first_column: Int) {
  spec cells = downs * first_column + lane.area
  spec noted = lane_facts(stairs.pivot, steps, downs, cells, lane.gap_below, lane.gap_above)

  require lane.has_walked(stairs, steps), downs == lane.row - row_at(stairs, lane.start)
  require first_column == lane.start - row_at(stairs, lane.start)

  claim 0 <= downs <= steps and lane.area >= 0
  claim noted.below.nearest >= -facts.far and noted.above.nearest >= -facts.far
  claim noted.are_true_of(stretch(stairs, lane.start, lane.start + steps))
}
