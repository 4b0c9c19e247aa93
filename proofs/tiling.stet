// Lemmas that say why 16 bits are enough for a tile, and how its lanes' totals add up.

part of tiles

// Wrapping loses nothing, if the exact answer fits.
proof fn low_bits_are_enough(number: Int, base: Int, pivot: Pivot) {
  require 0 <= number - pivot - base <= u16.max_value()
  claim u16.wrap(number) -% (u16.wrap(base) +% u16.wrap(pivot)) == number - pivot - base
}

// Returns the last reading that's under the threshold, whose cell is the last above the pivot.
spec fn last_under(readings: [u16], threshold: Int) -> Int {
  opaque

  require readings.size > 0
  claim 0 <= result < readings.size and (result == 0 or readings[result] < threshold)
  claim every k in result + 1..readings.size { threshold <= readings[k] }

  last = readings.size - 1
  if last == 0 or readings[last] < threshold {
    last
  } else {
    last_under(readings[..last], threshold)
  }
}

// That reading is one of the 2^level from `start` on.
spec fn is_within(readings: Row, threshold: Int, start: u16, level: Int) -> Bool {
  opaque

  require 0 <= level <= 5

  start % (1 << level) == 0 and start <= last_under(readings, threshold) < start + (1 << level)
}

proof fn halving(readings: Row, threshold: u16, start: u16, level: Int) {
  spec probe = start | (u16(1) << level)

  require 0 <= level < 5, readings.is_sorted(), is_within(readings, threshold, start, level + 1)

  claim is_within(
    readings,
    threshold,
    if readings[Int(probe & 31)] < threshold { probe } else { start },
    level,
  )

  prove probe == start + (1 << level)
    and probe < side
    and probe % (1 << level) == 0
    and start % (1 << level) == 0
}

// One lane of the totals, in exact numbers.
spec data Lane { cells_above: Int, gap_below: Int, gap_above: Int, at_pivot: Int, just_above: Int }

spec fn Totals.lane(self, k: Int) -> Lane {
  require 0 <= k < side

  Lane {
    cells_above: @cells_above[k],
    gap_below: @gap_below[k],
    gap_above: @gap_above[k],
    at_pivot: @at_pivot[k],
    just_above: @just_above[k],
  }
}

spec fn Lane.with_row(self, threshold: Int, readings: Row) -> Lane {
  last_above = last_under(readings, threshold)
  if last_above == side - 1 { return self }

  above = threshold - readings[last_above]
  below = readings[last_above + 1] - threshold
  Lane {
    cells_above: @cells_above + last_above,
    gap_below: min(@gap_below, below),
    gap_above: min(@gap_above, above),
    at_pivot: @at_pivot + Int(below == 0),
    just_above: @just_above + Int(above == 1),
  }
}

// The lanes' least gap from `origin` gives the side's nearest cell, and `touching` counts some of
// the cells that have the least gap possible.
spec fn gaps_describe(gaps: [u16], touching: [u16], all: Side, origin: Int, closest: Int) -> Bool {
  opaque

  touching.sum() <= (if all.nearest == origin - closest { all.ties } else { 0 })
    and if all == Side.empty() {
      every gap in gaps { gap == u16.max_value() }
    } else {
      all.nearest > -facts.far
        and (every gap in gaps { origin - gap <= all.nearest })
        and (any gap in gaps { origin - gap == all.nearest })
    }
}

proof fn next_gap(
  gaps: [u16],
  touching: [u16],
  new_gaps: [u16],
  new_touching: [u16],
  before: Side,
  after: Side,
  origin: Int,
  closest: Int,
  k: Int,
  gap: Int,
) {
  require 0 <= k < gaps.size, gaps.size == touching.size, closest <= gap <= u16.max_value()
  require origin - gap > -facts.far, before.is_possible(origin - closest)
  require gaps_describe(gaps, touching, before, origin, closest)
  require before.plus(Side.tied(origin - gap, 1)).is_true_of(after)
  require new_gaps.size == gaps.size, new_touching.size == gaps.size
  require every j in 0..gaps.size {
    j == k or (new_gaps[j] == gaps[j] and new_touching[j] == touching[j])
  }

  require new_gaps[k] == min(gaps[k], gap), new_touching[k] == touching[k] + Int(gap == closest)
  claim gaps_describe(new_gaps, new_touching, after, origin, closest)
}

// The totals are those of the staircase's first rows.
spec fn Totals.describe(self, stairs: Staircase, rows: Int, cells_left: Int) -> Bool {
  opaque

  require 0 <= rows <= stairs.rows.size

  all = stairs.facts_of_rows(0, rows)
  all.count == rows * (stairs.columns.size - 1) - cells_left - @cells_above.sum()
    and (rows == 0 or (all.below != Side.empty() and all.above != Side.empty()))
    and gaps_describe(@gap_below, @at_pivot, all.below, stairs.pivot, 0)
    and gaps_describe(@gap_above, @just_above, all.above, -stairs.pivot, 1)
}

proof fn no_tiles(stairs: Staircase, totals: Totals) {
  require totals == Totals {}
  claim totals.describe(stairs, 0, 0)

  rectangle.no_rows(stairs, 0)
}

// A tile's top left cell, how many rows end in it, and its offsets.
spec data Tile { row: Int, column: Int, downs: Int, thresholds: Row, readings: Row }

spec fn Tile.is_of(self, stairs: Staircase) -> Bool {
  0 <= @row <= stairs.rows.size - side
    and 0 <= @column <= stairs.columns.size - side
    and 0 <= @downs <= side
    and every k in 0..side {
      0 < @thresholds[k] == stairs.rows[@row + k] - stairs.pivot - stairs.columns[@column]
        and @readings[k] == stairs.columns[@column + k] - stairs.columns[@column]
        and (@thresholds[k] <= @readings[side - 1]) == (k < @downs)
    }
}

// The totals as they'd be if only the first `count` lanes had been added.
spec fn partly_added(before: Totals, after: Totals, count: Int) -> Totals {
  opaque

  decreases count
  require 0 <= count <= side
  claim every k in 0..side {
    result.lane(k) == if k < count { after.lane(k) } else { before.lane(k) }
  }

  if count == 0 { return before }
  k = count - 1
  var totals = partly_added(before, after, k)
  totals.cells_above[k] = after.cells_above[k]
  totals.gap_below[k] = after.gap_below[k]
  totals.gap_above[k] = after.gap_above[k]
  totals.at_pivot[k] = after.at_pivot[k]
  totals.just_above[k] = after.just_above[k]
  totals
}

proof fn next_lane(
  stairs: Staircase,
  tile: Tile,
  before: Totals,
  after: Totals,
  cells_left: Int,
  k: Int,
) {
  require tile.is_of(stairs), 0 <= k < tile.downs
  require before.describe(stairs, tile.row + k, cells_left)
  require after.lane(k) == before.lane(k).with_row(tile.thresholds[k], tile.readings)
  require every j in 0..side { j == k or after.lane(j) == before.lane(j) }
  claim after.describe(stairs, tile.row + k + 1, cells_left + tile.column)

  row = tile.row + k
  edge = last_under(tile.readings, tile.thresholds[k])
  prove edge < side - 1 and tile.readings[edge] < tile.thresholds[k] <= tile.readings[edge + 1]
  rectangle.next_row(stairs, 0, row, tile.column + edge)

  (so_far, next) = (stairs.facts_of_rows(0, row), stairs.facts_of_rows(0, row + 1))
  below = Int(tile.readings[edge + 1]) - tile.thresholds[k]
  above = Int(tile.thresholds[k]) - tile.readings[edge]
  next_gap(
    before.gap_below,
    before.at_pivot,
    after.gap_below,
    after.at_pivot,
    so_far.below,
    next.below,
    stairs.pivot,
    0,
    k,
    below,
  )
  next_gap(
    before.gap_above,
    before.just_above,
    after.gap_above,
    after.just_above,
    so_far.above,
    next.above,
    -stairs.pivot,
    1,
    k,
    above,
  )
  prove after.cells_above[..] == before.cells_above[..].with_item_at(k, after.cells_above[k])
}

proof fn first_lanes(
  stairs: Staircase,
  tile: Tile,
  before: Totals,
  after: Totals,
  cells_left: Int,
  count: Int,
) {
  require tile.is_of(stairs),
    0 <= count <= tile.downs,
    before.describe(stairs, tile.row, cells_left)
  require every k in 0..side {
    after.lane(k) == before.lane(k).with_row(tile.thresholds[k], tile.readings)
  }

  claim partly_added(before, after, count)
    .describe(stairs, tile.row + count, cells_left + count * tile.column)

  if count > 0 {
    k = count - 1
    first_lanes(stairs, tile, before, after, cells_left, k)
    next_lane(
      stairs,
      tile,
      partly_added(before, after, k),
      partly_added(before, after, count),
      cells_left + k * tile.column,
      k,
    )
  }
}

proof fn next_tile(stairs: Staircase, tile: Tile, before: Totals, after: Totals, cells_left: Int) {
  require tile.is_of(stairs), before.describe(stairs, tile.row, cells_left)
  require every k in 0..side {
    after.lane(k) == before.lane(k).with_row(tile.thresholds[k], tile.readings)
  }

  claim after.describe(stairs, tile.row + tile.downs, cells_left + tile.downs * tile.column)

  first_lanes(stairs, tile, before, after, cells_left, tile.downs)
  prove every k in 0..side {
    partly_added(before, after, tile.downs).lane(k) == after.lane(k)
  }

  prove identical(partly_added(before, after, tile.downs), after)
}

// The columns that the tiles have left behind can be dropped from the other rows.
proof fn last_tile(stairs: Staircase, row: Int, column: Int) {
  require 0 <= row <= stairs.rows.size, 0 <= column < stairs.columns.size
  require row == stairs.rows.size or stairs.columns[column] < stairs.rows[row] - stairs.pivot
  claim stairs.facts_of_rows(0, row)
    .plus(facts.of(stairs.rows[row..], stairs.columns[column..], stairs.pivot))
    .are_true_of(stairs.facts())

  facts.cut_rows(stairs.rows, stairs.columns, stairs.pivot, row)
  if row < stairs.rows.size {
    rectangle.trimming_left(stairs.rows[row..], stairs.columns, stairs.pivot, column)
  }
}
