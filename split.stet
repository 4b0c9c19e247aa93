// What a walk finds out about a pivot, which is a value that a search tries. SPEC.md calls that a
// trial value, but in the code a trial is always an experiment.

part proofs/splits

import ./facts { Facts, Side, far }
import ./listing

pub type Pivot = i128 where -far <= it < far
pub type Bound = i128 where -far <= it <= far
pub type Count = i128 where it >= 0

// How a pivot divides the table of differences. Where a side's `ties` is more than 0, its
// value really occurs. Otherwise it's only a bound.
pub data Split {
  count: Count,       // How many differences are at or below the pivot.
  below: Bound,       // None of those is larger than this.
  above: Bound,       // None of the others is smaller than this.
  ties_below: Count,  // At least this many differences equal `below`.
  ties_above: Count,  // At least this many equal `above`.
}

// All that a search relies on.
pub spec fn Split.divides(self, listed: [Int], pivot: Int) -> Bool {
  @facts().divide(listed, pivot)
}

pub spec fn Split.facts(self) -> Facts {
  Facts {
    count: @count,
    below: Side.tied(@below, @ties_below),
    above: Side.tied(-@above, @ties_above),
  }
}

pub spec fn Split.plus(self, more: Facts) -> Facts { @facts().plus(more) }

// No table or trial has more than this, so the totals of a split that has room can't overflow.
pub const max_differences: i128 = 1 << 112

pub spec fn Split.has_room(self, more: Facts) -> Bool {
  0 <= @count + more.count <= max_differences
    and @ties_below + more.below.cells <= max_differences
    and @ties_above + more.above.cells <= max_differences
}

// Says nothing more than the count does.
pub fn Split.of_count(pivot: Pivot, count: Count) -> Split {
  Split { count, below: pivot, above: pivot + 1, ties_below: 0, ties_above: 0 }
}

// The split of no cells at all, which others can be added to.
pub fn Split.empty() -> Split {
  Split { count: 0, below: -far, above: far, ties_below: 0, ties_above: 0 }
}

// The two have to be of different cells, or ties would be counted twice. So do the cells that are
// passed to `meet_below` and `meet_above`.
pub fn Split.add(edit self, other: Split) {
  proved require @has_room(other.facts())
  claim @facts().are_true_of((old self).plus(other.facts()))

  @count += other.count
  @meet_below(other.below, other.ties_below)
  @meet_above(other.above, other.ties_above)
}

// Adds the split of a rectangle that was swapped, and has this many cells.
pub fn Split.add_swapped(edit self, other: Split, cells: Count) {
  spec unswapped = Facts {
    count: cells - other.count,
    below: other.facts().above,
    above: other.facts().below,
  }

  proved require other.count <= cells, @has_room(unswapped)
  claim @facts().are_true_of((old self).plus(unswapped))

  @count += cells - other.count
  @meet_below(-other.above, other.ties_above)
  @meet_above(-other.below, other.ties_below)
}

// Takes note of `ties` cells that have this value, which is at or below the pivot.
pub inline fn Split.meet_below(edit self, value: Bound, ties: Count) {
  proved require @ties_below + ties <= max_differences

  if value > @below { (@below, @ties_below) = (value, 0) }
  if value == @below { @ties_below += ties }
}

pub inline fn Split.meet_above(edit self, value: Bound, ties: Count) {
  proved require @ties_above + ties <= max_differences

  if value < @above { (@above, @ties_above) = (value, 0) }
  if value == @above { @ties_above += ties }
}
