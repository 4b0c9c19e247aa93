// What a walk finds out about a trial value.

// How a trial value divides the table of differences. Where a side's `ties` is more than 0, its
// value really occurs. Otherwise it's only a bound.
pub data Split {
  count: i128,       // How many differences are at or below the trial.
  below: i128,       // None of those is larger than this.
  above: i128,       // None of the others is smaller than this.
  ties_below: i128,  // At least this many differences equal `below`.
  ties_above: i128,  // At least this many equal `above`.
}

// Says nothing more than the count does.
pub fn Split.of_count(trial: i128, count: i128) -> Split {
  Split { count, below: trial, above: trial + 1, ties_below: 0, ties_above: 0 }
}

// The split of no cells at all, which others can be added to.
pub fn Split.empty() -> Split {
  Split { count: 0, below: i128.min_value(), above: i128.max_value(), ties_below: 0, ties_above: 0 }
}

// The two have to be of different cells, or ties would be counted twice. So do the cells that are
// passed to `meet_below` and `meet_above`.
pub fn Split.add(edit self, other: Split) {
  @count += other.count
  @meet_below(other.below, other.ties_below)
  @meet_above(other.above, other.ties_above)
}

// Adds the split of a block that was swapped, and has this many cells.
pub fn Split.add_swapped(edit self, other: Split, cells: i128) {
  @count += cells - other.count
  if other.ties_above > 0 { @meet_below(-other.above, other.ties_above) }
  if other.ties_below > 0 { @meet_above(-other.below, other.ties_below) }
}

// Takes note of `ties` cells that have this value, which is at or below the trial.
pub inline fn Split.meet_below(edit self, value: i128, ties: i128) {
  if value > @below { (@below, @ties_below) = (value, 0) }
  if value == @below { @ties_below += ties }
}

pub inline fn Split.meet_above(edit self, value: i128, ties: i128) {
  if value < @above { (@above, @ties_above) = (value, 0) }
  if value == @above { @ties_above += ties }
}
