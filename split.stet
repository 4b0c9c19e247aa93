// What a walk finds out about a trial value.

// How a trial value divides the table of differences. Where a side's `ties` is more than 0, its
// value really occurs. Otherwise it's only a bound.
pub data Split {
  count: i128,       // How many differences are at or below the trial.
  below: i128,       // None of those is larger than this.
  above: i128,       // None of the others is smaller than this.
  ties_below: i128,  // At least this many differences equal `below`.
  ties_above: i128,  // At least this many equal `above`.
}

// Says nothing more than the count does.
pub fn Split.of_count(trial: i128, count: i128) -> Split {
  Split { count, below: trial, above: trial + 1, ties_below: 0, ties_above: 0 }
}
