// An interval holds the median, and a larger z never narrows it. The claims compare the real calls.

part of shift

pub proof fn interval_holds_the_median(differences: Differences, z: Int) {
  claim if differences.interval(z) returns interval { interval.holds(differences.median()) }

  if differences.interval(z) returns interval {
    middle_is_inside(differences.listed(), interval, differences.median())
  }
}

pub proof fn trial_interval_holds_the_median(trial: FieldTrial, z: Int) {
  claim if trial.interval(z) returns interval { interval.holds(trial.median()) }

  if trial.interval(z) returns interval {
    middle_is_inside(trial.listed(), interval, trial.median())
  }
}

// If the larger z is answered then so is the smaller, and its interval lies inside.
pub proof fn larger_z_never_narrows(differences: Differences, z: Int, larger_z: Int) {
  require 0 < z <= larger_z
  claim if differences.interval(larger_z) returns outer { outer.covers(differences.interval(z)) }

  spec n = differences.treated.size * differences.untreated.size
  spec s = listing.block_weight(differences.treated.size, differences.untreated.size)
  if differences.interval(larger_z) returns outer {
    // The larger z's k is within the smaller one's formula, so that has a k too.
    listing.less_stays_within(outer.k, 1, n, s, larger_z, z)
    spec inner = differences.interval(z)

    // That k can't be less, or the next rank would be within its formula.
    listing.less_stays_within(outer.k, inner.k + 1, n, s, larger_z, z)
    smaller_k_covers(differences.listed(), outer, inner)
  }
}

pub proof fn larger_z_never_narrows_a_trial(trial: FieldTrial, z: Int, larger_z: Int) {
  require 0 < z <= larger_z
  claim if trial.interval(larger_z) returns outer { outer.covers(trial.interval(z)) }

  spec (n, s) = (trial.listed().size, listing.weight(trial.blocks))
  if trial.interval(larger_z) returns outer {
    // The larger z's k is within the smaller one's formula, so that has a k too.
    listing.less_stays_within(outer.k, 1, n, s, larger_z, z)
    spec inner = trial.interval(z)

    // That k can't be less, or the next rank would be within its formula.
    listing.less_stays_within(outer.k, inner.k + 1, n, s, larger_z, z)
    smaller_k_covers(trial.listed(), outer, inner)
  }
}

spec fn Interval.holds(self, median: Median) -> Bool {
  @lower <= median.lower <= median.upper <= @upper
}

spec fn Interval.covers(self, inner: Interval) -> Bool {
  @lower <= inner.lower and inner.upper <= @upper
}

proof fn middle_is_inside(listed: [Int], interval: Interval, median: Median) {
  require interval.is_k_in_from_each_end(listed), 2 * interval.k <= listed.size
  require median.is_middle_of(listed)
  claim interval.holds(median)

  spec (n, k) = (listed.size, interval.k)

  // The four ranks are in order, and so are their differences.
  listing.ranks_are_in_order(listed, interval.lower, k, median.lower, (n + 1) / 2)
  listing.ranks_are_in_order(listed, median.lower, (n + 1) / 2, median.upper, n / 2 + 1)
  listing.ranks_are_in_order(listed, median.upper, n / 2 + 1, interval.upper, n + 1 - k)
}

proof fn smaller_k_covers(listed: [Int], outer: Interval, inner: Interval) {
  require outer.is_k_in_from_each_end(listed), inner.is_k_in_from_each_end(listed)
  require outer.k <= inner.k
  claim outer.covers(inner)

  spec n = listed.size
  listing.ranks_are_in_order(listed, outer.lower, outer.k, inner.lower, inner.k)
  listing.ranks_are_in_order(listed, inner.upper, n + 1 - inner.k, outer.upper, n + 1 - outer.k)
}
