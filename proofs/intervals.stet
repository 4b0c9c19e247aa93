// An interval holds the median, and a larger z never narrows it. The claims compare the real calls.

part of shift

pub proof fn interval_holds_the_median(differences: Differences, z: Int) {
  claim if differences.interval(z) returns interval { interval.holds(differences.median()) }

  if differences.interval(z) returns interval {
    middle_is_inside(differences.listed(), differences.weight(), z, interval, differences.median())
  }
}

pub proof fn trial_interval_holds_the_median(trial: FieldTrial, z: Int) {
  claim if trial.interval(z) returns interval { interval.holds(trial.median()) }

  if trial.interval(z) returns interval {
    middle_is_inside(trial.listed(), trial.weight(), z, interval, trial.median())
  }
}

// If the larger z is answered then so is the smaller, and its interval lies inside.
pub proof fn larger_z_never_narrows(differences: Differences, z: Int, larger_z: Int) {
  require 0 < z <= larger_z
  claim if differences.interval(larger_z) returns outer { outer.covers(differences.interval(z)) }

  if differences.interval(larger_z) returns outer {
    smaller_z_is_inside(differences.listed(), differences.weight(), z, larger_z, outer)
  }
}

pub proof fn larger_z_never_narrows_a_trial(trial: FieldTrial, z: Int, larger_z: Int) {
  require 0 < z <= larger_z
  claim if trial.interval(larger_z) returns outer { outer.covers(trial.interval(z)) }

  if trial.interval(larger_z) returns outer {
    smaller_z_is_inside(trial.listed(), trial.weight(), z, larger_z, outer)
  }
}

spec fn Interval.holds(self, median: Median) -> Bool {
  @lower <= median.lower <= median.upper <= @upper
}

spec fn Interval.covers(self, inner: Interval) -> Bool {
  @lower <= inner.lower and inner.upper <= @upper
}

proof fn middle_is_inside(listed: [Int], weight: Int, z: Int, interval: Interval, median: Median) {
  require interval.is_of(listed, weight, z), median.is_middle_of(listed)
  claim interval.holds(median)

  spec (n, k) = (listed.size, interval.k)

  // The lower end comes before the lower middle.
  listing.ranks_are_in_order(listed, interval.lower, k, median.lower, (n + 1) / 2)

  // That comes before the upper middle, which comes before the upper end.
  listing.ranks_are_in_order(listed, median.lower, (n + 1) / 2, median.upper, n / 2 + 1)
  listing.ranks_are_in_order(listed, median.upper, n / 2 + 1, interval.upper, n + 1 - k)
}

proof fn smaller_z_is_inside(listed: [Int], weight: Int, z: Int, larger_z: Int, outer: Interval) {
  spec n = listed.size

  require weight >= 0, 0 < z <= larger_z, outer.is_of(listed, weight, larger_z)

  claim listing.is_within_formula(1, n, weight, z)
  claim every inner: Interval {
    if inner.is_of(listed, weight, z) { outer.covers(inner) }
  } by {
    if inner.is_of(listed, weight, z) {
      // The smaller z's k can't be less, or the next rank would be within its formula.
      listing.less_stays_within(outer.k, inner.k + 1, n, weight, larger_z, z)
      listing.ranks_are_in_order(listed, outer.lower, outer.k, inner.lower, inner.k)
      listing.ranks_are_in_order(listed, inner.upper, n + 1 - inner.k, outer.upper, n + 1 - outer.k)
    }
  }

  // The larger z's k is within the smaller one's formula, so that has a k too.
  listing.less_stays_within(outer.k, 1, n, weight, larger_z, z)
}
