// A confidence interval for the shift, of two groups or of a trial in blocks.

part of shift

// `lower` is the kth smallest difference, and `upper` is the kth largest. It prints as "-2 to 7".
// `==` compares `k` as well as the ends.
pub type Interval { pub readonly lower: i128, pub readonly upper: i128, pub readonly k: i128 }
  claim -far < @lower < far and -far < @upper < far

Interval is Shown {
  fn text(self) -> Text {
    claim result == signed_decimal(@lower) + " to " + signed_decimal(@upper)

    "{@lower} to {@upper}"
  }
}

// Each case holds z, as it was given.
pub type NoInterval = z_not_positive(Int) | too_few_readings(Int)

NoInterval is Shown {
  fn text(self) -> Text {
    match self {
      :z_not_positive(z) => "z is {z}, but it has to be more than zero"
      :too_few_readings(z) => "there are too few readings for an interval with z = {z} thousandths"
    }
  }
}

// The blocks have `count` differences.
fn checked_k(blocks: [FieldBlock], count: i128, z: Int) -> i128 fails NoInterval {
  proved require count == listing.within_blocks(blocks).size, count <= max_differences

  if z <= 0 { fail :z_not_positive(z) }
  confidence.lower_rank(blocks, count, z) else fail :too_few_readings(z)
}

// It has the formula's k for this weight and z, and its ends are k in from each end of the list.
spec fn Interval.is_of(self, listed: [Int], weight: Int, z: Int) -> Bool {
  listing.is_k(@k, listed.size, weight, z)
    and listing.has_rank(listed, @lower, @k)
    and listing.has_rank(listed, @upper, listed.size + 1 - @k)
}
