// The median of the differences, of two groups or of a trial in blocks.

part of shift

// The median is halfway between `lower` and `upper`. It prints exactly, as in "12" or "-0.5".
// `==` compares both of those, so compare `doubled()` to ask whether two are the same number.
pub type Median { pub readonly lower: i128, pub readonly upper: i128 }
  claim -far < @lower < far and -far < @upper < far

// Returns twice the median, which is always a whole number.
pub fn Median.doubled(self) -> i128 {
  claim result == @lower + @upper
  claim never allocates

  @lower + @upper
}

Median is Shown {
  fn text(self) -> Text {
    spec sum = @lower + @upper

    claim if sum % 2 == 0 { result == signed_decimal(sum / 2) }
    claim if sum % 2 != 0 and sum > 0 { result == signed_decimal((sum - 1) / 2) + ".5" }
    claim if sum % 2 != 0 and sum < 0 { result == "-" + signed_decimal((-sum - 1) / 2) + ".5" }

    sign = if @doubled() < 0 { "-" } else { "" }
    halves = @doubled().abs()
    fraction = if halves % 2 == 1 { ".5" } else { "" }
    "{sign}{halves / 2}{fraction}"
  }
}

// Its ends are the middle two of these differences.
spec fn Median.is_middle_of(self, listed: [Int]) -> Bool {
  listing.has_rank(listed, @lower, (listed.size + 1) / 2)
    and listing.has_rank(listed, @upper, listed.size / 2 + 1)
}

// Returns the median of `count` differences, given how to search for a rank and how to walk once.
inline fn median_of(count: i128, select: fn(i128) -> Answer, walk: fn(Pivot) -> Split) -> Median {
  lower = select((count + 1) / 2)
  upper_rank = count / 2 + 1
  upper = if upper_rank <= lower.last_rank {
    lower.value
  } else {
    next_after(lower.value, upper_rank, walk(lower.value)) else select(upper_rank).value
  }

  Median { lower: lower.value, upper }
}

// Returns the difference at `rank`, given the one at the rank before it and a walk at that. It's
// either a tie or the next value up, so this is only none if the walk didn't find that value.
fn next_after(previous: i128, rank: i128, found: Split) -> i128? {
  if found.count >= rank { return previous }
  if found.ties_above > 0 { found.above } else { none }
}
