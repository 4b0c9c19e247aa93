import ./test/support/model

// No machine has the readings for the largest sizes, so this starts from their count and weight.
fn rank_for_sizes(t: Size, u: Size, z: Int) -> i128? {
  count = i128(t) * u
  last_rank_with_margin(count, Wide(count).times(t + u + 1).times(z).times(z))
}

type Positive = Int where it > 0

test "k matches the formula, for any blocks" (sizes: List<(u8, u8)>, any_z: Positive) {
  readings = [0; 255]
  blocks = sizes.map(((t, u)) => FieldBlock { treated: readings[..t], untreated: readings[..u] })
  count = blocks.sum(block => field_block.pair_count(block))
  for z in [1, 1000, 1960, any_z] {
    expect lower_rank(blocks, count, z)
      == model.interval_k(sizes.map(((t, u)) => (Int(t), Int(u))), z)
  }
}

test "k matches the formula, up to the largest sizes and z" {
  sizes = [1, 2, 7, 1_000_000, 3_100_000_000, (1 << 56) - 1, 1 << 56]
  (t, u) = (each(sizes), each(sizes))
  for z in [1, 1960, 1_000_000, 1 << 38, 1 << 39, Int.max_value()] {
    expect rank_for_sizes(t, u, z) == model.interval_k([(t, u)], z)
  }
}

// With S = 12 * root^2 and z = 1000, the formula is N/2 - root. No float could tell these apart.
test "a formula that comes to a whole number keeps it, and the least bit more weight loses it" {
  root: i128 = each(1, 3, (1 << 83) + 1)
  spread = Wide.square_of(root).times(12_000_000)
  expect last_rank_with_margin(max_differences, spread) == max_differences / 2 - root
  expect last_rank_with_margin(max_differences, spread.times_plus(1, Wide(1)))
    == max_differences / 2 - root - 1
}
