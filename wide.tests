import big { Integer }

fn Wide.exact(self) -> Integer {
  var number = Integer.from_int(0)
  for _, digit in reverse @digits { number = number.mul_int(base).add_int(digit) }
  number
}

type Narrow = i128 where 0 <= it < 1 << 120
type Factor = Int where it >= 0

fn expect_exact(root: Narrow, factor: Factor, addend: Narrow) {
  exact_root = Integer.from_i128(root)
  expect Wide(root).times(factor).exact() == exact_root.mul_int(factor)

  // A square leaves room for a factor of one digit.
  expect Wide.square_of(root).times_plus(factor % base, Wide(addend)).exact()
    == exact_root.mul(exact_root).mul_int(factor % base).add(Integer.from_i128(addend))
}

test "products and sums match those of big integers" (
  root: Narrow,
  factor: Factor,
  addend: Narrow,
) {
  expect_exact(root, factor, addend)
}

test "a carry passes through every digit" {
  edges: [i128; 5] = [0, 1, base - 1, base, (1 << 120) - 1]
  expect_exact(each(edges), each(0, 1, base - 1, Int.max_value()), each(edges))
}

test "the highest digit that differs decides the order" {
  place = each(0..places)
  var smaller = Wide(0), larger = Wide(0)
  for lower in 0..place { smaller.digits[lower] = base - 1 }
  larger.digits[place] = 1
  expect smaller.is_at_most(larger) and larger.is_at_most(larger)
  expect not larger.is_at_most(smaller)
}
