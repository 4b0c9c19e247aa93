fn block_of(treated: [Int], untreated: [Int]) -> FieldBlock { FieldBlock { treated, untreated } }

fn block_a() -> FieldBlock { block_of([12, 13, 15], [10]) }

fn block_b() -> FieldBlock { block_of([34], [30, 31, 33]) }

fn with_lost_plots() -> List<FieldBlock> {
  [block_of([], [5, 6]), block_a(), block_of([7], []), block_b(), block_of([], [])]
}

test "there is a difference for each pair of readings in the same block" {
  expect FieldTrial([block_a(), block_b()]).count() == 6
  expect FieldTrial(with_lost_plots()).count() == 6
}

test "unsorted readings are refused, at the first bad block, group and index" {
  expect FieldTrial([
    block_of([1], [2]),
    block_of([], [4, 4, 3]),
    block_of([9, 8], [1]),
  ]) fails :unsorted(Unsorted { block: 1, group: :untreated, index: 2 })
  expect FieldTrial([block_of([1, 3, 2, 0], [2, 1])]) fails :unsorted(Unsorted {
    block: 0,
    group: :treated,
    index: 2,
  })
}

test "unsorted readings are refused as that, even if there are no differences" {
  expect FieldTrial([block_of([2, 1], [])]) fails :unsorted(Unsorted {
    block: 0,
    group: :treated,
    index: 1,
  })
}

test "a trial with no differences is refused" {
  expect FieldTrial([block_of([1], []), block_of([], [2])]) fails :no_differences
  expect FieldTrial([]) fails :no_differences
}

test "a count can reach its limit, and is refused beyond it" {
  expect checked_count(with_lost_plots(), limit: 6) == 6
  expect checked_count(with_lost_plots(), limit: 5) fails :too_many_differences
}

test "a refusal of a trial says what is wrong" {
  expect BadTrial.unsorted(Unsorted { block: 1, group: :untreated, index: 2 }).text()
    == "in block 1, the untreated readings are out of order at index 2"
  expect BadTrial.no_differences.text() == "no block has both treated and untreated readings"
  expect BadTrial.too_many_differences.text() == "the blocks have more than 2^112 differences"
}
