import ./model

fn block_of(treated: [Int], untreated: [Int]) -> FieldBlock { FieldBlock { treated, untreated } }

fn block_a() -> FieldBlock { block_of([12, 13, 15], [10]) }

fn block_b() -> FieldBlock { block_of([34], [30, 31, 33]) }

fn with_lost_plots() -> List<FieldBlock> {
  [block_of([], [5, 6]), block_a(), block_of([7], []), block_b(), block_of([], [])]
}

test "there is a difference for each pair of readings in the same block" {
  expect FieldTrial([block_a(), block_b()]).count() == 6
  expect FieldTrial(with_lost_plots()).count() == 6
}

test "unsorted readings are refused, at the first bad block, group and index" {
  expect FieldTrial([
    block_of([1], [2]),
    block_of([], [4, 4, 3]),
    block_of([9, 8], [1]),
  ]) fails :unsorted(Unsorted { block: 1, group: :untreated, index: 2 })
  expect FieldTrial([block_of([1, 3, 2, 0], [2, 1])]) fails :unsorted(Unsorted {
    block: 0,
    group: :treated,
    index: 2,
  })
}

test "unsorted readings are refused as that, even if there are no differences" {
  expect FieldTrial([block_of([2, 1], [])]) fails :unsorted(Unsorted {
    block: 0,
    group: :treated,
    index: 1,
  })
}

test "a trial with no differences is refused" {
  expect FieldTrial([block_of([1], []), block_of([], [2])]) fails :no_differences
  expect FieldTrial([]) fails :no_differences
}

test "a count can reach its limit, and is refused beyond it" {
  expect checked_count(with_lost_plots(), limit: 6) == 6
  expect checked_count(with_lost_plots(), limit: 5) fails :too_many_differences
}

test "a refusal of a trial says what is wrong" {
  expect BadTrial.unsorted(Unsorted { block: 1, group: :untreated, index: 2 }).text()
    == "in block 1, the untreated readings are out of order at index 2"
  expect BadTrial.no_differences.text() == "no block has both treated and untreated readings"
  expect BadTrial.too_many_differences.text() == "the blocks have more than 2^112 differences"
}

test "neither the blocks' order nor lost plots change the answers" {
  for blocks in [[block_a(), block_b()].list(), [block_b(), block_a()].list(), with_lost_plots()] {
    trial = FieldTrial(blocks)
    expect trial.count_at_most(3) == 4 and trial.count_at_most(0) == 0
  }
}

fn expect_answers_match(readings: [(List<Int>, List<Int>)]) {
  listed = model.sorted_block_differences(readings)
  var blocks = List<FieldBlock>()
  for (treated, untreated) in readings { blocks.push(block_of(treated, untreated)) }
  if listed.is_empty() {
    expect FieldTrial(blocks) fails :no_differences
    return
  }

  trial = FieldTrial(blocks)
  expect trial.count() == listed.size
  expect trial.count_at_most(i128.min_value()) == 0
  expect trial.count_at_most(i128.max_value()) == listed.size
  stride = 1 + listed.size / 12
  model.for_trials(listed, stride, value => {
    expect trial.count_at_most(value) == listed.count(difference => difference <= value)
  })
}

test "answers match each block's listed differences" (readings: List<(List<Int>, List<Int>)>) {
  expect_answers_match(readings.map(((first, second)) => (first.sorted(), second.sorted())))
}

test "answers match each block's listed differences, when blocks tie with each other" {
  groups =
    each(model.small_groups(-1, 0, 2), model.small_groups(Int.min_value(), 0, Int.max_value()))
  first = groups[each(0..34)]
  for second in groups {
    expect_answers_match([(first, second), (second, first), (first, first)])
  }
}

test "answers match each block's listed differences, however the readings are spread" {
  (first, second) = (each(model.Spread.all), each(model.Spread.all))
  expect_answers_match(
    [(3, 4), (0, 2), (40, 45), (1, 90), (1, 1), (90, 2)].map(((rows, columns)) => {
      (model.readings(first, rows, columns), model.readings(second, columns, 100 + rows))
    })
  )
}
