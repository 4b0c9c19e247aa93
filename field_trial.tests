import sim
import ./test/support/model
import ./test/support/plots { block_a, block_b, block_c, block_of, with_lost_plots }
import ./test/support/spreads

test "there is a difference for each pair of readings in the same block" {
  expect FieldTrial([block_a(), block_b()]).count() == 6
  expect FieldTrial(with_lost_plots()).count() == 6
}

test "unsorted readings are refused, at the first bad block, group and index" {
  expect FieldTrial([
    block_of([1], [2]),
    block_of([], [4, 4, 3]),
    block_of([9, 8], [1]),
  ]) fails :unsorted(Unsorted { block: 1, group: :untreated, index: 2 })
  expect FieldTrial([block_of([1, 3, 2, 0], [2, 1])]) fails :unsorted(Unsorted {
    block: 0,
    group: :treated,
    index: 2,
  })
}

test "unsorted readings are refused as that, even if there are no differences" {
  expect FieldTrial([block_of([2, 1], [])]) fails :unsorted(Unsorted {
    block: 0,
    group: :treated,
    index: 1,
  })
}

test "a trial with no differences is refused" {
  expect FieldTrial([block_of([1], []), block_of([], [2])]) fails :no_differences
  expect FieldTrial([]) fails :no_differences
}

test "a count can reach its limit, and is refused beyond it" {
  expect checked_count(with_lost_plots(), limit: 6) == 6
  expect checked_count(with_lost_plots(), limit: 5) fails :too_many_differences
}

test "a refusal of a trial says what is wrong" {
  expect BadTrial.unsorted(Unsorted { block: 1, group: :untreated, index: 2 }).text()
    == "in block 1, the untreated readings are out of order at index 2"
  expect BadTrial.no_differences.text() == "no block has both treated and untreated readings"
  expect BadTrial.too_many_differences.text() == "the blocks have more than 2^112 differences"
}

test "neither the blocks' order nor lost plots change the answers" {
  for blocks in [[block_a(), block_b()].list(), [block_b(), block_a()].list(), with_lost_plots()] {
    trial = FieldTrial(blocks)
    expect trial.count_at_most(3) == 4 and trial.count_at_most(0) == 0
    for index, expected in [1, 2, 3, 3, 4, 5] { expect trial.at_rank(index + 1) == expected }
    expect "{trial.median()}" == "3"
    expect trial.at_rank(0) fails ImpossibleRank { rank: 0, count: 6 }
    expect trial.at_rank(7) fails ImpossibleRank { rank: 7, count: 6 }
  }
}

// Pooling the same readings mixes the soil into the answer.
expect "{Differences([12, 13, 15, 34], [10, 30, 31, 33]).median()}" == "-15.5"

test "one block has the answers of its two groups" {
  trial = FieldTrial([block_of([52, 55, 55, 61], [48, 50, 57])])
  expect trial.count() == 12 and trial.at_rank(1) == -5 and trial.count_at_most(0) == 3
  expect "{trial.median()}" == "4.5"
  expect trial.median_without(0) fails :no_differences_left(0)
}

test "a median can fall between the differences of two blocks" {
  trial = FieldTrial([block_a(), block_b(), block_c()])
  expect trial.count() == 12 and trial.median() == Median { lower: -38, upper: 1 }
  expect "{trial.median()}" == "-18.5"
}

test "leaving a block out doesn't affect a later query" {
  trial = FieldTrial([block_a(), block_b(), block_c()])
  expect "{trial.median_without(2)}" == "3"
  expect "{trial.median_without(0)}" == "-39"
  expect "{trial.median()}" == "-18.5"
}

test "medians that print alike aren't equal if their middles differ, but their doubles are" {
  trial = FieldTrial([block_of([1, 3], [0]), block_of([2], [0])])
  (whole, without) = (trial.median(), trial.median_without(1))
  expect "{whole}" == "2" and (whole.lower, whole.upper) == (2, 2)
  expect "{without}" == "2" and (without.lower, without.upper) == (1, 3)
  expect whole != without
  expect whole.doubled() == 4 and without.doubled() == 4
  expect trial.median_without(0) == whole
}

test "a lost plot keeps its number, and can be left out" {
  blocks = with_lost_plots()
  for number in [0, 2, 4] { expect "{FieldTrial(blocks).median_without(number)}" == "3" }

  trial = FieldTrial(blocks[..3])
  expect trial.median_without(1) fails :no_differences_left(1)
}

test "a number that names no block is refused" {
  number = each(Int.min_value(), -1, 5, Int.max_value())
  expect FieldTrial(with_lost_plots()).median_without(number) fails :no_such_block(named)
    and named == number
}

expect CannotLeaveOut.no_such_block(5).text() == "there is no block 5"

expect CannotLeaveOut.no_differences_left(0).text()
  == "block 0 is the only one that has differences"

test "a trial's differences that don't fit in an Int are exact" {
  trial = FieldTrial([
    block_of([Int.max_value()], [Int.min_value()]),
    block_of([Int.min_value()], [Int.max_value() - 1]),
  ])
  expect trial.at_rank(1) == -18_446_744_073_709_551_614
  expect trial.at_rank(2) == 18_446_744_073_709_551_615
  expect "{trial.median()}" == "0.5"
}

test "a median can fall between the smallest and the largest difference that there can be" {
  (lowest, highest) = ([Int.min_value()], [Int.max_value()])
  trial = FieldTrial([block_of(highest, lowest), block_of(lowest, highest)])
  most: i128 = 18_446_744_073_709_551_615
  expect "{trial.median()}" == "0" and trial.median() == Median { lower: -most, upper: most }
  expect [-most - 1, -most, most - 1, most, most + 1].map(value => trial.count_at_most(value))
    == [0, 1, 1, 2, 2]
}

fn expect_middle(median: Median, listed: [i128]) {
  expect median.lower == listed[(listed.size - 1) / 2]
  expect median.upper == listed[listed.size / 2]
}

fn expect_answers_match(readings: [(List<Int>, List<Int>)]) {
  listed = model.sorted_block_differences(readings)
  var blocks = List<FieldBlock>()
  for (treated, untreated) in readings { blocks.push(block_of(treated, untreated)) }
  if listed.is_empty() {
    expect FieldTrial(blocks) fails :no_differences
    return
  }

  trial = FieldTrial(blocks)
  expect trial.count() == listed.size
  expect trial.count_at_most(i128.min_value()) == 0
  expect trial.count_at_most(i128.max_value()) == listed.size
  stride = 1 + listed.size / 12
  model.for_pivots(listed, stride, value => {
    expect trial.count_at_most(value) == listed.count(difference => difference <= value)
  })

  for index in 0..listed.size by stride { expect trial.at_rank(index + 1) == listed[index] }
  expect trial.at_rank(listed.size) == listed[listed.size - 1]
  expect_middle(trial.median(), listed)

  for number in 0..readings.size by 1 + readings.size / 8 {
    left = model.sorted_block_differences(readings[..number] + readings[number + 1..])
    if left.is_empty() {
      expect trial.median_without(number) fails :no_differences_left(_)
    } else {
      expect_middle(trial.median_without(number), left)
    }
  }
}

test "answers match each block's listed differences" (readings: List<(List<Int>, List<Int>)>) {
  expect_answers_match(readings.map(((first, second)) => (first.sorted(), second.sorted())))
}

test "answers match each block's listed differences, when blocks tie with each other" {
  groups =
    each(model.small_groups(-1, 0, 2), model.small_groups(Int.min_value(), 0, Int.max_value()))
  first = groups[each(0..34)]
  for second in groups {
    expect_answers_match([(first, second), (second, first), (first, first)])
  }
}

test "answers match each block's listed differences, however the readings are spread" {
  (first, second) = (each(spreads.for_small_tables), each(spreads.for_small_tables))
  expect_answers_match(
    [(3, 4), (0, 2), (40, 45), (1, 260), (1, 1), (260, 2)].map(((rows, columns)) => {
      (spreads.readings(first, rows, columns), spreads.readings(second, columns, 100 + rows))
    })
  )
}

// Tests run a parallel loop on one thread. test/memory.stet measures the built program.
test "a trial and its queries allocate nothing, with a large block among many small ones" {
  readings = List.filled_by(17_000, index => index / 2)
  blocks = List.filled_by(200, number => {
    size = if number == 70 { readings.size } else { number % 5 }
    block_of(readings[..size], readings[readings.size - size..])
  })

  expect sim.bytes_allocated(() => {
    trial = FieldTrial(blocks)
    _ = trial.median()
    _ = trial.median_without(100)
    _ = trial.at_rank(1000)
    _ = trial.count_at_most(0)
    _ = trial.interval(1960)
  }) == 0
}
