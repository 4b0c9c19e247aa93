// Compares the built package with a plain staircase walk, on tables of many sizes and shapes. Only
// a built program runs the vector instructions and the threads.

import parallel
import random
import shift
import ./support/checks { check_equal, pairs_at_most }

const tables = 150

// Returns stretches of readings, each with its own spacing, so that a walk has to change its way.
fn readings(edit rng: random.Rng, max_gap_bits: Int) -> List<Int> {
  size = 1 + rng.below(1 << rng.between(8, 17))
  var list = List<Int>(), reading = rng.choice([0, Int.min_value(), 1 << 62]) else 0
  while list.size < size {
    max_gap = 1 << rng.below(max_gap_bits + 1)
    tie_chance = rng.choice([0.0, 0.5, 0.99, 1.0]) else 0.0
    for _ in 0..=rng.below(size) {
      if not rng.chance(tie_chance) { reading += rng.between(0, max_gap) }
      list.push(reading)
    }
  }

  list
}

fn check_table(seed: Int) {
  var rng = random.new(seed)
  max_gap_bits = rng.choice([0, 2, 8, 13, 43]) else 0
  treated = readings(edit rng, max_gap_bits)
  untreated = readings(edit rng, max_gap_bits)
  differences = shift.Differences(treated, untreated)
  count = Int(differences.count())

  // The queries share the table, and run at the same time.
  ranks = [1, count, 1 + count / 100, 1 + rng.below(count), 1 + rng.below(count)]
  var answers = parallel.map(ranks, rank => (rank, differences.at_rank(rank)))
  median = differences.median()
  answers.extend([((count + 1) / 2, median.lower), (count / 2 + 1, median.upper)])

  blocks = checks.as_one_block(treated, untreated)
  for (rank, answer) in answers {
    if not checks.has_rank(blocks, rank, answer) {
      panic("table {seed}: {answer} doesn't have rank {rank}")
    }

    for value in [answer - 1, answer] {
      name = "table {seed}: the count up to {value}"
      check_equal(name, differences.count_at_most(value), pairs_at_most(blocks, value))
    }
  }

  check_refusal(treated, untreated, 1 + rng.below(untreated.size))
}

// Swaps the reading at `index` with the one before it, which is refused unless they're tied.
fn check_refusal(treated: [Int], untreated: [Int], index: Int) {
  if index == untreated.size or untreated[index] == untreated[index - 1] { return }

  var swapped = copy untreated
  swapped.swap(index - 1, index)
  _ = shift.Differences(treated, swapped) catch problem {
    if problem == :unsorted(:untreated, index) { return }
    panic("the fall at {index} was refused because {problem}")
  }

  panic("the fall at {index} wasn't refused")
}

// An argument asks for more tables.
fn main() {
  for seed in 0..(Env.args().first()?.to_int() else tables) { check_table(seed) }
}
