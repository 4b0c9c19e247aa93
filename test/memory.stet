// Measures the built program's peak memory, with its threads, on a million readings in each group.
// The readings take 16 MB. They're written in place, so that making them can't hide a later peak.

import cores
import random
import shift
import unix { Process }

const size = 1_000_000
const kilobyte = 1024

// Even one byte for each of a group's readings would be more than this.
const max_growth = 900 * kilobyte

const max_for_each_core = 512 * kilobyte

// Each leads to a different summary, or way of walking.
table Spacing | max_gap: Int | tie_chance: F64 {
  grams       | 1            | 0.998
  most_values | 1            | 0.969  // Nearly the largest tallies.
  milligrams  | 8            | 0.0
  sparse      | 1 << 20      | 0.0
  too_wide    | 1 << 43      | 0.0  // There's no summary.
}

fn fill(edit readings: [Int], spacing: Spacing, seed: Int) {
  var rng = random.new(seed), last = 0
  for edit reading in readings {
    if not rng.chance(spacing.tie_chance) { last += rng.between(0, spacing.max_gap) }
    reading = last
  }
}

fn peak() -> Int {
  :ok(_, _, bytes) = Process.resource_usage() else panic("the system reports its peak memory")
  bytes
}

// There are enough queries for a small leak to show.
fn query(treated: [Int], untreated: [Int]) -> i128 {
  differences = shift.Differences(treated, untreated)
  var sum = differences.median().doubled() + differences.interval(1960).lower
  for part in 1..=20 {
    sum += differences.count_at_most(differences.at_rank(differences.count() * part / 20))
  }

  sum
}

// The blocks are the caller's, so the peak is measured from when they've been made.
fn query_blocks(treated: [Int], untreated: [Int], count: Int) -> i128 {
  plants = size / count
  blocks = List.filled_by(count, k => {
    shift.FieldBlock { treated: treated.chunk(k, plants), untreated: untreated.chunk(k, plants) }
  })

  with_blocks = peak()
  trial = shift.FieldTrial(blocks)
  sum = trial.median().doubled()
    + trial.median_without(count / 2).doubled()
    + trial.interval(1960).lower
    + trial.count_at_most(trial.at_rank(trial.count() / 4))
  growth = peak() - with_blocks
  Console.print("{count} blocks: {growth / kilobyte} KB more")
  if growth > max_growth { panic("the trial took {growth / kilobyte} KB") }
  sum
}

fn main() {
  var treated = List.filled(size, 0), untreated = List.filled(size, 0)
  fill(edit treated, :milligrams, 1)
  fill(edit untreated, :milligrams, 2)
  with_readings = peak()

  // A small table starts the threads, whose memory depends on how many cores there are.
  var sum = query(treated[..size / 25], untreated[..size / 25])
  with_threads = peak()
  Console.print("starting the threads: {(with_threads - with_readings) / kilobyte} KB")
  if with_threads - with_readings > max_growth + cores.count() * max_for_each_core {
    panic("starting the threads took too much memory")
  }

  for spacing in Spacing.all {
    fill(edit treated, spacing, 1)
    fill(edit untreated, spacing, 2)
    sum += query(treated, untreated) + query(treated[..1000], untreated)
    growth = peak() - with_threads
    Console.print("{spacing.name}: {growth / kilobyte} KB more")
    if growth > max_growth { panic("the queries took {growth / kilobyte} KB") }
  }

  // Each list of blocks is larger than the last, so that the last can't hide a trial's memory.
  for count in [8, 1000, 100_000, size] { sum += query_blocks(treated, untreated, count) }

  Console.print("sum of the answers: {sum}")
}
