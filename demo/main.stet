// Makes up a harvest of a million treated plants and a million untreated ones, and reports how far
// the treatment shifted the yield.

import random
import shift

const plants = 1_000_000

// Returns sorted yields in milligrams. They follow a log-normal curve, as a crop's often do, and
// one plant in fifty yields nothing.
fn harvest(typical_yield: F64, seed: Int) -> List<Int> {
  var rng = random.new(seed)
  var yields = List.filled_by(plants, _ => {
    if rng.chance(0.02) { return 0 }
    (typical_yield * (0.25 * rng.normal()).exp()).to_int() else panic("a yield fits in an Int")
  })

  yields.sort()
  yields
}

fn main() {
  treated = harvest(2_150_000.0, 1)
  untreated = harvest(2_000_000.0, 2)

  start = Clock.monotonic()
  differences = shift.Differences(treated, untreated)
  median = differences.median()
  elapsed = Clock.monotonic() - start

  count = differences.count()
  Console.print("differences:     {count}")
  Console.print("lower quartile:  {differences.at_rank(count / 4)} mg")
  Console.print("median shift:    {median} mg, found in {elapsed.ms()} ms")
  Console.print("upper quartile:  {differences.at_rank(count * 3 / 4)} mg")
  Console.print("pairs that gain: {count - differences.count_at_most(0)}")
}
