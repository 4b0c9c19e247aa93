// Makes up sorted readings for the tests, the scripts and the benchmarks. The benchmarks' sums
// depend on how each is drawn, so add a spread and don't change one.

import random

pub type Spread =
  | constant  // Each reading is the seed.
  | sevens
  | five_values
  | tied  // There are forty values, far apart.
  | even
  | narrow
  | bell
  | outlier
  | skewed
  | whole_range
  | extremes
  | every_scale
  | tight_clusters
  | clustered
  | milligrams
  | grams

// These give ties and extreme differences even in a table that's small enough to list.
pub const for_small_tables: List<Spread> = [
  :sevens,
  :five_values,
  :even,
  :whole_range,
  :extremes,
  :every_scale,
  :tight_clusters,
]

pub fn readings(spread: Spread, size: Size, seed: Int) -> List<Int> {
  var rng = random.new(seed)
  var list = List.filled_by(size, index => match spread {
    :constant => seed
    :sevens => 7
    :five_values => rng.between(-2, 2)
    :tied => rng.below(40) * 1_000_000_000
    :even => rng.between(-1000, 1000)
    :narrow => rng.below(1_000_000)
    :bell => whole(1e9 * rng.normal())
    :outlier => if index == 0 { 1 << 50 } else { whole(5e5 * rng.normal()) }
    :skewed => whole((20.0 + 2.0 * rng.normal()).exp())
    :whole_range => Int.wrap(rng.next())
    :extremes => if rng.chance(0.5) {
      Int.min_value() + rng.below(3)
    } else {
      Int.max_value() - rng.below(3)
    }
    :every_scale => Int.wrap(rng.next()) >> rng.below(64)
    :tight_clusters => rng.between(-1, 1) * (1 << 62) + rng.below(50)
    :clustered => rng.between(-1, 1) * (1 << 62) + rng.below(1000)
    :milligrams => crop(2_000_000.0, edit rng)
    :grams => crop(2000.0, edit rng)
  })

  list.sort()
  list
}

// Returns a crop's yields, around any typical one.
pub fn harvest(typical_yield: F64, size: Size, seed: Int) -> List<Int> {
  var rng = random.new(seed)
  var yields = List.filled_by(size, _ => crop(typical_yield, edit rng))
  yields.sort()
  yields
}

// Yields follow a log-normal curve, and one plant in fifty yields nothing.
fn crop(typical_yield: F64, edit rng: random.Rng) -> Int {
  if rng.chance(0.02) { 0 } else { whole(typical_yield * (0.25 * rng.normal()).exp()) }
}

fn whole(number: F64) -> Int { number.to_int() else panic("a reading fits in an Int") }
