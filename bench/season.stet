// Times a season of ten field trials, each with a million treated plants and a million untreated.
// The argument is how many times to repeat the season.
//
//     stet build bench/season.stet -o tmp/season && tmp/season 100

import shift
import ../test/support/spreads { harvest }

const plants = 1_000_000
const from_middle = 800_000_000  // Two of the ranks are this far to either side of the median's.

type Trial { treated: List<Int>, untreated: List<Int> }

// The even trials are weighed in milligrams, and the odd ones in grams.
fn Trial.new(number: Int) -> Trial {
  two_kilograms = if number % 2 == 0 { 2_000_000.0 } else { 2000.0 }
  gain = 1.02 + 0.004 * F64(number)
  Trial {
    treated: harvest(two_kilograms * gain, plants, 2 * number),
    untreated: harvest(two_kilograms, plants, 2 * number + 1),
  }
}

// Returns the sum of the answers, by which two builds can be compared.
fn Trial.analyze(self) -> i128 {
  differences = shift.Differences(@treated, @untreated)
  count = differences.count()
  var sum = differences.median().doubled()
  sum += differences.at_rank(count / 2 - from_middle)
  sum += differences.at_rank(count / 2 + from_middle)
  for percent in [1, 5, 25, 75, 95, 99] { sum += differences.at_rank(count * percent / 100) }
  sum + differences.count_at_most(0)
}

fn main() {
  seasons = Env.args().first()?.to_int() else 100
  trials = List.filled_by(10, number => Trial(number))

  var sum: i128 = 0, times = [0s, 0s]
  for _ in 0..seasons {
    for number, trial in trials {
      start = Clock.monotonic()
      sum += trial.analyze()
      times[number % 2] += Clock.monotonic() - start
    }
  }

  Console.print("sum of the answers: {sum}")
  Log.line("a season: {(times[0] + times[1]) / seasons}")
  Log.line("its trials in milligrams: {times[0] / seasons}, and in grams: {times[1] / seasons}")
}
