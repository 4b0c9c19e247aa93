#!/bin/sh
# Adds this package to a new program, as a user would. That program shouldn't be told of any guard
# or loop that isn't proved. It should be able to prove that its own call ends without a panic, and
# that the answers agree with its own count of the pairs.
# The README's examples should print what their comments say.
# It takes a few minutes, since the package's claims are proved again there.
set -eu

package=$(cd "$(dirname "$0")/.." && pwd)
user=$(mktemp -d)
trap 'rm -rf "$user"' EXIT
cd "$user"

stet new . tool empty > /dev/null
stet add "$package" field/shift > added.txt 2>&1
if grep -E 'unproved guard|may not terminate' added.txt; then exit 1; fi

rm -f src/main.tests
for example in 1 2 3; do
  awk -v wanted="$example" '/^```/ { inside = /stet/ && ++seen == wanted; next } inside' \
    "$package/README.md" > src/main.stet
  sed -n 's|.*Console.print.*// ||p' src/main.stet > expected.txt
  stet run src/main.stet > printed.txt
  diff expected.txt printed.txt
done

cat > src/main.stet << 'END'
import field/shift

fn doubled_median(treated: [Int], untreated: [Int]) -> i128? {
  claim never panics
  claim terminates

  differences = shift.Differences(treated, untreated) catch _ { return none }
  differences.median().doubled()
}

fn pull_of_block(blocks: [shift.FieldBlock], block: Int) -> i128? {
  claim never panics
  claim terminates

  trial = shift.FieldTrial(blocks) catch _ { return none }
  without = trial.median_without(block) catch _ { return none }
  trial.median().doubled() - without.doubled()
}

fn widths(differences: shift.Differences, trial: shift.FieldTrial, z: Int) -> (i128, i128)? {
  claim never panics
  claim terminates

  pooled = differences.interval(z) catch _ { return none }
  blocked = trial.interval(z) catch _ { return none }
  (pooled.upper - pooled.lower, blocked.upper - blocked.lower)
}

spec fn pairs_at_most(treated: [Int], untreated: [Int], value: Int) -> Int {
  treated.sum(a => untreated.count(b => a - b <= value))
}

pub proof fn counts_the_pairs(treated: [Int], untreated: [Int], value: i128) {
  claim if shift.Differences(treated, untreated) returns differences {
    differences.count() == treated.size * untreated.size
      and differences.count_at_most(value) == pairs_at_most(treated, untreated, value)
  }
}

pub proof fn ranks_the_pairs(treated: [Int], untreated: [Int], rank: i128) {
  claim if shift.Differences(treated, untreated) returns all and all.at_rank(rank) returns value {
    pairs_at_most(treated, untreated, value - 1) < rank <= pairs_at_most(treated, untreated, value)
  }
}

fn main() -> u8 {
  block = shift.FieldBlock { treated: [1, 2], untreated: [0] }
  found = widths(shift.Differences([1, 2, 3], [0]), shift.FieldTrial([block, block]), 1)
  u8(doubled_median([1, 2], [0]) != 3 or pull_of_block([block, block], 1) != 0 or found != (2, 1))
}
END
stet prove --thorough
