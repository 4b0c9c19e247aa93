// Finds the kth smallest difference between two sorted groups of readings, without listing the
// differences.

pub module

import ./staircase

pub type Group = treated | untreated

pub type BadReadings =
  | empty(Group)
  | unsorted(Group, Int)  // The index of the first reading that's less than the one before it.

BadReadings is Shown {
  fn text(self) -> Text {
    match self {
      :empty(group) => "there are no {group.name} readings"
      :unsorted(group, index) => "the {group.name} readings are out of order at index {index}"
    }
  }
}

// Stands for every `treated[i] - untreated[j]`. It borrows the readings, and stores nothing else.
//
// Differences, counts and ranks are i128s, since an Int can't hold the difference of any two Ints,
// or the product of any two sizes.
pub type Differences { treated: [Int], untreated: [Int] }
  claim @treated.size > 0 and @untreated.size > 0
  claim @treated.is_sorted() and @untreated.is_sorted()

// Checks the readings once, for any number of queries. Each group has to be in ascending order,
// and may have ties.
pub fn Differences.new(treated: [Int], untreated: [Int]) -> Differences fails BadReadings {
  claim succeeds
    == (treated.size > 0 and untreated.size > 0 and treated.is_sorted() and untreated.is_sorted())
  claim if succeeds { result.treated == treated and result.untreated == untreated }

  check_readings(:treated, treated)
  check_readings(:untreated, untreated)
  Differences { treated, untreated }
}

fn check_readings(group: Group, readings: [Int]) fails BadReadings {
  claim succeeds == (readings.size > 0 and readings.is_sorted())

  if readings.is_empty() { fail :empty(group) }
  for index in 1..readings.size {
    if readings[index] < readings[index - 1] { fail :unsorted(group, index) }
  }
}

// Returns how many differences there are, including ties.
pub fn Differences.count(self) -> i128 {
  claim result == @treated.size * @untreated.size

  i128(@treated.size) * @untreated.size
}

// Returns how many differences are less than or equal to `value`. It takes one walk.
pub fn Differences.count_at_most(self, value: i128) -> i128 {
  if value < staircase.smallest(@treated, @untreated) { return 0 }
  if value >= staircase.largest(@treated, @untreated) { return @count() }
  staircase.split(@treated, @untreated, value).count
}
