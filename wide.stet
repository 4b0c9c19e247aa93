// Exact whole numbers from 0 to just under 2^300. Unlike those of `big`, they take nothing from the
// heap and use no recursion, so a caller can be proved never to panic.

const base = 1 << 60
const places = 5

type Digit = Int where 0 <= it < base

// The lowest digit comes first.
pub type Wide { digits: [Digit; places] }

pub spec fn Wide.value(self) -> Int {
  opaque

  claim 0 <= result < 1 << 300

  @digits[0]
    + (@digits[1] * (1 << 60))
    + (@digits[2] * (1 << 120))
    + (@digits[3] * (1 << 180))
    + (@digits[4] * (1 << 240))
}

pub fn Wide.new(number: i128) -> Wide {
  require 0 <= number < 1 << 120
  claim result.value() == number

  Wide { digits: [Int(number % base), Int(number / base), 0, 0, 0] }
}

pub fn Wide.square_of(number: i128) -> Wide {
  require 0 <= number < 1 << 120
  claim result.value() == number * number

  root = Wide(number)
  root.times(root.digits[1]).times_plus(base, root.times(root.digits[0]))
}

pub fn Wide.times(self, factor: Int) -> Wide {
  require factor >= 0
  proved require @value() * factor < 1 << 300
  claim result.value() == @value() * factor

  @times_plus(factor, Wide(0))
}

// Returns `self * factor + addend`, which has to fit.
pub fn Wide.times_plus(self, factor: Int, addend: Wide) -> Wide {
  require factor >= 0
  proved require @value() * factor + addend.value() < 1 << 300
  claim result.value() == @value() * factor + addend.value()

  var digits: [Digit; places] = [0; places], carry: i128 = 0
  for place in 0..places {
    sum = i128(@digits[place]) * factor + addend.digits[place] + carry
    digits[place] = Int(sum % base)
    carry = sum / base
  }

  Wide { digits }
}

pub fn Wide.is_at_most(self, other: Wide) -> Bool {
  claim result == (@value() <= other.value())

  for place in reverse 0..places {
    if @digits[place] != other.digits[place] { return @digits[place] < other.digits[place] }
  }

  true
}
