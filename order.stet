// Tests that readings are in ascending order, as fast as memory can deliver them.

import parallel
import cpu/simd512

pub const max_parts = 32

const default_part_size = 16_384  // Less than this isn't worth another core's while.

pub type PartSize = Size where it > 0

// Returns the index of the first reading that's less than the one before it.
pub fn first_fall(readings: [Int]) -> Int? {
  claim (result is none) == readings.is_sorted()
  claim if result is some(index) {
    0 < index < readings.size
      and readings[index] < readings[index - 1]
      and readings[..index].is_sorted()
  }

  if is_sorted(readings) { return none }
  for index in 1..readings.size {
    if readings[index] < readings[index - 1] { return index }
  }

  none
}

// Tests pass a small `part_size`, to get several parts from a few readings.
pub fn is_sorted(readings: [Int], part_size: PartSize = default_part_size) -> Bool {
  claim result == readings.is_sorted()

  parts = part_count(readings.size, part_size)
  if parts == 1 { is_part_sorted(readings) } else { are_parts_sorted(readings, parts) }
}

fn are_parts_sorted(readings: [Int], parts: Int) -> Bool {
  require readings.size > 0, 1 <= parts <= max_parts
  claim result == readings.is_sorted()

  var verdicts = [true; max_parts]
  parallel.each_index(parts, part => {
    invariant (every k in 0..max_parts { verdicts[k] })
      == readings[..part_start(readings.size, part, parts) + 1].is_sorted()

    // Each part ends with the first reading of the next, so that every pair is in one of them.
    start = part_start(readings.size, part, parts)
    end = part_start(readings.size, part + 1, parts) + 1
    verdicts[part] = is_part_sorted(readings[start..end])
  })

  verdicts.all(verdict => verdict)
}

pub fn part_count(size: Size, part_size: PartSize = default_part_size) -> Int {
  (size / part_size).clamp(1, max_parts)
}

// The part after the last starts at the last reading.
pub fn part_start(size: Size, part: Int, parts: Int) -> Int {
  require size > 0, 0 <= part <= parts, 1 <= parts <= max_parts

  (size - 1) * part / parts
}

simd fn is_part_sorted(readings: [Int]) -> Bool {
  claim never allocates

  simd512.enable()

  readings.is_sorted()
}
