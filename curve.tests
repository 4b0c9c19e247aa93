import ./test/support/spreads { Spread }

fn plain_areas(readings: [Int], step: Int) -> List<Int> {
  List.filled_by((readings[readings.size - 1] - readings[0]) / step + 1, cell => {
    end = i128(readings[0]) + (cell + 1) * step
    readings.sum(reading => Int((end - reading).clamp(0, step)))
  })
}

test "each cell has the area under the counts" {
  shift = each(0, Int.min_value() + 1000, Int.max_value() - 1000)
  readings = spreads.readings(each(Spread.sevens, Spread.five_values, Spread.even), each(1, 100), 1)
    .map(reading => reading + shift)
  step = each(1, 33, 512)
  for parts in [1, 3, 32] {
    expect areas(readings, step, parts) == plain_areas(readings, step)
  }
}

test "one fall is found wherever it is" {
  parts = each(1, 4)
  readings = List.filled_by(100, index => 10 * index)
  for index in 1..readings.size {
    var dipped = copy readings, spiked = copy readings
    dipped[index] = readings[index - 1] - 1
    spiked[index - 1] = Int.max_value()
    expect areas(dipped, 64, parts) is none
    expect areas(spiked, 64, parts) is none
  }
}
