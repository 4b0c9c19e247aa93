import ./model

fn plain_curve(readings: [Int], step: Int) -> List<F64> {
  others = readings.filter(reading => reading != readings[0])
  cells = (readings[readings.size - 1] - readings[0]) / step + 1
  means = List.filled_by(cells, cell => {
    end = i128(readings[0]) + (cell + 1) * step
    F64(others.sum(reading => Int((end - reading).clamp(0, step)))) / F64(step)
  })

  [0.0] + means + [F64(others.size)]
}

// The steps are powers of two, so that the means are exact as floats.
test "each point is the mean count over its cell" {
  shift = each(0, Int.min_value() + 1000, Int.max_value() - 1000)
  readings = model.readings(
    each(model.Spread.constant, model.Spread.tied, model.Spread.even),
    each(1, 100),
    1,
  ).map(reading => reading + shift)
  step = each(32, 512)
  for parts in [1, 3, 32] {
    expect of_sorted(readings, step, parts) == plain_curve(readings, step)
  }
}

test "one fall is found wherever it is" {
  parts = each(1, 4)
  readings = List.filled_by(100, index => 10 * index)
  for index in 1..readings.size {
    var dipped = copy readings, spiked = copy readings
    dipped[index] = readings[index - 1] - 1
    spiked[index - 1] = Int.max_value()
    expect of_sorted(dipped, 64, parts) is none
    expect of_sorted(spiked, 64, parts) is none
  }
}
