test "one fall is found wherever it is, within a part or between two" {
  part_size = each(3, 40, 1000)
  readings = List.filled_by(150, index => index / 2)
  expect is_sorted(readings, part_size)

  for index in 1..readings.size {
    var fallen = copy readings
    for edit reading in fallen[index..] { reading -= 2 }
    expect not is_sorted(fallen, part_size)
  }
}

test "any readings get the plain answer" (readings: List<Int>, part_size: u8) {
  expect is_sorted(readings, 1 + Int(part_size % 8)) == readings.is_sorted()
  expect is_sorted(readings.sorted(), 1 + Int(part_size % 8))
}
