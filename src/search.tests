test "any guess leads to the same position" (numbers: List<u8>, wanted: u8) {
  items = numbers.sorted()
  for near in 0..items.size {
    expect partition_point_near(items, near, n => n < wanted) == items.count(n => n < wanted)
  }
}

test "a guess is a position" (number: SampleNumber, start: SampleNumber, end: SampleNumber) {
  expect guess(number, start, end, 7) < 7
}

expect guess(135, 100, 200, 10) == 3
