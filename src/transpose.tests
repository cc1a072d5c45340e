import random

// The plain version sets one bit at a time.
fn plain_planes(offsets: [Int], depth: Int) -> List<u8> {
  size = offsets.size.ceil_div(8)
  var planes = List.filled(depth * size, u8(0))
  for bit in 0..depth {
    for i, offset in offsets {
      if (offset >> bit) % 2 == 1 { planes[bit * size + i % size] |= u8(1) << (i / size) }
    }
  }

  planes
}

fn check_both_ways<T: Sample>(samples: [T]) {
  if samples.is_empty() { return }
  (lowest, highest) = extremes(samples)
  expect lowest == samples.min() and highest == samples.max()

  depth = (highest.value() - lowest.value()).bit_width()
  offsets = samples.map(sample => sample.value() - lowest.value())
  planes = to_planes(samples, lowest, depth)
  expect planes == plain_planes(offsets, depth)
  expect from_planes(planes, samples.size, depth).map(offset => Int(offset)) == offsets
}

test "each plane holds one bit of every sample" {
  samples: List<u8> = [10, 11, 12, 13, 14, 15, 16, 17]
  expect to_planes(samples, 10, 3) == [0b1010_1010, 0b1100_1100, 0b1111_0000]
}

test "narrow samples match the plain version" (a: List<u8>, b: List<i8>, c: List<u16>) {
  check_both_ways(a)
  check_both_ways(b)
  check_both_ways(c)
}

test "wide samples match the plain version" (a: List<i16>, b: List<u32>, c: List<i32>) {
  check_both_ways(a)
  check_both_ways(b)
  check_both_ways(c)
}

test "the ends of each type survive" {
  check_both_ways([i8(127), -128, 0, -1])
  check_both_ways([i16(32_767), -32_768, 0, -1])
  check_both_ways([i32(2_147_483_647), -2_147_483_648, 0, -1])
  check_both_ways([u32(0xffff_ffff), 0, 0x8000_0000])
}

test "every depth matches the plain version, on each side of a whole vector" {
  count = each(7, 9, 64, 128, 248, 249, 256, 257, 777)
  var rng = random.new(count)
  for depth in 0..=32 {
    check_both_ways(List.filled_by(count, _ => u32(rng.below(1 << depth))))
  }
}
