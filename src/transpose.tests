import random

// The plain version sets one bit at a time.
fn plain_planes(offsets: [Int], depth: Int) -> List<u8> {
  size = offsets.size.ceil_div(8)
  var planes = List.filled(depth * size, u8(0))
  for bit in 0..depth {
    for i, offset in offsets {
      if (offset >> bit) % 2 == 1 { planes[bit * size + i % size] |= u8(1) << (i / size) }
    }
  }

  planes
}

fn planes_of<T: Sample>(samples: [T], lowest: T, depth: Depth) -> List<u8> {
  var planes = List.filled(40, u8(0xff))  // What an earlier block left behind mustn't matter.
  to_planes(samples, lowest.low_bits(), depth, edit planes)
  planes[..depth * plane_size(samples.size)]
}

// Transposes each eight planes back into a byte of every sample.
fn offsets_of(planes: [u8], count: Size) -> List<Int> {
  size = plane_size(count)
  var offsets = List.filled(count, 0), bytes = List.filled(8 * size, u8(0))
  for at in 0..planes.size by 8 * size {
    padded = concat([planes[at..], List.filled(8 * size, u8(0))])
    transpose_rows(rows_of(padded[..8 * size]), edit bytes)
    for i, edit offset in offsets { offset += Int(bytes[i]) << (at / size) }
  }

  offsets
}

fn check_both_ways<T: Sample>(samples: [T]) {
  if samples.is_empty() { return }
  (lowest, highest) = extremes(samples)
  expect lowest == samples.min() and highest == samples.max()

  depth = (highest.value() - lowest.value()).bit_width()
  offsets = samples.map(sample => sample.value() - lowest.value())
  planes = planes_of(samples, lowest, depth)
  expect planes == plain_planes(offsets, depth)
  expect offsets_of(planes, samples.size) == offsets
}

test "each plane holds one bit of every sample" {
  samples: List<u8> = [10, 11, 12, 13, 14, 15, 16, 17]
  expect planes_of(samples, 10, 3) == [0b1010_1010, 0b1100_1100, 0b1111_0000]
}

test "narrow samples match the plain version" (a: List<u8>, b: List<i8>, c: List<u16>) {
  check_both_ways(a)
  check_both_ways(b)
  check_both_ways(c)
}

test "wide samples match the plain version" (a: List<i16>, b: List<u32>, c: List<i32>) {
  check_both_ways(a)
  check_both_ways(b)
  check_both_ways(c)
}

test "the ends of each type survive" {
  check_both_ways([i8(127), -128, 0, -1])
  check_both_ways([i16(32_767), -32_768, 0, -1])
  check_both_ways([i32(2_147_483_647), -2_147_483_648, 0, -1])
  check_both_ways([u32(0xffff_ffff), 0, 0x8000_0000])
}

test "every depth matches the plain version, on each side of a whole vector" {
  count = each(7, 9, 64, 128, 248, 249, 256, 257, 504, 505, 512, 520, 777)
  var rng = random.new(count)
  for depth in 0..=32 {
    check_both_ways(List.filled_by(count, _ => u32(rng.below(1 << depth))))
  }
}

test "whole vectors of each type match the plain version" {
  var rng = random.new(1)
  numbers = List.filled_by(each(512, 1096), _ => rng.next())
  check_both_ways(numbers.map(n => u8.wrap(n)))
  check_both_ways(numbers.map(n => i8.wrap(n)))
  check_both_ways(numbers.map(n => u16.wrap(n)))
  check_both_ways(numbers.map(n => i16.wrap(n)))
  check_both_ways(numbers.map(n => i32.wrap(n)))
  check_both_ways(numbers.map(n => i32(u16.wrap(n)) - 70_000))
}
