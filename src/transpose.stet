// Turns samples into bit planes and back.
//
// A plane of `size` bytes holds the bit of sample `i` in bit `i / size` of byte `i % size`. With
// that layout, byte `k` of eight planes depends only on byte `k` of eight runs of samples. So the
// work is shifts and masks on whole vectors, with no shuffles and no instruction that only some
// processors have.

part proofs/transpose

import cpu/simd512

// The integer types that samples may have.
pub trait Sample: Plain + Ordered {
  value(self) -> Int

  // The sample in two's complement, so that vector code can subtract in narrow lanes.
  low_bits(self) -> u32
    claim result == u32.wrap(@value())

  // This compares in narrow lanes too.
  is_below(self, other: Self) -> Bool
    claim result == (@value() < other.value())
}

u8 is Sample {
  fn value(self) -> Int { self }
  fn low_bits(self) -> u32 { self }
  fn is_below(self, other: u8) -> Bool { self < other }
}

u16 is Sample {
  fn value(self) -> Int { self }
  fn low_bits(self) -> u32 { self }
  fn is_below(self, other: u16) -> Bool { self < other }
}

u32 is Sample {
  fn value(self) -> Int { self }
  fn low_bits(self) -> u32 { self }
  fn is_below(self, other: u32) -> Bool { self < other }
}

i8 is Sample {
  fn value(self) -> Int { self }
  fn low_bits(self) -> u32 { u32.wrap(self) }
  fn is_below(self, other: i8) -> Bool { self < other }
}

i16 is Sample {
  fn value(self) -> Int { self }
  fn low_bits(self) -> u32 { u32.wrap(self) }
  fn is_below(self, other: i16) -> Bool { self < other }
}

i32 is Sample {
  fn value(self) -> Int { self }
  fn low_bits(self) -> u32 { u32.wrap(self) }
  fn is_below(self, other: i32) -> Bool { self < other }
}

// A number of planes, and the position of one.
pub type Depth = Int where 0 <= it <= 32
pub type Bit = Int where 0 <= it < 32

// The columns that are transposed at once. That's one vector with AVX-512, and two with AVX2.
const lanes = 64

// The bytes in each plane of `count` samples.
pub fn plane_size(count: Size) -> Size { (count + 7) / 8 }

// The bit that a plane has for the sample at `index`. An empty plane has only zeros.
pub spec fn bit_at(plane: [u8], index: Int) -> Bool {
  index >= 0 and plane.size > 0 and has_bit(plane[index % plane.size], index / plane.size)
}

// A byte of some rows that lie end to end, and each have `size` bytes.
pub spec fn cell(rows: [u8], size: Int, row: Int, column: Int) -> u8 {
  rows.get(row * size + column) else 0
}

// A sample's distance above `lowest`, or 0 past the last sample.
pub spec fn offset_at<T: Sample>(samples: [T], lowest: u32, index: Int) -> u32 {
  if 0 <= index < samples.size { samples[index].low_bits() -% lowest } else { 0 }
}

// Says whether a byte has one bit of each of the eight samples in a column.
spec fn is_column<T: Sample>(
  byte: u8,
  samples: [T],
  lowest: u32,
  bit: Int,
  size: Int,
  column: Int,
) -> Bool {
  every r in 0..8 {
    has_bit(byte, r) == has_bit(offset_at(samples, lowest, r * size + column), bit)
  }
}

// Says whether `planes` starts with the planes of `count` bits, from `first` up.
pub spec fn are_planes<T: Sample>(
  planes: [u8],
  samples: [T],
  lowest: u32,
  first: Int,
  count: Int,
) -> Bool {
  size = (samples.size + 7) / 8
  count * size <= planes.size and every row in 0..count {
    every column in 0..size {
      is_column(cell(planes, size, row, column), samples, lowest, first + row, size, column)
    }
  }
}

// So each of those planes has one bit of each sample.
pub proof fn plane_has_bit<T: Sample>(
  planes: [u8],
  samples: [T],
  lowest: u32,
  depth: Depth,
  bit: Bit,
  index: Size,
) {
  require are_planes(planes, samples, lowest, 0, depth), bit < depth, index < samples.size

  spec size = (samples.size + 7) / 8
  claim bit * size + size <= planes.size
  claim bit_at(planes[bit * size..][..size], index)
    == has_bit(offset_at(samples, lowest, index), bit)
}

pub spec fn has_value<T: Sample>(samples: [T], value: Int) -> Bool {
  any sample in samples { sample.value() == value }
}

// Returns the lowest and the highest sample.
pub simd fn extremes<T: Sample>(samples: [T]) -> (T, T) {
  require samples.size > 0
  claim every sample in samples { result.0.value() <= sample.value() <= result.1.value() }
  claim has_value(samples, result.0.value()) and has_value(samples, result.1.value())

  simd512.enable()
  var lowest = samples[0], highest = samples[0]
  for sample in samples {
    lowest = if sample.is_below(lowest) { sample } else { lowest }
    highest = if highest.is_below(sample) { sample } else { highest }
  }

  (lowest, highest)
}

// Puts the low `depth` planes of each sample's distance above `lowest` at the start of `planes`,
// end to end, with the plane of bit 0 first. That list is scratch space, and grows if it has to.
pub fn to_planes<T: Sample>(samples: [T], lowest: u32, depth: Depth, edit planes: List<u8>) {
  claim are_planes(planes, samples, lowest, 0, depth)

  size = plane_size(samples.size)
  area = 8 * size
  end = depth.ceil_div(8) * area
  if size >= lanes and samples.size == area {
    planes.grow_to(end, 0)
    if depth > 0 { add_byte<T, 0>(samples, lowest, edit planes) }
    if depth > 8 { add_byte<T, 8>(samples, lowest, edit planes) }
    if depth > 16 { add_byte<T, 16>(samples, lowest, edit planes) }
    if depth > 24 { add_byte<T, 24>(samples, lowest, edit planes) }
    return
  }

  // Other blocks go by way of eight full rows of bytes, which are kept after the planes.
  planes.grow_to(end + area, 0)
  planes[end + samples.size..end + area].fill(0)
  planes.edit_split(end, (edit done, edit spare) => {
    slice_by_rows(samples, lowest, depth, edit done, edit spare[..area])
  })
}

// Adds the eight planes from `bit` up to those below them.
inline fn add_byte<T: Sample, bit>(samples: [T], lowest: u32, edit planes: [u8]) {
  proved require samples.size % 8 == 0, are_planes(planes, samples, lowest, 0, bit)
  claim are_planes(planes, samples, lowest, 0, bit + 8)

  slice_byte<T, bit>(samples, lowest, edit planes[bit / 8 * samples.size..][..samples.size])
  proof planes_join(planes, old planes, samples, lowest, bit)
}

// `bytes` has room for eight rows, and is zero past the last sample.
inline fn slice_by_rows<T: Sample>(
  samples: [T],
  lowest: u32,
  depth: Depth,
  edit planes: [u8],
  edit bytes: [u8],
) {
  proved require bytes.size == 8 * plane_size(samples.size)
  proved require every i in samples.size..bytes.size { bytes[i] == 0 }
  claim are_planes(planes, samples, lowest, 0, depth)

  size = plane_size(samples.size)
  for byte in 0..depth.ceil_div(8) {
    invariant every i in samples.size..bytes.size { bytes[i] == 0 }

    bit = 8 * byte
    spec before = planes
    take_bytes(samples, lowest, bit, edit bytes[..samples.size])
    rows = rows_of(bytes)
    transpose_rows(rows, edit planes[bit * size..][..8 * size])
    proof rows_become_planes(planes[bit * size..][..8 * size], rows, bytes, samples, lowest, bit)
    proof planes_join(planes, before, samples, lowest, bit)
  }
}

// Cuts bytes into eight rows of equal size.
fn rows_of(bytes: [u8]) -> [[u8]; 8] {
  claim every r in 0..8 { result[r] == bytes[r * (bytes.size / 8)..][..bytes.size / 8] }

  size = bytes.size / 8
  var rows = [bytes; 8]
  for r in 0..8 { rows[r] = bytes[r * size..][..size] }
  rows
}

// Makes the eight planes from `bit` up, straight from the samples.
simd fn slice_byte<T: Sample, bit>(samples: [T], lowest: u32, edit planes: [u8]) {
  require planes.size == samples.size, samples.size >= 8 * lanes
  proved require samples.size % 8 == 0
  claim are_planes(planes, samples, lowest, bit, 8)

  size = samples.size / 8
  for step in 0..size by lanes {
    invariant every row in 0..8 {
      every column in 0..min(step, size) {
        is_column(cell(planes, size, row, column), samples, lowest, bit + row, size, column)
      }
    }

    at = min(step, size - lanes)  // The last columns overlap the ones before them.
    var square = load_offsets<T, bit>(samples, lowest, size, at)
    transpose_square(edit square)
    prove every row in 0..8 {
      every k in 0..lanes {
        is_column(square[row][k], samples, lowest, bit + row, size, at + k)
      }
    }

    store_square(square, edit planes, size, at)
  }
}

// Returns a byte of each sample in the columns from `at` on.
inline fn load_offsets<T: Sample, bit>(
  samples: [T],
  lowest: u32,
  size: Size,
  at: Size,
) -> [[u8; lanes]; 8] {
  claim every r in 0..8 {
    every k in 0..lanes {
      is_byte_of(result[r][k], offset_at(samples, lowest, r * size + at + k), bit)
    }
  }

  var square = [[u8(0); lanes]; 8]
  for r in 0..8 {
    row = samples[r * size + at..][..lanes]
    edit bytes = square[r]
    for k in 0..lanes {
      invariant every j in 0..k {
        is_byte_of(bytes[j], offset_at(samples, lowest, r * size + at + j), bit)
      }

      bytes[k] = offset_byte(row[k], lowest, bit)
    }
  }

  square
}

// The byte that starts at `bit` of a sample's distance above `lowest`. The low bytes only need
// narrow lanes.
inline fn offset_byte<T: Sample>(sample: T, lowest: u32, bit: Bit) -> u8 {
  claim is_byte_of(result, sample.low_bits() -% lowest, bit)

  if bit <= 8 {
    u8.wrap((u16.wrap(sample.low_bits()) -% u16.wrap(lowest)) >> bit)
  } else {
    u8.wrap((sample.low_bits() -% lowest) >> bit)
  }
}

simd fn take_bytes<T: Sample>(samples: [T], lowest: u32, bit: Bit, edit bytes: [u8]) {
  require bytes.size == samples.size
  claim every i, byte in bytes { byte == u8.wrap(offset_at(samples, lowest, i) >> bit) }

  simd512.enable()
  for i, sample in samples { bytes[i] = u8.wrap((sample.low_bits() -% lowest) >> bit) }
}

// Treats each column of eight rows as a square of bits, and transposes it: bit `b` of row `r`
// becomes bit `r` of row `b` in `out`. So eight planes become a byte of each sample, and the other
// way around.
pub simd fn transpose_rows(rows: [[u8]; 8], edit out: [u8]) {
  claim is_transpose(out, rows, out.size / 8, out.size / 8)

  simd512.enable()
  size = out.size / 8
  if size >= lanes {
    transpose_columns<lanes>(rows, edit out, size)
  } else if size >= 16 {
    transpose_columns<16>(rows, edit out, size)
  } else if size >= 8 {
    transpose_columns<8>(rows, edit out, size)
  } else {
    transpose_columns<1>(rows, edit out, size)
  }
}

// Says whether the first `count` columns have been transposed.
pub spec fn is_transpose(out: [u8], rows: [[u8]; 8], size: Int, count: Int) -> Bool {
  every b in 0..8 {
    every column in 0..count { has_bit_of_each(cell(out, size, b, column), rows, b, column) }
  }
}

pub spec fn has_bit_of_each(byte: u8, rows: [[u8]; 8], bit: Int, column: Int) -> Bool {
  every r in 0..8 { has_bit(byte, r) == has_bit(rows[r].get(column) else 0, bit) }
}

inline fn transpose_columns<width>(rows: [[u8]; 8], edit out: [u8], size: Size) {
  proved require 8 * size <= out.size, size == 0 or size >= width
  claim is_transpose(out, rows, size, size)

  for step in 0..size by width {
    invariant is_transpose(out, rows, size, min(step, size))

    at = min(step, size - width)
    var square = load_square<width>(rows, at)
    transpose_square(edit square)
    prove every b in 0..8 {
      every k in 0..width { has_bit_of_each(square[b][k], rows, b, at + k) }
    }

    store_square(square, edit out, size, at)
  }
}

inline fn load_square<width>(rows: [[u8]; 8], at: Size) -> [[u8; width]; 8] {
  claim every r in 0..8 {
    every k in 0..width { result[r][k] == (rows[r].get(at + k) else 0) }
  }

  var square = [[u8(0); width]; 8]
  for r in 0..8 {
    row = rows[r][at..][..width]
    edit bytes = square[r]
    for k in 0..width { bytes[k] = row[k] }
  }

  square
}

inline fn store_square<width>(square: [[u8; width]; 8], edit out: [u8], size: Size, at: Size) {
  proved require 8 * size <= out.size, at + width <= size
  claim every row in 0..8 {
    every column in 0..size {
      cell(out, size, row, column)
        == if at <= column < at + width {
          square[row][column - at]
        } else {
          cell(old out, size, row, column)
        }
    }
  }

  for r in 0..8 {
    invariant every row in 0..8 {
      every column in 0..size {
        cell(out, size, row, column)
          == if row < r and at <= column < at + width {
            square[row][column - at]
          } else {
            cell(old out, size, row, column)
          }
      }
    }

    edit bytes = out[r * size + at..][..width]
    for k in 0..width { bytes[k] = square[r][k] }
  }
}

// Swaps the square's two off-diagonal quarters, then those of each quarter, and so on.
inline fn transpose_square<width>(edit square: [[u8; width]; 8]) {
  claim every k in 0..width {
    every b in 0..8 {
      every r in 0..8 { has_bit(square[b][k], r) == has_bit((old square)[r][k], b) }
    }
  }

  swap_quarters<width, 4>(edit square, 0x0f)
  swap_quarters<width, 2>(edit square, 0x33)
  swap_quarters<width, 1>(edit square, 0x55)
}

// Does that for each part of the square whose quarters are `gap` bits wide.
inline fn swap_quarters<width, gap>(edit square: [[u8; width]; 8], mask: u8) {
  proved require is_mask_for(mask, gap)
  claim every k in 0..width {
    every r in 0..8 {
      every b in 0..8 {
        has_bit(square[r][k], b)
          == has_bit((old square)[with_half_of(r, b, gap)][k], with_half_of(b, r, gap))
      }
    }
  }

  for pair in 0..4 {
    invariant every k in 0..width {
      every r in 0..8 {
        every b in 0..8 {
          has_bit(square[r][k], b)
            == if r / (2 * gap) * gap + r % gap < pair {
              has_bit((old square)[with_half_of(r, b, gap)][k], with_half_of(b, r, gap))
            } else {
              has_bit((old square)[r][k], b)
            }
        }
      }
    }

    swap_bits<width, gap>(edit square, pair / gap * 2 * gap + pair % gap, mask)
  }
}

// Swaps the bits outside `mask` in row `r` with the bits inside it in the row `gap` further on.
inline fn swap_bits<width, gap>(edit square: [[u8; width]; 8], r: Size, mask: u8) {
  require r + gap < 8
  proved require is_mask_for(mask, gap)
  claim every other in 0..8 {
    other == r or other == r + gap or square[other] == (old square)[other]
  }

  claim every k in 0..width {
    are_swapped(
      (square[r][k], square[r + gap][k]),
      (old square)[r][k],
      (old square)[r + gap][k],
      gap,
    )
  }

  var upper = square[r], lower = square[r + gap]
  for k in 0..width {
    (upper[k], lower[k]) = swapped<gap>(upper[k], lower[k], mask)
  }

  square[r] = upper
  square[r + gap] = lower
}

inline fn swapped<gap>(upper: u8, lower: u8, mask: u8) -> (u8, u8) {
  proved require is_mask_for(mask, gap)
  claim are_swapped(result, upper, lower, gap)

  difference = ((upper >> gap) ^ lower) & mask
  (upper ^ (difference <<% gap), lower ^ difference)
}
