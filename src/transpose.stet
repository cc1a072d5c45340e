// Turns samples into bit planes and back.
//
// A plane of `size` bytes holds the bit of sample `i` in bit `i / size` of byte `i % size`. With
// that layout, byte `k` of eight planes depends only on byte `k` of eight runs of samples. So the
// work is shifts and masks on whole vectors, with no shuffles and no instruction that only some
// processors have.

import cpu/simd512

// The integer types that samples may have.
pub trait Sample: Plain + Ordered {
  value(self) -> Int

  // The sample in two's complement, so that vector code can subtract in narrow lanes.
  low_bits(self) -> u32
}

u8 is Sample {
  fn value(self) -> Int { self }
  fn low_bits(self) -> u32 { self }
}

u16 is Sample {
  fn value(self) -> Int { self }
  fn low_bits(self) -> u32 { self }
}

u32 is Sample {
  fn value(self) -> Int { self }
  fn low_bits(self) -> u32 { self }
}

i8 is Sample {
  fn value(self) -> Int { self }
  fn low_bits(self) -> u32 { u32.wrap(self) }
}

i16 is Sample {
  fn value(self) -> Int { self }
  fn low_bits(self) -> u32 { u32.wrap(self) }
}

i32 is Sample {
  fn value(self) -> Int { self }
  fn low_bits(self) -> u32 { u32.wrap(self) }
}

// A number of planes, and the position of one.
pub type Depth = Int where 0 <= it <= 32
pub type Bit = Int where 0 <= it < 32

// The columns that are transposed at once. That's one vector with AVX-512, and two with AVX2.
const lanes = 64

// The bytes in each plane of `count` samples.
pub fn plane_size(count: Size) -> Size { (count + 7) / 8 }

// Returns the lowest and the highest sample.
pub simd fn extremes<T: Sample>(samples: [T]) -> (T, T) {
  require samples.size > 0

  simd512.enable()
  var lowest = samples[0], highest = samples[0]
  for sample in samples {
    lowest = if sample < lowest { sample } else { lowest }
    highest = if sample > highest { sample } else { highest }
  }

  (lowest, highest)
}

// Puts the low `depth` planes of each sample's distance above `lowest` at the start of `planes`,
// end to end, with the plane of bit 0 first. That list is scratch space, and grows if it has to.
pub fn to_planes<T: Sample>(samples: [T], lowest: u32, depth: Depth, edit planes: List<u8>) {
  size = plane_size(samples.size)
  area = 8 * size
  end = depth.ceil_div(8) * area
  if size >= lanes and samples.size == area {
    planes.grow_to(end, 0)
    if depth > 0 { slice_byte<T, 0>(samples, lowest, edit planes[..area]) }
    if depth > 8 {
      slice_byte<T, 8>(samples, lowest, edit planes[area..][..area])
    }

    if depth > 16 {
      slice_byte<T, 16>(samples, lowest, edit planes[2 * area..][..area])
    }

    if depth > 24 {
      slice_byte<T, 24>(samples, lowest, edit planes[3 * area..][..area])
    }

    return
  }

  // Other blocks go by way of eight full rows of bytes, which are kept after the planes.
  planes.grow_to(end + area, 0)
  planes[end + samples.size..end + area].fill(0)
  for bit in 0..depth by 8 {
    take_bytes(samples, lowest, bit, edit planes[end..][..samples.size])
    planes.edit_split(end, (edit done, edit bytes) => {
      transpose_rows(rows_of(bytes[..area]), edit done[bit * size..][..area])
    })
  }
}

// Cuts bytes into eight rows of equal size.
fn rows_of(bytes: [u8]) -> [[u8]; 8] {
  size = bytes.size / 8
  var rows = [bytes; 8]
  for r in 0..8 { rows[r] = bytes[r * size..][..size] }
  rows
}

// Makes the eight planes from `bit` up, straight from the samples.
simd fn slice_byte<T: Sample, bit>(samples: [T], lowest: u32, edit planes: [u8]) {
  require planes.size == samples.size, samples.size >= 8 * lanes

  size = samples.size / 8
  for step in 0..size by lanes {
    at = min(step, size - lanes)  // The last columns overlap the ones before them.
    var square = [[u8(0); lanes]; 8]
    for r in 0..8 {
      row = samples[r * size + at..][..lanes]
      for k in 0..lanes { square[r][k] = offset_byte(row[k], lowest, bit) }
    }

    transpose_square(edit square)
    store_square(square, edit planes, size, at)
  }
}

// The byte that starts at `bit` of a sample's distance above `lowest`. The low bytes only need
// narrow lanes.
inline fn offset_byte<T: Sample>(sample: T, lowest: u32, bit: Bit) -> u8 {
  if bit <= 8 {
    u8.wrap((u16.wrap(sample.low_bits()) -% u16.wrap(lowest)) >> bit)
  } else {
    u8.wrap((sample.low_bits() -% lowest) >> bit)
  }
}

simd fn take_bytes<T: Sample>(samples: [T], lowest: u32, bit: Bit, edit bytes: [u8]) {
  require bytes.size == samples.size

  simd512.enable()
  for i, sample in samples { bytes[i] = u8.wrap((sample.low_bits() -% lowest) >> bit) }
}

// Treats each column of eight rows as a square of bits, and transposes it: bit `b` of row `r`
// becomes bit `r` of row `b` in `out`. So eight planes become a byte of each sample, and the other
// way around.
pub simd fn transpose_rows(rows: [[u8]; 8], edit out: [u8]) {
  simd512.enable()
  size = out.size / 8
  if size >= lanes {
    transpose_columns<lanes>(rows, edit out, size)
  } else if size >= 16 {
    transpose_columns<16>(rows, edit out, size)
  } else if size >= 8 {
    transpose_columns<8>(rows, edit out, size)
  } else {
    transpose_columns<1>(rows, edit out, size)
  }
}

inline fn transpose_columns<width>(rows: [[u8]; 8], edit out: [u8], size: Size) {
  for step in 0..size by width {
    at = min(step, size - width)
    var square = [[u8(0); width]; 8]
    for r in 0..8 {
      row = rows[r][at..][..width]
      for k in 0..width { square[r][k] = row[k] }
    }

    transpose_square(edit square)
    store_square(square, edit out, size, at)
  }
}

inline fn store_square<width>(square: [[u8; width]; 8], edit out: [u8], size: Size, at: Size) {
  for r in 0..8 {
    edit row = out[r * size + at..][..width]
    for k in 0..width { row[k] = square[r][k] }
  }
}

// Swaps the square's two off-diagonal quarters, then those of each quarter, and so on.
inline fn transpose_square<width>(edit square: [[u8; width]; 8]) {
  for r in 0..4 { swap_bits(edit square, r, 4, 0x0f) }
  for r in 0..4 { swap_bits(edit square, r / 2 * 4 + r % 2, 2, 0x33) }
  for r in 0..4 { swap_bits(edit square, r * 2, 1, 0x55) }
}

// Swaps the bits outside `mask` in row `r` with the bits inside it in the row `gap` further on.
inline fn swap_bits<width>(edit square: [[u8; width]; 8], r: Size, gap: Size, mask: u8) {
  require r + gap < 8

  var upper = square[r], lower = square[r + gap]
  for k in 0..width {
    difference = ((upper[k] >> gap) ^ lower[k]) & mask
    lower[k] ^= difference
    upper[k] ^= difference <<% gap
  }

  square[r] = upper
  square[r + gap] = lower
}
