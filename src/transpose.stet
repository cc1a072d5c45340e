// Turns samples into bit planes and back.
//
// A plane of `size` bytes holds the bit of sample `i` in bit `i / size` of byte `i % size`. With
// that layout, byte `k` of eight planes depends only on byte `k` of eight runs of samples. So the
// work is shifts and masks on whole vectors, with no shuffles and no instruction that only some
// processors have.

// The integer types that samples may have.
pub trait Sample: Plain + Ordered {
  value(self) -> Int

  // The sample in two's complement, so that vector code can subtract in narrow lanes.
  low_bits(self) -> u32
}

u8 is Sample {
  fn value(self) -> Int { self }
  fn low_bits(self) -> u32 { self }
}

u16 is Sample {
  fn value(self) -> Int { self }
  fn low_bits(self) -> u32 { self }
}

u32 is Sample {
  fn value(self) -> Int { self }
  fn low_bits(self) -> u32 { self }
}

i8 is Sample {
  fn value(self) -> Int { self }
  fn low_bits(self) -> u32 { u32.wrap(self) }
}

i16 is Sample {
  fn value(self) -> Int { self }
  fn low_bits(self) -> u32 { u32.wrap(self) }
}

i32 is Sample {
  fn value(self) -> Int { self }
  fn low_bits(self) -> u32 { u32.wrap(self) }
}

// A number of planes, and the position of one.
pub type Depth = Int where 0 <= it <= 32
pub type Bit = Int where 0 <= it < 32

const lanes = 32

// The bytes in each plane of `count` samples.
pub fn plane_size(count: Size) -> Size { (count + 7) / 8 }

// Returns the lowest and the highest sample.
pub simd fn extremes<T: Sample>(samples: [T]) -> (T, T) {
  require samples.size > 0

  var lowest = samples[0], highest = samples[0]
  for sample in samples {
    lowest = if sample < lowest { sample } else { lowest }
    highest = if sample > highest { sample } else { highest }
  }

  (lowest, highest)
}

// Returns the low `depth` planes of each sample's distance above `lowest`, end to end, with the
// plane of bit 0 first.
pub fn to_planes<T: Sample>(samples: [T], lowest: T, depth: Depth) -> List<u8> {
  size = plane_size(samples.size)
  var planes = List<u8>(), rows = List.filled(8 * size, u8(0))
  planes.reserve(depth * size)
  for bit in 0..depth by 8 {
    take_bytes(samples, lowest.low_bits(), bit, edit rows[..samples.size])
    rows[samples.size..].fill(0)
    transpose_rows(edit rows, size)
    planes.extend(rows[..min(depth - bit, 8) * size])
  }

  planes
}

// Undoes `to_planes`, and returns each of the `count` samples' distance above the lowest.
pub fn from_planes(planes: [u8], count: Size, depth: Depth) -> List<u32> {
  require planes.size == depth * plane_size(count)

  size = plane_size(count)
  var offsets = List.filled(count, u32(0)), rows = List.filled(8 * size, u8(0))
  for bit in 0..depth by 8 {
    used = min(depth - bit, 8) * size
    rows[..used].copy_from(planes[bit * size..][..used])
    rows[used..].fill(0)
    transpose_rows(edit rows, size)
    put_bytes(rows[..count], bit, edit offsets)
  }

  offsets
}

// Returns what `from_planes` would for one sample.
pub fn offset_at(planes: [u8], count: Size, depth: Depth, index: Size) -> u32 {
  require planes.size == depth * plane_size(count), index < count

  size = plane_size(count)
  var offset: u32 = 0
  for bit in 0..depth {
    offset |= u32((planes[bit * size + index % size] >> (index / size)) & 1) << bit
  }

  offset
}

// Stores the byte that starts at `bit` of each sample's distance above `lowest`.
simd fn take_bytes<T: Sample>(samples: [T], lowest: u32, bit: Bit, edit bytes: [u8]) {
  require bytes.size == samples.size

  for i, sample in samples { bytes[i] = u8.wrap((sample.low_bits() -% lowest) >> bit) }
}

simd fn put_bytes(bytes: [u8], bit: Bit, edit offsets: [u32]) {
  require offsets.size == bytes.size

  for i, byte in bytes { offsets[i] |= u32(byte) <<% bit }
}

// Treats each column of eight rows as a square of bits, and transposes it: bit `b` of row `r`
// trades places with bit `r` of row `b`. So it's its own inverse.
simd fn transpose_rows(edit rows: [u8], size: Size) {
  require rows.size == 8 * size

  var at: Size = 0
  while at + lanes <= size {
    transpose_columns<lanes>(edit rows, size, at)
    at += lanes
  }

  if at + 16 <= size {
    transpose_columns<16>(edit rows, size, at)
    at += 16
  }

  if at + 8 <= size {
    transpose_columns<8>(edit rows, size, at)
    at += 8
  }

  for column in at..size { transpose_columns<1>(edit rows, size, column) }
}

inline fn transpose_columns<width>(edit rows: [u8], size: Size, at: Size) {
  require rows.size == 8 * size, at + width <= size

  var square = [[u8(0); width]; 8]
  for r in 0..8 {
    for k in 0..width { square[r][k] = rows[r * size + at + k] }
  }

  // Swap the square's two off-diagonal quarters, then those of each quarter, and so on.
  for r in 0..4 { swap_bits(edit square, r, 4, 0x0f) }
  for r in 0..4 { swap_bits(edit square, r / 2 * 4 + r % 2, 2, 0x33) }
  for r in 0..4 { swap_bits(edit square, r * 2, 1, 0x55) }

  for r in 0..8 {
    for k in 0..width { rows[r * size + at + k] = square[r][k] }
  }
}

// Swaps the bits outside `mask` in row `r` with the bits inside it in the row `gap` further on.
inline fn swap_bits<width>(edit square: [[u8; width]; 8], r: Size, gap: Size, mask: u8) {
  require r + gap < 8

  var upper = square[r], lower = square[r + gap]
  for k in 0..width {
    difference = ((upper[k] >> gap) ^ lower[k]) & mask
    lower[k] ^= difference
    upper[k] ^= difference <<% gap
  }

  square[r] = upper
  square[r + gap] = lower
}
