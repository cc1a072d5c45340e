// Why the transposition's steps add up to planes.

part of transpose

spec fn is_mask_for(mask: u8, gap: Int) -> Bool { (gap, mask) is (4, 0x0f) | (2, 0x33) | (1, 0x55) }

// Moves a row or a bit to the half of its part that `other` is in.
spec fn with_half_of(position: Int, other: Int, gap: Int) -> Int {
  require gap > 0

  position + (other / gap % 2 - position / gap % 2) * gap
}

spec fn are_swapped(now: (u8, u8), upper: u8, lower: u8, gap: Int) -> Bool {
  require gap > 0

  every b in 0..8 {
    if b / gap % 2 == 0 {
      has_bit(now.0, b) == has_bit(upper, b) and has_bit(now.1, b) == has_bit(upper, b + gap)
    } else {
      has_bit(now.0, b) == has_bit(lower, b - gap) and has_bit(now.1, b) == has_bit(lower, b)
    }
  }
}

spec fn is_byte_of(byte: u8, offset: u32, bit: Int) -> Bool {
  every b in 0..8 { has_bit(byte, b) == has_bit(offset, bit + b) }
}

proof fn rows_become_planes<T: Sample>(
  planes: [u8],
  rows: [[u8]; 8],
  bytes: [u8],
  samples: [T],
  lowest: u32,
  bit: Bit,
) {
  spec size = (samples.size + 7) / 8

  require planes.size == 8 * size, bytes.size == 8 * size, is_transpose(planes, rows, size, size)
  require every r in 0..8 { rows[r] == bytes[r * size..][..size] }
  require every i, byte in bytes { byte == u8.wrap(offset_at(samples, lowest, i) >> bit) }

  claim are_planes(planes, samples, lowest, bit, 8)

  prove every column in 0..size {
    every r in 0..8 {
      every b in 0..8 {
        has_bit(rows[r][column], b)
          == has_bit(offset_at(samples, lowest, r * size + column), bit + b)
      }
    }
  }
}

proof fn planes_join<T: Sample>(planes: [u8], before: [u8], samples: [T], lowest: u32, bit: Bit) {
  spec size = (samples.size + 7) / 8

  require are_planes(before, samples, lowest, 0, bit), (bit + 8) * size <= planes.size
  require every i in 0..bit * size { planes[i] == before[i] }
  require are_planes(planes[bit * size..][..8 * size], samples, lowest, bit, 8)

  claim are_planes(planes, samples, lowest, 0, bit + 8)
}
