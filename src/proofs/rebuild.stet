// Why transposing a block's planes gives each sample's known bits.

part of rebuild

// Each byte has the eight known bits from `low` up of one sample, from the one at `start` on.
spec fn are_known_bytes(
  bytes: [u8],
  header: Header,
  missing: PlaneSet,
  start: Int,
  low: Int,
  plane: fn(Bit) -> [u8],
) -> Bool {
  every i, byte in bytes {
    every r in 0..8 {
      has_bit(byte, r) == is_known_one(header, missing, start + i, low + r, plane)
    }
  }
}

spec fn Known.byte(self, k: Int, i: Int, width: Int) -> u8 {
  if k == 0 or 0 < k < min(width, 4) { @bytes[k].get(i) else 0 } else { 0 }
}

spec fn Known.bits(self, i: Int, width: Int) -> u32 {
  joined([@byte(0, i, width), @byte(1, i, width), @byte(2, i, width), @byte(3, i, width)])
    <<% @shift
}

spec fn joined(bytes: [u8; 4]) -> u32 {
  claim every bit in 0..32 { has_plane(result, bit) == has_bit(bytes[bit / 8], bit % 8) }

  u32(bytes[0]) | (u32(bytes[1]) <<% 8) | (u32(bytes[2]) <<% 16) | (u32(bytes[3]) <<% 24)
}

proof fn bytes_join(
  known: Known,
  header: Header,
  missing: PlaneSet,
  start: Int,
  i: Size,
  plane: fn(Bit) -> [u8],
) {
  require every bit in 0..known.shift { has_plane(missing, bit) }
  require known.shift + 8 * known.width > header.top_bit()
  require every k in 0..known.width {
    i < known.bytes[k].size
      and are_known_bytes(known.bytes[k], header, missing, start, known.shift + 8 * k, plane)
  }

  spec bits = known.bits(i, known.width)
  claim is_known(bits, header, missing, start + i, plane) and bits & ~header.all_planes() == 0

  prove is_known(bits, header, missing, start + i, plane)
}
