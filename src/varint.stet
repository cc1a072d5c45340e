// LEB128 varints, a word at a time. Receipts have millions of them, whose lengths a processor can't
// predict, so these have no branch for each byte.

part proofs/varint

import cursor { Cursor }
import leb128

// The top bit of each byte says that another follows.
const more: u64 = 0x8080_8080_8080_8080

pub fn size_of(n: u64) -> Size {
  claim result == leb128.encoding(Int(n)).size and result <= leb128.max_size

  (max(n.bit_width(), 1) + 6) / 7
}

// Writes `n` at `at`, and returns where it ends. It may overwrite any of the ten bytes from `at`.
pub inline fn store(edit out: [u8], at: Size, n: u64) -> Size {
  claim result == at + leb128.encoding(Int(n)).size and result <= out.size
  claim out[..result] == (old out)[..at] + leb128.encoding(Int(n))

  proof encoding_has_groups(n)
  if n >= 1 << 56 {
    out.store_le64(at, spread(n & ((1 << 56) - 1)) | more)
    out[at + 8] = u8(n >> 56)
    out[at + 9] = 1
    prove every i in 0..10 {
      if i < size_of(n) { out[at + i] == byte_of(n, i) }
    }

    return at + 9 + Int(n >> 63)
  }

  size = ((n | 1).bit_width() * 9 + 64) >> 6  // That's `size_of`, with no division.
  prove size == size_of(n)
  out.store_le64(at, spread(n) | (more & ((u64(1) << (8 * size - 8)) - 1)))
  prove every i in 0..8 {
    if i < size { out[at + i] == byte_of(n, i) }
  }

  at + size
}

// Gives each seven bits of a number below 2^56 a byte.
inline fn spread(n: u64) -> u64 {
  halves = (n & 0x0000_0000_0fff_ffff) | ((n & 0x00ff_ffff_f000_0000) << 4)
  quarters = (halves & 0x0000_3fff_0000_3fff) | ((halves & 0x0fff_c000_0fff_c000) << 2)
  (quarters & 0x007f_007f_007f_007f) | ((quarters & 0x3f80_3f80_3f80_3f80) << 1)
}

// Undoes `spread`, and ignores the top bit of each byte.
inline fn gather(word: u64) -> u64 {
  quarters = (word & 0x007f_007f_007f_007f) | ((word & 0x7f00_7f00_7f00_7f00) >> 1)
  halves = (quarters & 0x0000_3fff_0000_3fff) | ((quarters & 0x3fff_0000_3fff_0000) >> 2)
  (halves & 0x0000_0000_0fff_ffff) | ((halves & 0x0fff_ffff_0000_0000) >> 4)
}

// Reads two varints, or returns none if they aren't there.
pub inline fn read_pair(edit fields: Cursor) -> (u64, u64)? {
  claim if result is not none { fields.remaining() < old fields.remaining() }
  spec input = old fields.rest
  spec later = input[leb128.end(input, 0)..]
  claim (result is not none) == (leb128.end(input, 0) > 0 and leb128.end(later, 0) > 0)
  claim if result is some(pair) {
    pair == (leb128.first(input), leb128.first(later))
      and fields.rest == later[leb128.end(later, 0)..]
  }

  if fields.rest.le64(0) is some(word) {
    ends = ~word & more
    later_ends = ends & (ends -% 1)
    if later_ends != 0 {
      first_size = ends.trailing_zeros() / 8 + 1
      size = later_ends.trailing_zeros() / 8 + 1
      proof word_has_pair(input, word, first_size, size)
      _ = fields.bytes(size) catch _ { return none }
      both = gather(word & (later_ends ^ (later_ends - 1)))
      prove both == groups_of(word, 0, size)
      proof groups_split(word, first_size, size)
      return (both & ((u64(1) << (7 * first_size)) - 1), both >> (7 * first_size))
    }
  }

  first = fields.varint() catch _ { return none }
  (first, fields.varint() catch _ { return none })
}
