// Sets of blocks, kept as a bit for each in 64-bit words.

pub spec fn has_flag(words: [u64], index: Int) -> Bool {
  0 <= index and index / 64 < words.size and has_bit(words[index / 64], index % 64)
}

pub fn flag_of(index: Size) -> u64 { u64(1) << (index % 64) }

pub inline fn set_flag(edit words: [u64], index: Size, is_set: Bool) {
  claim every other: Size {
    has_flag(words, other) == if other == index { is_set } else { has_flag(old words, other) }
  }

  edit word = words[index / 64]
  word = if is_set { word | flag_of(index) } else { word & ~flag_of(index) }
}

// Moves each flag from `index` on up by one place.
pub inline fn move_flags_up(edit words: [u64; 4], index: Size) {
  require index < 256
  claim every i in 0..index { has_flag(words, i) == has_flag(old words, i) }
  claim every i in index + 1..256 { has_flag(words, i) == has_flag(old words, i - 1) }

  for number in reverse index / 64 + 1..4 {
    invariant every i in 64 * number..256 { has_flag(words, i) == has_flag(old words, i - 1) }

    words[number] = carried_up(words[number], words[number - 1])
  }

  words[index / 64] = with_gap(words[index / 64], index % 64)
}

// Shifts a word up, and brings in the top bit of the one below it.
inline fn carried_up(word: u64, below: u64) -> u64 {
  claim every k in 0..64 {
    has_bit(result, k) == if k == 0 { has_bit(below, 63) } else { has_bit(word, k - 1) }
  }

  (word <<% 1) | (below >> 63)
}

// Shifts up the bits from `at` on.
inline fn with_gap(word: u64, at: Size) -> u64 {
  require at < 64
  claim every k in 0..64 {
    k == at or has_bit(result, k) == has_bit(word, if k < at { k } else { k - 1 })
  }

  below = (u64(1) << at) - 1
  (word & below) | ((word & ~below) <<% 1)
}

// Sets the bit `at`, and clears those below it.
pub inline fn starting_at(word: u64, at: Size) -> u64 {
  require at < 64
  claim every k in 0..64 {
    has_bit(result, k) == (k == at or (k > at and has_bit(word, k)))
  }

  ((word >> at) | 1) <<% at
}

// Says whether a scan has yet to reach `index`, if it has just `flags` left of word `number`.
pub spec fn is_to_come(index: Int, number: Int, flags: u64) -> Bool {
  index / 64 > number or (index / 64 == number and has_bit(flags, index % 64))
}

pub proof fn flag_is_alone(word: u64, index: Size) {
  claim every k in 0..64 {
    has_bit(word | flag_of(index), k) == (has_bit(word, k) or k == index % 64)
  }

  claim every k in 0..64 {
    has_bit(word & ~flag_of(index), k) == (has_bit(word, k) and k != index % 64)
  }
}

pub proof fn takes_lowest_flag(flags: u64) {
  require flags != 0

  spec lowest = flags.trailing_zeros()
  claim lowest < 64 and has_bit(flags, lowest)
  claim (flags & (flags - 1)).trailing_zeros() > lowest
  claim every k in 0..64 {
    if has_bit(flags, k) { k >= lowest }
  }

  claim every k in 0..64 {
    has_bit(flags & (flags - 1), k) == (has_bit(flags, k) and k != lowest)
  }
}
