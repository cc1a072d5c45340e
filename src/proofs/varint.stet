// Why a word at a time gives the same varints as the library's byte at a time.

part of varint

// One byte of a number's varint.
spec fn byte_of(n: u64, i: Int) -> u8 {
  require 0 <= i < 10

  rest = n >> (7 * i)
  if rest < 128 { u8(rest) } else { u8.wrap(rest) | 128 }
}

proof fn encoding_has_groups(n: u64) {
  claim leb128.encoding(Int(n)).size == size_of(n)
  claim every i in 0..size_of(n) { leb128.encoding(Int(n))[i] == byte_of(n, i) }

  if n >= 128 {
    encoding_has_groups(n >> 7)
    prove every i in 1..10 { byte_of(n, i) == byte_of(n >> 7, i - 1) }
  }
}

// The number that a word's bytes from `start` up to `end` hold.
spec fn groups_of(word: u64, start: Int, end: Int) -> u64 {
  require 0 <= start <= end <= 8

  (gather(word) & ((u64(1) <<% (7 * end)) -% 1)) >> (7 * start)
}

proof fn groups_split(word: u64, middle: Int, end: Int) {
  require 0 < middle < end <= 8

  claim groups_of(word, 0, end) & ((u64(1) <<% (7 * middle)) -% 1)
    == groups_of(word, 0, middle) by bits
  claim groups_of(word, 0, end) >> (7 * middle) == groups_of(word, middle, end)
}

proof fn word_has_number(input: [u8], word: u64, start: Int, end: Int) {
  require input.le64(0) == word, 0 <= start <= end <= 8
  decreases end

  claim leb128.value(input[start..], end - start) == groups_of(word, start, end)

  if end > start {
    word_has_number(input, word, start, end - 1)
    prove input[end - 1] == u8.wrap(word >> (8 * (end - 1)))
  }
}

proof fn word_has_pair(input: [u8], word: u64, middle: Int, end: Int) {
  require input.le64(0) == word, 0 < middle < end <= 8
  require every i in 0..8 {
    if i < end {
      has_bit(word, 8 * i + 7) == (i != middle - 1 and i != end - 1)
    }
  }

  claim leb128.end(input, 0) == middle and leb128.end(input[middle..], 0) == end - middle
  claim leb128.first(input) == groups_of(word, 0, middle)
  claim leb128.first(input[middle..]) == groups_of(word, middle, end)

  prove every i in 0..8 { has_bit(word, 8 * i + 7) == (input[i] >= 128) }
  prove every back in 1..middle + 1 { leb128.end(input, middle - back) == middle }
  prove every back in 1..end - middle + 1 {
    leb128.end(input[middle..], end - middle - back) == end - middle
  }

  word_has_number(input, word, 0, middle)
  word_has_number(input, word, middle, end)
}
