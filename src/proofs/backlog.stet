// What the backlog's loops keep true, and facts about the words that they scan.

part of backlog

spec fn differ_only_at(waiting: [List<u64>], before: [List<u64>], index: Int) -> Bool {
  waiting.size == before.size and every rank, words in waiting {
    words.size == before[rank].size and every other: Size {
      other == index or has_flag(words, other) == has_flag(before[rank], other)
    }
  }
}

// Says whether a scan has yet to reach `index`, if it has just `flags` left of word `number`.
spec fn is_to_come(index: Int, number: Int, flags: u64) -> Bool {
  index / 64 > number or (index / 64 == number and has_bit(flags, index % 64))
}

spec fn are_rising(indexes: [Size], limit: Int) -> Bool {
  every j in 0..indexes.size {
    indexes[j] < limit and every i in 0..j { indexes[i] < indexes[j] }
  }
}

spec fn is_applied(runs: [Run], before: Stored, after: Stored) -> Bool {
  (every run in runs {
    if run.covers(before.header.first) {
      after.delivery == before.delivery.after_receipt(run.missing)
    }
  }) and (after.delivery == before.delivery or any run in runs { run.covers(before.header.first) })
}

proof fn flag_is_alone(word: u64, index: Size) {
  claim every k in 0..64 {
    has_bit(word | flag_of(index), k) == (has_bit(word, k) or k == index % 64)
  }

  claim every k in 0..64 {
    has_bit(word & ~flag_of(index), k) == (has_bit(word, k) and k != index % 64)
  }
}

proof fn drops_flags_below(word: u64, first: Int) {
  require 0 <= first < 64

  claim every k in 0..64 {
    has_bit(word & (u64.max_value() <<% first), k) == (has_bit(word, k) and k >= first)
  }
}

proof fn takes_lowest_flag(flags: u64) {
  require flags != 0

  spec lowest = flags.trailing_zeros()
  claim lowest < 64 and has_bit(flags, lowest)
  claim (flags & (flags - 1)).trailing_zeros() > lowest
  claim every k in 0..64 {
    if has_bit(flags, k) { k >= lowest }
  }

  claim every k in 0..64 {
    has_bit(flags & (flags - 1), k) == (has_bit(flags, k) and k != lowest)
  }
}
