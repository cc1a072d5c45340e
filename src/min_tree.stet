// A list of small numbers, in which the least of any range is found in logarithmic time.

pub type MinTree {
  pub readonly values: List<u8> = [],
  pairs: Box<MinTree>? = none,  // It has the lesser value of each whole pair.
}
  claim if @pairs is some(pairs) { are_paired(@values, pairs.values) } else { @values.size < 2 }

spec fn are_paired(values: [u8], pairs: [u8]) -> Bool {
  pairs.size == values.size / 2
    and every i, least in pairs { least == min(values[2 * i], values[2 * i + 1]) }
}

pub fn MinTree.new() -> MinTree { MinTree {} }

pub fn MinTree.push(edit self, value: u8) {
  decreases @values.size
  claim terminates
  claim @values == old @values + [value]

  @values.push(value)
  if @values.size % 2 == 1 { return }
  if @pairs is none { @pairs = Box.of(MinTree {}) }

  // allow(deep-input): Each level has half as many values.
  if edit @pairs is some(pairs) { pairs.push(min(@values[@values.size - 2], value)) }
}

pub fn MinTree.set(edit self, index: Size, value: u8) {
  require index < @values.size
  claim @values == (old @values).with_item_at(index, value)

  if @values[index] == value { return }
  @values[index] = value
  pair = index / 2
  if edit @pairs is some(pairs) and pair < pairs.values.size {
    pairs.set(pair, min(@values[2 * pair], @values[2 * pair + 1]))
  }
}

// Returns where the least value in `start..end` first comes.
pub fn MinTree.find_least(self, start: Size, end: Size) -> Size {
  require start < end <= @values.size
  claim start <= result < end
  claim every i in start..result { @values[i] > @values[result] }
  claim every i in result..end { @values[i] >= @values[result] }

  // Only the first value and the last can be outside the range's whole pairs.
  var best = start
  if @pairs is some(pairs) and start.ceil_div(2) < end / 2 {
    left = 2 * pairs.find_least(start.ceil_div(2), end / 2)
    inner = left + Int(@values[left + 1] < @values[left])
    if @values[inner] < @values[best] { best = inner }
  }

  if @values[end - 1] < @values[best] { end - 1 } else { best }
}

// Returns where a value below `limit` first comes, from `start` on.
pub fn MinTree.find_below(self, start: Size, limit: u8) -> Size? {
  claim if result is some(index) { start <= index < @values.size and @values[index] < limit }
  claim every i in start..(result else @values.size) { @values[i] >= limit }

  if (try @values.get(start)) < limit { return start }
  if @pairs is some(pairs) and pairs.find_below(start.ceil_div(2), limit) is some(pair) {
    return 2 * pair + Int(@values[2 * pair] >= limit)
  }

  last = @values.size - 1  // It may not be in a pair.
  if @values[last] < limit { last } else { none }
}
