import random

test "it finds what a search of the whole range would" (seed: u32) {
  var rng = random.new(seed), tree = MinTree.new(), values = List<u8>()
  for _ in 0..200 {
    value = u8(rng.below(6))  // With so few, there are many ties.
    if values.is_empty() or rng.chance(0.4) {
      tree.push(value)
      values.push(value)
    } else {
      index = rng.below(values.size)
      tree.set(index, value)
      values[index] = value
    }

    start = rng.below(values.size)
    end = start + 1 + rng.below(values.size - start)
    expect values[start..end].find_min_by(each => each) == tree.find_least(start, end) - start
    below = values[start..].find_where(each => each < value).map(offset => start + offset)
    expect tree.find_below(start, value) == below
  }
}
