// Searches sorted blocks, which are seldom in the cache. They mostly have one size and no gaps, so
// a guess by proportion nearly always saves the loads of a binary search.

import ./block { SampleNumber }

// Guesses the position of a sample's block, among `count` that run from `start` to `end`.
pub fn guess(number: SampleNumber, start: SampleNumber, end: SampleNumber, count: Size) -> Size {
  require count > 0

  (F64(number - start) / F64(max(end - start, 1)) * F64(count)).to_int_clamped(0, count - 1)
}

// Does what `partition_point` does, and is quickest if the answer is within 2 of `near`.
pub inline fn partition_point_near<T>(items: [T], near: Size, is_before: fn(T) -> Bool) -> Size {
  require near < items.size
  claim result <= items.size
  claim if items.is_partitioned(is_before) {
    every i, item in items { is_before(item) == (i < result) }
  }

  low = max(near - 2, 0)
  high = min(near + 3, items.size)
  var before = 0
  for at, item in items[low..high] {
    invariant if items.is_partitioned(is_before) {
      every i in low..low + at { is_before(items[i]) == (i < low + before) }
    }

    before += Int(is_before(item))
  }

  if before == 0 { return items[..low].partition_point(is_before) }
  if before == high - low { return high + items[high..].partition_point(is_before) }
  low + before
}
