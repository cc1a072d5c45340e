import ./rebuild
import ./sliced { block_of }

test "a block only has planes for the bits that vary" {
  block = block_of(7, 100, [i16(-3), 2, 0])
  expect block.header == Header { instrument: 7, first: 100, count: 3, lowest: -3, spread: 5 }
  expect block.header.all_planes() == 0b111
  expect block.plane(2) == [0b010] and block.plane(1) == [0b100] and block.plane(0) == [0b110]
}

test "a block of equal samples has one empty plane, and is exact" {
  block = block_of(0, 0, [u16(900); 20])
  expect block.header.all_planes() == 1 and block.plane(0).is_empty()
  expect rebuild.range(block.header, 0, 19, bit => block.plane(bit))
    == Range { low: 900, high: 900 }
}

test "each plane halves a range, from the top down" {
  header = Header { instrument: 0, first: 0, count: 3, lowest: 100, spread: 13 }
  expect header.range(0b1000, 0b0111) == Range { low: 108, high: 113 }
  expect header.range(0b1000, 0b0011) == Range { low: 108, high: 111 }
  expect header.range(0b1010, 0b0001) == Range { low: 110, high: 111 }
  expect header.range(0b1011, 0b0000) == Range { low: 111, high: 111 }
}

test "spans that only touch don't overlap, and nor does an empty one" {
  span = Span { start: 10, end: 20 }
  expect span.overlaps(Span { start: 19 }) and span.overlaps(Span { end: 11 })
  expect not span.overlaps(Span { start: 20 }) and not span.overlaps(Span { end: 10 })
  expect not span.overlaps(Span { start: 15, end: 15 })
}

expect Range { low: -4, high: -1 }.middle() == -3
expect Range { low: 5, high: 5 }.is_exact() and not Range { low: 5, high: 6 }.is_exact()
expect Range { low: Int.min_value(), high: Int.max_value() }.middle() == -1
