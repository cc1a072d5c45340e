import random

test "blocks that have gone don't pile up behind one that never goes" {
  var backlog = Backlog.new(1, 1)
  for first in 0..2000 {
    header = Header { instrument: 0, first, count: 1, lowest: 0, spread: 1 }
    plane = [u8.wrap(first + 5)]
    backlog.add_with_planes(header, first, Delivery.new(1), _ => plane)
    backlog.discard(Span { start: 1 })
    expect backlog.blocks.size <= 3
  }

  expect backlog.stored_bytes == 1 and backlog.plane(backlog.blocks[0], 0) == [5]
}

test "large planes are kept intact while the blocks that have gone around them are dropped" {
  var rng = random.new(each(0..4)), backlog = Backlog.new(3, 1)
  noise = List.filled_by(10_000, _ => u8(rng.below(256)))  // Each plane is a different part of it.
  for n in 0..600 {
    spread = u32(rng.below(8))
    header = Header { instrument: 0, first: n << 16, count: 1 << 16, lowest: 0, spread }
    delivery = Delivery.new(header.all_planes())
    backlog.add_with_planes(header, n, delivery, bit => noise[3 * n + bit..][..header.plane_size()])
    if rng.chance(0.8) { backlog.discard(header.span()) }
    expect backlog.blocks.size <= 2 * backlog.held_blocks + 64
  }

  for stored in backlog.blocks {
    block.each_plane(stored.delivery.unacknowledged, bit => {
      pushed = noise[3 * stored.serial + bit..][..stored.header.plane_size()]
      expect backlog.plane(stored, bit) == pushed
    })
  }
}

test "the lowest planes are found oldest first, and a top plane counts as the top bit" {
  var backlog = Backlog.new(4, 1), order = List<(Int, Int)>()
  plane = [u8(0)]
  for first, spread in [u32(1), 7, 3] {
    header = Header { instrument: 0, first, count: 1, lowest: 0, spread }
    backlog.add_with_planes(header, first, Delivery.new(spread), _ => plane)
  }

  expect backlog.find_lowest(0, 1) == 0 and backlog.find_lowest(1, 1) is none
  while backlog.find_lowest(0, 3) is some(index) {
    bit = backlog.blocks[index].delivery.unacknowledged.trailing_zeros()
    backlog.shed(index, bit)
    order.push((index, bit))
  }

  expect order == [(1, 0), (2, 0), (1, 1), (0, 0), (1, 2), (2, 1)]
  expect backlog.is_empty() and backlog.held_bytes == 0 and backlog.stored_bytes == 0
}

test "a large block that has gone is only searched for until the backlog is tidied" {
  var backlog = Backlog.new(1, 1)
  for serial, count in [8, 8, 8000, 8] {  // The large plane has a page to itself.
    header = Header { instrument: 0, first: 16_384 * (serial + 1), count, lowest: 0, spread: 1 }
    plane = List.filled(header.plane_size(), u8(0))
    backlog.add_with_planes(header, serial, Delivery.new(1), _ => plane)
  }

  expect backlog.find_larger(0, 1012) == 2 and backlog.find_larger(0, 1013) is none
  expect backlog.find_larger(3, 1012) is none and backlog.find_larger(3, 12) == 3
  backlog.shed(2, 0)
  expect backlog.find_larger(0, 1012) is none and backlog.largest_packet == 1013
  backlog.tidy()
  expect backlog.blocks.size == 4 and backlog.largest_packet == 13
}
