import codec
import ./sliced { Block, block_of }
import ./transpose { Bit }
import ./wire { every_plane }

fn packet_for(block: Block, bit: Bit) -> List<u8> {
  wire.write_plane(wire.Plane { header: block.header, bit, bytes: block.plane(bit) })
}

fn Receiver.listed(self, instrument: InstrumentId, span: Span) -> List<(Int, Range)> {
  var ranges = List<(Int, Range)>()
  @each_range(instrument, span, (number, range) => ranges.push((number, range)))
  ranges
}

test "a range narrows as planes arrive" {
  block = block_of(1, 50, [u16(100), 111, 113])
  var ground = Receiver.new()
  expect ground.range(1, 51) is none
  for (bit, low, high) in [(3, 108, 113), (2, 108, 111), (1, 110, 111), (0, 111, 111)] {
    ground.receive(packet_for(block, bit))
    expect ground.range(1, 51) == Range { low, high }
  }

  expect ground.range(1, 49) is none and ground.range(1, 53) is none
  expect ground.range(0, 51) is none and ground.range(2, 51) is none
}

test "ranges hold their samples in any order of arrival" (samples: List<i32>, order: List<Bit>) {
  if samples.is_empty() { return }
  block = block_of(0, 0, samples)
  planes = block.header.top_bit() + 1
  var ground = Receiver.new(), before = List<(Int, Range)>()
  for bit in order + List.filled_by(planes, bit => Bit(bit)) {
    ground.receive(packet_for(block, bit % planes))
    after = ground.listed(0, Span {})
    expect after.size == samples.size
    for (i, range) in after { expect range.has(samples[i]) and ground.range(0, i) == range }
    for (i, range) in before {
      expect range.has(after[i].1.low) and range.has(after[i].1.high)
    }

    before = after
  }

  expect before.all(((_, range)) => range.is_exact())
}

test "a span may cut through blocks, and skips the gaps between them" {
  var ground = Receiver.new()
  for first in [20, 10, 13] {
    ground.receive(packet_for(block_of(1, first, [u8(0), 1, 0]), 0))
  }

  for other in [u8(0), 2] { ground.receive(packet_for(block_of(other, 16, [u8(9)]), 0)) }

  listed = ground.listed(1, Span { start: 12, end: 22 })
  expect listed.map(((number, range)) => (number, range.low))
    == [(12, 0), (13, 0), (14, 1), (15, 0), (20, 0), (21, 1)]

  expect ground.listed(1, Span { start: 16, end: 20 }).is_empty()
  expect ground.listed(1, Span { start: 11, end: 11 }).is_empty()
}

test "different data for the same numbers is refused, and changes no range" {
  var ground = Receiver.new()
  ground.receive(packet_for(block_of(1, 10, [u8(0), 3, 1]), 1))
  before = ground.listed(1, Span {})

  other = each(
    block_of(1, 10, [u8(3), 0, 1]),  // It has the same header.
    block_of(1, 10, [u8(1), 4, 2]),
    block_of(1, 8, [u8(0), 3, 1]),
    block_of(1, 12, [u8(0), 3, 1]),
    block_of(1, 9, [u8(0), 3, 1, 1, 1]),
  )

  expect ground.receive(packet_for(other, 1)) fails :conflict
  expect ground.listed(1, Span {}) == before
}

test "a dispute spreads to each block that a refused plane overlaps, and to no other" {
  var ground = Receiver.new()
  for first in [0, 2, 5, 8, 10, 12] {
    ground.receive(packet_for(block_of(1, first, [u8(0), 1]), 0))
  }

  expect ground.receive(packet_for(block_of(1, 3, [u8(7); 6]), 0)) fails :conflict
  expect ground.disputes(1) == [Span { start: 2, end: 10 }]

  // This one is refused for a disputed number, even though that number's block has gone.
  ground.discard(1, Span { start: 8, end: 10 })
  expect ground.receive(packet_for(block_of(1, 9, [u8(7); 2]), 0)) fails :conflict
  expect ground.disputes(1) == [Span { start: 2, end: 12 }]

  for first in [0, 12] {
    ground.receive(packet_for(block_of(1, first, [u8(0), 1]), 0))
  }

  ground.receive(packet_for(block_of(2, 4, [u8(0), 1]), 0))
}

test "planes that no sample could have give an empty range, however it's read" {
  // The blocks have the same header, so the ground can't tell that their planes don't go together.
  var ground = Receiver.new()
  ground.receive(packet_for(block_of(1, 0, [u8(0), 2, 1]), 1))
  ground.receive(packet_for(block_of(1, 0, [u8(0), 1, 2]), 0))
  expect ground.range(1, 1) == Range { low: 3, high: 2 }
  expect ground.listed(1, Span { start: 1, end: 2 }) == [(1, Range { low: 3, high: 2 })]
}

fn Receiver.runs(self, instrument: InstrumentId, span: Span) -> List<(Int, Int, u32)> {
  @receipts(instrument, span).flat_map(packet => {
    :receipt(_, runs) = wire.read_uplink(packet) else panic("it's a receipt")
    runs.map(run => (Int(run.span.start), Int(run.span.end), run.missing))
  })
}

test "receipts cover their whole span, and merge blocks that lack the same planes" {
  var ground = Receiver.new()
  for first in [10, 12, 14, 20] {
    ground.receive(packet_for(block_of(1, first, [u8(0), 3]), 1))
  }

  ground.receive(packet_for(block_of(1, 14, [u8(0), 3]), 0))

  expect ground.runs(1, Span { end: 99 }) == [
    (0, 10, every_plane),
    (10, 14, 1),
    (14, 16, 0),
    (16, 20, every_plane),
    (20, 22, 1),
    (22, 99, every_plane),
  ]

  expect ground.runs(1, Span { start: 11, end: 15 }) == [(11, 14, 1), (14, 15, 0)]
  expect ground.runs(1, Span { start: 11, end: 11 }).is_empty()
  expect ground.runs(2, Span {}) == [(0, 1 << 62, every_plane)]
}

test "discarding spares other instruments, and blocks that are partly outside the span" {
  var ground = Receiver.new()
  for first in 0..8 by 2 {
    for id in [u8(1), 2] {
      ground.receive(packet_for(block_of(id, first, [u8(0), 1]), 0))
    }
  }

  ground.discard(1, each(Span { start: 1, end: 5 }, Span { start: 2, end: 4 }))
  expect ground.listed(1, Span {}).map(((number, _)) => number) == [0, 1, 4, 5, 6, 7]
  expect ground.listed(2, Span {}).size == 8
}

test "all 256 instruments are kept apart" {
  var ground = Receiver.new()
  for id in reverse 0..256 {
    expect ground.range(u8(id), 0) is none
    ground.receive(packet_for(block_of(u8(id), 0, [u8(id)]), 0))
  }

  restored = Receiver.restore(ground.save())
  for id in 0..256 {
    expect restored.range(u8(id), 0) == Range { low: id, high: id }
  }
}

test "state that was saved before there were disputes opens with none, and is saved the same" {
  hex = "f3010400000000000000040000000a000000000000001e0000001f000000000a0c0a0cf30fe064"
  saved = codec.from_hex(hex) else panic("it's hex")
  ground = Receiver.restore(saved)
  expect ground.disputes(1).is_empty() and ground.range(1, 5) == Range { low: 20, high: 20 }
  expect ground.save() == saved
}

// Saved state with a block at 10..12, and a dispute that has these bounds.
fn saved_with_dispute(start: u64, end: u64) -> List<u8> {
  var ground = Receiver.new()
  ground.receive(packet_for(block_of(1, 10, [u8(0), 1]), 0))
  rest = wire.without_checksum(ground.save()) else panic("it's intact")
  var saved = concat([[0xf4, 1], start.le_bytes(), end.le_bytes(), rest])
  wire.add_checksum(edit saved)
  saved
}

test "a saved dispute is restored, with or without blocks" {
  span = each(Span { start: 10, end: 12 }, Span { end: 10 }, Span { start: 12 }, Span {})
  saved = saved_with_dispute(u64(span.start), u64(span.end))
  ground = Receiver.restore(saved)
  expect ground.disputes(1) == [span] and ground.save() == saved
}

test "a saved dispute is refused if it's empty, is out of range or cuts a block" {
  (start, end) = each((5, 5), (6, 5), (0, (1 << 62) + 1), (0, 11), (11, 20))
  expect Receiver.restore(saved_with_dispute(u64(start), u64(end))) fails :unreadable
}

test "saved state that ends in its disputes is refused" {
  var saved = copy saved_with_dispute(0, 5)[..each(1..=18)]
  wire.add_checksum(edit saved)
  expect Receiver.restore(saved) fails :unreadable
}
