import ./wire { Run }
import /tests/helpers { id_of }

test "samples are cut into blocks, and each pass goes on from the last" {
  var satellite = Sender.new([Instrument { id: 1, bits: 2, block_size: 2 }])
  satellite.record(1, 10, [u8(0), 3, 3, 1, 2])
  expect satellite.plan_pass(22).map(id_of) == [(1, 10, 1), (1, 12, 1)]
  expect satellite.plan_pass(999).map(id_of) == [(1, 14, 0), (1, 10, 0), (1, 12, 0)]
  expect satellite.plan_pass(999).is_empty()
}

test "instruments are compared by priority and full scale, and not by raw counts" {
  var satellite =
    Sender.new([Instrument { id: 1, bits: 32 }, Instrument { id: 2, bits: 3, priority: 3 }])

  satellite.record(1, 0, [u32(0), 0xffff_ffff])
  satellite.record(2, 0, [u8(0), 7])
  expect satellite.plan_pass(999).map(id_of)[..5]
    == [(2, 0, 2), (2, 0, 1), (1, 0, 31), (2, 0, 0), (1, 0, 30)]
}

test "a default block's packet fits in 256 bytes" {
  var satellite = Sender.new([Instrument { id: 1, bits: 32, is_signed: true }])
  samples = List.filled_by(1792, i => if i == 0 { i32.min_value() } else { i32.max_value() })
  satellite.record(1, sample_number_limit - 1792, samples)
  expect satellite.plan_pass(256).map(packet => packet.size) == [251]
}

test "a block that's sized for a radio frame as README.md says is sent in one" {
  frame = each(256, 2075, 2076, 4096)
  block_size = 8 * (frame - 28)
  var satellite = Sender.new([Instrument { id: 1, bits: 32, is_signed: true, block_size }])
  samples = List.filled_by(block_size, i => if i == 0 { i32(-200_000_000) } else { 200_000_000 })
  satellite.record(1, 1_800_000_000_000_000_000, samples)  // That's a time in nanoseconds.
  expect satellite.plan_pass(frame).size == 1
}

test "a recording that's refused stores nothing" {
  var satellite = Sender.new([
    Instrument { id: 1, bits: 4, block_size: 1 },
    Instrument { id: 2, bits: 4, is_signed: true },
  ])

  expect satellite.record(3, 0, [u8(0)]) fails :unknown_instrument(3)
  expect satellite.record(1, 0, [i8(15), 16]) fails :sample_out_of_range(16)
  expect satellite.record(1, 0, [i8(0), -1]) fails :sample_out_of_range(-1)
  expect satellite.record(2, 0, [i8(-8), 8]) fails :sample_out_of_range(8)
  expect satellite.record(2, 0, [i8(-9), 7]) fails :sample_out_of_range(-9)
  expect satellite.record(1, sample_number_limit - 1, [u8(0), 0]) fails :out_of_numbers
  expect satellite.plan_pass(999).is_empty()

  satellite.record(2, 0, [i8(-8), 7])
  expect satellite.record(2, 1, [i8(0)]) fails :number_already_used(2)
  satellite.record(2, 2, List<i8>())
  expect satellite.plan_pass(999).size == 4
}

expect Sender.new([
  Instrument { id: 1, bits: 8 },
  Instrument { id: 1, bits: 9 },
]) fails :duplicate_instrument(1)

fn receipt(start: SampleNumber, end: SampleNumber, missing: u32) -> List<u8> {
  wire.write_receipts(1, [Run { span: Span { start, end }, missing }], 256)[0]
}

// It has two blocks, at 0 and 2, with three planes each.
fn loaded_sender() -> Sender {
  var satellite = Sender.new([Instrument { id: 1, bits: 3, block_size: 2 }])
  satellite.record(1, 0, [u8(0), 7, 7, 0])
  satellite
}

test "only the planes that a receipt leaves out are sent again" {
  var satellite = loaded_sender()
  expect satellite.plan_pass(44).size == 4
  satellite.receive(receipt(0, 2, 0b101))
  expect satellite.plan_pass(999).map(id_of) == [(1, 0, 2), (1, 0, 0), (1, 2, 0)]
}

test "a receipt is about the blocks that it overlaps, and no others" {
  var satellite = loaded_sender()
  _ = satellite.plan_pass(999)
  start = each(0..=4)
  end = each(start..=5)
  satellite.receive(receipt(start, end, 0b001))
  overlapped = [0, 2].filter(first => max(first, start) < min(first + 2, end))
  expect satellite.plan_pass(999).map(id_of) == overlapped.map(first => (1, first, 0))
}

test "a block is held until all of it is acknowledged" {
  var satellite = loaded_sender()
  expect satellite.plan_pass(999).size == 6 and satellite.stored_bytes() == 6
  satellite.receive(receipt(0, 4, 0b001))
  expect satellite.stored_bytes() == 6
  satellite.receive(receipt(0, 2, 0))
  expect satellite.stored_bytes() == 3 and not satellite.is_empty()
  satellite.receive(receipt(2, 4, 0))
  expect satellite.is_empty()
}

test "a plane's packet counts as held until it's acknowledged or discarded" {
  var satellite = loaded_sender()
  expect satellite.held_bytes() == 66
  expect satellite.plan_pass(999, overhead: 9).sum(packet => packet.size) == 66
  expect satellite.held_bytes() == 66
  satellite.receive(receipt(0, 4, 0b001))
  expect satellite.held_bytes() == 22
  satellite.discard(1, Span { end: 2 })
  expect satellite.held_bytes() == 11
}

test "an old receipt doesn't undo a newer one, whichever comes first" {
  var satellite = loaded_sender()
  _ = satellite.plan_pass(999)
  for missing in each([wire.every_plane, 0b001], [u32(0b001), wire.every_plane]) {
    satellite.receive(receipt(0, 4, missing))
  }

  expect satellite.plan_pass(999).map(id_of) == [(1, 0, 0), (1, 2, 0)]
}

test "a plane that was never sent can't be acknowledged" {
  var satellite = loaded_sender()
  satellite.receive(receipt(0, 4, 0))
  expect satellite.plan_pass(999).size == 6
}

test "a receipt for an unknown instrument is refused" {
  var satellite = Sender.new([])
  expect satellite.receive(receipt(0, 4, 0)) fails :invalid
}

test "discarding spares a block that's partly outside the span" {
  var satellite = loaded_sender()
  expect satellite.discard(2, Span {}) fails :unknown_instrument(2)
  satellite.discard(1, Span { start: 1, end: 3 })
  expect satellite.stored_bytes() == 6
  satellite.discard(1, Span { end: 2 })
  expect satellite.plan_pass(999).map(id_of) == [(1, 2, 2), (1, 2, 1), (1, 2, 0)]
}

test "shed blocks don't pile up, even those of an instrument that has stopped recording" {
  var satellite =
    Sender.new([Instrument { id: 1, bits: 3, block_size: 2 }, Instrument { id: 2, bits: 3 }])

  satellite.set_capacity(1100)
  satellite.record(1, 0, List.filled_by(2000, i => u8(i % 2 * 7)))
  for number in 0..1000 {
    satellite.record(2, 2 * number, [u8(0), 7])
    expect satellite.backlogs.sum(backlog => backlog.blocks.size) <= 220
  }

  expect satellite.backlogs[0].blocks.is_empty()
}

fn request_for(number: SampleNumber, boost: Weight) -> Request {
  Request { instrument: 1, span: Span { start: number, end: number + 1 }, boost }
}

test "a request boosts the blocks that it touches, and the largest one wins" {
  var satellite = Sender.new([Instrument { id: 1, bits: 3, block_size: 2 }])
  satellite.receive(wire.write_requests(0, [request_for(3, 3), request_for(2, 2)]))
  satellite.record(1, 0, [u8(0), 7, 7, 0])
  expect satellite.plan_pass(44).map(id_of) == [(1, 2, 2), (1, 2, 1), (1, 0, 2), (1, 2, 0)]
}

test "a later revision cancels a request, and an earlier one can't bring it back" {
  var satellite = loaded_sender()
  first = wire.write_requests(1, [request_for(2, 100)])
  satellite.receive(first)
  satellite.receive(first)
  expect satellite.receive(wire.write_requests(1, [])) fails :conflict
  expect satellite.plan_pass(11).map(id_of) == [(1, 2, 2)]

  satellite.receive(wire.write_requests(2, []))
  expect satellite.receive(first) fails :outdated
  expect satellite.plan_pass(11).map(id_of) == [(1, 0, 2)]
}

test "a list that names an unknown instrument is refused whole" {
  var satellite = loaded_sender()
  packet = wire.write_requests(1, [request_for(2, 100), Request { instrument: 9, boost: 2 }])
  expect satellite.receive(packet) fails :invalid
  expect satellite.plan_pass(11).map(id_of) == [(1, 0, 2)]
}

test "saved state is refused if its samples don't fit their instrument" {
  var satellite = Sender.new([Instrument { id: 1, bits: 8 }])
  satellite.record(1, 0, [u8(200), 201])

  // This gives the same block a ledger whose instrument has 4 bits.
  var ledger = copy satellite.ledger
  ledger.streams[0].instrument.bits = 4
  expect Sender.restore(saved_with(satellite, ledger)) fails :unreadable
}

test "saved state is refused if its count of blocks has no room to grow" {
  satellite = loaded_sender()
  ledger = Ledger { ..satellite.ledger, blocks_recorded: 1 << 56 }
  expect Sender.restore(saved_with(satellite, ledger)) fails :unreadable
}

test "saved state is refused if its shed total has no room to grow" {
  satellite = loaded_sender()
  var ledger = copy satellite.ledger
  ledger.streams[0].shed_bytes = 1 << 56
  expect Sender.restore(saved_with(satellite, ledger)) fails :unreadable
}

test "saved state is refused if it holds more than its capacity" {
  satellite = loaded_sender()
  expect Sender.restore(saved_with(satellite, Ledger { ..satellite.ledger, capacity: 66 })) succeeds
  ledger = Ledger { ..satellite.ledger, capacity: 65 }
  expect Sender.restore(saved_with(satellite, ledger)) fails :unreadable
}

test "a sender with any ledger is refused, or goes on working" (
  next_number: SampleNumber,
  blocks_recorded: Size,
  requests: List<Request>,
  revision: u64?,
) {
  original = loaded_sender()
  ledger = Ledger {
    streams: [Stream { ..original.ledger.streams[0], next_number }],
    blocks_recorded,
    requests: requests.map(request => Request { ..request, instrument: 1 }),
    revision,
  }

  var satellite = Sender.restore(saved_with(original, ledger)) catch e {
    // No mission could have led to it.
    expect e == :unreadable and (next_number < 4 or not (2 <= blocks_recorded < 1 << 55))
    return
  }

  expect satellite.plan_pass(999).size == 6
  if next_number == sample_number_limit { return }
  satellite.record(1, next_number, [u8(5)])
  expect satellite.plan_pass(999).map(id_of) == [(1, next_number, 0)]
}

// Returns a sender's saved state, with another ledger and the right checksum.
fn saved_with(satellite: Sender, ledger: Ledger) -> List<u8> {
  saved = satellite.save()
  blocks = saved[1 + bytes.encode(satellite.ledger).size..saved.size - 4]
  var altered = concat([[saving.satellite_tag], bytes.encode(ledger), blocks])
  wire.add_checksum(edit altered)
  altered
}
