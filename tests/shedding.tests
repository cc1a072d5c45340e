// What a satellite gives up when it has more than its capacity.

import downlink { Instrument, RecentCount, Receiver, Request, Sender, Span }
import ./helpers { alternating, from_hex, id_of, make_pass, ranges, samples, send_receipts }
import ./helpers { unsent, with_second }

fn new_sender() -> Sender { Sender.new([Instrument { id: 1, bits: 12 }]) }

test "a recording sheds its own lowest planes, and the rest come down as usual" {
  var satellite = new_sender(), ground = Receiver.new()
  satellite.set_capacity(40)
  satellite.record(1, 0, samples)
  expect satellite.held_bytes() == 33 and satellite.shed_bytes(1) == 22
  expect satellite.stored_bytes() == 5 and unsent(satellite) == "A4 A3 A2"

  for packet in satellite.plan_pass(999) { ground.receive(packet) }
  expect ranges(ground) == [(10, 13), (18, 21), (30, 33), (38, 40)]
  send_receipts(edit satellite, ground)
  expect satellite.is_empty() and satellite.shed_bytes(1) == 22
  expect satellite.plan_pass(999).is_empty()
}

test "a falling capacity takes one plane at a time, and the older block's first" {
  var satellite = new_sender()
  for first in [0, 4] { satellite.record(1, first, samples) }
  expect satellite.held_bytes() == 110 and satellite.capacity() is none
  satellite.set_capacity(110)
  expect satellite.held_bytes() == 110 and satellite.shed_bytes(1) == 0

  satellite.set_capacity(109)
  expect unsent(satellite) == "A4 A3 A2 A1 B4 B3 B2 B1 B0"
  satellite.set_capacity(77)
  expect unsent(satellite) == "A4 A3 A2 B4 B3 B2 B1"
  satellite.set_capacity(none)
  expect satellite.held_bytes() == 77 and satellite.capacity() is none

  satellite.set_capacity(22)
  expect unsent(satellite) == "A4 B4"
  satellite.set_capacity(21)
  expect unsent(satellite) == "B4" and satellite.stored_bytes() == 5
  satellite.set_capacity(0)
  expect satellite.is_empty() and satellite.shed_bytes(1) == 110
}

fn two_instruments() -> Sender {
  var satellite =
    Sender.new([Instrument { id: 1, bits: 12 }, Instrument { id: 2, bits: 10, priority: 2 }])

  for id in [u8(1), 2] { satellite.record(id, 0, samples) }
  satellite
}

test "instruments are compared by priority and full scale" {
  var satellite = two_instruments()
  satellite.set_capacity(66)
  expect unsent(satellite) == "A4 L4 L3 L2 L1 L0"
}

test "a request protects the block that it touches" {
  var satellite = two_instruments()
  request = Request { instrument: 1, span: Span { start: 3, end: 4 }, boost: 64 }
  satellite.receive(downlink.request_packet(1, [request]))
  satellite.set_capacity(66)
  expect unsent(satellite) == "A4 A3 A2 A1 L4 L3"
  expect satellite.shed_bytes(1) == 11 and satellite.shed_bytes(2) == 33
}

test "a plane that was lost and then shed isn't sent again" {
  var satellite = new_sender(), ground = Receiver.new()
  satellite.record(1, 0, samples)
  for packet in satellite.plan_pass(999) {
    if id_of(packet) is not (1, 0, 3 | 0) { ground.receive(packet) }
  }

  satellite.set_capacity(44)
  expect satellite.shed_bytes(1) == 11
  send_receipts(edit satellite, ground)
  expect satellite.held_bytes() == 11 and unsent(satellite) == "A3"

  for packet in satellite.plan_pass(999) { ground.receive(packet) }
  expect ranges(ground) == [(10, 11), (20, 21), (30, 31), (40, 40)]
  send_receipts(edit satellite, ground)
  expect satellite.is_empty()
}

test "a block of equal samples is shed whole, and a refused recording sheds nothing" {
  var satellite = new_sender()
  satellite.set_capacity(25)
  for first in [0, 4, 8] { satellite.record(1, first, [u16(7); 4]) }
  expect unsent(satellite) == "B0 C0"
  expect satellite.held_bytes() == 20 and satellite.shed_bytes(1) == 10

  before = satellite.save()
  expect satellite.record(1, 12, [u16(4096)]) fails :sample_out_of_range(4096)
  expect satellite.save() == before
  expect satellite.keep_recent(9, 1) fails :unknown_instrument(9)
  expect satellite.shed_bytes(9) fails :unknown_instrument(9)
}

test "a disputed plane is shed like any other" {
  var satellite = new_sender(), ground = Receiver.new()
  satellite.record(1, 0, [u16(7); 4])
  for packet in satellite.plan_pass(999) { ground.receive(packet) }

  satellite = new_sender()
  satellite.record(1, 0, samples)
  for packet in satellite.plan_pass(999) { expect ground.receive(packet) fails :conflict }
  satellite.set_capacity(22)
  ground.discard(1, Span {})
  send_receipts(edit satellite, ground)
  expect unsent(satellite) == "A4 A3"
}

// It has blocks at 0 and 4.
fn with_recent(count: RecentCount) -> Sender {
  var satellite = new_sender()
  satellite.keep_recent(1, count)
  for first in [0, 4] { satellite.record(1, first, samples) }
  satellite
}

test "a recent block only loses a plane when no other is left" {
  var satellite = with_recent(4)
  satellite.set_capacity(66)
  expect unsent(satellite) == "A4 B4 B3 B2 B1 B0"

  satellite = with_recent(4)
  satellite.set_capacity(44)
  expect unsent(satellite) == "B4 B3 B2 B1"
}

test "one recent number protects its whole block" {
  var satellite = with_recent(each(5, Int.max_value()))
  satellite.set_capacity(66)
  expect unsent(satellite) == "A4 A3 A2 B4 B3 B2"
}

test "an empty recording uses up recent numbers" {
  var satellite = with_recent(4)
  satellite.record(1, 11, List<u16>())
  satellite.set_capacity(66)
  expect unsent(satellite) == "A4 B4 B3 B2 B1 B0"

  satellite = with_recent(4)
  satellite.record(1, 12, List<u16>())
  satellite.set_capacity(66)
  expect unsent(satellite) == "A4 A3 A2 B4 B3 B2"
}

test "a new count replaces the last, and sheds nothing" {
  var satellite = with_recent(4)
  satellite.set_capacity(99)
  satellite.keep_recent(1, 0)
  expect satellite.held_bytes() == 99
  satellite.set_capacity(88)
  expect unsent(satellite) == "A4 A3 A2 A1 B4 B3 B2 B1"
}

test "the capacity, the recent counts and the shed totals survive a restart" {
  var satellite = new_sender()
  satellite.keep_recent(1, 4)
  satellite.set_capacity(66)
  for first in [0, 4] { satellite.record(1, first, samples) }
  satellite = Sender.restore(satellite.save())
  expect satellite.capacity() == 66 and satellite.shed_bytes(1) == 44

  satellite.record(1, 8, samples)
  expect unsent(satellite) == "B4 C4 C3 C2 C1 C0" and satellite.shed_bytes(1) == 99
}

fn shed_totals(satellite: Sender) -> (Int, Int) {
  (satellite.shed_bytes(1), satellite.shed_bytes(2))
}

test "a block that's too large is shed first and whole, and its numbers are used up" {
  var satellite = with_second()
  satellite.keep_recent(2, each(0, 400))
  satellite.set_capacity(60)
  satellite.record(1, 0, samples)
  satellite.record(2, 0, alternating(400, 3))
  expect unsent(satellite) == "A4 A3 A2 A1 A0"
  expect satellite.held_bytes() == 55 and shed_totals(satellite) == (0, 122)
  expect satellite.record(2, 399, samples) fails :number_already_used(400)
}

test "a packet that equals the capacity isn't too large" {
  var satellite = with_second()
  satellite.set_capacity(61)
  satellite.record(1, 0, samples)
  satellite.record(2, 0, alternating(400, 3))
  expect unsent(satellite) == "L1"
  expect satellite.held_bytes() == 61 and shed_totals(satellite) == (55, 61)
}

test "the blocks that could fit then go in the usual order" {
  var satellite = with_second(block_size: 400)
  satellite.set_capacity(60)
  satellite.record(1, 0, samples)
  satellite.record(2, 0, alternating(400, 3) + [7, 7, 7, 7])
  expect unsent(satellite) == "A4 A3 A2 A1 M0"
  expect satellite.held_bytes() == 55 and shed_totals(satellite) == (11, 122)
}

test "a falling capacity takes a block that's too large first, however much it's wanted" {
  var satellite = with_second(priority: 1000)
  satellite.keep_recent(2, 400)
  satellite.record(1, 0, samples)
  satellite.record(2, 0, alternating(400, 3))
  request = Request { instrument: 2, span: Span {}, boost: 65_535 }
  if each(false, true) { satellite.receive(downlink.request_packet(1, [request])) }
  if each(false, true) { satellite = Sender.restore(satellite.save()) }
  satellite.set_capacity(40)
  expect unsent(satellite) == "A4 A3 A2"
  expect satellite.held_bytes() == 33 and shed_totals(satellite) == (22, 122)
}

test "a block that was discarded isn't shed, though it would have been too large" {
  var satellite = with_second()
  satellite.record(1, 0, samples)
  satellite.record(2, 0, alternating(400, 3))
  satellite.discard(2, Span {})
  satellite.set_capacity(40)
  expect unsent(satellite) == "A4 A3 A2"
  expect satellite.held_bytes() == 33 and shed_totals(satellite) == (22, 0)
}

test "a block that's too large sheds just the planes that it still holds, even a lost one" {
  var satellite = with_second(), ground = Receiver.new()
  satellite.record(2, 0, alternating(400, 3))
  expect make_pass(edit satellite, edit ground, 61) == "L1"
  send_receipts(edit satellite, ground, 2)
  expect satellite.plan_pass(61).size == 1

  satellite.record(1, 0, samples)
  satellite.set_capacity(60)
  expect satellite.held_bytes() == 55 and shed_totals(satellite) == (0, 61)
  for id in [u8(1), 2] { send_receipts(edit satellite, ground, id) }
  expect make_pass(edit satellite, edit ground, 999) == "A4 A3 A2 A1 A0"
  expect ranges(ground, 2)[..2] == [(0, 1), (2, 3)]
}

test "the largest block doesn't empty a satellite that it can't fit in" {
  set_time_limit(120s)
  var satellite = with_second(block_size: 1 << 20)
  satellite.set_capacity(100_000)
  satellite.record(1, 0, alternating(30 * 1792, 4095))
  satellite.record(2, 0, alternating(1 << 20, 4095))
  expect satellite.held_bytes() == 85_548 and shed_totals(satellite) == (0, 1_573_020)
}

// The last release without shedding saved this, after it had recorded the samples from 0 and 4.
const older_hex = [
  "f284af077e3c8eb9caeb0260e0a10257615fe9857a05d85ded771b8df2a519000701010c0008010000000000000000",
  "040000000a000000000000001e0000001f000000000a0c0a0c00000000000000001f0000001f000000010400000000",
  "000000040000000a000000000000001e0000001f000000000a0c0a0c01000000000000001f0000001f00000057d81f",
  "7a",
]

test "older state opens with no capacity, nothing recent and nothing shed" {
  var satellite = Sender.restore(from_hex(older_hex))
  expect satellite.capacity() is none and satellite.shed_bytes(1) == 0
  expect satellite.held_bytes() == 110
  satellite.set_capacity(66)
  expect unsent(satellite) == "A4 A3 A2 B4 B3 B2"
}
