// Passes that send each top plane twice.

import downlink { Instrument, Receiver, Request, Sender, Span }
import ./helpers { alternating, id_of, names, ranges, samples, send_receipts }

const exact: List<(Int, Int)> = [(10, 10), (20, 20), (30, 30), (40, 40)]

// Its blocks all have the usual samples. A's are numbered from 0, and B's from 4.
fn sender_with(blocks: Size) -> Sender {
  var satellite = Sender.new([Instrument { id: 1, bits: 12 }])
  for i in 0..blocks { satellite.record(1, 4 * i, samples) }
  satellite
}

// Both ends, after a pass of block A that loses the packets at some positions, and its receipts.
fn after_losing(lost: [Int]) -> (Sender, Receiver) {
  var satellite = sender_with(1), ground = Receiver.new()
  for at, packet in satellite.plan_pass(999, repeat_top: true) {
    if not lost.has(at) { ground.receive(packet) }
  }

  send_receipts(edit satellite, ground)
  (satellite, ground)
}

test "a top plane is followed by a copy, which the ground accepts" {
  var satellite = sender_with(1), ground = Receiver.new()
  packets = satellite.plan_pass(999, repeat_top: true)
  expect names(packets) == "A4 A4 A3 A2 A1 A0" and packets[0] == packets[1]
  expect satellite.held_bytes() == 55 and satellite.stored_bytes() == 5
  expect satellite.plan_pass(999, repeat_top: true).is_empty()

  for packet in packets { ground.receive(packet) }
  expect ranges(ground) == exact and ground.disputes(1).is_empty()
  send_receipts(edit satellite, ground)
  expect satellite.is_empty()
}

test "copies take the place of the least valuable planes" {
  var satellite = sender_with(2)
  expect names(satellite.plan_pass(66, repeat_top: true)) == "A4 A4 B4 B4 A3 B3"
  expect names(satellite.plan_pass(999, repeat_top: true)) == "A2 B2 A1 B1 A0 B0"
}

test "the option is for one pass alone, and isn't saved" {
  var satellite = sender_with(2), without = sender_with(2)
  expect names(satellite.plan_pass(22, repeat_top: true)) == "A4 A4"
  expect names(without.plan_pass(11)) == "A4"
  expect satellite.save() == without.save()
  expect names(satellite.plan_pass(33)) == "B4 A3 B3"
}

test "a copy has its own overhead" {
  var satellite = sender_with(1)
  expect names(satellite.plan_pass(60, 9, true)) == "A4 A4 A3"
}

test "a top plane that still counts as sent gets no copy later" {
  var satellite = sender_with(1)
  expect names(satellite.plan_pass(11)) == "A4"
  expect names(satellite.plan_pass(999, repeat_top: true)) == "A3 A2 A1 A0"
}

test "either packet of a top plane is enough" {
  (satellite, ground) = after_losing([each(0, 1)])
  expect ranges(ground) == exact and satellite.is_empty()
}

test "a top plane that's queued again is repeated again" {
  var (satellite, ground) = after_losing([0, 1])
  expect ranges(ground) == [(10, 26), (20, 36), (14, 30), (24, 40)]
  expect satellite.held_bytes() == 11
  expect names(satellite.plan_pass(999, repeat_top: true)) == "A4 A4"
}

test "the highest plane that's left isn't a top plane, even after a restart" {
  var satellite = after_losing([2]).0
  if each(false, true) { satellite = Sender.restore(satellite.save()) }
  expect names(satellite.plan_pass(999, repeat_top: true)) == "A3"
}

test "the one packet of a block of equal samples is its top plane" {
  var satellite = sender_with(0)
  satellite.record(1, 0, [u16(7); 4])
  packets = satellite.plan_pass(999, repeat_top: true)
  expect packets.size == 2 and packets[0] == packets[1] and packets[0].size == 10
}

test "a boosted block's lower planes go ahead of another's top plane and its copy" {
  var satellite = sender_with(2)
  request = Request { instrument: 1, span: Span { end: 1 }, boost: 1024 }
  satellite.receive(downlink.request_packet(1, [request]))
  expect names(satellite.plan_pass(999, repeat_top: true)) == "A4 A4 A3 A2 A1 B4 B4 A0 B3 B2 B1 B0"
}

test "a copy takes up none of the capacity" {
  var satellite = sender_with(0)
  satellite.set_capacity(40)
  satellite.record(1, 0, samples)
  expect names(satellite.plan_pass(999, repeat_top: true)) == "A4 A4 A3 A2"
  expect satellite.held_bytes() == 33 and satellite.shed_bytes(1) == 22
}

test "a copy follows just if it fits, with its overhead" {
  var satellite = sender_with(2)
  (budget, overhead, expected) = each(
    (10, 0, ""),
    (11, 0, "A4"),
    (21, 0, "A4"),
    (22, 0, "A4 A4"),
    (32, 0, "A4 A4"),
    (33, 0, "A4 A4 B4"),
    (43, 0, "A4 A4 B4"),
    (44, 0, "A4 A4 B4 B4"),
    (39, 9, "A4"),
    (40, 9, "A4 A4"),
  )

  expect names(satellite.plan_pass(budget, u32(overhead), repeat_top: true)) == expected
}

test "a top plane that went without its copy counts as sent" {
  var satellite = sender_with(2)
  expect names(satellite.plan_pass(each(11, 21), repeat_top: true)) == "A4"
  expect names(satellite.plan_pass(999, repeat_top: true)) == "B4 B4 A3 B3 A2 B2 A1 B1 A0 B0"
}

test "the pass goes on after a copy that doesn't fit, and a receipt brings the copy back" {
  var satellite = sender_with(1)
  satellite.record(1, 4, [u16(7); 4])
  expect names(satellite.plan_pass(21, repeat_top: true)) == "A4 B0"
  send_receipts(edit satellite, Receiver.new())
  expect names(satellite.plan_pass(22, repeat_top: true)) == "A4 A4"
}

test "lower planes wait for a top plane that's queued again" {
  var satellite = after_losing([0, 1, 3]).0
  (budget, expected) = each((21, "A4"), (33, "A4 A4 A2"))
  expect names(satellite.plan_pass(budget, repeat_top: true)) == expected
}

test "the most valuable block leads passes that only have room for one of its packets" {
  var satellite = Sender.new([
    Instrument { id: 1, bits: 12, priority: 1000 },
    Instrument { id: 2, bits: 12, block_size: 8 },
  ])

  extremes = alternating(1792, 4095)
  satellite.record(1, 0, extremes)
  satellite.record(2, 0, extremes[..800])
  for bit in reverse 2..12 {
    packets = satellite.plan_pass(400, repeat_top: true)
    expect id_of(packets[0]) == (1, 0, bit)
    expect packets[1..].map(id_of).all(((instrument, _, _)) => instrument == 2)
  }
}

test "the largest budget and overhead don't overflow" {
  var satellite = sender_with(1)
  expect names(satellite.plan_pass(1 << 56, u32.max_value(), true)) == "A4 A4 A3 A2 A1 A0"
}
