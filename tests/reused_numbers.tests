// What happens when a satellite is reset, and records under sample numbers that it has used before.

import downlink { Instrument, Range, Receiver, Sender, Span }
import random
import /src/wire
import ./helpers

const instruments = [Instrument { id: 1, bits: 12 }]
const before_reset: List<u16> = [10, 20, 30, 40]
const after_reset: List<u16> = [900, 910, 920, 930]

data Link { satellite: Sender, ground: Receiver, first_save: List<u8> }

data Tally { accepted: Int = 0, refused: Int = 0 }

fn Link.new() -> Link {
  satellite = Sender.new(instruments)
  Link { first_save: satellite.save(), satellite, ground: Receiver.new() }
}

fn Link.reset(edit self) { @satellite = Sender.restore(@first_save) }

fn Link.record(edit self, first: Int, samples: [u16]) { @satellite.record(1, first, samples) }

fn Link.send_receipts(edit self) { helpers.send_receipts(edit @satellite, @ground) }

// Delivers a pass's packets, and answers with receipts for all numbers.
fn Link.deliver(edit self, packets: [List<u8>]) -> Tally {
  var tally = Tally {}
  for packet in packets {
    @ground.receive(packet) catch :conflict {
      tally.refused += 1
      continue
    }

    tally.accepted += 1
  }

  @send_receipts()
  tally
}

fn Link.pass(edit self, budget: Size = 999) -> Tally { @deliver(@satellite.plan_pass(budget)) }

fn Link.is_exact(self, first: Int, samples: [u16]) -> Bool {
  every i, sample in samples {
    @ground.range(1, first + i) == Range { low: sample, high: sample }
  }
}

// The span that each receipt tells of.
fn Link.receipt_spans(self, span: Span = Span {}) -> List<Span> {
  @ground.receipts(1, span).map(packet => {
    :receipt(_, runs) = wire.read_uplink(packet) else panic("it's a receipt")
    Span { start: runs[0].span.start, end: runs[runs.size - 1].span.end }
  })
}

// It has sent down one block from 4, and has recorded another there since it was reset.
fn reusing_numbers() -> Link {
  var link = Link.new()
  link.record(4, before_reset)
  expect link.pass() == Tally { accepted: 5 }
  link.reset()
  link.record(4, after_reset)
  link
}

test "the satellite keeps the planes that the ground refuses, and doesn't resend them" {
  var link = reusing_numbers()
  expect link.pass() == Tally { refused: 5 }
  expect link.ground.disputes(1) == [Span { start: 4, end: 8 }]
  expect link.receipt_spans() == [Span { end: 4 }, Span { start: 8 }]
  expect link.receipt_spans(Span { start: 5, end: 7 }).is_empty()
  expect link.satellite.stored_bytes() == 5
  expect link.pass() == Tally {}
  expect link.ground.range(1, 4) == Range { low: 10, high: 10 }
}

test "a dispute outlasts a restore, and a discard lets the new data come down" {
  var link = reusing_numbers()
  _ = link.pass()
  link.ground = Receiver.restore(link.ground.save())
  expect link.ground.disputes(1) == [Span { start: 4, end: 8 }]

  link.ground.discard(1, Span { start: 4, end: 8 })
  expect link.ground.disputes(1).is_empty()
  link.send_receipts()
  expect link.pass() == Tally { accepted: 5 }
  expect link.is_exact(4, after_reset) and link.satellite.is_empty()
}

test "two blocks with the same header aren't mixed once a plane has been refused" {
  var link = Link.new()
  link.record(4, [100, 103, 101, 102])
  first_pass = link.satellite.plan_pass(12)
  expect link.deliver(first_pass) == Tally { accepted: 1 }

  link.reset()
  link.record(4, [103, 100, 102, 101])
  expect link.pass() == Tally { refused: 2 }
  expect link.deliver(first_pass) == Tally { refused: 1 }
  expect link.ground.range(1, 4) == Range { low: 100, high: 101 }
  expect link.ground.range(1, 5) == Range { low: 102, high: 103 }

  link.ground.discard(1, Span { start: 4, end: 8 })
  link.send_receipts()
  _ = link.pass()
  expect link.is_exact(4, [103, 100, 102, 101])
}

test "a dispute takes in both blocks, and stays whole until a discard takes in all of it" {
  var link = Link.new()
  link.record(4, before_reset)
  _ = link.pass()
  link.reset()
  link.record(6, after_reset)
  link.record(10, [1, 2])
  _ = link.pass()
  expect link.ground.disputes(1) == [Span { start: 4, end: 10 }]
  expect link.ground.range(1, 8) is none and link.ground.range(1, 9) is none
  expect link.is_exact(10, [1, 2]) and link.satellite.stored_bytes() == 5

  link.ground.discard(1, Span { start: 4, end: 8 })
  if each(false, true) { link.ground = Receiver.restore(link.ground.save()) }
  expect link.ground.range(1, 4) is none
  expect link.ground.disputes(1) == [Span { start: 4, end: 10 }]
  link.send_receipts()
  expect link.pass() == Tally {}

  link.ground.discard(1, Span { start: 4, end: 10 })
  link.send_receipts()
  _ = link.pass()
  expect link.is_exact(6, after_reset)
}

test "disputes that touch are one, and belong to one instrument" {
  var link = Link.new()
  for samples in [before_reset, after_reset] {
    link.reset()
    for first in [0, 4, 20] { link.record(first, samples) }
    _ = link.pass()
  }

  expect link.ground.disputes(1) == [Span { end: 8 }, Span { start: 20, end: 24 }]
  expect link.ground.disputes(2).is_empty()
  expect link.satellite.stored_bytes() == 15
  expect link.receipt_spans() == [Span { start: 8, end: 20 }, Span { start: 24 }]
}

test "the same samples under the same numbers aren't disputed" {
  var link = Link.new()
  link.record(4, before_reset)
  expect link.pass(11) == Tally { accepted: 1 }
  link.reset()
  link.record(4, before_reset)
  expect link.pass() == Tally { accepted: 5 }
  expect link.ground.disputes(1).is_empty()
  expect link.is_exact(4, before_reset) and link.satellite.is_empty()
}

test "a damaged packet starts no dispute" {
  var link = reusing_numbers(), packets = link.satellite.plan_pass(999)
  saved = link.ground.save()
  at = each(0..packets[0].size)
  for edit packet in packets {
    packet[at] ^= 1
    expect link.ground.receive(packet) fails :damaged
  }

  expect link.ground.disputes(1).is_empty() and link.ground.save() == saved
}

// Records a few short blocks near 0, and returns their samples by number. They vary so little that
// two recordings often have blocks with the same header.
fn Link.record_any(edit self, edit rng: random.Rng) -> Map<Int, Int> {
  var truth = Map<Int, Int>(), first = 0
  for _ in 0..4 {
    first += 2 * Int(rng.chance(0.3))
    samples = List.filled_by(2 + 2 * rng.below(2), _ => u16(rng.below(4)))
    @record(first, samples)
    for i, sample in samples { truth[first + i] = sample }
    first += samples.size
  }

  truth
}

// It has the range that each number of a refused block had when the ground first refused it.
data Witness { ranges: Map<Int, Range?> = Map() }

fn Witness.deliver(edit self, edit ground: Receiver, packet: [u8]) {
  span = wire.read_plane(packet).header.span()
  ground.receive(packet) catch :conflict {
    for number in span.start..span.end {
      _ = @ranges.get_or_insert(number, ground.range(1, number))
    }
  }

  for number, range in @ranges { expect ground.range(1, number) == range }
}

test "a refused block changes no range, and comes down once the ground has discarded" (seed: u32) {
  var rng = random.new(seed), link = Link.new(), witness = Witness {}
  _ = link.record_any(edit rng)
  var packets = link.satellite.plan_pass(rng.below(100))
  _ = link.deliver(packets.filter(_ => rng.chance(0.8)))

  link.reset()
  truth = link.record_any(edit rng)
  for packet in link.satellite.plan_pass(999) {
    if rng.chance(0.8) { witness.deliver(edit link.ground, packet) }
    packets.push(packet)
  }

  // These were refused before any receipt could have told of them.
  refused = witness.ranges.keys()
  for _ in 0..12 {
    start = rng.below(20)
    match rng.below(5) {
      0 => link.send_receipts()
      1 => for receipt in link.ground.receipts(1, Span { start, end: start + rng.below(9) }, 29) {
        link.satellite.receive(receipt)
      }
      2 => for packet in link.satellite.plan_pass(30) { witness.deliver(edit link.ground, packet) }
      3 => witness.deliver(edit link.ground, packets[rng.below(packets.size)])
      else => link.ground = Receiver.restore(link.ground.save())
    }
  }

  link.ground.discard(1, Span {})
  link.send_receipts()
  expect link.pass().refused == 0 and link.satellite.is_empty()
  for number in refused {
    expect link.ground.range(1, number) == Range { low: truth[number], high: truth[number] }
  }
}
