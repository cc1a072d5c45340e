// What happens when a satellite is reset, and records under sample numbers that it has used before.

import downlink { Instrument, Range, Receiver, Sender, Span }

const instruments = [Instrument { id: 1, bits: 12 }]
const before_reset: List<u16> = [10, 20, 30, 40]
const after_reset: List<u16> = [900, 910, 920, 930]

data Link { satellite: Sender, ground: Receiver, first_save: List<u8> }

data Tally { accepted: Int = 0, refused: Int = 0 }

fn Link.new() -> Link {
  satellite = Sender.new(instruments)
  Link { first_save: satellite.save(), satellite, ground: Receiver.new() }
}

fn Link.reset(edit self) { @satellite = Sender.restore(@first_save) }

fn Link.record(edit self, first: Int, samples: [u16]) { @satellite.record(1, first, samples) }

fn Link.send_receipts(edit self) {
  for receipt in @ground.receipts(1) { @satellite.receive(receipt) }
}

// Delivers a pass's packets, and answers with receipts for all numbers.
fn Link.deliver(edit self, packets: [List<u8>]) -> Tally {
  var tally = Tally {}
  for packet in packets {
    @ground.receive(packet) catch :conflict {
      tally.refused += 1
      continue
    }

    tally.accepted += 1
  }

  @send_receipts()
  tally
}

fn Link.pass(edit self, budget: Size = 999) -> Tally { @deliver(@satellite.plan_pass(budget)) }

// It has sent down one block from 4, and has recorded another there since it was reset.
fn reusing_numbers() -> Link {
  var link = Link.new()
  link.record(4, before_reset)
  expect link.pass() == Tally { accepted: 5 }
  link.reset()
  link.record(4, after_reset)
  link
}

test "the satellite keeps the planes that the ground refuses, and doesn't resend them" {
  var link = reusing_numbers()
  expect link.pass() == Tally { refused: 5 }
  expect link.satellite.stored_bytes() == 5
  expect link.pass() == Tally {}
  expect link.ground.range(1, 4) == Range { low: 10, high: 10 }
}

test "two blocks with the same header aren't mixed once a plane has been refused" {
  var link = Link.new()
  link.record(4, [100, 103, 101, 102])
  first_pass = link.satellite.plan_pass(12)
  expect link.deliver(first_pass) == Tally { accepted: 1 }

  link.reset()
  link.record(4, [103, 100, 102, 101])
  expect link.pass() == Tally { refused: 2 }
  expect link.deliver(first_pass) == Tally { refused: 1 }
  expect link.ground.range(1, 4) == Range { low: 100, high: 101 }
  expect link.ground.range(1, 5) == Range { low: 102, high: 103 }
}
