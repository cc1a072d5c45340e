// What README.md warns a user of. Each follows from the rules, and stays as it is.

import downlink { Receiver, Sender, Span }
import ./helpers { make_pass, names, ranges, samples, send_receipts, unsent, with_second }

test "a receipt that's one pass late has that pass's planes sent again" {
  var satellite = with_second(), ground = Receiver.new()
  satellite.record(1, 0, samples)
  expect make_pass(edit satellite, edit ground, 22) == "A4 A3"
  held_back = ground.receipts(1)
  expect make_pass(edit satellite, edit ground, 22) == "A2 A1"

  for receipt in held_back { satellite.receive(receipt) }
  expect satellite.held_bytes() == 33
  expect names(satellite.plan_pass(999)) == "A2 A1 A0"
}

test "a gap in the numbers ends the protection of the blocks before it" {
  (second, left, held, shed) =
    each((4, "A4 A3 A2 A1 B4 B3 B2 B1", 88, 22), (1 << 40, "R4 R3 R2 R1 R0", 80, 55))

  var satellite = with_second()
  satellite.keep_recent(1, 8)
  for first in [0, second] { satellite.record(1, first, samples) }
  satellite.set_capacity(88)
  expect unsent(satellite) == left
  expect satellite.held_bytes() == held and satellite.shed_bytes(1) == shed
}

test "a block that the ground discards while it's partly down stays wide" {
  var satellite = with_second(), ground = Receiver.new()
  satellite.record(1, 0, samples)
  expect make_pass(edit satellite, edit ground, 22) == "A4 A3"
  send_receipts(edit satellite, ground)
  expect ranges(ground)[0] == (10, 17)

  ground.discard(1, Span { end: 4 })
  send_receipts(edit satellite, ground)
  expect make_pass(edit satellite, edit ground, 999) == "A2 A1 A0"
  send_receipts(edit satellite, ground)
  expect satellite.is_empty()
  expect ranges(ground) == [(10, 34), (12, 36), (14, 38), (16, 40)]
}

test "one huge number uses up its instrument's numbers below it, for good" {
  var satellite = with_second()
  satellite.record(1, 1 << 61, List<u16>())
  satellite.discard(1, Span {})
  satellite = Sender.restore(satellite.save())
  expect satellite.record(1, 0, samples) fails :number_already_used(next_free)
    and next_free == 1 << 61
  expect satellite.record(2, 0, samples) succeeds
  expect satellite.record(1, 1 << 61, samples) succeeds
}
