// The bytes that a satellite saves, which every later release has to go on reading.

import downlink { Receiver, Request, Sender, Span }
import ./helpers { from_hex, make_pass, names, samples, with_second }

const saved_hex = [
  "f285af077e3c91a58eb9caeb02a1035761c0abc5dc0182241ff461040002185807a2041f105761fa8e5fe904857a05",
  "d85ded771b8df2a519000701010c00160800857a05d85ded771b8df2a519000702010c000000010000000000000000",
  "040000000a000000000000001e0000001c0000000c0a0c00000000000000000c0000000c0000000104000000000000",
  "00040000000a000000000000001e0000001f000000000a0c0a0c01000000000000000f0000000f0000003fa2677c",
]

test "a satellite with settings, requests, and shed and sent planes saves just these bytes" {
  var satellite = with_second(), ground = Receiver.new()
  satellite.keep_recent(1, 4)
  satellite.set_capacity(88)
  request = Request { instrument: 1, span: Span { end: 4 }, boost: 2 }
  satellite.receive(downlink.request_packet(7, [request]))
  for first in [0, 4] { satellite.record(1, first, samples) }
  expect make_pass(edit satellite, edit ground, 22) == "A4 B4"
  expect satellite.save() == from_hex(saved_hex)
}

test "a satellite that's restored from them has all that it had" {
  var satellite = Sender.restore(from_hex(saved_hex))
  expect satellite.save() == from_hex(saved_hex)
  expect satellite.capacity() == 88 and satellite.held_bytes() == 88
  expect satellite.shed_bytes(1) == 22
  expect satellite.receive(downlink.request_packet(6, [])) fails :outdated
  expect names(satellite.plan_pass(999)) == "A3 A2 B3 B2 B1 B0"
}
