// Sends the largest blocks, with the widest samples and the last sample numbers. The second block's
// size leaves work for every vector width, in the builds that vector_code.sh makes.

import downlink { Instrument, Range, Receiver, Request, Sender, Span }
import random
import ./support/monitor { Monitor }

const block_size = 1 << 20
const count = 2 * block_size - 13
const first = (1 << 62) - count
const instruments = [Instrument { id: 255, bits: 32, is_signed: true, block_size }]

fn main() {
  var rng = random.new(1)
  samples = List.filled_by(count, _ => i32.wrap(rng.next()))
  ground = send_all(samples)
  dispute_both_blocks(ground, samples)
  shed_recent_blocks(samples)
  shed_too_large(samples)
  repeat_top_planes(samples)
}

// Returns the ground, once it has every sample exactly.
fn send_all(samples: [i32]) -> Receiver {
  var satellite = Sender.new(instruments), ground = Receiver.new()
  satellite.record(255, first, samples)

  var monitor = Monitor.new(instruments), exact = 0
  for _ in 0..8 {
    packets = monitor.plan_pass(edit satellite, 1_100_000, overhead: 0)
    if packets.size != 8 { panic("a pass should hold 8 planes, and not {packets.size}") }
    for packet in packets { ground.receive(packet) }
    for receipt in ground.receipts(255) { satellite.receive(receipt) }

    exact = 0
    ground.each_range(255, Span {}, (number, range) => {
      if not range.has(samples[number - first]) { panic("sample {number} is outside its range") }
      exact += Int(range.is_exact())
    })
  }

  if exact != count or not satellite.is_empty() { panic("only {exact} samples came down exactly") }
  ground
}

// After a reset, one block lands across the end of the first and the start of the second.
fn dispute_both_blocks(take ground: Receiver, samples: [i32]) {
  var satellite = Sender.new(instruments)
  satellite.record(255, first + 1, samples[..block_size])
  for packet in satellite.plan_pass(1 << 30) {
    ground.receive(packet) catch :conflict {}
  }

  ground = Receiver.restore(ground.save())
  for receipt in ground.receipts(255) { satellite.receive(receipt) }
  if ground.disputes(255) != [Span { start: first }] { panic("both blocks should be disputed") }
  if satellite.stored_bytes() != 4 * block_size { panic("the satellite should keep its block") }
}

// Both blocks are recent, so they lose their planes in turn, until each has just its top two.
fn shed_recent_blocks(samples: [i32]) {
  var satellite = Sender.new(instruments)
  satellite.set_capacity(530_000)
  satellite.keep_recent(255, Int.max_value())
  satellite.record(255, first, samples)
  satellite = Sender.restore(satellite.save())
  bits = satellite.plan_pass(1 << 30).map(packet => packet[0])
  if bits != [31, 31, 30, 30] { panic("the planes that are left are {bits}") }
}

// The first block's packets are one byte too large, and the second's just fit. The request would
// otherwise have the second go first.
fn shed_too_large(samples: [i32]) {
  var satellite = Sender.new(instruments)
  request = Request { instrument: 255, span: Span { end: first + 1 }, boost: 65_535 }
  satellite.receive(downlink.request_packet(1, [request]))
  satellite.record(255, first, samples)
  satellite.set_capacity(131_099)
  sizes = satellite.plan_pass(1 << 30).map(packet => packet.size)
  if sizes != [131_099] { panic("the packets that are left have {sizes} bytes") }
}

// Each pass has room for three packets, so the second block's top plane goes without its copy.
fn repeat_top_planes(samples: [i32]) {
  var satellite = Sender.new(instruments)
  satellite.record(255, first, samples)
  var monitor = Monitor.new(instruments)
  for expected in [[u8(31), 31, 31], [30, 30, 29]] {
    packets = monitor.plan_pass(edit satellite, 400_000, overhead: 0, repeat_top: true)
    sent = packets.map(packet => packet[0])
    if sent != expected { panic("a pass with copies has the planes {sent}") }
  }
}
