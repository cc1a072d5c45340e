// Works through a long backlog a block at a time. Each job takes about a second if a call only
// visits the blocks that it's about, and minutes if it visits the others too.

import downlink { Instrument, Receiver, Request, Sender, Span }
import random
import /test/support/measure { repeat }

const count = 1_000_000

fn for_each_block<E>(job: Str, step: fn(Span) fails E) fails E {
  repeat(job, count, number => step(Span { start: 2 * number, end: 2 * number + 2 }))
}

fn main() {
  send_backlog()
  for way in Way.all { discard_over_gap(way) }
  discard_all_but_first()
  dispute_backlog()
}

fn send_backlog() {
  var satellite = Sender.new([Instrument { id: 1, bits: 2 }]), ground = Receiver.new()
  for_each_block("recording", span => satellite.record(1, span.start, [u8(0), 3]))

  // Only the top planes are sent, so the satellite goes on holding every block.
  for_each_block("sending", _ => {
    for packet in satellite.plan_pass(20) { ground.receive(packet) }
  })

  for_each_block("acknowledging", span => {
    for receipt in ground.receipts(1, span) { satellite.receive(receipt) }
  })

  var visited = 0
  for_each_block("reading", span => ground.each_range(1, span, (_, _) => { visited += 1 }))
  if visited != 2 * count { panic("only {visited} samples have a range") }

  for_each_block("discarding on the ground", span => ground.discard(1, Span { end: span.end }))
  for_each_block("discarding on board", span => satellite.discard(1, Span { end: span.end }))
  if not satellite.is_empty() { panic("the satellite still holds some blocks") }
}

// Each block has two samples, and two packets.
fn with_backlog() -> Sender {
  var satellite = Sender.new([Instrument { id: 1, bits: 2, block_size: 2 }])
  satellite.record(1, 0, List.filled_by(2 * count, i => u8(i % 2 * 3)))
  satellite
}

// The ways in which a block can go.
type Way = discarded | acknowledged | shed

fn remove(edit satellite: Sender, gap: Span, way: Way) {
  var without = copy satellite
  without.discard(1, gap)
  match way {
    :discarded => satellite.discard(1, gap)
    :acknowledged => {
      var ground = Receiver.new()
      for packet in satellite.plan_pass(1 << 40) { ground.receive(packet) }
      for receipt in ground.receipts(1, gap) { satellite.receive(receipt) }
    }
    :shed => {
      kept = [Span { end: gap.start }, Span { start: gap.end }]
      requests = kept.map(span => Request { instrument: 1, span, boost: 4 })
      satellite.receive(downlink.request_packet(1, requests))
      satellite.set_capacity(without.held_bytes())
    }
  }

  if satellite.stored_bytes() != without.stored_bytes() { panic("the gap wasn't {way}") }
}

// Each span takes in a few blocks on one side of a gap, and any amount of the gap.
fn discard_over_gap(way: Way) {
  var satellite = with_backlog(), rng = random.new(1)
  gap = Span { start: 600_000, end: 1_400_000 }
  remove(edit satellite, gap, way)
  for_each_block("discarding over {way} blocks", _ => {
    inside = gap.start + rng.below(gap.end - gap.start)
    satellite.discard(1, Span { start: gap.start - rng.below(201), end: inside })
    satellite.discard(1, Span { start: inside, end: gap.end + rng.below(201) })
  })

  if satellite.stored_bytes() != 1_200_000 - 400 { panic("the wrong blocks were discarded") }
}

fn discard_all_but_first() {
  var satellite = with_backlog()
  for_each_block("discarding the oldest", span => {
    satellite.discard(1, Span { start: 2, end: span.end })
  })

  if satellite.held_bytes() != 22 { panic("just the first block should be left") }

  satellite = with_backlog()
  for_each_block("discarding the newest", span => {
    satellite.discard(1, Span { start: 2 * count - span.start })
  })

  if satellite.held_bytes() != 22 { panic("just the first block should be left") }
}

// Returns a packet for each block of a satellite that has just been reset. The blocks have one
// sample each, so they don't touch.
fn packets_after_reset(sample: u8) -> List<List<u8>> {
  var satellite = Sender.new([Instrument { id: 1, bits: 2 }])
  for_each_block("recording", span => satellite.record(1, span.start, [sample]))
  satellite.plan_pass(1 << 40)
}

// Each block gets a dispute of its own. They begin newest first, and end oldest first.
fn dispute_backlog() {
  var ground = Receiver.new(), reused = packets_after_reset(1)
  for packet in packets_after_reset(0) { ground.receive(packet) }
  for_each_block("disputing", _ => {
    ground.receive(reused.pop() else panic("each block has a packet")) catch :conflict {}
  })

  ground = Receiver.restore(ground.save())
  if ground.disputes(1).size != count { panic("some blocks aren't disputed") }
  if ground.receipts(1).size != count { panic("each gap should have a receipt") }
  for_each_block("writing receipts", span => {
    if ground.receipts(1, span).size != 1 { panic("a gap should have one receipt") }
  })

  for_each_block("ending disputes", span => ground.discard(1, Span { end: span.end }))
  if not ground.disputes(1).is_empty() { panic("some disputes haven't ended") }
}
