// Times each call on a backlog of 12-bit noise, and checks that all of it comes down exactly. The
// argument is the number of samples, in millions.

import downlink { Instrument, Receiver, Sender, Span }
import random

const chunk_size = 1792 * 558  // That's about a million samples, in whole blocks.

fn timed<E>(name: Str, work: fn() fails E) fails E {
  start = Clock.monotonic()
  work()
  Console.print("{name}: {(Clock.monotonic() - start).ms()} ms")
}

// A pass that loses a twentieth of its packets, and the receipts that answer it.
fn run_pass(edit satellite: Sender, edit ground: Receiver, budget: Size, edit rng: random.Rng) {
  var packets = List<List<u8>>(), receipts = List<List<u8>>()
  timed("  plan", () => { packets = satellite.plan_pass(budget) })
  timed("  receive {packets.size} packets", () => {
    for packet in packets {
      if rng.below(20) != 0 { ground.receive(packet) }
    }
  })

  timed("  write receipts", () => { receipts = ground.receipts(1) })
  timed("  apply {receipts.size} receipts", () => {
    for receipt in receipts { satellite.receive(receipt) }
  })
}

fn main() -> u8 {
  [argument] = Env.args() else return usage()
  chunks = argument.to_int() else return usage()
  if not (1 <= chunks <= 1_000_000) { return usage() }

  var rng = random.new(1)
  chunk = List.filled_by(chunk_size, _ => u16(rng.below(4096)))
  var satellite = Sender.new([Instrument { id: 1, bits: 12 }]), ground = Receiver.new()
  timed("record {chunks * chunk_size} samples", () => {
    for i in 0..chunks { satellite.record(1, i * chunk_size, chunk) }
  })

  timed("save and restore", () => { satellite = Sender.restore(satellite.save()) })

  budget = satellite.stored_bytes() / 2
  while not satellite.is_empty() {
    Console.print("a pass of up to {budget} bytes")
    run_pass(edit satellite, edit ground, budget, edit rng)
  }

  var exact = 0
  timed("rebuild", () => {
    for i in 0..chunks {
      start = i * chunk_size
      ground.each_range(1, Span { start, end: start + chunk_size }, (number, range) => {
        exact += Int(range.is_exact() and range.low == chunk[number - start])
      })
    }
  })

  Console.print("{exact} samples are exact")
  if exact == chunks * chunk_size { 0 } else { 1 }
}

fn usage() -> u8 {
  Log.line("give the number of samples in millions, from 1 to 1000000")
  2
}
