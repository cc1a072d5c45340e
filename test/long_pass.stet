// Sends every type of sample, in passes and saves that are large enough to be written on several
// cores. Tests run neither the threads nor the vector instructions, which vector_code.sh builds in.

import downlink { Instrument, Receiver, Sender, Span }
import random
import ./support/monitor { Monitor }

const count = 1_000_003

// The noise grows from nothing to the full scale, so that there are blocks of every depth.
fn noise(instrument: Instrument, edit rng: random.Rng) -> List<Int> {
  highest = (1 << (instrument.bits - Int(instrument.is_signed))) - 1
  List.filled_by(count, i => highest - rng.below(1 << (i * (instrument.bits + 1) / count)))
}

// Returns the number of samples that are exact.
fn check_ranges(ground: Receiver, id: u8, samples: [Int]) -> Int {
  var exact = 0
  ground.each_range(id, Span {}, (number, range) => {
    if not range.has(samples[number]) { panic("sample {number} of {id} is outside its range") }
    exact += Int(range.is_exact())
  })

  exact
}

fn main() {
  for repeat_top in [false, true] { run_mission(repeat_top) }
}

fn run_mission(repeat_top: Bool) {
  instruments = [
    Instrument { id: 0, bits: 8 },
    Instrument { id: 1, bits: 8, is_signed: true, block_size: 520 },
    Instrument { id: 2, bits: 16, block_size: 160 },
    Instrument { id: 3, bits: 16, is_signed: true },
    Instrument { id: 4, bits: 32, block_size: 1001 },
    Instrument { id: 5, bits: 32, is_signed: true },
  ]

  var rng = random.new(1), satellite = Sender.new(instruments), ground = Receiver.new()
  truth = instruments.map(instrument => noise(instrument, edit rng))
  satellite.record(0, 0, truth[0].map(n => u8(n)))
  satellite.record(1, 0, truth[1].map(n => i8(n)))
  satellite.record(2, 0, truth[2].map(n => u16(n)))
  satellite.record(3, 0, truth[3].map(n => i16(n)))
  satellite.record(4, 0, truth[4].map(n => u32(n)))
  satellite.record(5, 0, truth[5].map(n => i32(n)))

  var monitor = Monitor.new(instruments), exact = 0, longest = 0
  for _ in 0..30 {
    packets = monitor.plan_pass(edit satellite, 3_200_000, overhead: 7, repeat_top: repeat_top)
    longest = max(longest, packets.size)
    for packet in packets {
      if rng.below(20) == 0 { continue }
      ground.receive(packet)
      monitor.note_arrival(packet)
    }

    satellite = Sender.restore(satellite.save())
    ground = Receiver.restore(ground.save())
    exact = 0
    for instrument in instruments {
      for receipt in ground.receipts(instrument.id) { satellite.receive(receipt) }
      exact += check_ranges(ground, instrument.id, truth[instrument.id])
    }

    monitor.note_receipts()
    if satellite.is_empty() { break }
  }

  if longest < 20_000 { panic("the longest pass only had {longest} packets") }
  if exact != instruments.size * count { panic("only {exact} samples came down exactly") }
  if not satellite.is_empty() { panic("the satellite still holds some blocks") }
}
