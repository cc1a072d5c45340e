// Measures the memory of a satellite that records noise with no pass, a block to a call. The
// arguments are the bits of noise, the samples in a block, and the number of blocks. With 0 bits,
// the samples are all equal.

import downlink { BlockSize, Instrument, SampleBits, Sender }
import random
import /test/support/measure { peak_memory }

const capacity = 10_000_000

fn main() -> u8 {
  [some(noisy_bits), some(samples), some(blocks)] =
    Env.args().map(arg => arg.to_int()) else return usage()
  bits = SampleBits.of(if noisy_bits == 0 { 1 } else { noisy_bits }) else return usage()
  block_size = BlockSize.of(samples) else return usage()

  var rng = random.new(1), satellite = Sender.new([Instrument { id: 1, bits, block_size }])
  noise = List.filled_by(block_size + 999, _ => u32(rng.below(1 << noisy_bits)))
  satellite.set_capacity(capacity)
  before = peak_memory()
  start = Clock.monotonic()
  for number in 0..blocks {
    satellite.record(1, number * block_size, noise[number % 1000..][..block_size])
  }

  Console.print("time: {(Clock.monotonic() - start).ms()} ms")
  Console.print("peak memory: {(peak_memory() - before).with_commas()} bytes")
  Console.print("held: {satellite.held_bytes().with_commas()} bytes")
  Console.print("saved: {satellite.save().size.with_commas()} bytes")
  0
}

fn usage() -> u8 {
  Log.line("give the bits, the samples in a block, and the number of blocks")
  2
}
