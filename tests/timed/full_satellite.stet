// Records into a satellite that's full, for far longer than its capacity could hold. Each job takes
// a second or two if a call only visits what it records and sheds, and minutes if it visits the
// rest.

import downlink { Instrument, Request, Sender, Span }
import random
import /test/support/measure { peak_memory, repeat }

fn main() {
  record_noise()  // This goes first, as it reads the peak memory.
  record_tiny_blocks()
}

fn record_noise() {
  var rng = random.new(1), satellite = Sender.new([Instrument { id: 1, bits: 12 }])
  noise = List.filled_by(100 * 1792, _ => u16(rng.below(4096)))
  satellite.set_capacity(10_000_000)
  satellite.keep_recent(1, 1_000_000)
  var peaks = List<Int>()
  repeat("recording noise", 400_000, number => {
    satellite.record(1, number * 1792, noise[number % 100 * 1792..][..1792])
    if satellite.held_bytes() > 10_000_000 { panic("block {number} went over the capacity") }
    if (number + 1) % 200_000 == 0 { peaks.push(peak_memory()) }
  })

  if 4 * peaks[1] > 5 * peaks[0] { panic("the peak memory went on growing: {peaks}") }
  if satellite.save().size >= 15_000_000 { panic("the saved state is too large") }
}

// About a million blocks are held throughout.
fn record_tiny_blocks() {
  var satellite = Sender.new([Instrument { id: 1, bits: 8 }, Instrument { id: 2, bits: 8 }])
  var next = 0
  satellite.set_capacity(14_000_000)
  satellite.keep_recent(1, 200_000)
  repeat("filling up", 2_000_000, _ => record(edit satellite, edit next))
  repeat("changing the settings", 200_000, number => {
    satellite.keep_recent(1, 1_000_000 * (number % 2))
    satellite.set_capacity(14_000_000 - number % 100)
    request = Request { instrument: 1, span: Span { start: number % 2 * next }, boost: 2 }
    satellite.receive(downlink.request_packet(u64(number), [request]))
    record(edit satellite, edit next)
  })

  requests = List.filled_by(2000, i => {
    Request {
      instrument: 1,
      span: Span { start: next - 100 * i, end: next - 100 * i + 9 },
      boost: 9,
    }
  })

  satellite.receive(downlink.request_packet(1 << 20, requests))
  repeat("recording under many requests", 200_000, _ => record(edit satellite, edit next))

  satellite.set_capacity(0)
  if not satellite.is_empty() { panic("some blocks are left") }
}

fn record(edit satellite: Sender, edit next: Int) {
  satellite.record(1, next, [u8(0), 3])
  next += 2
}
