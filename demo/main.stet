// A satellite's day of measurements, sent down in short passes that lose a tenth of their packets.
// Once the ground can make out a solar flare, it asks for that part first.

import downlink { Instrument, Range, Receiver, Request, Sender, Span }
import random

const samples_per_day = 20_000
const pass_budget = 14_000
const radio_overhead = 18

const xray = Instrument { id: 1, bits: 16, priority: 2 }
const magnetometer = Instrument { id: 2, bits: 16, is_signed: true, priority: 8 }
const thermometer = Instrument { id: 3, bits: 12 }

const flare = Span { start: 11_000, end: 14_000 }

fn record_day(edit satellite: Sender, edit rng: random.Rng) {
  xrays = List.filled_by(samples_per_day, i => {
    since_peak = F64(i - 12_000)
    burst = 50_000.0 * (-since_peak.abs() / if since_peak < 0.0 { 300.0 } else { 1500.0 }).exp()
    u16(whole(4000.0 + burst) + rng.below(3000))
  })

  field = List.filled_by(samples_per_day, i => {
    i16(whole(20_000.0 * (F64(i) / 900.0).sin()) + rng.below(200))
  })

  satellite.record(xray.id, 0, xrays)
  satellite.record(magnetometer.id, 0, field)
  satellite.record(
    thermometer.id,
    0,
    List.filled_by(samples_per_day, _ => u16(2900 + rng.below(12))),
  )
}

fn whole(x: F64) -> Int { x.to_int() else panic("the made-up signals are small") }

// Draws the range of one X-ray sample in each column.
fn draw_xrays(ground: Receiver) {
  columns = List.filled_by(72, column => ground.range(xray.id, 9000 + column * 125))
  for row in reverse 0..14 {
    band = Range { low: row * 4096, high: row * 4096 + 4095 }
    Console.print("  |{columns.map(range => symbol(range, band)).join("").trim_end()}")
  }
}

fn symbol(range: Range?, band: Range) -> Text {
  known = range else return "?"
  if known.low <= band.high and band.low <= known.high { "#" } else { " " }
}

// Says how uncertain the least certain sample is.
fn widest(ground: Receiver, instrument: Instrument, span: Span) -> Text {
  var width = 0, seen = 0
  ground.each_range(instrument.id, span, (_, range) => {
    width = max(width, range.high - range.low)
    seen += 1
  })

  if seen < span.end - span.start {
    "gaps"
  } else if width == 0 {
    "exact"
  } else {
    "within {width}"
  }
}

fn main() {
  instruments = [xray, magnetometer, thermometer]
  var satellite = Sender.new(instruments), ground = Receiver.new(), rng = random.new(2027)
  record_day(edit satellite, edit rng)
  Console.print("{satellite.stored_bytes()} bytes are on board, and a pass carries {pass_budget}.")

  day = Span { end: samples_per_day }
  var pass = 0
  while not satellite.is_empty() {
    pass += 1
    for packet in satellite.plan_pass(pass_budget, radio_overhead) {
      if not rng.chance(0.1) { ground.receive(packet) }
    }

    for instrument in instruments {
      for receipt in ground.receipts(instrument.id) { satellite.receive(receipt) }
    }

    Console.print(
      "Pass {pass}: flare {widest(ground, xray, flare)}, X-rays {widest(ground, xray, day)}, "
        + "field {widest(ground, magnetometer, day)}, heat {widest(ground, thermometer, day)}"
    )

    if pass <= 3 { draw_xrays(ground) }
    if pass == 2 {
      Console.print("The ground asks for the flare.")
      request = Request { instrument: xray.id, span: flare, boost: 4096 }
      satellite.receive(downlink.request_packet(1, [request]))
    }
  }
}
