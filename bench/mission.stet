// Times a whole mission, as a caller of the package would run it. Six instruments record more than
// the passes can carry, so the backlog grows until some long passes at the end bring it all down.
// The argument is the number of short passes, and 300 of them make some 500 million samples.
//
// The times go to standard error. Standard output has a digest of every packet and range, so that
// two builds can be compared.

import downlink { Instrument, Receiver, Request, Sender, Span }
import random

const instruments = [
  Instrument { id: 0, bits: 8 },
  Instrument { id: 1, bits: 12, priority: 2 },
  Instrument { id: 2, bits: 14, is_signed: true, priority: 3 },
  Instrument { id: 3, bits: 16, priority: 5 },
  Instrument { id: 4, bits: 20, is_signed: true, priority: 8 },
  Instrument { id: 5, bits: 24, is_signed: true, priority: 4 },
]

const call_size = 36_000
const calls_per_pass = 8
const samples_per_pass = call_size * calls_per_pass
const short_budget = 1_000_000
const long_budget = 100_000_000
const overhead = 18
const requests_per_pass = 50
const request_size = 9000
const passes_per_save = 50

// The signals repeat after this many samples, so that making them doesn't swamp the times.
const period = 25 * call_size

data Signals {
  light: List<u8>,
  heat: List<u16>,
  field: List<i16>,
  xrays: List<u16>,
  spin: List<i32>,
  gravity: List<i32>,
}

// A random walk, with noise in the lower half of the instrument's bits.
fn signal<T>(instrument: Instrument, edit rng: random.Rng, convert: fn(Int) -> T) -> List<T> {
  full_scale = 1 << instrument.bits
  lowest = if instrument.is_signed { -full_scale / 2 } else { 0 }
  noise = 1 << (instrument.bits / 2)
  step = max(noise / 16, 1)
  var level = full_scale / 2
  List.filled_by(period, _ => {
    level = (level + rng.below(2 * step + 1) - step).clamp(0, full_scale - noise)
    convert(lowest + level + rng.below(noise))
  })
}

fn Signals.new(edit rng: random.Rng) -> Signals {
  Signals {
    light: signal(instruments[0], edit rng, n => u8(n)),
    heat: signal(instruments[1], edit rng, n => u16(n)),
    field: signal(instruments[2], edit rng, n => i16(n)),
    xrays: signal(instruments[3], edit rng, n => u16(n)),
    spin: signal(instruments[4], edit rng, n => i32(n)),
    gravity: signal(instruments[5], edit rng, n => i32(n)),
  }
}

type Job = record | plan | receive | write_receipts | uplink | read_newest | save | read_all

data Mission {
  satellite: Sender,
  ground: Receiver = Receiver.new(),
  rng: random.Rng,
  times: List<Duration> = List.filled(Job.all.size, 0s),
  lap_start: MonotonicTime,
  digest: u64 = 0,
}

// Charges the time since the last lap to `job`.
fn Mission.lap(edit self, job: Job) {
  now = Clock.monotonic()
  @times[Int(job)] += now - @lap_start
  @lap_start = now
}

fn Mission.note(edit self, n: u64) { @digest = (@digest ^ n).rotate_left(23) *% 0x9e37_79b9 }

// A packet ends with the checksum of the rest.
fn Mission.note_packet(edit self, packet: [u8]) { @note(packet.load_le32(packet.size - 4)) }

fn Mission.record(edit self, signals: Signals, first: Int) {
  at = first % period
  @satellite.record(0, first, signals.light[at..][..call_size])
  @satellite.record(1, first, signals.heat[at..][..call_size])
  @satellite.record(2, first, signals.field[at..][..call_size])
  @satellite.record(3, first, signals.xrays[at..][..call_size])
  @satellite.record(4, first, signals.spin[at..][..call_size])
  @satellite.record(5, first, signals.gravity[at..][..call_size])
  @lap(:record)
}

// A pass that loses a twentieth of its packets, and the receipts that answer it.
fn Mission.run_pass(edit self, budget: Size) {
  packets = @satellite.plan_pass(budget, overhead)
  @lap(:plan)
  for packet in take packets {
    @note_packet(packet)
    if @rng.below(20) != 0 { @ground.receive(packet) }
  }

  @lap(:receive)
  for instrument in instruments {
    receipts = @ground.receipts(instrument.id)
    @lap(:write_receipts)
    for receipt in receipts {
      @note_packet(receipt)
      @satellite.receive(receipt)
    }

    @lap(:uplink)
  }
}

fn Mission.send_requests(edit self, revision: u64, recorded: Int) {
  requests = List.filled_by(requests_per_pass, _ => {
    start = @rng.below(recorded - request_size)
    Request {
      instrument: instruments[@rng.below(instruments.size)].id,
      span: Span { start, end: start + request_size },
      boost: u16(2 + @rng.below(63)),
    }
  })

  @satellite.receive(downlink.request_packet(revision, requests))
  @lap(:uplink)
}

// Reads every instrument's ranges in `span`, and returns the sum of their widths.
fn Mission.read(edit self, span: Span) -> Int {
  var widths = 0
  for instrument in instruments {
    var lows = 0, highs = 0
    @ground.each_range(instrument.id, span, (_, range) => {
      lows += range.low
      highs += range.high
    })

    @note(u64.wrap(lows))
    @note(u64.wrap(highs))
    widths += highs - lows
  }

  widths
}

// Returns the bytes that were saved.
fn Mission.save(edit self) -> Int {
  satellite_size = @satellite.save().size
  ground_size = @ground.save().size
  @lap(:save)
  satellite_size + ground_size
}

fn main() -> u8 {
  [argument] = Env.args() else return usage()
  passes = argument.to_int() else return usage()
  if not (1 <= passes <= 1_000_000) { return usage() }

  var rng = random.new(1)
  signals = Signals.new(edit rng)
  var mission = Mission { satellite: Sender.new(instruments), rng, lap_start: Clock.monotonic() }
  var recorded = 0, saved = 0
  for pass in 1..=passes {
    for _ in 0..calls_per_pass {
      mission.record(signals, recorded)
      recorded += call_size
    }

    mission.run_pass(short_budget)
    mission.send_requests(u64(pass), recorded)
    _ = mission.read(Span { start: recorded - samples_per_pass, end: recorded })
    mission.lap(:read_newest)
    if pass % passes_per_save == 0 { saved += mission.save() }
  }

  Console.print("{mission.satellite.stored_bytes()} bytes are left for the long passes")
  while not mission.satellite.is_empty() { mission.run_pass(long_budget) }
  widths = mission.read(Span {})
  mission.lap(:read_all)

  for job in Job.all { Log.line("{job.name}: {mission.times[Int(job)].ms()} ms") }
  Log.line("in all: {mission.times.sum(time => time.micros()) / 1000} ms, and {saved} bytes saved")
  Console.print("{instruments.size * recorded} samples, with the digest {mission.digest}")
  if widths == 0 { 0 } else { 1 }
}

fn usage() -> u8 {
  Log.line("give the number of passes, from 1 to 1000000")
  2
}
