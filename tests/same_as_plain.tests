// Runs the package and its plain version side by side, and expects every answer to be the same.

import downlink { Capacity, Instrument, Range, Receiver, Request, Sender, Span }
import random
import /src/plain

data Twins {
  rng: random.Rng,
  instruments: List<Instrument>,
  satellite: Sender,
  plain_satellite: plain.Sender,
  ground: Receiver = Receiver.new(),
  plain_ground: plain.Receiver = plain.Receiver.new(),
  next_numbers: List<Int>,
  origin: Int,  // Every instrument's numbers start here.
  revision: u64 = 0,
  late_planes: List<plain.Plane> = [],
  late_receipts: List<plain.Receipt> = [],
}

fn Twins.new(take rng: random.Rng, instruments: [Instrument], origin: Int) -> Twins {
  Twins {
    rng,
    instruments,
    satellite: Sender.new(instruments),
    plain_satellite: plain.Sender.new(instruments),
    next_numbers: List.filled(instruments.size, origin),
    origin,
  }
}

fn Twins.any_id(edit self) -> u8 { u8(@rng.below(@instruments.size)) }

// It may be empty, or reach past what has been recorded.
fn Twins.any_span(edit self, id: u8) -> Span {
  recorded = @next_numbers[id] - @origin
  start = @origin + @rng.below(recorded + 2)
  Span { start, end: start + @rng.below(2 + (recorded >> @rng.below(5))) }
}

// The samples come in stretches that each vary by a different amount, of up to `max_depth` bits.
fn Twins.record(edit self, id: u8, count: Int, max_depth: Int = 32) {
  instrument = @instruments[id]
  full_scale = 1 << instrument.bits
  lowest = if instrument.is_signed { -full_scale / 2 } else { 0 }
  var samples = List<Int>()
  while samples.size < count {
    spread = 1 << @rng.below(min(instrument.bits, max_depth) + 1)
    base = lowest + @rng.below(full_scale - spread + 1)
    stretch = min(instrument.block_size * (1 + @rng.below(9)), count - samples.size)
    for _ in 0..stretch { samples.push(base + @rng.below(spread)) }
  }

  first = @next_numbers[id] + if @rng.chance(0.3) { @rng.below(5) } else { 0 }
  @next_numbers[id] = first + count
  @plain_satellite.record(id, first, samples)
  match (instrument.bits, instrument.is_signed) {
    (1..=8, false) => @satellite.record(id, first, samples.map(n => u8(n)))
    (1..=8, true) => @satellite.record(id, first, samples.map(n => i8(n)))
    (9..=16, false) => @satellite.record(id, first, samples.map(n => u16(n)))
    (9..=16, true) => @satellite.record(id, first, samples.map(n => i16(n)))
    (_, false) => @satellite.record(id, first, samples.map(n => u32(n)))
    (_, true) => @satellite.record(id, first, samples.map(n => i32(n)))
  }
}

fn Twins.deliver(edit self, plane: plain.Plane) {
  if @plain_ground.receive(plane) {
    @ground.receive(plane.packet())
  } else {
    expect @ground.receive(plane.packet()) fails :conflict
  }
}

fn Twins.pass(edit self, budget: Size, loss: F64 = 0.2) {
  overhead = @rng.below(20)
  repeat_top = @rng.chance(0.5)
  var planes = @plain_satellite.plan_pass(budget, overhead, repeat_top)
  packets = @satellite.plan_pass(budget, u32(overhead), repeat_top)
  expect packets == planes.map(plane => plane.packet())

  match @rng.below(4) {
    0 => @rng.shuffle(edit planes)
    1 => planes.reverse()
    else => {}
  }

  for plane in planes {
    if not @rng.chance(loss) { @deliver(plane) }
    if @rng.chance(0.1) { @late_planes.push(plane) }
  }
}

fn Twins.deliver_receipt(edit self, receipt: plain.Receipt) {
  @satellite.receive(receipt.packet())
  @plain_satellite.acknowledge(receipt.instrument, receipt.runs)
}

fn Twins.send_receipts(edit self, id: u8, span: Span, loss: F64 = 0.2) {
  max_size = 29 + @rng.below(1 << @rng.below(10))
  receipts = @plain_ground.receipts(id, span, max_size)
  expect @ground.receipts(id, span, max_size) == receipts.map(receipt => receipt.packet())
  for receipt in receipts {
    if not @rng.chance(loss) { @deliver_receipt(receipt) }
    if @rng.chance(0.3) { @late_receipts.push(receipt) }
  }
}

fn Twins.send_requests(edit self) {
  requests = List.filled_by(@rng.below(9), _ => {
    id = @any_id()
    boost = u16(1 + @rng.below((1 << (1 + @rng.below(16))) - 1))
    Request { instrument: id, span: @any_span(id), boost }
  })

  @revision += 1
  @satellite.receive(downlink.request_packet(@revision, requests))
  @plain_satellite.replace_requests(requests)
}

fn Twins.compare_ranges(self, id: u8, span: Span) {
  var ranges = List<(Int, Range)>()
  @ground.each_range(id, span, (number, range) => ranges.push((number, range)))
  expect ranges == @plain_ground.ranges(id, span)

  at_start = ranges.first_where(((number, _)) => number == span.start).map(((_, range)) => range)
  if span.start < span.end { expect @ground.range(id, span.start) == at_start }
  if ranges.last() is some((number, range)) { expect @ground.range(id, number) == range }
}

// `scale` is about the number of blocks that the step may record or send.
fn Twins.step(edit self, scale: Int) {
  id = @any_id()
  span = @any_span(id)
  block_size = @instruments[id].block_size
  match @rng.below(16) {
    0..=1 => @record(id, @rng.below(scale * block_size), max_depth: 1 + @rng.below(32))
    2..=5 => @pass(@rng.below(scale * (block_size + 200)))
    6..=7 => @send_receipts(id, Span {})
    8 => @send_receipts(id, span)
    9 => @send_requests()
    10 => if @rng.choice(@late_planes) is some(plane) { @deliver(plane) }
    11 => if @rng.choice(@late_receipts) is some(receipt) { @deliver_receipt(receipt) }
    12 => {
      @satellite.discard(id, span)
      @plain_satellite.discard(id, span)
    }
    13 => {
      @ground.discard(id, span)
      @plain_ground.discard(id, span)
    }
    14 => {
      // This block is from another satellite, so it probably conflicts.
      samples = List.filled_by(1 + @rng.below(2 * block_size), _ => @rng.below(2))
      @deliver(plain.Block.of(id, span.start, samples).plane(0))
    }
    else => {
      @satellite = Sender.restore(@satellite.save())
      @ground = Receiver.restore(@ground.save())
    }
  }

  @compare_satellites()
  expect @ground.disputes(id) == @plain_ground.disputes(id)
  @compare_ranges(id, span)
}

fn Twins.compare_satellites(self) {
  expect @satellite.stored_bytes() == @plain_satellite.stored_bytes()
  expect @satellite.held_bytes() == @plain_satellite.held_bytes()
  expect @satellite.is_empty() == @plain_satellite.is_empty()
  expect @satellite.capacity() == @plain_satellite.capacity
  expect @instruments.map(each => @satellite.shed_bytes(each.id)) == @plain_satellite.shed_bytes
  if @satellite.capacity() is some(capacity) { expect @satellite.held_bytes() <= capacity }
}

fn Twins.set_capacity(edit self, bytes: Capacity?) {
  @satellite.set_capacity(bytes)
  @plain_satellite.set_capacity(bytes)
}

fn Twins.keep_recent(edit self, id: u8) {
  count = @rng.below(@instruments[id].block_size << @rng.below(8))
  @satellite.keep_recent(id, count)
  @plain_satellite.keep_recent(id, count)
}

// Most of these steps are recordings, so that the satellite stays full.
fn Twins.crowded_step(edit self, scale: Int) {
  id = @any_id()
  held = @satellite.held_bytes()
  match @rng.below(16) {
    0 => @set_capacity(if @rng.chance(0.2) { none } else { @rng.below(2 * held + 50) })
    1 => @set_capacity(held - @rng.below(min(held, 40) + 1))
    2 => @send_requests()
    3 => @keep_recent(id)
    4..=7 => @step(scale)
    else => @record(id, @rng.below(3 * @instruments[id].block_size), max_depth: 8)
  }

  @compare_satellites()
}

fn Twins.finish(edit self) {
  for _ in 0..2 {
    @pass(1 << 40, loss: 0.0)
    for id in 0..@instruments.size { @send_receipts(u8(id), Span {}, loss: 0.0) }
  }

  expect @satellite.stored_bytes() == @plain_satellite.stored_bytes()
  for instrument in @instruments { @compare_ranges(instrument.id, Span {}) }
}

fn any_instrument(id: Int, edit rng: random.Rng, block_size: Int) -> Instrument {
  Instrument {
    id: u8(id),
    bits: 1 + rng.below(32),
    is_signed: rng.chance(0.5),
    priority: u16(1 + rng.below(if rng.chance(0.2) { 65_535 } else { 4 })),
    block_size,
  }
}

test "short missions give the plain version's answers" (seed: u32) {
  var rng = random.new(seed)
  instruments = List.filled_by(1 + rng.below(3), id => {
    block_size = 1 + rng.below(1 << rng.below(6))
    any_instrument(id, edit rng, block_size)
  })

  origin = rng.below(1 << rng.below(62))
  var twins = Twins.new(rng, instruments, origin)
  for instrument in instruments { twins.record(instrument.id, 2 * instrument.block_size, 8) }
  for _ in 0..25 { twins.step(4) }
  twins.finish()
}

test "missions with hundreds of blocks give the plain version's answers" {
  set_time_limit(120s)
  var rng = random.new(each(0..6))
  instruments = List.filled_by(2, id => any_instrument(id, edit rng, 2 + 7 * id))
  var twins = Twins.new(rng, instruments, 0)
  for instrument in instruments { twins.record(instrument.id, 600 * instrument.block_size, 4) }
  for _ in 0..60 { twins.step(150) }
  twins.finish()
}

test "missions with long blocks give the plain version's answers" {
  set_time_limit(120s)
  block_size = each(250, 1792, 9001)
  var rng = random.new(block_size)
  instruments = [Instrument { id: 0, bits: 11, is_signed: true, block_size }]
  var twins = Twins.new(rng, instruments, 0)
  twins.record(0, 100_000)
  for _ in 0..30 { twins.step(20_000 / block_size) }
  twins.finish()
}

test "a full satellite sheds the planes that the plain version does" (seed: u32) {
  var rng = random.new(seed)

  // Small priorities and like widths make for ties between instruments.
  instruments = List.filled_by(1 + rng.below(3), id => {
    block_size = 1 + rng.below(12)
    instrument = any_instrument(id, edit rng, block_size)
    if rng.chance(0.5) { instrument } else { Instrument { ..instrument, bits: 4 + rng.below(2) } }
  })

  origin = rng.below(1 << rng.below(62))
  var twins = Twins.new(rng, instruments, origin)
  twins.set_capacity(twins.rng.below(1500))
  twins.keep_recent(0)
  for _ in 0..50 { twins.crowded_step(2) }
  twins.finish()
}

test "a full satellite with hundreds of blocks sheds the planes that the plain version does" {
  set_time_limit(120s)
  var rng = random.new(each(0..4))
  instruments = List.filled_by(2, id => any_instrument(id, edit rng, 2 + 7 * id))
  var twins = Twins.new(rng, instruments, 0)
  for instrument in instruments { twins.record(instrument.id, 400 * instrument.block_size, 4) }
  twins.set_capacity(twins.satellite.held_bytes())
  for _ in 0..300 { twins.crowded_step(10) }
  twins.finish()
}

test "blocks that are too large are shed as the plain version sheds them" (seed: u32) {
  var rng = random.new(seed)

  // The last two have packets on both sides of the capacity.
  instruments = List.filled_by(3, id => any_instrument(id, edit rng, 2 + 150 * id))
  var twins = Twins.new(rng, instruments, 0)
  for _ in 0..8 {
    twins.set_capacity(if twins.rng.chance(0.3) { none } else { 20 + twins.rng.below(40) })
    twins.compare_satellites()
    for _ in 0..3 { twins.crowded_step(2) }
  }

  twins.finish()
}

// The satellite keeps its order of shedding between these recordings, as their blocks age.
test "a long run of recordings sheds the planes that the plain version does" (seed: u32) {
  var rng = random.new(seed)
  instruments = List.filled_by(2, id => Instrument { id: u8(id), bits: 4 + id, block_size: 3 })
  var twins = Twins.new(rng, instruments, 0)
  twins.set_capacity(200 + twins.rng.below(1500))
  for instrument in instruments { twins.keep_recent(instrument.id) }

  // Most of these are for blocks that haven't been recorded yet.
  requests = List.filled_by(4, i => {
    start = twins.rng.below(200)
    span = Span { start, end: start + twins.rng.below(40) }
    Request { instrument: twins.any_id(), span, boost: u16(2 + i) }
  })

  twins.satellite.receive(downlink.request_packet(1, requests))
  twins.plain_satellite.replace_requests(requests)
  for _ in 0..120 {
    twins.record(twins.any_id(), twins.rng.below(8))
    twins.compare_satellites()
  }

  twins.finish()
}
