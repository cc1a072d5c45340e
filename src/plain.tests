// The plain version of both ends, which the fast one is compared with. It keeps whole samples in
// plain lists, and shares only its types with the fast one.

import crc
import leb128
import ./block { Header, Range, Span }
import ./sender { Instrument }
import ./wire { Request, Run }

const every_plane: u32 = 0xffff_ffff

fn top_bit(header: Header) -> Int { max(header.spread.bit_width(), 1) - 1 }

fn all_planes(header: Header) -> u32 { u32((2 << top_bit(header)) - 1) }

fn plane_size(header: Header) -> Int {
  if header.spread == 0 { 0 } else { header.count.ceil_div(8) }
}

fn is_inside(header: Header, span: Span) -> Bool {
  span.start <= header.first and header.first + header.count <= span.end
}

fn varints(numbers: [Int]) -> List<u8> {
  var bytes = List<u8>()
  for number in numbers { leb128.put(edit bytes, u64(number)) }
  bytes
}

fn sealed(take body: List<u8>) -> List<u8> {
  checksum = crc.crc32c(0, body)
  concat([body, checksum.le_bytes()])
}

// One plane of a block, as it would be read from its packet.
pub data Plane { header: Header, bit: Int, bytes: List<u8> }

pub fn Plane.packet(self) -> List<u8> {
  lowest = Int(leb128.zigzag(@header.lowest))
  numbers = varints([@header.first, @header.count, lowest, @header.spread])
  sealed(concat([[u8(@bit), @header.instrument], numbers, @bytes]))
}

// A block's header, and each sample's distance above its lowest.
pub data Block { header: Header, offsets: List<Int> }

pub fn Block.of(instrument: u8, first: Int, samples: [Int]) -> Block {
  lowest = samples.min() else panic("a block has a sample")
  offsets = samples.map(sample => sample - lowest)
  spread = u32(offsets.max() else panic("a block has a sample"))
  Block { header: Header { instrument, first, count: samples.size, lowest, spread }, offsets }
}

pub fn Block.plane(self, bit: Int) -> Plane {
  size = plane_size(@header)
  var bytes = List.filled(size, u8(0))
  for i, offset in @offsets {
    if (offset >> bit) % 2 == 1 { bytes[i % size] |= u8(1) << (i / size) }
  }

  Plane { header: @header, bit, bytes }
}

// A block's packets all have one size.
data Stored { block: Block, packet_size: Int, unacknowledged: u32, unsent: u32, never_sent: u32 }

// An instrument's id is its position, and the blocks are in the order that they were recorded.
pub type Sender {
  instruments: List<Instrument>,
  blocks: List<Stored> = [],
  requests: List<Request> = [],
  pub readonly capacity: Int? = none,
  pub readonly shed_bytes: List<Int>,
  numbers_used: List<Int>,
  recent_counts: List<Int>,
}

pub fn Sender.new(instruments: [Instrument]) -> Sender {
  zeros = List.filled(instruments.size, 0)
  Sender { instruments, shed_bytes: zeros, numbers_used: zeros, recent_counts: zeros }
}

pub fn Sender.record(edit self, id: u8, first: Int, samples: [Int]) {
  block_size = @instruments[id].block_size
  for at in 0..samples.size by block_size {
    block = Block.of(id, first + at, samples[at..].first_items(block_size))
    planes = all_planes(block.header)
    packet_size = block.plane(0).packet().size
    @blocks.push(Stored {
      block,
      packet_size,
      unacknowledged: planes,
      unsent: planes,
      never_sent: planes,
    })
  }

  @numbers_used[id] = first + samples.size
  @shed()
}

pub fn Sender.set_capacity(edit self, bytes: Int?) {
  @capacity = bytes
  @shed()
}

pub fn Sender.keep_recent(edit self, id: u8, count: Int) { @recent_counts[id] = count }

// A block is recent if fewer numbers than the count have been used up since its last.
fn Sender.is_recent(self, header: Header) -> Bool {
  used_since = @numbers_used[header.instrument] - (header.first + header.count)
  used_since < @recent_counts[header.instrument]
}

// Drops the blocks that are too large. Then it ranks every plane that's held, and drops one at a
// time until the rest fit.
fn Sender.shed(edit self) {
  capacity = @capacity else return
  for stored in @blocks.filter(stored => stored.packet_size > capacity) {
    lost = stored.unacknowledged.count_ones() * stored.packet_size
    @shed_bytes[stored.block.header.instrument] += lost
  }

  @blocks.retain(stored => stored.packet_size <= capacity)
  var planes = List<(Bool, Int, Int, Int)>()
  for at, stored in @blocks {
    for bit in 0..stored.unacknowledged.bit_width() {
      if (stored.unacknowledged >> bit) % 2 == 1 {
        planes.push((@is_recent(stored.block.header), @value(stored.block.header, bit), at, bit))
      }
    }
  }

  var held = @held_bytes()
  for (_, _, at, bit) in planes.sorted() {
    if held <= capacity { break }
    edit stored = @blocks[at]
    stored.unacknowledged &= ~(u32(1) << bit)
    stored.unsent &= ~(u32(1) << bit)
    stored.never_sent &= ~(u32(1) << bit)
    held -= stored.packet_size
    @shed_bytes[stored.block.header.instrument] += stored.packet_size
  }

  @blocks.retain(stored => stored.unacknowledged != 0)
}

fn Sender.value(self, header: Header, bit: Int) -> Int {
  var boost = 1
  for request in @requests {
    start = max(request.span.start, header.first)
    end = min(request.span.end, header.first + header.count)
    if request.instrument == header.instrument and start < end { boost = max(boost, request.boost) }
  }

  instrument = @instruments[header.instrument]
  place = if bit == top_bit(header) { 31 } else { 32 - instrument.bits + bit }
  (boost * instrument.priority) << place
}

// Ranks every unsent plane, and takes each one that fits, and then its copy if it has one that
// fits. None goes ahead of an unsent higher plane.
pub fn Sender.plan_pass(edit self, budget: Int, overhead: Int, repeat_top: Bool) -> List<Plane> {
  var waiting = List<(Int, Int, Int)>()
  for at, stored in @blocks {
    for bit in 0..stored.unsent.bit_width() {
      if (stored.unsent >> bit) % 2 == 1 {
        waiting.push((-@value(stored.block.header, bit), at, bit))
      }
    }
  }

  var planes = List<Plane>(), room = budget
  for (_, at, bit) in waiting.sorted() {
    edit stored = @blocks[at]
    if stored.unsent >> bit > 1 { continue }
    if plane_size(stored.block.header) + overhead >= room { continue }
    plane = stored.block.plane(bit)
    cost = plane.packet().size + overhead
    if cost > room { continue }
    room -= cost
    stored.unsent &= ~(u32(1) << bit)
    stored.never_sent &= ~(u32(1) << bit)
    planes.push(plane)
    if repeat_top and bit == top_bit(plane.header) and cost <= room {
      room -= cost
      planes.push(plane)
    }
  }

  planes
}

pub fn Sender.acknowledge(edit self, id: u8, runs: [Run]) {
  for edit stored in @blocks {
    header = stored.block.header
    if header.instrument != id { continue }
    end = header.first + header.count
    run = runs.first_where(run => run.span.start < end and header.first < run.span.end)
      else continue
    stored.unacknowledged &= run.missing | stored.never_sent
    stored.unsent = stored.unacknowledged
  }

  @blocks.retain(stored => stored.unacknowledged != 0)
}

pub fn Sender.replace_requests(edit self, requests: [Request]) { @requests = requests }

pub fn Sender.discard(edit self, id: u8, span: Span) {
  @blocks.retain(stored => {
    not (stored.block.header.instrument == id and is_inside(stored.block.header, span))
  })
}

pub fn Sender.is_empty(self) -> Bool { @blocks.is_empty() }

pub fn Sender.stored_bytes(self) -> Int {
  @blocks.sum(stored => stored.block.header.spread.bit_width() * plane_size(stored.block.header))
}

pub fn Sender.held_bytes(self) -> Int {
  @blocks.sum(stored => stored.unacknowledged.count_ones() * stored.packet_size)
}

// The offsets have zeros for the planes that are missing.
data Partial { block: Block, missing: u32 }

// The blocks are in order of their first sample's number. Each disputed number is kept by itself,
// with its instrument.
pub type Receiver { blocks: List<Partial> = [], disputed: Set<(u8, Int)> = Set() }

pub fn Receiver.new() -> Receiver { Receiver {} }

fn overlap(a: Header, b: Header) -> Bool {
  a.instrument == b.instrument and a.first < b.first + b.count and b.first < a.first + a.count
}

fn numbers(header: Header) -> List<(u8, Int)> {
  List.filled_by(header.count, i => (header.instrument, header.first + i))
}

fn Partial.contradicts(self, plane: Plane) -> Bool {
  if @block.header != plane.header { return overlap(@block.header, plane.header) }
  (@missing >> plane.bit) % 2 == 0 and @block.plane(plane.bit) != plane
}

// Returns false if the plane conflicts with what has arrived, or has a disputed number.
pub fn Receiver.receive(edit self, plane: Plane) -> Bool {
  header = plane.header
  contradicted = @blocks.filter(partial => partial.contradicts(plane))
  if not contradicted.is_empty() or numbers(header).any(number => @disputed.has(number)) {
    @disputed.extend(numbers(header))
    for partial in contradicted { @disputed.extend(numbers(partial.block.header)) }
    return false
  }

  overlapping = @blocks.find_where(partial => overlap(partial.block.header, header))
  at = overlapping else @blocks.count(partial => partial.block.header.first < header.first)
  if overlapping is none {
    block = Block { header, offsets: List.filled(header.count, 0) }
    @blocks.insert(at, Partial { block, missing: all_planes(header) })
  }

  edit partial = @blocks[at]
  if (partial.missing >> plane.bit) % 2 == 0 { return true }

  partial.missing -= u32(1) << plane.bit
  size = plane.bytes.size
  for i, edit offset in partial.block.offsets {
    if size > 0 and (plane.bytes[i % size] >> (i / size)) % 2 == 1 { offset += 1 << plane.bit }
  }

  true
}

pub fn Receiver.disputes(self, id: u8) -> List<Span> {
  var disputes = List<Span>()
  for (instrument, number) in @disputed.keys().sorted() {
    if instrument != id { continue }
    if edit disputes.last() is some(last) and last.end == number {
      last.end += 1
    } else {
      disputes.push(Span { start: number, end: number + 1 })
    }
  }

  disputes
}

pub fn Receiver.ranges(self, id: u8, span: Span) -> List<(Int, Range)> {
  var ranges = List<(Int, Range)>()
  for partial in @blocks {
    header = partial.block.header
    if header.instrument != id { continue }
    for number in max(header.first, span.start)..min(header.first + header.count, span.end) {
      offset = partial.block.offsets[number - header.first]
      high = header.lowest + min(offset + partial.missing, header.spread)
      ranges.push((number, Range { low: header.lowest + offset, high }))
    }
  }

  ranges
}

fn Receiver.runs(self, id: u8, span: Span) -> List<Run> {
  var pieces = List<(Int, u32)>()  // Each has its end, and what's missing before that.
  for partial in @blocks {
    header = partial.block.header
    if header.instrument != id { continue }
    pieces.push((header.first, every_plane))
    pieces.push((header.first + header.count, partial.missing))
  }

  pieces.push((span.end, every_plane))
  var runs = List<Run>(), covered: Int = span.start
  for (piece_end, missing) in pieces {
    end = min(piece_end, span.end)
    if end <= covered { continue }
    if edit runs.last() is some(last) and last.missing == missing {
      last.span.end = end
    } else {
      runs.push(Run { span: Span { start: covered, end }, missing })
    }

    covered = end
  }

  runs
}

// What's left of some runs once a dispute is cut out of them.
fn without(runs: [Run], dispute: Span) -> List<Run> {
  var left = List<Run>()
  for Run { span, missing } in runs {
    for (start, end) in [
      (span.start, min(span.end, dispute.start)),
      (max(span.start, dispute.end), span.end),
    ] {
      if start < end { left.push(Run { span: Span { start, end }, missing }) }
    }
  }

  left
}

pub data Receipt { instrument: u8, runs: List<Run> }

fn run_bytes(run: Run) -> List<u8> { varints([run.span.end - run.span.start, run.missing +% 1]) }

pub fn Receipt.packet(self) -> List<u8> {
  start = varints([@runs[0].span.start])
  sealed(concat([[32, @instrument], start, @runs.flat_map(run_bytes)]))
}

pub fn Receiver.receipts(self, id: u8, span: Span, max_size: Int) -> List<Receipt> {
  var runs = @runs(id, span), receipts = List<Receipt>(), size = 0
  for dispute in @disputes(id) { runs = without(runs, dispute) }
  for i, run in runs {
    size += run_bytes(run).size
    follows_on = runs.get(i - 1)?.span.end == run.span.start
    if edit receipts.last() is some(last) and follows_on and size <= max_size {
      last.runs.push(run)
    } else {
      receipt = Receipt { instrument: id, runs: [run] }
      size = receipt.packet().size
      receipts.push(receipt)
    }
  }

  receipts
}

pub fn Receiver.discard(edit self, id: u8, span: Span) {
  @blocks.retain(partial => {
    not (partial.block.header.instrument == id and is_inside(partial.block.header, span))
  })

  for dispute in @disputes(id) {
    if dispute.start < span.start or dispute.end > span.end { continue }
    for number in dispute.start..dispute.end { _ = @disputed.swap_remove((id, number)) }
  }
}
