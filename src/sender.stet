// The satellite's end of the link.

import bytes { Bytes }
import sorted { SortedMap }
import ./block {
  Block, BlockSize, Header, InstrumentId, SampleNumber, Span, Weight, sample_number_limit,
}
import ./delivery { Delivery }
import ./schedule { Backlog, SampleBits }
import ./transpose { Sample }
import ./wire { PacketError, Request, RestoreError, Run }

pub data Instrument {
  id: InstrumentId,
  bits: SampleBits,
  is_signed: Bool = false,
  priority: Weight = 1,

  // A packet has a bit for each sample of a block, and at most 27 other bytes. So by default it
  // fits in a radio frame of 256.
  block_size: BlockSize = 1792,
}

pub type SenderError =
  | duplicate_instrument(InstrumentId)
  | unknown_instrument(InstrumentId)
  | number_already_used(next_free: SampleNumber)
  | out_of_numbers
  | sample_out_of_range(Int)

SenderError is Shown {
  fn text(self) -> Text {
    match self {
      :duplicate_instrument(id) => "instrument {id} is listed twice"
      :unknown_instrument(id) => "there's no instrument {id}"
      :number_already_used(next_free) => "sample numbers below {next_free} have been used"
      :out_of_numbers => "sample numbers have to be below 2^62"
      :sample_out_of_range(value) => "the sample {value} doesn't fit in its instrument's bits"
    }
  }
}

data Stream { instrument: Instrument, next_number: SampleNumber = 0 }

// A block that the ground doesn't yet have all of.
data Stored { block: Block, serial: Size, delivery: Delivery }

// Stores samples as planes, and fills each pass with the most valuable ones.
pub type Sender {
  streams: Map<InstrumentId, Stream>,
  blocks: SortedMap<(InstrumentId, SampleNumber), Stored>,  // A block is under its first number.
  blocks_recorded: Size = 0,
  requests: List<Request> = [],
  revision: u64? = none,  // This is the revision that the requests came with.
}

Sender is Bytes

pub fn Sender.new(instruments: [Instrument]) -> Sender fails SenderError {
  var streams = Map<InstrumentId, Stream>()
  for instrument in instruments {
    if streams.has(instrument.id) { fail :duplicate_instrument(instrument.id) }
    streams[instrument.id] = Stream { instrument }
  }

  Sender { streams, blocks: SortedMap.new() }
}

// Stores samples, which are numbered from `first` on. An instrument's numbers have to rise from one
// call to the next, but may leave gaps. Each call starts a new block, so record a block's worth at
// a time where you can. A call that fails stores nothing.
pub fn Sender.record<T: Sample>(edit self, id: InstrumentId, first: SampleNumber, samples: [T])
    fails SenderError {
  edit stream = @streams.get(id) else fail :unknown_instrument(id)
  if first < stream.next_number { fail :number_already_used(stream.next_number) }
  if samples.size > sample_number_limit - first { fail :out_of_numbers }

  blocks = stream.instrument.slice(first, samples)
  stream.next_number = first + samples.size
  for block in take blocks {
    header = block.header
    stored = Stored { block, serial: @blocks_recorded, delivery: Delivery.new(header.all_planes()) }
    _ = @blocks.put((id, header.first), stored)
    @blocks_recorded += 1
  }
}

fn Instrument.slice<T: Sample>(self, first: SampleNumber, samples: [T]) -> List<Block>
    fails SenderError {
  var blocks = List<Block>()
  for at in 0..samples.size by @block_size {
    block = Block.of(@id, first + at, samples[at..].first_items(@block_size))
    for value in [Int(block.header.lowest), block.header.lowest + block.header.spread] {
      if not @can_measure(value) { fail :sample_out_of_range(value) }
    }

    blocks.push(block)
  }

  blocks
}

fn Instrument.can_measure(self, value: Int) -> Bool {
  lowest = if @is_signed { -(1 << (@bits - 1)) } else { 0 }
  lowest <= value < lowest + (1 << @bits)
}

// Returns the packets for a pass, most valuable first, and counts them as sent. Together they take
// at most `budget` bytes, where each counts as its size plus `overhead`, which is for what the
// radio adds to it.
pub fn Sender.plan_pass(edit self, budget: Size, overhead: u32 = 0) -> List<List<u8>> {
  claim result.sum(packet => packet.size + overhead) <= budget

  backlogs = @blocks.iter().map((_, stored) => @backlog(stored))
  var packets = List<List<u8>>()
  picks = schedule.choose(backlogs, budget, overhead)
  for pick in picks {
    header = backlogs[pick.block].header
    edit stored = @blocks.get((header.instrument, header.first)) else panic("the block is stored")
    stored.delivery.mark_sent(pick.bit)
    plane = wire.Plane { header, bit: pick.bit, bytes: stored.block.plane(pick.bit) }
    packets.push(wire.write_plane(plane))
  }

  packets
}

fn Sender.backlog(self, stored: Stored) -> Backlog {
  header = stored.block.header
  stream = @streams.get(header.instrument) else panic("a stored block's instrument is known")
  Backlog {
    header,
    unsent: stored.delivery.unsent,
    sample_bits: stream.instrument.bits,
    priority: stream.instrument.priority,
    boost: @boost(header),
    serial: stored.serial,
  }
}

fn Sender.boost(self, header: Header) -> Weight {
  var boost: Weight = 1
  for request in @requests {
    if request.instrument == header.instrument and request.span.overlaps(header.span()) {
      boost = max(boost, request.boost)
    }
  }

  boost
}

// Takes a packet from the ground. A receipt frees the blocks that have fully arrived, and queues
// again the planes that it leaves out. A list of requests replaces the one before it.
pub fn Sender.receive(edit self, packet: [u8]) fails PacketError {
  match wire.read_uplink(packet) {
    :receipt(id, runs) => {
      if not @streams.has(id) { fail :invalid }
      for run in runs { @acknowledge(id, run) }
    }
    :requests(revision, requests) => @replace_requests(revision, requests)
  }
}

fn Sender.replace_requests(edit self, revision: u64, requests: [Request]) fails PacketError {
  if not requests.all(request => @streams.has(request.instrument)) { fail :invalid }
  if @revision is some(current) {
    if revision < current { fail :outdated }
    if revision == current and requests != @requests { fail :conflict }
  }

  @revision = revision
  @requests = requests
}

fn Sender.acknowledge(edit self, id: InstrumentId, run: Run) {
  var complete = List<(InstrumentId, SampleNumber)>()
  @blocks.update_range((id, run.span.start), (id, run.span.end), (key, edit stored) => {
    stored.delivery.apply_receipt(run.missing)
    if stored.delivery.is_complete() { complete.push(key) }
  })

  for key in complete { _ = @blocks.remove(key) }
}

// Gives up on an instrument's blocks that lie wholly inside `span`, to make room for new ones. The
// ground keeps what it has of them.
pub fn Sender.discard(edit self, id: InstrumentId, span: Span) fails SenderError {
  if not @streams.has(id) { fail :unknown_instrument(id) }

  starting_inside = @blocks.iter().at_least((id, span.start)).less_than((id, span.end))
  inside = starting_inside.filter_map((key, stored) => {
    if stored.block.header.span().end <= span.end { key } else { none }
  })

  for key in inside { _ = @blocks.remove(key) }
}

// Says whether every block has been acknowledged or discarded.
pub fn Sender.is_empty(self) -> Bool { @blocks.is_empty() }

// The size of the planes that are held. It visits every block.
pub fn Sender.stored_bytes(self) -> Int {
  var total = 0
  for entry in @blocks.iter() { total += entry.value.block.planes.size }
  total
}

// Returns everything that the sender holds, with a checksum, for `restore` to read after a restart.
pub fn Sender.save(self) -> List<u8> {
  var saved = bytes.encode(self)
  wire.add_checksum(edit saved)
  saved
}

pub fn Sender.restore(saved: [u8]) -> Sender fails RestoreError {
  body = wire.without_checksum(saved) else fail :damaged
  bytes.try_decode<Sender>(body) else fail :unreadable
}
