// The satellite's end of the link. This file has what it holds, and each part has one of its jobs.

part sender/recording, sender/passes, sender/uplink, sender/capacity, sender/restarts
part proofs/sender

import bytes { Bytes }
import ./backlog { Backlog, SampleBits, obeys }
import ./block { BlockSize, Header, InstrumentId, SampleNumber, Span, Weight, sample_number_limit }
import ./delivery { Delivery, Status }
import ./packets
import ./pass { Pass, has_no_later_repeats, has_no_repeats, is_copy }
import ./saving
import ./schedule { Boost, Pick }
import ./shedding { Order, Queue, Search }
import ./transpose { Sample }
import ./wire { PacketError, Plane, Request, RestoreError }

pub data Instrument {
  id: InstrumentId,
  bits: SampleBits,
  is_signed: Bool = false,
  priority: Weight = 1,

  // A packet has a bit for each sample of a block, and at most 28 other bytes. So by default it
  // fits in a radio frame of 256.
  block_size: BlockSize = 1792,
}

pub type SenderError =
  | duplicate_instrument(InstrumentId)
  | unknown_instrument(InstrumentId)
  | number_already_used(next_free: SampleNumber)
  | out_of_numbers
  | sample_out_of_range(Int)

SenderError is Shown {
  fn text(self) -> Text {
    match self {
      :duplicate_instrument(id) => "instrument {id} is listed twice"
      :unknown_instrument(id) => "there's no instrument {id}"
      :number_already_used(next_free) => "sample numbers below {next_free} have been used"
      :out_of_numbers => "sample numbers have to be below 2^62"
      :sample_out_of_range(value) => "the sample {value} doesn't fit in its instrument's bits"
    }
  }
}

// A limit on `held_bytes`.
pub type Capacity = Int where it >= 0

// How many of an instrument's latest sample numbers are recent.
pub type RecentCount = Int where it >= 0

pub data Stream {
  instrument: Instrument,
  next_number: SampleNumber = 0,
  recent_count: RecentCount = 0,
  shed_bytes: Size = 0,
}

// All that the satellite knows, apart from its blocks.
pub data Ledger {
  streams: List<Stream>,
  blocks_recorded: Size = 0,
  requests: List<Request> = [],
  revision: u64? = none,  // This is the revision that the requests came with.
  capacity: Capacity? = none,
}

pub Ledger is Bytes

// Stores samples as planes, and fills each pass with the most valuable ones.
pub type Sender {
  ledger: Ledger,
  backlogs: List<Backlog>,           // There's one for each stream.
  positions: Map<InstrumentId, u8>,  // This says where each instrument is in those two lists.
  queue: Queue? = none,              // It's made when a plane has to be shed.
}
  claim are_matched(@ledger.streams, @backlogs, @positions)
  claim if @queue is some(queue) {
    queue.is_for(@backlogs) and is_order_of(queue.order, @ledger, @positions)
  }
  claim every pub method { @instruments() == (old self).instruments() }

  // Only a recording uses up sample numbers, and only the ground changes the requests.
  claim every pub method except [record] {
    every id: InstrumentId { @next_number(id) == (old self).next_number(id) }
  }
  claim every pub method except [receive] { @has_requests_of(old self) }

  // It starts within its capacity, and no call takes it over.
  claim every pub method {
    if (old self).is_within_capacity() { @is_within_capacity() }
  }

  // Only these calls shed, or change the capacity or a count of recent numbers.
  claim every pub method except [record, set_capacity, keep_recent] {
    @ledger.streams == old @ledger.streams
  }
  claim every pub method except [keep_recent] {
    every id: InstrumentId { @recent_count(id) == (old self).recent_count(id) }
  }
  claim every pub method except [record, set_capacity] { @total_shed() == (old self).total_shed() }
  claim every pub method except [set_capacity] { @capacity() == (old self).capacity() }

pub fn Sender.new(instruments: [Instrument]) -> Sender fails SenderError {
  claim succeeds == has_no_repeats(instruments.map(instrument => instrument.id))
  claim if succeeds {
    result.instruments() == instruments and result.capacity() is none
  }

  claim if succeeds {
    every plane: Plane { result.status(plane) == :absent }
  }

  without_blocks(Ledger { streams: instruments.map(instrument => Stream { instrument }) })
}

// Gives up on an instrument's blocks that lie wholly inside `span`, to make room for new ones. The
// ground keeps what it has of them.
pub fn Sender.discard(edit self, id: InstrumentId, span: Span) fails SenderError {
  claim every plane: Plane {
    is_discarded = plane.header.instrument == id and plane.header.is_inside(span)
    @status(plane) == if is_discarded { :absent } else { (old self).status(plane) }
  }

  @backlogs[@positions.get(id) else fail :unknown_instrument(id)].discard(span)
  proof queue_stays_right(@queue, old @backlogs, @backlogs)
}

// Says whether every plane has been acknowledged, discarded or shed.
pub fn Sender.is_empty(self) -> Bool {
  claim result == every plane: Plane { @status(plane) == :absent }

  @backlogs.all(backlog => backlog.is_empty())
}

// The size of all the planes of the blocks that it still holds any plane of.
pub fn Sender.stored_bytes(self) -> Int { @backlogs.sum(backlog => backlog.stored_bytes) }

// The size of the packets of all the planes that it still holds, whether or not they've been sent.
pub fn Sender.held_bytes(self) -> Int {
  claim result == @total_held()

  @backlogs.sum(backlog => backlog.held_bytes)
}

fn without_blocks(take ledger: Ledger) -> Sender fails SenderError {
  claim succeeds == has_no_repeats(ledger.streams.map(stream => stream.instrument.id))
  claim if succeeds {
    result.ledger == ledger
      and result.queue is none
      and every backlog in result.backlogs { backlog.blocks.is_empty() }
  }

  var positions = Map<InstrumentId, u8>(), backlogs = List<Backlog>()
  for position, stream in ledger.streams {
    invariant are_matched(ledger.streams[..position], backlogs, positions)
    invariant every backlog in backlogs { backlog.blocks.is_empty() }

    instrument = stream.instrument
    if positions.has(instrument.id) { fail :duplicate_instrument(instrument.id) }
    positions[instrument.id] = u8(position)
    backlogs.push(Backlog.new(instrument.bits, instrument.priority))
  }

  Sender { ledger, backlogs, positions }
}

// The rest of this file has the terms that its claims use, and those that the parts share.

// How far a plane with these very bytes has got.
internal spec fn Sender.status(self, plane: Plane) -> Status {
  position = @positions.get(plane.header.instrument) else return :absent
  @backlogs[position].status(plane)
}

internal spec fn Sender.next_number(self, id: InstrumentId) -> Int {
  position = @positions.get(id) else return 0
  @ledger.streams[position].next_number
}

spec fn Sender.instruments(self) -> [Instrument] {
  @ledger.streams.map(stream => stream.instrument)
}

spec fn Sender.has_instrument(self, id: InstrumentId) -> Bool { @positions.has(id) }

spec fn Sender.has_requests_of(self, other: Sender) -> Bool {
  @ledger.requests == other.ledger.requests and @ledger.revision == other.ledger.revision
}

spec fn Sender.total_held(self) -> Int { @backlogs.sum(backlog => backlog.held_bytes) }

// Each instrument has one position, and the backlog there has only that instrument's blocks, of
// samples that it can measure.
spec fn are_matched(
  streams: [Stream],
  backlogs: [Backlog],
  positions: Map<InstrumentId, u8>,
) -> Bool {
  backlogs.size == streams.size
    and (every id, position in positions {
      position < streams.size and streams[position].instrument.id == id
    })
    and every position, backlog in backlogs {
      instrument = streams[position].instrument
      (positions.get(instrument.id) is some(found) and found == position)
        and backlog.sample_bits == instrument.bits
        and backlog.priority == instrument.priority
        and every stored in backlog.blocks {
          stored.header.instrument == instrument.id
            and instrument.has_range_of(stored.header)
            and stored.header.end() <= streams[position].next_number
        }
    }
}

spec fn Instrument.has_range_of(self, header: Header) -> Bool {
  @has_value(header.lowest) and @has_value(header.lowest + header.spread)
}

spec fn Instrument.has_value(self, value: Int) -> Bool {
  if @is_signed { -(1 << @bits) <= 2 * value < 1 << @bits } else { 0 <= value < 1 << @bits }
}
