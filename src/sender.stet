// The satellite's end of the link.

part proofs/sender

import bytes { Bytes }
import cursor
import ./backlog { Backlog, SampleBits, Stored, obeys }
import ./block { BlockSize, Header, InstrumentId, SampleNumber, Span, Weight, sample_number_limit }
import ./delivery { Delivery, Status }
import ./first_format
import ./packets
import ./pass { Pass, has_no_later_repeats, has_no_repeats, is_copy }
import ./saving
import ./schedule { Boost, Pick }
import ./shedding { Order, Queue }
import ./transpose { Bit, Sample }
import ./wire { PacketError, Plane, Request, RestoreError }

pub data Instrument {
  id: InstrumentId,
  bits: SampleBits,
  is_signed: Bool = false,
  priority: Weight = 1,

  // A packet has a bit for each sample of a block, and at most 28 other bytes. So by default it
  // fits in a radio frame of 256.
  block_size: BlockSize = 1792,
}

pub type SenderError =
  | duplicate_instrument(InstrumentId)
  | unknown_instrument(InstrumentId)
  | number_already_used(next_free: SampleNumber)
  | out_of_numbers
  | sample_out_of_range(Int)

SenderError is Shown {
  fn text(self) -> Text {
    match self {
      :duplicate_instrument(id) => "instrument {id} is listed twice"
      :unknown_instrument(id) => "there's no instrument {id}"
      :number_already_used(next_free) => "sample numbers below {next_free} have been used"
      :out_of_numbers => "sample numbers have to be below 2^62"
      :sample_out_of_range(value) => "the sample {value} doesn't fit in its instrument's bits"
    }
  }
}

// A limit on `held_bytes`.
pub type Capacity = Int where it >= 0

// How many of an instrument's latest sample numbers are recent.
pub type RecentCount = Int where it >= 0

pub data Stream {
  instrument: Instrument,
  next_number: SampleNumber = 0,
  recent_count: RecentCount = 0,
  shed_bytes: Size = 0,
}

fn Stream.recent_numbers(self) -> Span {
  Span { start: max(@next_number - @recent_count, 0), end: @next_number }
}

// All that the satellite knows, apart from its blocks.
data Ledger {
  streams: List<Stream>,
  blocks_recorded: Size = 0,
  requests: List<Request> = [],
  revision: u64? = none,  // This is the revision that the requests came with.
  capacity: Capacity? = none,
}

Ledger is Bytes

// Stores samples as planes, and fills each pass with the most valuable ones.
pub type Sender {
  ledger: Ledger,
  backlogs: List<Backlog>,           // There's one for each stream.
  positions: Map<InstrumentId, u8>,  // This says where each instrument is in those two lists.
  queue: Queue? = none,              // It's made when a plane has to be shed.
}
  claim are_matched(@ledger.streams, @backlogs, @positions)
  claim if @queue is some(queue) {
    queue.is_for(@backlogs) and is_order_of(queue.order, @ledger, @positions)
  }
  claim every pub method { @instruments() == (old self).instruments() }

  // Only a recording uses up sample numbers, and only the ground changes the requests.
  claim every pub method except [record] {
    every id: InstrumentId { @next_number(id) == (old self).next_number(id) }
  }
  claim every pub method except [receive] { @has_requests_of(old self) }

  // It starts within its capacity, and no call takes it over.
  claim every pub method {
    if (old self).is_within_capacity() { @is_within_capacity() }
  }

  // Only these calls shed, or change the capacity or a count of recent numbers.
  claim every pub method except [record, set_capacity, keep_recent] {
    @ledger.streams == old @ledger.streams
  }
  claim every pub method except [keep_recent] {
    every id: InstrumentId { @recent_count(id) == (old self).recent_count(id) }
  }
  claim every pub method except [record, set_capacity] { @total_shed() == (old self).total_shed() }
  claim every pub method except [set_capacity] { @capacity() == (old self).capacity() }

spec fn Sender.instruments(self) -> [Instrument] {
  @ledger.streams.map(stream => stream.instrument)
}

internal spec fn Sender.next_number(self, id: InstrumentId) -> Int {
  position = @positions.get(id) else return 0
  @ledger.streams[position].next_number
}

spec fn Sender.recent_count(self, id: InstrumentId) -> Int {
  position = @positions.get(id) else return 0
  @ledger.streams[position].recent_count
}

spec fn Sender.has_requests_of(self, other: Sender) -> Bool {
  @ledger.requests == other.ledger.requests and @ledger.revision == other.ledger.revision
}

// Each instrument has one position, and the backlog there has only that instrument's blocks, of
// samples that it can measure.
spec fn are_matched(
  streams: [Stream],
  backlogs: [Backlog],
  positions: Map<InstrumentId, u8>,
) -> Bool {
  backlogs.size == streams.size
    and (every id, position in positions {
      position < streams.size and streams[position].instrument.id == id
    })
    and every position, backlog in backlogs {
      instrument = streams[position].instrument
      (positions.get(instrument.id) is some(found) and found == position)
        and backlog.sample_bits == instrument.bits
        and backlog.priority == instrument.priority
        and every stored in backlog.blocks {
          stored.header.instrument == instrument.id
            and instrument.has_range_of(stored.header)
            and stored.header.end() <= streams[position].next_number
        }
    }
}

spec fn Instrument.has_range_of(self, header: Header) -> Bool {
  @has_value(header.lowest) and @has_value(header.lowest + header.spread)
}

spec fn Instrument.has_value(self, value: Int) -> Bool {
  if @is_signed { -(1 << @bits) <= 2 * value < 1 << @bits } else { 0 <= value < 1 << @bits }
}

// How far a plane with these very bytes has got.
internal spec fn Sender.status(self, plane: Plane) -> Status {
  position = @positions.get(plane.header.instrument) else return :absent
  @backlogs[position].status(plane)
}

pub fn Sender.new(instruments: [Instrument]) -> Sender fails SenderError {
  claim succeeds == has_no_repeats(instruments.map(instrument => instrument.id))
  claim if succeeds {
    result.instruments() == instruments and result.capacity() is none
  }

  claim if succeeds {
    every plane: Plane { result.status(plane) == :absent }
  }

  without_blocks(Ledger { streams: instruments.map(instrument => Stream { instrument }) })
}

fn without_blocks(take ledger: Ledger) -> Sender fails SenderError {
  claim succeeds == has_no_repeats(ledger.streams.map(stream => stream.instrument.id))
  claim if succeeds {
    result.ledger == ledger
      and result.queue is none
      and every backlog in result.backlogs { backlog.blocks.is_empty() }
  }

  var positions = Map<InstrumentId, u8>(), backlogs = List<Backlog>()
  for position, stream in ledger.streams {
    invariant are_matched(ledger.streams[..position], backlogs, positions)
    invariant every backlog in backlogs { backlog.blocks.is_empty() }

    instrument = stream.instrument
    if positions.has(instrument.id) { fail :duplicate_instrument(instrument.id) }
    positions[instrument.id] = u8(position)
    backlogs.push(Backlog.new(instrument.bits, instrument.priority))
  }

  Sender { ledger, backlogs, positions }
}

// Stores samples, which are numbered from `first` on. An instrument's numbers have to rise from one
// call to the next, but may leave gaps. Each call starts a new block, so record a block's worth at
// a time where you can. A call that fails stores nothing. One that succeeds then sheds planes,
// which may be its own, until it's within its capacity.
pub fn Sender.record<T: Sample>(edit self, id: InstrumentId, first: SampleNumber, samples: [T])
    fails SenderError {
  claim succeeds == (old self).can_record(id, first, samples)
  claim if fails { identical(self, old self) }

  // These numbers can never be recorded again, and later ones still can.
  claim if succeeds {
    every other: InstrumentId {
      @next_number(other)
        == if other == id { first + samples.size } else { (old self).next_number(other) }
    }
  }

  // No plane is lost unless it's shed, and each new one is true to the samples.
  claim if @capacity() is none { not @has_shed_since(old self) }
  claim every plane: Plane {
    @status(plane) == (old self).status(plane)
      or (@has_shed_since(old self) and @status(plane) == :absent)
      or ((old self).status(plane) == :absent
        and @status(plane) == :never_sent
        and plane.header.instrument == id
        and plane.is_cut_from(first, samples))
  }

  // Each sample is in a block, all of whose planes wait to be sent.
  claim if succeeds and not @has_shed_since(old self) {
    @positions.get(id) is some(position) and every number in first..first + samples.size {
      is_in_new_block(@backlogs[position], number)
    }
  }

  // Each new packet fits the radio frame that the instrument's block size was chosen for.
  claim every plane: Plane {
    if @status(plane) != :absent and @status(plane) != (old self).status(plane) {
      plane.packet().size <= @frame_size(id)
    }
  }

  @store(id, first, samples)
  @shed()
}

// Stores all of a recording, whatever the capacity.
fn Sender.store<T: Sample>(edit self, id: InstrumentId, first: SampleNumber, samples: [T])
    fails SenderError {
  claim @instruments() == (old self).instruments() and @has_requests_of(old self)
  claim identical(@positions, old @positions)
  claim every other: InstrumentId { @recent_count(other) == (old self).recent_count(other) }
  claim @capacity() == (old self).capacity() and @total_shed() == (old self).total_shed()
  claim succeeds == (old self).can_record(id, first, samples)
  claim if fails { identical(self, old self) }

  claim if succeeds {
    every other: InstrumentId {
      @next_number(other)
        == if other == id { first + samples.size } else { (old self).next_number(other) }
    }
  }

  claim every plane: Plane {
    @status(plane) == (old self).status(plane)
      or ((old self).status(plane) == :absent
        and @status(plane) == :never_sent
        and plane.header.instrument == id
        and plane.is_cut_from(first, samples))
  }

  claim if succeeds {
    @positions.get(id) is some(position) and every number in first..first + samples.size {
      is_in_new_block(@backlogs[position], number)
    }
  }

  claim every plane: Plane {
    if @status(plane) != (old self).status(plane) { plane.packet().size <= @frame_size(id) }
  }

  spec before = @backlogs
  position = @positions.get(id) else fail :unknown_instrument(id)
  edit stream = @ledger.streams[position]
  if first < stream.next_number { fail :number_already_used(stream.next_number) }
  if samples.size > sample_number_limit - first { fail :out_of_numbers }

  headers = stream.instrument.describe(first, samples)
  stream.next_number = first + samples.size
  edit backlog = @backlogs[position]
  backlog.tidy()
  add_blocks(edit backlog, headers, @ledger.blocks_recorded, first, samples)
  @ledger.blocks_recorded += headers.size
  if @queue.take() is some(queue) {
    @queue = queue.after_recording(
      @backlogs,
      position,
      @ledger.streams[position].recent_numbers(),
      proof_only(before),
    )
  }
}

spec fn Sender.can_record<T: Sample>(self, id: InstrumentId, first: Int, samples: [T]) -> Bool {
  position = @positions.get(id) else return false
  stream = @ledger.streams[position]
  stream.next_number <= first <= sample_number_limit - samples.size
    and every sample in samples { stream.instrument.has_value(sample.value()) }
}

spec fn Sender.frame_size(self, id: InstrumentId) -> Int {
  position = @positions.get(id) else return 0
  @ledger.streams[position].instrument.block_size.ceil_div(8) + 28
}

spec fn is_in_new_block(backlog: Backlog, number: Int) -> Bool {
  any stored in backlog.blocks {
    stored.header.covers(number) and stored.delivery.never_sent == stored.header.all_planes()
  }
}

// Slices a block for each header, and gives them serials from `serial` on.
fn add_blocks<T: Sample>(
  edit backlog: Backlog,
  headers: [Header],
  serial: Size,
  first: SampleNumber,
  samples: [T],
) {
  proved require every header in headers { describes_part(header, first, samples) }
  claim has_added(backlog, old backlog, headers, first, samples)

  var planes = List<u8>()
  for done, header in headers {
    invariant has_added(backlog, old backlog, headers[..done], first, samples)

    part = samples[header.first - first..][..header.count]
    transpose.to_planes(part, u32.wrap(header.lowest), header.depth(), edit planes)
    size = header.plane_size()
    prove every plane: Plane {
      if plane.header == header and is_slice_of(plane, planes) { plane.is_cut_from(first, samples) }
    } by {
      slice_is_true(plane, planes, first, samples)
    }

    delivery = Delivery.new(header.all_planes())
    backlog.push(header, serial + done, delivery, bit => planes[bit * size..][..size])
  }
}

// Returns the headers of the blocks that samples are cut into.
fn Instrument.describe<T: Sample>(self, first: SampleNumber, samples: [T]) -> List<Header>
    fails SenderError {
  claim if succeeds { are_headers(result, @id, first, samples, samples.size) }
  claim if succeeds {
    every header in result { header.count <= @block_size and @has_range_of(header) }
  }

  claim succeeds == every sample in samples { @can_measure(sample.value()) }

  var headers = List<Header>(), at: Size = 0
  headers.reserve_exact(samples.size.ceil_div(@block_size))
  while at < samples.size {
    // The samples before `at` are in blocks, and fit the instrument.
    invariant at <= samples.size and are_headers(headers, @id, first, samples, at)
    invariant every i in 0..at { @can_measure(samples[i].value()) }

    header = Header.of(@id, first + at, samples[at..].first_items(@block_size))
    for value in [Int(header.lowest), header.lowest + header.spread] {
      if not @can_measure(value) { fail :sample_out_of_range(value) }
    }

    headers.push(header)
    at += header.count
  }

  headers
}

fn Instrument.can_measure(self, value: Int) -> Bool {
  claim result == @has_value(value)

  lowest = if @is_signed { -(1 << (@bits - 1)) } else { 0 }
  lowest <= value < lowest + (1 << @bits)
}

// Returns the packets for a pass, most valuable first, and counts them as sent. Together they take
// at most `budget` bytes, where each counts as its size plus `overhead`, which is for what the
// radio adds to it. With `repeat_top`, each top plane is followed by a copy, if that fits in the
// budget too.
pub fn Sender.plan_pass(
  edit self,
  budget: Size,
  overhead: u32 = 0,
  repeat_top: Bool = false,
) -> List<List<u8>> {
  claim result.sum(packet => packet.size + overhead) <= budget
  claim (old self).is_top_down(result)
  claim (old self).is_best_first(result, budget, overhead)
  claim has_right_copies(result, budget, overhead, repeat_top)
  claim repeat_top or has_no_repeats(result)

  // It only stops when no unsent plane fits.
  claim every plane: Plane { not (old self).can_follow(result, plane, budget, overhead) }

  // Just the pass's planes now count as sent, and none is erased.
  claim every plane: Plane {
    @status(plane) == if result.has(plane.packet()) { :sent } else { (old self).status(plane) }
  }

  boosts = @boosts()
  picks = schedule.choose(@backlogs, boosts, budget, overhead, repeat_top)
  written = packets.write(@backlogs, picks)
  spec plan = Pass { backlogs: @backlogs, boosts, budget, overhead, repeat_top }
  proof packets_keep_rules(self, plan, picks, written)
  @mark_sent(picks)
  proof packets_count_as_sent(old self, self, plan, picks, written)
  written
}

// Every packet comes after those of all of its block's higher planes that were unsent.
spec fn Sender.is_top_down(self, sent: [List<u8>]) -> Bool {
  every at, packet in sent {
    every plane: Plane {
      every higher: Plane {
        if packet == plane.packet()
            and higher.header == plane.header
            and higher.bit > plane.bit
            and @status(higher).is_unsent() {
          sent[..at].has(higher.packet())
        }
      }
    }
  }
}

// With `repeat_top`, each top plane comes twice in a row if there's room for both. Every other
// packet comes once.
spec fn has_right_copies(sent: [List<u8>], budget: Int, overhead: Int, repeat_top: Bool) -> Bool {
  has_no_later_repeats(sent) and every at, packet in sent {
    room = budget - sent[..at].sum(earlier => earlier.size + overhead)
    every plane: Plane {
      if packet == plane.packet() and not is_copy(sent, at) {
        is_top = plane.bit == plane.header.top_bit()
        is_copy(sent, at + 1) == (repeat_top and is_top and 2 * (packet.size + overhead) <= room)
      }
    }
  }
}

// Each packet that isn't a copy has an unsent plane, and no other that would have fit there is more
// valuable.
spec fn Sender.is_best_first(self, sent: [List<u8>], budget: Int, overhead: Int) -> Bool {
  every at, packet in sent {
    is_copy(sent, at) or any plane: Plane {
      packet == plane.packet() and @is_best_next(sent[..at], plane, budget, overhead)
    }
  }
}

spec fn Sender.is_best_next(
  self,
  earlier: [List<u8>],
  plane: Plane,
  budget: Int,
  overhead: Int,
) -> Bool {
  @can_follow(earlier, plane, budget, overhead) and every other: Plane {
    if @can_follow(earlier, other, budget, overhead) { @value(other) <= @value(plane) }
  }
}

// Says whether a plane is still unsent after these packets, and fits in the room that they leave.
spec fn Sender.can_follow(
  self,
  earlier: [List<u8>],
  plane: Plane,
  budget: Int,
  overhead: Int,
) -> Bool {
  @status(plane).is_unsent()
    and not earlier.has(plane.packet())
    and earlier.sum(packet => packet.size + overhead) + plane.packet().size + overhead <= budget
}

// A plane's value as README.md gives it, in units of 2^-32.
spec fn Sender.value(self, plane: Plane) -> Int {
  position = @positions.get(plane.header.instrument) else return 0
  instrument = @ledger.streams[position].instrument
  place = if plane.bit == plane.header.top_bit() { 31 } else { 32 - instrument.bits + plane.bit }
  (instrument.priority * largest_boost(@ledger.requests, plane.header)) << place
}

spec fn largest_boost(requests: [Request], header: Header) -> Int {
  claim result >= 1

  last = requests.last() else return 1
  others = largest_boost(requests[..requests.size - 1], header)
  is_for_block = last.instrument == header.instrument and last.span.overlaps(header.span())
  if is_for_block { max(others, Int(last.boost)) } else { others }
}

fn Sender.boosts(self) -> List<Boost> {
  claim @are_boosts(result, @ledger.requests)

  @ledger.requests.map(request => {
    backlog = @positions.get(request.instrument) else panic("a request's instrument is known")
    Boost { backlog, span: request.span, factor: request.boost }
  })
}

fn Sender.mark_sent(edit self, picks: [Pick]) {
  claim identical(@positions, old @positions) and are_marked(@backlogs, old @backlogs, picks)
  claim @total_held() == (old self).total_held()

  for done, pick in picks {
    invariant are_marked(@backlogs, old @backlogs, picks[..done])

    if done > 0 and picks[done - 1] == pick { continue }  // It's a copy.
    @backlogs[pick.backlog].mark_sent(pick.block, pick.bit)
  }
}

// Takes a packet from the ground. A receipt frees the planes that have arrived, and queues again
// those that it leaves out. A list of requests replaces the one before it.
pub fn Sender.receive(edit self, packet: [u8]) fails PacketError {
  claim if fails { identical(self, old self) }
  claim if succeeds { wire.has_checksum(packet) }
  claim if wire.read_uplink(packet) returns :receipt(id, _) { succeeds == @has_instrument(id) }
  claim if wire.read_uplink(packet) returns :requests(revision, requests) {
    succeeds == (old self).can_take(revision, requests)
  }

  claim if succeeds {
    match wire.read_uplink(packet) {
      :requests(revision, requests) => @ledger.revision == revision and @ledger.requests == requests
      :receipt(_, _) => @has_requests_of(old self)
    }
  }

  // Only a receipt changes a plane, and only as it says.
  claim if succeeds {
    every plane: Plane {
      if wire.read_uplink(packet) is :receipt(id, runs) and id == plane.header.instrument {
        obeys(runs, plane, (old self).status(plane), @status(plane))
      } else {
        @status(plane) == (old self).status(plane)
      }
    }
  }

  match wire.read_uplink(packet) {
    :receipt(id, runs) => @backlogs[@positions.get(id) else fail :invalid].acknowledge(runs)
    :requests(revision, requests) => @replace_requests(revision, requests)
  }

  proof queue_stays_right(@queue, old @backlogs, @backlogs)
}

spec fn Sender.has_instrument(self, id: InstrumentId) -> Bool { @positions.has(id) }

// A late list never undoes a newer one, and a repeat of the current one is no error.
spec fn Sender.can_take(self, revision: u64, requests: [Request]) -> Bool {
  is_newer = not (@ledger.revision is some(current) and current >= revision)
  is_repeat = @ledger.revision == revision and @ledger.requests == requests
  (is_newer or is_repeat) and every request in requests { @has_instrument(request.instrument) }
}

fn Sender.knows_instruments(self, requests: [Request]) -> Bool {
  requests.all(request => @positions.has(request.instrument))
}

fn Sender.replace_requests(edit self, revision: u64, requests: [Request]) fails PacketError {
  if not @knows_instruments(requests) { fail :invalid }
  if @ledger.revision is some(current) {
    if revision < current { fail :outdated }
    if revision == current and requests != @ledger.requests { fail :conflict }
  }

  @ledger.revision = revision
  @ledger.requests = requests
  @queue = none
}

// Gives up on an instrument's blocks that lie wholly inside `span`, to make room for new ones. The
// ground keeps what it has of them.
pub fn Sender.discard(edit self, id: InstrumentId, span: Span) fails SenderError {
  claim every plane: Plane {
    is_discarded = plane.header.instrument == id and plane.header.is_inside(span)
    @status(plane) == if is_discarded { :absent } else { (old self).status(plane) }
  }

  @backlogs[@positions.get(id) else fail :unknown_instrument(id)].discard(span)
  proof queue_stays_right(@queue, old @backlogs, @backlogs)
}

// Says whether every plane has been acknowledged, discarded or shed.
pub fn Sender.is_empty(self) -> Bool {
  claim result == every plane: Plane { @status(plane) == :absent }

  @backlogs.all(backlog => backlog.is_empty())
}

// The size of all the planes of the blocks that it still holds any plane of.
pub fn Sender.stored_bytes(self) -> Int { @backlogs.sum(backlog => backlog.stored_bytes) }

// The size of the packets of all the planes that it still holds, whether or not they've been sent.
pub fn Sender.held_bytes(self) -> Int {
  claim result == @total_held()

  @backlogs.sum(backlog => backlog.held_bytes)
}

spec fn Sender.total_held(self) -> Int { @backlogs.sum(backlog => backlog.held_bytes) }

spec fn Sender.total_shed(self) -> Int { @ledger.streams.sum(stream => stream.shed_bytes) }

spec fn Sender.has_shed_since(self, before: Sender) -> Bool { @total_shed() > before.total_shed() }

pub fn Sender.capacity(self) -> Capacity? { @ledger.capacity }

internal spec fn Sender.is_within_capacity(self) -> Bool {
  capacity = @ledger.capacity else return true
  @total_held() <= capacity
}

// Limits `held_bytes` from now on, and sheds planes until it's within the limit.
pub fn Sender.set_capacity(edit self, bytes: Capacity?) {
  claim @capacity() == bytes and @is_within_capacity()
  claim every plane: Plane {
    @status(plane) == (old self).status(plane) or @status(plane) == :absent
  }

  // If all that's held fits, nothing is lost.
  claim if not (bytes is some(limit) and (old self).total_held() > limit) {
    every plane: Plane { @status(plane) == (old self).status(plane) }
  }

  @ledger.capacity = bytes
  @shed()
}

// Protects the blocks that have any of the last `count` numbers that an instrument has used up.
// They only lose a plane when no other blocks are left.
pub fn Sender.keep_recent(edit self, id: InstrumentId, count: RecentCount) fails SenderError {
  claim succeeds == @has_instrument(id)
  claim every other: InstrumentId {
    @recent_count(other)
      == if succeeds and other == id { count } else { (old self).recent_count(other) }
  }

  claim every plane: Plane { @status(plane) == (old self).status(plane) }

  @ledger.streams[@positions.get(id) else fail :unknown_instrument(id)].recent_count = count
  @queue = none
}

// The size of the packets of all the planes that an instrument has ever shed.
pub fn Sender.shed_bytes(self, id: InstrumentId) -> Int fails SenderError {
  @ledger.streams[@positions.get(id) else fail :unknown_instrument(id)].shed_bytes
}

fn Sender.shed(edit self) {
  claim @is_within_capacity() and @is_left_of(old self)
  claim if (old self).is_within_capacity() {
    identical(self, old self)
  } else {
    @has_shed_since(old self)
  }

  claim @has_spared_best_of(old self)
  claim @needed_room_since(old self)

  capacity = @ledger.capacity else return
  var (held, largest) = @held_and_largest()
  if held <= capacity { return }

  var queue = @queue.take() else Queue.new(@backlogs, @order())
  if largest > capacity {
    spec full = @backlogs
    @shed_too_large(capacity)
    proof shedding.stays_right(queue, full, @backlogs)
    held = @held_bytes()
  }

  while held > capacity {
    invariant @queue is none and held == @total_held() and @is_left_of(old self)
    invariant @has_spared_best_of(old self) and @needed_room_since(old self)
    invariant @has_none_too_large()
    invariant queue.is_for(@backlogs) and is_order_of(queue.order, @ledger, @positions)

    pick = queue.first(@backlogs) else panic("some plane is held")
    proof first_is_next_to_shed(self, queue.order, pick)
    proof next_spares_best(self, pick)
    spec before = @backlogs
    held -= @shed_plane(pick)
    proof shedding.stays_right(queue, before, @backlogs)  // Losing a plane breaks no bound.
  }

  spec untidy = @backlogs
  tidy_all(edit @backlogs)
  proof shedding.stays_right(queue, untidy, @backlogs)
  @queue = queue
}

// Returns `held_bytes`, and a size that no held packet exceeds. Every recording needs both, and
// with many instruments a second loop over them would show in its time.
fn Sender.held_and_largest(self) -> (Int, u32) {
  claim result.0 == @total_held()
  claim every backlog in @backlogs { backlog.largest_packet <= result.1 }

  var held = 0, largest: u32 = 0
  for backlog in @backlogs {
    held += backlog.held_bytes
    largest = max(largest, backlog.largest_packet)
  }

  (held, largest)
}

fn Sender.shed_too_large(edit self, capacity: Capacity) {
  proved require @queue is none, @ledger.capacity == capacity
  claim @has_only_lost_too_large(old self) and @has_none_too_large()

  for position in 0..@backlogs.size {
    invariant @has_only_lost_too_large(old self)
    invariant every n in 0..position {
      every stored in @backlogs[n].blocks { not stored.holds_packet_over(capacity) }
    }

    if @backlogs[position].largest_packet > capacity {
      @shed_too_large_from(u8(position), capacity)
    }
  }
}

// This looks at all of an instrument's blocks. But a block that's too large has far more samples
// than the satellite can keep blocks, so it took about as long to record.
fn Sender.shed_too_large_from(edit self, position: u8, capacity: Capacity) {
  proved require @queue is none, @ledger.capacity == capacity, position < @backlogs.size
  claim @has_only_lost_too_large(old self)
  claim every stored in @backlogs[position].blocks { not stored.holds_packet_over(capacity) }

  var index: Size = 0
  while @backlogs[position].blocks.get(index) is some(stored) {
    invariant @has_only_lost_too_large(old self)
    invariant every done, earlier in @backlogs[position].blocks {
      done >= index or not earlier.holds_packet_over(capacity)
    }

    if stored.holds_packet_over(capacity) {
      bit = u8(stored.delivery.unacknowledged.trailing_zeros())
      pick = Pick { backlog: position, block: index, bit }
      proof too_large_is_next_to_shed(self, pick, capacity)
      _ = @shed_plane(pick)
    } else {
      index += 1
    }
  }

  @backlogs[position].update_largest_packet()
}

fn tidy_all(edit backlogs: [Backlog]) {
  claim backlogs.sum(backlog => backlog.held_bytes)
    == (old backlogs).sum(backlog => backlog.held_bytes)
  claim every n, backlog in backlogs {
    backlog.is_part_of((old backlogs)[n])
      and backlog.held_bytes == (old backlogs)[n].held_bytes
      and every plane: Plane { backlog.status(plane) == (old backlogs)[n].status(plane) }
  }

  for edit backlog in backlogs { backlog.tidy() }
}

fn Sender.order(self) -> Order {
  claim is_order_of(result, @ledger, @positions)

  Order { boosts: @boosts(), recent: @ledger.streams.map(stream => stream.recent_numbers()) }
}

// Every plane that's shed goes through here. It returns the size of the plane's packet.
fn Sender.shed_plane(edit self, pick: Pick) -> Int {
  proved require @queue is none, shedding.is_held(pick, @backlogs)

  spec plane = (old @backlogs)[pick.backlog].plane_at(pick.block, pick.bit)

  // No plane is shed while it's within its capacity, or while it keeps one that comes earlier.
  proved require not @is_within_capacity()
  proved require @is_next_to_shed(@backlogs[pick.backlog].plane_at(pick.block, pick.bit))

  // Just that plane is lost, and it counts toward its instrument's total.
  claim every other: Plane {
    @status(other) == if other == plane { :absent } else { (old self).status(other) }
  }

  claim result == plane.packet().size and @total_held() == (old self).total_held() - result
  claim @queue is none and @is_left_of(old self)
  claim @backlogs.size == old @backlogs.size
    and every n, backlog in @backlogs { backlog.has_blocks_of((old @backlogs)[n]) }

  size = @backlogs[pick.backlog].blocks[pick.block].packet_size
  @backlogs[pick.backlog].shed(pick.block, pick.bit)
  @ledger.streams[pick.backlog].shed_bytes += size
  size
}

// Nothing has changed, except that planes have gone, and each counts toward its instrument's total.
spec fn Sender.is_left_of(self, before: Sender) -> Bool {
  identical(@positions, before.positions)
    and @has_requests_of(before)
    and @ledger.capacity == before.ledger.capacity
    and @total_held() + @total_shed() == before.total_held() + before.total_shed()
    and @ledger.streams.size == before.ledger.streams.size
    and (every n, stream in @ledger.streams {
      was = before.ledger.streams[n]
      stream == Stream { ..was, shed_bytes: stream.shed_bytes }
        and stream.shed_bytes - was.shed_bytes
          == before.backlogs[n].held_bytes - @backlogs[n].held_bytes
    })
    and every plane: Plane {
      @status(plane) == before.status(plane) or @status(plane) == :absent
    }
}

// If planes have been lost that could have been kept, there's still no room for one of them. So
// none was lost for the sake of a block that can never fit.
spec fn Sender.needed_room_since(self, before: Sender) -> Bool {
  capacity = @ledger.capacity else return true
  (every plane: Plane { not @has_given_up(plane, before) }) or any plane: Plane {
    @has_given_up(plane, before) and @total_held() + plane.packet().size > capacity
  }
}

// Says whether a plane has gone, though it would have fitted by itself.
spec fn Sender.has_given_up(self, plane: Plane, before: Sender) -> Bool {
  before.status(plane) != :absent and @status(plane) == :absent and not before.is_too_large(plane)
}

spec fn Sender.is_too_large(self, plane: Plane) -> Bool {
  @ledger.capacity is some(capacity) and plane.packet().size > capacity
}

// No block has lost a plane above one that it keeps, which would leave that one of little use. And
// no recent block that could fit has lost a plane while a block that isn't recent keeps one.
spec fn Sender.has_spared_best_of(self, before: Sender) -> Bool {
  every lost: Plane {
    every kept: Plane {
      if before.status(lost) != :absent and @status(lost) == :absent and @status(kept) != :absent {
        not before.is_worse_loss(lost, kept)
      }
    }
  }
}

spec fn Sender.is_worse_loss(self, a: Plane, b: Plane) -> Bool {
  (a.header == b.header and a.bit > b.bit)
    or (@is_recent(a.header) and not @is_too_large(a) and not @is_recent(b.header))
}

spec fn Sender.is_next_to_shed(self, plane: Plane) -> Bool {
  every other: Plane {
    if @status(other) != :absent { not @sheds_before(other, plane) }
  }
}

// The order of shedding, as README.md gives it.
spec fn Sender.sheds_before(self, a: Plane, b: Plane) -> Bool {
  if @is_too_large(a) or @is_too_large(b) { return not @is_too_large(b) }
  if @is_recent(a.header) != @is_recent(b.header) { return @is_recent(b.header) }
  if @value(a) != @value(b) { @value(a) < @value(b) } else { @serial(a.header) < @serial(b.header) }
}

spec fn Sender.is_recent(self, header: Header) -> Bool {
  position = @positions.get(header.instrument) else return false
  stream = @ledger.streams[position]
  any number in header.first..header.end() {
    stream.next_number - stream.recent_count <= number < stream.next_number
  }
}

// How many blocks were recorded before this one.
spec fn Sender.serial(self, header: Header) -> Int {
  position = @positions.get(header.instrument) else return 0
  blocks = @backlogs[position].blocks
  index = blocks.find_where(stored => stored.header == header) else return 0
  blocks[index].serial
}

// Saved state has the ledger, and then the blocks. Each has its unacknowledged planes, and is
// followed by its serial and the sets of planes that are unsent and never sent.
const progress_size = 16

// The blocks are saved this many at a time.
const blocks_per_part = 256

// Returns everything that the sender holds, with a checksum, for `restore` to read after a restart.
pub fn Sender.save(self) -> List<u8> {
  var parts = List<(Size, [Stored])>()
  for position, backlog in @backlogs {
    for part in backlog.blocks.chunks(blocks_per_part) { parts.push((position, part)) }
  }

  sizes = parts.map(((_, part)) => Size(part.sum(saved_size)))
  saving.write(
    concat([[saving.satellite_tag], bytes.encode(@ledger)]),
    sizes,
    (number, edit out) => {
      (position, part) = parts[number]
      write_blocks(part, @backlogs[position], edit out)
    },
  )
}

fn saved_size(stored: Stored) -> Size {
  if stored.delivery.is_complete() { return 0 }
  saving.block_size(stored.header, stored.delivery.unacknowledged) + progress_size
}

fn write_blocks(blocks: [Stored], backlog: Backlog, edit out: [u8]) {
  var at = 0
  for index, stored in blocks {
    if blocks.get(index + 2) is some(ahead) {
      backlog.store.prefetch_planes(ahead.slot, ahead.delivery.unacknowledged)
    }

    if stored.delivery.is_complete() { continue }
    held = stored.delivery.unacknowledged
    at += saving.write_block(edit out[at..], stored.header, held, backlog.store, stored.slot)
    out.store_le64(at, u64(stored.serial))
    out.store_le32(at + 8, stored.delivery.unsent)
    out.store_le32(at + 12, stored.delivery.never_sent)
    at += progress_size
  }
}

pub fn Sender.restore(saved: [u8]) -> Sender fails RestoreError {
  claim if succeeds { result.is_within_capacity() }

  body = wire.without_checksum(saved) else fail :damaged
  if body.first() != saving.satellite_tag { return from_first_format(body) }

  var at = 1
  var sender = from_ledger(bytes.try_decode_at<Ledger>(body, edit at) else fail :unreadable)
  var fields = cursor.new(body[at..])
  while not fields.is_at_end() {
    found = saving.read_block(edit fields)
    progress = saving.read_bytes(edit fields, progress_size)
    serial = Size.of(progress.load_le64(0)) else fail :unreadable
    delivery =
      Delivery.of(found.held, progress.load_le32(8), progress.load_le32(12)) else fail :unreadable

    sender.restore_block(found.header, serial, delivery, bit => found.plane(bit))
  }

  if sender.capacity() is some(capacity) and sender.held_bytes() > capacity { fail :unreadable }
  sender
}

fn from_first_format(body: [u8]) -> Sender fails RestoreError {
  claim if succeeds { result.capacity() is none }

  found = bytes.try_decode<first_format.Sender>(body) else fail :unreadable
  var sender = from_ledger(Ledger {
    streams: found.streams.values(),
    blocks_recorded: found.blocks_recorded,
    requests: found.requests,
    revision: found.revision,
  })

  for entry in found.blocks.iter() {
    stored = entry.value
    whole = stored.block
    sender.restore_block(whole.header, stored.serial, stored.delivery, bit => whole.plane(bit))
  }

  sender
}

// No mission records this many blocks or sheds this many bytes, and a count that starts below it
// has as many again to go.
const count_limit = 1 << 55

fn from_ledger(take ledger: Ledger) -> Sender fails RestoreError {
  if ledger.blocks_recorded >= count_limit { fail :unreadable }
  if ledger.streams.any(stream => stream.shed_bytes >= count_limit) { fail :unreadable }
  sender = without_blocks(ledger) catch _ { fail :unreadable }
  if not sender.knows_instruments(sender.ledger.requests) { fail :unreadable }
  sender
}

// Adds a saved block, unless `record` couldn't have put it after the ones before it.
fn Sender.restore_block(
  edit self,
  header: Header,
  serial: Size,
  delivery: Delivery,
  plane: fn(Bit) -> [u8],
) fails RestoreError {
  proved require @queue is none
  claim @queue is none and @ledger == old @ledger

  position = @positions.get(header.instrument) else fail :unreadable
  stream = @ledger.streams[position]
  edit backlog = @backlogs[position]
  if not stream.instrument.can_measure(header.lowest)
      or not stream.instrument.can_measure(header.lowest + header.spread)
      or not (0 < delivery.unacknowledged <= header.all_planes())
      or header.end() > stream.next_number
      or serial >= @ledger.blocks_recorded {
    fail :unreadable
  }

  if backlog.blocks.last() is some(last)
      and (last.header.end() > header.first or last.serial >= serial) {
    fail :unreadable
  }

  backlog.push(header, serial, delivery, plane)
}
