// The packets that cross the link. Each begins with a byte that says what it is, and ends with the
// CRC-32C of all that came before. Numbers in between are LEB128 varints.

part proofs/wire

import crc
import cursor { Cursor }
import leb128
import ./block { BlockSize, Header, InstrumentId, PlaneSet, SampleNumber, Span, Value }
import ./block { Weight, sample_number_limit }
import ./transpose { Bit }
import ./varint

// Why a packet was refused. That changes nothing, except that the ground disputes the sample
// numbers of a plane that it refuses with `conflict`.
pub type PacketError =
  | damaged   // Its checksum is wrong.
  | invalid   // It's intact, but isn't a packet that this end of the link takes.
  | conflict  // It contradicts a packet that came earlier, or has a disputed number.
  | outdated  // It has requests that a later revision has already replaced.

PacketError is Shown {
  fn text(self) -> Text {
    match self {
      :damaged => "the packet is damaged"
      :invalid => "the packet isn't one that this end of the link takes"
      :conflict => "the packet contradicts an earlier one"
      :outdated => "the packet's requests have been replaced by a later revision"
    }
  }
}

// Why saved state was refused. It ends with the same checksum as a packet.
pub type RestoreError = damaged | unreadable

RestoreError is Shown {
  fn text(self) -> Text {
    match self {
      :damaged => "the saved state is damaged"
      :unreadable => "the saved state is from the other end of the link, or from a later version"
    }
  }
}

const checksum_size = 4
const receipt_tag = 32
const requests_tag = 33

// One plane of one block. The packet's first byte is the plane's bit.
pub data Plane { header: Header, bit: Bit, bytes: [u8] }
  where bit <= header.top_bit() and bytes.size == header.plane_size()

pub spec fn Plane.is_about(self, instrument: InstrumentId, number: Int) -> Bool {
  @header.instrument == instrument and @header.covers(number)
}

// Says whether a plane and its header are right about one of its block's samples.
pub spec fn Plane.is_true_to(self, number: Int, sample: Int) -> Bool {
  offset = sample - @header.lowest
  0 <= offset <= @header.spread
    and transpose.bit_at(@bytes, number - @header.first) == block.has_plane(u32(offset), @bit)
}

// Says whether it's right about all of them, given samples that are numbered from `first` on.
pub spec fn Plane.is_cut_from<T: transpose.Sample>(self, first: Int, samples: [T]) -> Bool {
  every number in @header.first..@header.end() {
    first <= number < first + samples.size and @is_true_to(number, samples[number - first].value())
  }
}

// Says whether two planes tell of different data for the same sample numbers.
pub spec fn Plane.contradicts(self, other: Plane) -> Bool {
  @header.instrument == other.header.instrument
    and @header.span().overlaps(other.header.span())
    and (@header != other.header or (@bit == other.bit and @bytes != other.bytes))
}

// The size of the packet for any of a block's planes.
pub fn plane_packet_size(header: Header) -> Size {
  claim result <= header.count.ceil_div(8) + 28

  2
    + varint.size_of(u64(header.first))
    + varint.size_of(u64(header.count))
    + varint.size_of(leb128.zigzag(header.lowest))
    + varint.size_of(header.spread)
    + header.plane_size()
    + checksum_size
}

// The packet that carries a plane.
pub spec fn Plane.packet(self) -> [u8] {
  opaque

  claim result.size == plane_packet_size(@header)

  with_checksum([u8(@bit)] + header_bytes(@header) + @bytes)
}

spec fn header_bytes(header: Header) -> [u8] {
  [header.instrument]
    + leb128.encoding(header.first)
    + leb128.encoding(header.count)
    + leb128.encoding(Int(leb128.zigzag(header.lowest)))
    + leb128.encoding(header.spread)
}

spec fn with_checksum(body: [u8]) -> [u8] { body + crc.crc32c_of(0, body).le_bytes() }

pub spec fn has_checksum(bytes: [u8]) -> Bool {
  bytes.size >= 4 and bytes == with_checksum(bytes[..bytes.size - 4])
}

pub fn write_plane(plane: Plane) -> List<u8> {
  claim result == plane.packet()

  header = plane.header
  var packet = List<u8>()
  packet.reserve_exact(plane_packet_size(header))
  packet.push(u8(plane.bit))
  packet.push(header.instrument)
  leb128.put(edit packet, u64(header.first))
  leb128.put(edit packet, u64(header.count))
  leb128.put(edit packet, leb128.zigzag(header.lowest))
  leb128.put(edit packet, header.spread)
  packet.extend(plane.bytes)
  add_checksum(edit packet)
  packet
}

pub fn read_plane(packet: [u8]) -> Plane fails PacketError {
  claim never panics
  claim terminates

  var fields = cursor.new(without_checksum(packet) else fail :damaged)
  bit = Bit.of(read_byte(edit fields)) else fail :invalid
  header = read_header(edit fields)
  if bit > header.top_bit() or fields.remaining() != header.plane_size() { fail :invalid }
  Plane { header, bit, bytes: fields.rest }
}

// The ground reads just the plane that the satellite wrote.
pub proof fn plane_reads_back(plane: Plane) {
  claim read_plane(plane.packet()) == plane

  body = [u8(plane.bit)] + header_bytes(plane.header) + plane.bytes
  prove plane.packet() == with_checksum(body)
  prove starts_with_header(body[1..], plane.header)
}

fn read_header(edit fields: Cursor) -> Header fails PacketError {
  claim every header: Header {
    if starts_with_header(old fields.rest, header) {
      succeeds
        and result == header
        and fields.rest == (old fields.rest)[header_bytes(header).size..]
    }
  }

  instrument = read_byte(edit fields)
  first = read_sample_number(edit fields)
  count = BlockSize.of(read_varint(edit fields)) else fail :invalid
  lowest = Value.of(leb128.from_zigzag(read_varint(edit fields))) else fail :invalid
  spread = u32.of(read_varint(edit fields)) else fail :invalid
  if first + count > sample_number_limit { fail :invalid }
  Header { instrument, first, count, lowest, spread }
}

// Says that the ground lacks just the `missing` planes of each sample in `span`.
pub data Run { span: Span, missing: PlaneSet }

pub spec fn Run.covers(self, number: Int) -> Bool { @span.start <= number < @span.end }

// Each run starts where the one before it ends.
pub spec fn have_no_gaps(runs: [Run]) -> Bool {
  every i in 1..runs.size { runs[i - 1].span.end == runs[i].span.start }
}

// The runs go from `start` to `end`, with no gaps.
pub spec fn fill(runs: [Run], start: Int, end: Int) -> Bool {
  if runs.size == 0 { return start == end }
  have_no_gaps(runs) and runs[0].span.start == start and runs[runs.size - 1].span.end == end
}

// What's missing where the ground has had nothing at all.
pub const every_plane: PlaneSet = 0xffff_ffff

// The smallest of these has room for any one run.
pub type ReceiptSize = Int where it >= 29

const max_run_size = 2 * leb128.max_size

// Asks for the planes of an instrument's blocks that overlap `span` to count `boost` times as much.
// The samples needn't have been recorded yet. If requests overlap, the largest boost applies.
pub data Request { instrument: InstrumentId, span: Span = Span {}, boost: Weight }

// A packet from the ground.
pub type Uplink =
  | receipt(instrument: InstrumentId, runs: List<Run>)
  | requests(revision: u64, requests: List<Request>)

// Says whether a packet is the receipt that has just these runs.
pub spec fn is_receipt(packet: [u8], instrument: InstrumentId, runs: [Run]) -> Bool {
  runs.size > 0
    and have_no_gaps(runs)
    and packet == with_checksum(receipt_bytes(instrument, runs[0].span.start, runs))
}

// Says whether a packet is a receipt that has a run for this number.
pub spec fn tells_of(packet: [u8], instrument: InstrumentId, number: Int) -> Bool {
  any runs: List<Run> {
    is_receipt(packet, instrument, runs) and any run in runs { run.covers(number) }
  }
}

spec fn receipt_bytes(instrument: InstrumentId, start: SampleNumber, runs: [Run]) -> [u8] {
  [u8(receipt_tag), instrument] + leb128.encoding(start) + runs.flat_map(run => run.bytes())
}

spec fn Run.bytes(self) -> [u8] {
  leb128.encoding(@span.end - @span.start) + leb128.encoding(Int(@missing +% 1))
}

// Says whether a packet is the receipt for the runs in `start..end`.
pub spec fn has_runs(
  packet: [u8],
  instrument: InstrumentId,
  runs: [Run],
  start: Int,
  end: Int,
) -> Bool {
  0 <= start < end <= runs.size and is_receipt(packet, instrument, runs[start..end])
}

pub spec fn has_run(packet: [u8], instrument: InstrumentId, runs: [Run], index: Int) -> Bool {
  any start in 0..index + 1 {
    any end in index + 1..runs.size + 1 { has_runs(packet, instrument, runs, start, end) }
  }
}

// Writes runs that follow one another with no gaps, in packets that each stand alone.
pub fn write_receipts(
  instrument: InstrumentId,
  runs: [Run],
  max_size: ReceiptSize,
) -> List<List<u8>> {
  proved require have_no_gaps(runs)
  claim every packet in result {
    packet.size <= max_size
      and any index in 0..runs.size { has_run(packet, instrument, runs, index) }
  }

  claim every index in 0..runs.size {
    any packet in result { has_run(packet, instrument, runs, index) }
  }

  // A run is written before it's known to fit, so the draft has room for one too many.
  var draft = List.filled(min(max_size, (runs.size + 1) * max_run_size) + max_run_size, u8(0))
  var packets = List<List<u8>>(), next: Size = 0
  while next < runs.size {
    invariant every packet in packets {
      packet.size <= max_size
        and any index in 0..runs.size { has_run(packet, instrument, runs, index) }
    }

    (size, count) = draft_receipt(edit draft, instrument, runs[next..], max_size)
    prove has_runs(draft[..size], instrument, runs, next, next + count)
    prove every index in next..next + count { has_run(draft[..size], instrument, runs, index) }
    packets.push(draft[..size])
    next += count
  }

  packets
}

// Writes a receipt for as many of the runs as fit, and returns its size and how many those are.
inline fn draft_receipt(
  edit draft: [u8],
  instrument: InstrumentId,
  runs: [Run],
  max_size: ReceiptSize,
) -> (Size, Size) {
  proved require have_no_gaps(runs)
  claim result.0 <= min(max_size, draft.size) and 0 < result.1 <= runs.size
  claim is_receipt(draft[..result.0], instrument, runs[..result.1])

  (draft[0], draft[1]) = (receipt_tag, instrument)
  start = runs[0].span.start
  var size = varint.store(edit draft, 2, u64(start)), count: Size = 0
  proof any_run_fits(runs[0])
  while runs.get(count) is some(run) {
    invariant count <= runs.size and size <= draft.size and size + checksum_size <= max_size
    invariant draft[..size] == receipt_bytes(instrument, start, runs[..count])

    state = run.missing +% 1  // This makes `every_plane` 0, which takes one byte and not five.
    middle = varint.store(edit draft, size, u64(run.span.end - run.span.start))
    end = varint.store(edit draft, middle, state)
    if end + checksum_size > max_size { break }
    size = end
    count += 1
  }

  draft.store_le32(size, crc.crc32c(0, draft[..size]))
  (size + checksum_size, count)
}

pub fn write_requests(revision: u64, requests: [Request]) -> List<u8> {
  var packet: List<u8> = [requests_tag]
  leb128.put(edit packet, revision)
  for request in requests {
    packet.push(request.instrument)
    leb128.put(edit packet, u64(request.span.start))
    leb128.put(edit packet, u64(request.span.end - request.span.start))
    leb128.put(edit packet, request.boost)
  }

  add_checksum(edit packet)
  packet
}

pub fn read_uplink(packet: [u8]) -> Uplink fails PacketError {
  claim never panics
  claim terminates
  claim if succeeds and result is :receipt(_, runs) { have_no_gaps(runs) }

  var fields = cursor.new(without_checksum(packet) else fail :damaged)
  match read_byte(edit fields) {
    wire.receipt_tag => read_receipt(edit fields)
    wire.requests_tag => read_requests(edit fields)
    else => fail :invalid
  }
}

// The satellite reads just the runs that the ground wrote.
pub proof fn receipt_reads_back(packet: [u8], instrument: InstrumentId, runs: [Run]) {
  require is_receipt(packet, instrument, runs), runs.size <= 1 << 48

  claim read_uplink(packet) returns :receipt(id, found) and id == instrument and found == runs

  start = runs[0].span.start
  body = receipt_bytes(instrument, start, runs)
  checksum_comes_off(body)
  prove starts_with_varint(body[2..], u64(start))
  prove are_runs(after_varint(body[2..], u64(start)), start, runs)
}

fn read_receipt(edit fields: Cursor) -> Uplink fails PacketError {
  instrument = read_byte(edit fields)
  start = read_sample_number(edit fields)
  :receipt(instrument, read_runs(edit fields, start))
}

fn read_runs(edit fields: Cursor, first: SampleNumber) -> List<Run> fails PacketError {
  spec input = old fields.rest
  claim if succeeds { have_no_gaps(result) }
  claim every written: List<Run> {
    if are_runs(input, first, written) { succeeds and result == written }
  }

  var start = first, runs = List<Run>()
  runs.reserve(fields.remaining() / 2)
  while not fields.is_at_end() {
    decreases fields.remaining()
    invariant have_no_gaps(runs) and (runs.is_empty() or runs[runs.size - 1].span.end == start)
    invariant every written: List<Run> {
      if are_runs(input, first, written) {
        runs.is_prefix_of(written) and are_runs(fields.rest, start, written[runs.size..])
      }
    }

    prove every written: List<Run> {
      if are_runs(input, first, written) {
        starts_with_run(fields.rest, start, written[runs.size..])
      }
    } by {
      first_run_comes_off(fields.rest, start, written[runs.size..])
    }

    run = read_run(edit fields, start)
    runs.push(run)
    start = run.span.end
  }

  runs
}

inline fn read_run(edit fields: Cursor, start: SampleNumber) -> Run fails PacketError {
  spec input = old fields.rest
  claim if succeeds {
    result.span.start == start and fields.remaining() < input.size
  }

  claim every run: Run {
    if run.span.start == start and run.bytes().is_prefix_of(input) {
      succeeds and result == run and fields.rest == input[run.bytes().size..]
    }
  }

  (length, state) = varint.read_pair(edit fields) else fail :invalid
  Run { span: span_of(start, length), missing: (u32.of(state) else fail :invalid) -% 1 }
}

fn read_requests(edit fields: Cursor) -> Uplink fails PacketError {
  revision = read_varint(edit fields)
  var requests = List<Request>()
  while not fields.is_at_end() {
    decreases fields.remaining()

    instrument = read_byte(edit fields)
    start = read_sample_number(edit fields)
    span = span_of(start, read_varint(edit fields))
    boost = Weight.of(read_varint(edit fields)) else fail :invalid
    requests.push(Request { instrument, span, boost })
  }

  :requests(revision, requests)
}

fn span_of(start: SampleNumber, length: u64) -> Span fails PacketError {
  if length > u64(sample_number_limit - start) { fail :invalid }
  Span { start, end: start + Int(length) }
}

fn read_sample_number(edit fields: Cursor) -> SampleNumber fails PacketError {
  SampleNumber.of(read_varint(edit fields)) else fail :invalid
}

fn read_byte(edit fields: Cursor) -> u8 fails PacketError {
  fields.u8() catch _ { fail :invalid }
}

fn read_varint(edit fields: Cursor) -> u64 fails PacketError {
  claim every n: u64 {
    if starts_with_varint(old fields.rest, n) {
      succeeds and result == n and fields.rest == after_varint(old fields.rest, n)
    }
  }

  fields.varint() catch _ { fail :invalid }
}

pub fn add_checksum(edit bytes: List<u8>) { bytes.put_le32(crc.crc32c(0, bytes)) }

// Returns what came before the checksum, or none if that's wrong.
pub fn without_checksum(bytes: [u8]) -> [u8]? {
  claim if result is some(body) { bytes == with_checksum(body) }

  end = bytes.size - checksum_size
  checksum = try bytes.le32(end)
  if checksum == crc.crc32c(0, bytes[..end]) { bytes[..end] } else { none }
}
