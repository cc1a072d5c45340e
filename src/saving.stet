// The bytes that each end saves. This file has all of their layout, which is:
// - For the satellite, its tag, its ledger as `bytes.encode` writes it, each block followed by its
//   progress, and the checksum.
// - For the ground, each dispute, its tag, each block, and the checksum. So state with no disputes
//   is as it was before there were any.
//
// A block is its description, and then just the planes that are held, lowest first. The checksum is
// the same as a packet's. State with no tag is from the first release, and first_format.stet has
// its types.

import bytes
import cursor { Cursor }
import parallel
import ./archive { Archive }
import ./backlog { Backlog, Stored }
import ./block { BlockSize, Header, InstrumentId, PlaneSet, SampleNumber, Span, Value }
import ./catalog { Partial }
import ./checksum
import ./delivery { Delivery }
import ./disputes { Disputes }
import ./first_format
import ./sender { Ledger }
import ./store { Slot, Store }
import ./transpose { Bit }
import ./wire { RestoreError }

// No state in the first format begins with one of these.
pub const satellite_tag: u8 = 0xf2
const ground_tag: u8 = 0xf3
const dispute_tag: u8 = 0xf4

// These say where each field starts, and `size` is where the last one ends. Numbers have their low
// byte first, and a set of planes has a bit for each.
table Description | at: Size {
  instrument      | 0
  first           | 1
  count           | 9
  lowest          | 13
  spread          | 21
  held            | 25
  size            | 29
}

table Progress | at: Size {
  serial       | 0
  unsent       | 8
  never_sent   | 12
  size         | 16
}

// Each dispute has a tag of its own, and then these.
table Dispute | at: Size {
  instrument  | 0
  start       | 1
  end         | 9
  size        | 17
}

// The satellite's blocks are saved this many at a time.
const blocks_per_part = 256

pub fn write_satellite(ledger: Ledger, backlogs: [Backlog]) -> List<u8> {
  var parts = List<(Size, [Stored])>()
  for position, backlog in backlogs {
    for part in backlog.blocks.chunks(blocks_per_part) { parts.push((position, part)) }
  }

  sizes = parts.map(((_, part)) => Size(part.sum(size_on_satellite)))
  write(concat([[satellite_tag], bytes.encode(ledger)]), sizes, (number, edit out) => {
    (position, part) = parts[number]
    write_satellite_part(edit out, part, backlogs[position].store)
  })
}

fn size_on_satellite(stored: Stored) -> Size {
  if stored.delivery.is_all_gone() { return 0 }
  block_size(stored.header, stored.delivery.unacknowledged) + Progress.size.at
}

fn write_satellite_part(edit out: [u8], blocks: [Stored], store: Store) {
  var at = 0
  for index, stored in blocks {
    // These planes can load while this block and the next are copied.
    if blocks.get(index + 2) is some(ahead) {
      store.prefetch_planes(ahead.slot, ahead.delivery.unacknowledged)
    }

    if stored.delivery.is_all_gone() { continue }
    held = stored.delivery.unacknowledged
    at += write_block(edit out[at..], stored.header, held, store, stored.slot)
    write_progress(edit out[at..][..Progress.size.at], stored)
    at += Progress.size.at
  }
}

// A satellite's blocks, which have yet to be read.
pub type SatelliteBlocks = current([u8]) | first_format(first_format.Sender)

pub fn read_satellite(saved: [u8]) -> (Ledger, SatelliteBlocks) fails RestoreError {
  claim if succeeds and result.1 is :first_format(_) { result.0.capacity is none }

  body = wire.without_checksum(saved) else fail :damaged
  if body.first() != satellite_tag {
    found = bytes.try_decode<first_format.Sender>(body) else fail :unreadable
    return (found.ledger(), :first_format(found))
  }

  var at = 1
  ledger = bytes.try_decode_at<Ledger>(body, edit at) else fail :unreadable
  (ledger, :current(body[at..]))
}

// Visits each block with its serial and its delivery.
pub fn SatelliteBlocks.each(self, visit: fn(Block, Size, Delivery) fails RestoreError)
    fails RestoreError {
  match self {
    :first_format(found) => found.each_block(visit)
    :current(blocks) => {
      var fields = cursor.new(blocks)
      while not fields.is_at_end() {
        found = read_block(edit fields)
        (serial, delivery) = read_progress(edit fields, found.held)
        visit(found, serial, delivery)
      }
    }
  }
}

pub fn write_ground(disputes: Disputes, archives: [Archive]) -> List<u8> {
  var head = List<u8>()
  for id in 0..256 {
    for dispute in disputes.list(u8(id)) { write_dispute(edit head, u8(id), dispute) }
  }

  head.push(ground_tag)
  var parts = List<(Size, Span)>(), sizes = List<Size>()
  for position, archive in archives {
    archive.catalog.each_part(size_on_ground, (span, size) => {
      parts.push((position, span))
      sizes.push(size)
    })
  }

  write(head, sizes, (number, edit out) => {
    (position, span) = parts[number]
    write_ground_part(edit out, archives[position], span)
  })
}

fn size_on_ground(partial: Partial) -> Size { block_size(partial.header, partial.held()) }

fn write_ground_part(edit out: [u8], archive: Archive, span: Span) {
  var at = 0
  archive.each_block(span, partial => {
    at += write_block(edit out[at..], partial.header, partial.held(), archive.store, partial.slot)
  })
}

// Visits each of the ground's blocks, and returns its disputes.
pub fn read_ground(saved: [u8], visit: fn(Block) fails RestoreError) -> List<(InstrumentId, Span)>
    fails RestoreError {
  body = wire.without_checksum(saved) else fail :damaged
  var fields = cursor.new(body), disputes = List<(InstrumentId, Span)>()
  while skip_tag(edit fields, dispute_tag) { disputes.push(read_dispute(edit fields)) }
  if not skip_tag(edit fields, ground_tag) {
    found = bytes.try_decode<first_format.Receiver>(body) else fail :unreadable
    found.each_block(visit)
    return []
  }

  while not fields.is_at_end() { visit(read_block(edit fields)) }
  disputes
}

// A block as it was saved. `planes` has those that are `listed` end to end, lowest first. Only the
// first format lists any that aren't held.
pub data Block { header: Header, held: PlaneSet, listed: PlaneSet, planes: [u8] }

pub fn Block.plane(self, bit: Bit) -> [u8] {
  size = @header.plane_size()
  @planes[(@listed & (block.only_plane(bit) - 1)).count_ones() * size..][..size]
}

fn block_size(header: Header, held: PlaneSet) -> Size {
  Description.size.at + held.count_ones() * header.plane_size()
}

// Writes a block at the start of `out`, and returns its size.
fn write_block(edit out: [u8], header: Header, held: PlaneSet, store: Store, slot: Slot) -> Size {
  edit description = out[..Description.size.at]
  description[Description.instrument.at] = header.instrument
  description.store_le64(Description.first.at, u64(header.first))
  description.store_le32(Description.count.at, u32(header.count))
  description.store_le64(Description.lowest.at, u64.wrap(header.lowest))
  description.store_le32(Description.spread.at, header.spread)
  description.store_le32(Description.held.at, held)

  size = header.plane_size()
  var at: Size = Description.size.at
  block.each_plane(held, bit => {
    out[at..][..size].copy_from(store.get(slot + bit, size))
    at += size
  })

  at
}

fn read_block(edit fields: Cursor) -> Block fails RestoreError {
  description = read_bytes(edit fields, Description.size.at)
  instrument = description[Description.instrument.at]
  first = SampleNumber.of(description.load_le64(Description.first.at)) else fail :unreadable
  count = BlockSize.of(description.load_le32(Description.count.at)) else fail :unreadable
  lowest = Value.of(Int.wrap(description.load_le64(Description.lowest.at))) else fail :unreadable
  spread = description.load_le32(Description.spread.at)
  held = description.load_le32(Description.held.at)

  if first + count > block.sample_number_limit { fail :unreadable }
  header = Header { instrument, first, count, lowest, spread }
  if held == 0 or held > header.all_planes() { fail :unreadable }
  planes = read_bytes(edit fields, held.count_ones() * header.plane_size())
  Block { header, held, listed: held, planes }
}

fn write_progress(edit progress: [u8], stored: Stored) {
  progress.store_le64(Progress.serial.at, u64(stored.serial))
  progress.store_le32(Progress.unsent.at, stored.delivery.unsent)
  progress.store_le32(Progress.never_sent.at, stored.delivery.never_sent)
}

// Returns the serial and the delivery of a block that holds these planes.
fn read_progress(edit fields: Cursor, held: PlaneSet) -> (Size, Delivery) fails RestoreError {
  progress = read_bytes(edit fields, Progress.size.at)
  serial = Size.of(progress.load_le64(Progress.serial.at)) else fail :unreadable
  unsent = progress.load_le32(Progress.unsent.at)
  never_sent = progress.load_le32(Progress.never_sent.at)
  (serial, Delivery.of(held, unsent, never_sent) else fail :unreadable)
}

fn write_dispute(edit out: List<u8>, instrument: InstrumentId, span: Span) {
  out.push(dispute_tag)
  out.grow_by(Dispute.size.at, 0)
  edit dispute = out[out.size - Dispute.size.at..]
  dispute[Dispute.instrument.at] = instrument
  dispute.store_le64(Dispute.start.at, u64(span.start))
  dispute.store_le64(Dispute.end.at, u64(span.end))
}

fn read_dispute(edit fields: Cursor) -> (InstrumentId, Span) fails RestoreError {
  dispute = read_bytes(edit fields, Dispute.size.at)
  start = SampleNumber.of(dispute.load_le64(Dispute.start.at)) else fail :unreadable
  end = SampleNumber.of(dispute.load_le64(Dispute.end.at)) else fail :unreadable
  if start >= end { fail :unreadable }
  (dispute[Dispute.instrument.at], Span { start, end })
}

// Returns saved state that has `head`, and then parts of the given sizes. `write_part` fills in one
// of those. Most of the time goes on waiting for memory, so the parts are written on all cores.
fn write(head: [u8], sizes: [Size], write_part: pure fn(Size, edit [u8])) -> List<u8> {
  var bounds: List<Int> = [head.size], end = head.size
  for size in sizes {
    end += size
    bounds.push(end)
  }

  var saved = List.filled(end + 4, u8(0))
  saved[..head.size].copy_from(head)
  shares = parallel.map_parts(edit saved, bounds, (number, edit part) => {
    write_part(number, edit part)
    checksum.share(part, end - bounds[number + 1])  // The part is still in the cache.
  })

  var whole = checksum.share(head, end - head.size)
  for share in shares { whole ^= share }
  saved.store_le32(end, whole)
  saved
}

// Moves past a tag if it comes next, and says whether it did.
fn skip_tag(edit fields: Cursor, tag: u8) -> Bool fails RestoreError {
  is_next = fields.rest.first() == tag
  if is_next { _ = read_bytes(edit fields, 1) }
  is_next
}

fn read_bytes(edit fields: Cursor, count: Size) -> [u8] fails RestoreError {
  fields.bytes(count) catch _ { fail :unreadable }
}
