// The bytes that each end saves. They're a tag, then what that end has to say, and then the same
// checksum as a packet has. Nearly all of it is blocks, with just the planes that are held.

import cursor { Cursor }
import parallel
import ./block { BlockSize, Header, InstrumentId, PlaneSet, SampleNumber, Span, Value }
import ./checksum
import ./store { Slot, Store }
import ./transpose { Bit }
import ./wire { RestoreError }

// No state in the first format begins with one of these.
pub const satellite_tag: u8 = 0xf2
pub const ground_tag: u8 = 0xf3
const dispute_tag: u8 = 0xf4

// Returns saved state that has `head`, and then parts of the given sizes. `write_part` fills in one
// of those. Most of the time goes on waiting for memory, so the parts are written on all cores.
pub fn write(head: [u8], sizes: [Size], write_part: pure fn(Size, edit [u8])) -> List<u8> {
  var bounds: List<Int> = [head.size], end = head.size
  for size in sizes {
    end += size
    bounds.push(end)
  }

  var saved = List.filled(end + 4, u8(0))
  saved[..head.size].copy_from(head)
  shares = parallel.map_parts(edit saved, bounds, (number, edit part) => {
    write_part(number, edit part)
    checksum.share(part, end - bounds[number + 1])  // The part is still in the cache.
  })

  var whole = checksum.share(head, end - head.size)
  for share in shares { whole ^= share }
  saved.store_le32(end, whole)
  saved
}

// A block is saved as its header, the set of planes that are held, and those planes, lowest first.
// Numbers have fixed widths, low byte first.
const description_size = 29

pub fn block_size(header: Header, held: PlaneSet) -> Size {
  description_size + held.count_ones() * header.plane_size()
}

// Writes a block at the start of `out`, and returns its size.
pub fn write_block(
  edit out: [u8],
  header: Header,
  held: PlaneSet,
  store: Store,
  slot: Slot,
) -> Size {
  edit description = out[..description_size]
  description[0] = header.instrument
  description.store_le64(1, u64(header.first))
  description.store_le32(9, u32(header.count))
  description.store_le64(13, u64.wrap(header.lowest))
  description.store_le32(21, header.spread)
  description.store_le32(25, held)

  size = header.plane_size()
  var at: Size = description_size
  block.each_plane(held, bit => {
    out[at..][..size].copy_from(store.get(slot + bit, size))
    at += size
  })

  at
}

// A block as it was saved. It holds at least one plane.
pub data Block { header: Header, held: PlaneSet, planes: [u8] }

pub fn Block.plane(self, bit: Bit) -> [u8] {
  size = @header.plane_size()
  @planes[(@held & (block.only_plane(bit) - 1)).count_ones() * size..][..size]
}

pub fn read_block(edit fields: Cursor) -> Block fails RestoreError {
  description = read_bytes(edit fields, description_size)
  first = SampleNumber.of(description.load_le64(1)) else fail :unreadable
  count = BlockSize.of(description.load_le32(9)) else fail :unreadable
  lowest = Value.of(Int.wrap(description.load_le64(13))) else fail :unreadable
  if first + count > block.sample_number_limit { fail :unreadable }
  spread = description.load_le32(21)
  header = Header { instrument: description[0], first, count, lowest, spread }

  held = description.load_le32(25)
  if held == 0 or held > header.all_planes() { fail :unreadable }
  Block { header, held, planes: read_bytes(edit fields, held.count_ones() * header.plane_size()) }
}

// The ground's disputes come before its tag, so state with none is as it was before there were any.
// Each is a tag of its own, the instrument, and the span's start and end.
const dispute_size = 18

pub fn write_dispute(edit out: List<u8>, instrument: InstrumentId, span: Span) {
  out.extend([dispute_tag, instrument])
  out.put_le64(u64(span.start))
  out.put_le64(u64(span.end))
}

pub fn read_disputes(edit fields: Cursor) -> List<(InstrumentId, Span)> fails RestoreError {
  var disputes = List<(InstrumentId, Span)>()
  while fields.rest.first() == dispute_tag {
    dispute = read_bytes(edit fields, dispute_size)
    start = SampleNumber.of(dispute.load_le64(2)) else fail :unreadable
    end = SampleNumber.of(dispute.load_le64(10)) else fail :unreadable
    if start >= end { fail :unreadable }
    disputes.push((dispute[1], Span { start, end }))
  }

  disputes
}

pub fn read_bytes(edit fields: Cursor, count: Size) -> [u8] fails RestoreError {
  fields.bytes(count) catch _ { fail :unreadable }
}
