// The packets that cross the link. Each begins with a byte that says what it is, and ends with the
// CRC-32C of all that came before. Numbers in between are LEB128 varints.

import crc
import cursor { Cursor }
import leb128
import ./block { BlockSize, Header, SampleNumber, Value, sample_number_limit }
import ./transpose { Bit }

// Why a packet was refused. A packet that's refused changes nothing.
pub type PacketError =
  | damaged   // Its checksum is wrong.
  | invalid   // It's intact, but isn't a packet that this end of the link takes.
  | conflict  // It contradicts a packet that came earlier.

PacketError is Shown {
  fn text(self) -> Text {
    match self {
      :damaged => "the packet is damaged"
      :invalid => "the packet isn't one that this end of the link takes"
      :conflict => "the packet contradicts an earlier one"
    }
  }
}

const checksum_size = 4

// One plane of one block. The packet's first byte is the plane's bit.
pub data Plane { header: Header, bit: Bit, bytes: [u8] }
  where bit <= header.top_bit() and bytes.size == header.plane_size()

// The size of the packet for any of a block's planes.
pub fn plane_packet_size(header: Header) -> Size {
  2
    + varint_size(u64(header.first))
    + varint_size(u64(header.count))
    + varint_size(leb128.zigzag(header.lowest))
    + varint_size(header.spread)
    + header.plane_size()
    + checksum_size
}

pub fn write_plane(plane: Plane) -> List<u8> {
  header = plane.header
  var packet = List<u8>()
  packet.reserve(plane_packet_size(header))
  packet.push(u8(plane.bit))
  packet.push(header.instrument)
  leb128.put(edit packet, u64(header.first))
  leb128.put(edit packet, u64(header.count))
  leb128.put(edit packet, leb128.zigzag(header.lowest))
  leb128.put(edit packet, header.spread)
  packet.extend(plane.bytes)
  add_checksum(edit packet)
  packet
}

pub fn read_plane(packet: [u8]) -> Plane fails PacketError {
  var fields = cursor.new(without_checksum(packet) else fail :damaged)
  bit = Bit.of(read_byte(edit fields)) else fail :invalid
  header = read_header(edit fields)
  if bit > header.top_bit() or fields.remaining() != header.plane_size() { fail :invalid }
  Plane { header, bit, bytes: fields.rest }
}

fn read_header(edit fields: Cursor) -> Header fails PacketError {
  instrument = read_byte(edit fields)
  first = SampleNumber.of(read_varint(edit fields)) else fail :invalid
  count = BlockSize.of(read_varint(edit fields)) else fail :invalid
  lowest = Value.of(leb128.from_zigzag(read_varint(edit fields))) else fail :invalid
  spread = u32.of(read_varint(edit fields)) else fail :invalid
  if first + count > sample_number_limit { fail :invalid }
  Header { instrument, first, count, lowest, spread }
}

fn read_byte(edit fields: Cursor) -> u8 fails PacketError {
  fields.u8() catch _ { fail :invalid }
}

fn read_varint(edit fields: Cursor) -> u64 fails PacketError {
  fields.varint() catch _ { fail :invalid }
}

fn varint_size(n: u64) -> Size { (max(n.bit_width(), 1) + 6) / 7 }

pub fn add_checksum(edit bytes: List<u8>) { bytes.put_le32(crc.crc32c(0, bytes)) }

// Returns what came before the checksum, or none if that's wrong.
pub fn without_checksum(bytes: [u8]) -> [u8]? {
  end = bytes.size - checksum_size
  checksum = try bytes.le32(end)
  if checksum == crc.crc32c(0, bytes[..end]) { bytes[..end] } else { none }
}
