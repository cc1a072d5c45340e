// The samples and helpers that several files of tests share.

import codec
import /src/block { BlockSize, Span, Weight }
import /src/receiver { Receiver }
import /src/sender { Instrument, Sender }
import /src/wire

// A block of these has planes for bits 4 down to 0, in packets of 11 bytes.
pub const samples: List<u16> = [10, 20, 30, 40]

// Returns 0, `high`, 0, `high` and so on. A block of 400 up to 3 has two packets of 61 bytes.
pub fn alternating(count: Size, high: u16) -> List<u16> {
  List.filled_by(count, i => u16(i % 2) * high)
}

// It has instruments 1 and 2, of 12 bits. The arguments are for the second.
pub fn with_second(block_size: BlockSize = 1792, priority: Weight = 1) -> Sender {
  Sender.new([Instrument { id: 1, bits: 12 }, Instrument { id: 2, bits: 12, priority, block_size }])
}

// A plane's instrument, its block's first sample number, and its bit.
pub type PlaneId = (Int, Int, Int)

// Says which plane a packet has.
pub fn id_of(packet: [u8]) -> PlaneId {
  plane = wire.read_plane(packet) catch _ { panic("the satellite wrote it") }
  (Int(plane.header.instrument), Int(plane.header.first), Int(plane.bit))
}

// The blocks that tests use most have a letter, which stands for an instrument and a first number.
table letter_of(instrument: Int, first: Int) -> Str {
  1 | 0               => "A"
  1 | 4               => "B"
  1 | 8               => "C"
  1 | 0x100_0000_0000 => "R"  // It's the first after a restart, from 2^40.
  2 | 0               => "L"
  2 | 400             => "M"
  _ | _               => "?"
}

// Spells the packets' ids for short. A4 is block A's plane for bit 4.
pub fn names(packets: [List<u8>]) -> Text {
  packets.map(id_of).map(((id, first, bit)) => "{letter_of(id, first)}{bit}").join(" ")
}

// Names the planes that a pass would have, a block at a time.
pub fn unsent(satellite: Sender) -> Text {
  var twin = copy satellite
  names(twin.plan_pass(999).sorted_by(packet => (id_of(packet).0, id_of(packet).1)))
}

// Makes a pass that loses nothing, and names its planes.
pub fn make_pass(edit satellite: Sender, edit ground: Receiver, budget: Size) -> Text {
  packets = satellite.plan_pass(budget)
  for packet in packets { ground.receive(packet) }
  names(packets)
}

pub fn send_receipts(edit satellite: Sender, ground: Receiver, id: u8 = 1) {
  for receipt in ground.receipts(id) { satellite.receive(receipt) }
}

// The low and the high end of each of an instrument's ranges.
pub fn ranges(ground: Receiver, id: u8 = 1) -> List<(Int, Int)> {
  var found = List<(Int, Int)>()
  ground.each_range(id, Span {}, (_, range) => found.push((range.low, range.high)))
  found
}

pub fn from_hex(lines: [Str]) -> List<u8> { codec.from_hex(lines.join("")) else panic("it's hex") }
