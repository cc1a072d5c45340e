// The state that the first release saved. It's still read, but no longer written.

import bytes { Bytes }
import sorted { SortedMap }
import ./block { Header, InstrumentId, PlaneSet, SampleNumber }
import ./delivery { Delivery }
import ./sender { Stream }
import ./transpose { Bit }
import ./wire { Request }

// A block with its planes end to end, bit 0 first.
pub data Block { header: Header, planes: List<u8> }
  where planes.size == header.depth() * transpose.plane_size(header.count)

pub fn Block.plane(self, bit: Bit) -> [u8] {
  require bit <= @header.top_bit()

  size = @header.plane_size()
  @planes[bit * size..][..size]
}

pub data Stored { block: Block, serial: Size, delivery: Delivery }

pub data Sender {
  streams: Map<InstrumentId, Stream>,
  blocks: SortedMap<(InstrumentId, SampleNumber), Stored>,  // A block is under its first number.
  blocks_recorded: Size = 0,
  requests: List<Request> = [],
  revision: u64? = none,
}

pub Sender is Bytes

// The missing planes are all zeros.
pub data Partial { block: Block, missing: PlaneSet }

// A block is under its instrument and the end of its span.
pub data Receiver { blocks: SortedMap<(InstrumentId, SampleNumber), Partial> }

pub Receiver is Bytes
