// The state that the first release saved. It's still read, but no longer written.

import bytes { Bytes }
import sorted { SortedMap }
import ./block { Header, InstrumentId, PlaneSet, SampleNumber }
import ./delivery { Delivery }
import ./saving
import ./sender { Ledger, Stream }
import ./transpose
import ./wire { Request }

// A block with its planes end to end, bit 0 first.
data Block { header: Header, planes: List<u8> }
  where planes.size == header.depth() * transpose.plane_size(header.count)

fn Block.holding(self, held: PlaneSet) -> saving.Block {
  saving.Block { header: @header, held, listed: @header.all_planes(), planes: @planes }
}

data Stored { block: Block, serial: Size, delivery: Delivery }

pub data Sender {
  streams: Map<InstrumentId, Stream>,
  blocks: SortedMap<(InstrumentId, SampleNumber), Stored>,  // A block is under its first number.
  blocks_recorded: Size = 0,
  requests: List<Request> = [],
  revision: u64? = none,
}

pub Sender is Bytes

pub fn Sender.ledger(self) -> Ledger {
  Ledger {
    streams: @streams.values(),
    blocks_recorded: @blocks_recorded,
    requests: @requests,
    revision: @revision,
  }
}

// Visits each block with its serial and its delivery.
pub fn Sender.each_block<E>(self, visit: fn(saving.Block, Size, Delivery) fails E) fails E {
  for entry in @blocks.iter() {
    stored = entry.value
    visit(stored.block.holding(stored.delivery.unacknowledged), stored.serial, stored.delivery)
  }
}

// The missing planes are all zeros.
data Partial { block: Block, missing: PlaneSet }

// A block is under its instrument and the end of its span.
pub data Receiver { blocks: SortedMap<(InstrumentId, SampleNumber), Partial> }

pub Receiver is Bytes

pub fn Receiver.each_block<E>(self, visit: fn(saving.Block) fails E) fails E {
  for entry in @blocks.iter() {
    partial = entry.value
    visit(partial.block.holding(partial.block.header.all_planes() & ~partial.missing))
  }
}
