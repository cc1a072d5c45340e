// The state that the first release saved. It's still read, but no longer written.

import bytes { Bytes }
import sorted { SortedMap }
import ./block { Block, InstrumentId, PlaneSet, SampleNumber }

// The missing planes are all zeros.
pub data Partial { block: Block, missing: PlaneSet }

// A block is under its instrument and the end of its span.
pub data Receiver { blocks: SortedMap<(InstrumentId, SampleNumber), Partial> }

pub Receiver is Bytes
