// Sends a spacecraft's measurements with their most important bits first. A Sender slices samples
// into bit planes and fills each radio pass with the most valuable ones. A Receiver rebuilds each
// sample as a range, which narrows as planes arrive.

pub module

import ./src/backlog
import ./src/block
import ./src/receiver
import ./src/sender
import ./src/wire

pub type Sender = sender.Sender
pub type Receiver = receiver.Receiver

pub type Instrument = sender.Instrument
pub type InstrumentId = block.InstrumentId
pub type SampleBits = backlog.SampleBits
pub type BlockSize = block.BlockSize
pub type Capacity = sender.Capacity
pub type RecentCount = sender.RecentCount
pub type Weight = block.Weight
pub type Request = wire.Request
pub type ReceiptSize = wire.ReceiptSize

pub type SampleNumber = block.SampleNumber
pub type Span = block.Span
pub type Range = block.Range

pub type SenderError = sender.SenderError
pub type PacketError = wire.PacketError
pub type RestoreError = wire.RestoreError

// Returns a packet that replaces all of the satellite's requests, so an empty list cancels them.
// Give each new list a higher revision, such as the time, so that a late packet can't undo it.
pub fn request_packet(revision: u64, requests: [Request]) -> List<u8> {
  wire.write_requests(revision, requests)
}
