// Sends a spacecraft's measurements with their most important bits first.

pub module

import ./src/block
import ./src/receiver
import ./src/schedule
import ./src/sender
import ./src/wire

pub type ReceiptSize = wire.ReceiptSize

pub type Sender = sender.Sender
pub type Receiver = receiver.Receiver

pub type Instrument = sender.Instrument
pub type InstrumentId = block.InstrumentId
pub type SampleBits = schedule.SampleBits
pub type BlockSize = block.BlockSize
pub type Weight = schedule.Weight

pub type SampleNumber = block.SampleNumber
pub type Span = block.Span
pub type Range = block.Range

pub type SenderError = sender.SenderError
pub type PacketError = wire.PacketError
