// Sends a spacecraft's measurements with their most important bits first.

pub module

import ./src/block
import ./src/receiver
import ./src/wire

pub type Receiver = receiver.Receiver

pub type InstrumentId = block.InstrumentId
pub type SampleNumber = block.SampleNumber
pub type Span = block.Span
pub type Range = block.Range

pub type PacketError = wire.PacketError
