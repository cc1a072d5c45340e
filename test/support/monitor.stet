// Checks each pass of a script against the rules, knowing only the packets that have gone by. It
// reads them by README.md's description, and not with the package's own code.

import cursor
import downlink { Instrument, Sender }

// A block's instrument, and its first sample's number.
type BlockId = (u8, u64)

data Label { block: BlockId, bit: Int, top_bit: Int }

fn Label.of(packet: [u8]) -> Label {
  var fields = cursor.new(packet)
  bit = Int(fields.u8())
  block = (fields.u8(), fields.varint())
  _count = fields.varint()
  _lowest = fields.varint()
  Label { block, bit, top_bit: max(fields.varint().bit_width(), 1) - 1 }
}

// Each map has a bit for each of a block's planes.
pub type Monitor {
  instruments: List<Instrument>,
  sent: Map<BlockId, Int> = Map(),
  arrived: Map<BlockId, Int> = Map(),
}

pub fn Monitor.new(instruments: [Instrument]) -> Monitor { Monitor { instruments } }

// The scripts make no requests, so nothing has a boost.
fn Monitor.value(self, label: Label) -> Int {
  instrument = @instruments.first_where(it => it.id == label.block.0) else panic("it's listed")
  place = if label.bit == label.top_bit { 31 } else { 32 - instrument.bits + label.bit }
  Int(instrument.priority) << place
}

// Returns the satellite's next pass, or panics if that breaks a rule.
pub fn Monitor.plan_pass(
  edit self,
  edit satellite: Sender,
  budget: Size,
  overhead: u32,
  repeat_top: Bool = false,
) -> List<List<u8>> {
  packets = satellite.plan_pass(budget, overhead, repeat_top)
  spent = packets.sum(packet => packet.size + overhead)
  if spent > budget {
    panic("a pass took {spent} bytes, and its budget was {budget}")
  }

  if not satellite.plan_pass(budget - spent, overhead).is_empty() {
    panic("a pass left out a plane that fits")
  }

  var last_value = Int.max_value(), at = 0, room: Int = budget
  while packets.get(at) is some(packet) {
    label = Label.of(packet)
    value = @value(label)
    if value > last_value { panic("{label} came after a less valuable plane") }
    last_value = value

    edit sent = @sent.get_or_insert(label.block, 0)
    higher = (2 << label.top_bit) - (2 << label.bit)
    if sent & higher != higher { panic("{label} came before a higher plane") }
    if (sent >> label.bit) & 1 == 1 { panic("{label} was sent twice") }
    sent |= 1 << label.bit

    at += 1
    cost = packet.size + overhead
    room -= cost
    if repeat_top and label.bit == label.top_bit and cost <= room {
      if at == packets.size or packets[at] != packet { panic("{label} has no copy") }
      at += 1
      room -= cost
    }
  }

  packets
}

pub fn Monitor.note_arrival(edit self, packet: [u8]) {
  label = Label.of(packet)
  @arrived.get_or_insert(label.block, 0) |= 1 << label.bit
}

// Once the satellite has had every receipt, a plane that was lost counts as unsent again.
pub fn Monitor.note_receipts(edit self) { @sent = @arrived }
