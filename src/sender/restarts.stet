// Saves the satellite, and restores it after a restart. src/saving.stet has the layout.

part of sender

// Returns everything that the sender holds, with a checksum, for `restore` to read after a restart.
pub fn Sender.save(self) -> List<u8> { saving.write_satellite(@ledger, @backlogs) }

pub fn Sender.restore(saved: [u8]) -> Sender fails RestoreError {
  claim if succeeds { result.is_within_capacity() }
  claim if succeeds { result.ledger == saving.read_satellite(saved).0 }

  (ledger, blocks) = saving.read_satellite(saved)
  var sender = from_ledger(ledger)
  blocks.each((found, serial, delivery) => sender.restore_block(found, serial, delivery))
  if sender.capacity() is some(capacity) and sender.held_bytes() > capacity { fail :unreadable }
  sender
}

// No mission records this many blocks or sheds this many bytes, and a count that starts below it
// has as many again to go.
const count_limit = 1 << 55

fn from_ledger(take ledger: Ledger) -> Sender fails RestoreError {
  if ledger.blocks_recorded >= count_limit { fail :unreadable }
  if ledger.streams.any(stream => stream.shed_bytes >= count_limit) { fail :unreadable }
  sender = without_blocks(ledger) catch _ { fail :unreadable }
  if not sender.knows_instruments(sender.ledger.requests) { fail :unreadable }
  sender
}

// Adds a saved block, unless `record` couldn't have put it after the ones before it.
fn Sender.restore_block(edit self, found: saving.Block, serial: Size, delivery: Delivery)
    fails RestoreError {
  proved require @queue is none
  claim @queue is none and @ledger == old @ledger

  header = found.header
  position = @positions.get(header.instrument) else fail :unreadable
  stream = @ledger.streams[position]
  edit backlog = @backlogs[position]
  if not stream.instrument.can_measure(header.lowest)
      or not stream.instrument.can_measure(header.lowest + header.spread)
      or not (0 < delivery.unacknowledged <= header.all_planes())
      or header.end() > stream.next_number
      or serial >= @ledger.blocks_recorded {
    fail :unreadable
  }

  if backlog.blocks.last() is some(last)
      and (last.header.end() > header.first or last.serial >= serial) {
    fail :unreadable
  }

  backlog.add_with_planes(header, serial, delivery, bit => found.plane(bit))
}
