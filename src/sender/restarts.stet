// Saves the satellite, and restores it after a restart.

part of sender

// Returns everything that the sender holds, with a checksum, for `restore` to read after a restart.
pub fn Sender.save(self) -> List<u8> {
  var parts = List<(Size, [Stored])>()
  for position, backlog in @backlogs {
    for part in backlog.blocks.chunks(blocks_per_part) { parts.push((position, part)) }
  }

  sizes = parts.map(((_, part)) => Size(part.sum(saved_size)))
  saving.write(
    concat([[saving.satellite_tag], bytes.encode(@ledger)]),
    sizes,
    (number, edit out) => {
      (position, part) = parts[number]
      write_blocks(part, @backlogs[position], edit out)
    },
  )
}

pub fn Sender.restore(saved: [u8]) -> Sender fails RestoreError {
  claim if succeeds { result.is_within_capacity() }

  body = wire.without_checksum(saved) else fail :damaged
  if body.first() != saving.satellite_tag { return from_first_format(body) }

  var at = 1
  var sender = from_ledger(bytes.try_decode_at<Ledger>(body, edit at) else fail :unreadable)
  var fields = cursor.new(body[at..])
  while not fields.is_at_end() {
    found = saving.read_block(edit fields)
    progress = saving.read_bytes(edit fields, progress_size)
    serial = Size.of(progress.load_le64(0)) else fail :unreadable
    delivery =
      Delivery.of(found.held, progress.load_le32(8), progress.load_le32(12)) else fail :unreadable

    sender.restore_block(found.header, serial, delivery, bit => found.plane(bit))
  }

  if sender.capacity() is some(capacity) and sender.held_bytes() > capacity { fail :unreadable }
  sender
}

// Saved state has the ledger, and then the blocks. Each has its unacknowledged planes, and is
// followed by its serial and the sets of planes that are unsent and never sent.
const progress_size = 16

// The blocks are saved this many at a time.
const blocks_per_part = 256

fn saved_size(stored: Stored) -> Size {
  if stored.delivery.is_complete() { return 0 }
  saving.block_size(stored.header, stored.delivery.unacknowledged) + progress_size
}

fn write_blocks(blocks: [Stored], backlog: Backlog, edit out: [u8]) {
  var at = 0
  for index, stored in blocks {
    if blocks.get(index + 2) is some(ahead) {
      backlog.store.prefetch_planes(ahead.slot, ahead.delivery.unacknowledged)
    }

    if stored.delivery.is_complete() { continue }
    held = stored.delivery.unacknowledged
    at += saving.write_block(edit out[at..], stored.header, held, backlog.store, stored.slot)
    out.store_le64(at, u64(stored.serial))
    out.store_le32(at + 8, stored.delivery.unsent)
    out.store_le32(at + 12, stored.delivery.never_sent)
    at += progress_size
  }
}

fn from_first_format(body: [u8]) -> Sender fails RestoreError {
  claim if succeeds { result.capacity() is none }

  found = bytes.try_decode<first_format.Sender>(body) else fail :unreadable
  var sender = from_ledger(Ledger {
    streams: found.streams.values(),
    blocks_recorded: found.blocks_recorded,
    requests: found.requests,
    revision: found.revision,
  })

  for entry in found.blocks.iter() {
    stored = entry.value
    whole = stored.block
    sender.restore_block(whole.header, stored.serial, stored.delivery, bit => whole.plane(bit))
  }

  sender
}

// No mission records this many blocks or sheds this many bytes, and a count that starts below it
// has as many again to go.
const count_limit = 1 << 55

fn from_ledger(take ledger: Ledger) -> Sender fails RestoreError {
  if ledger.blocks_recorded >= count_limit { fail :unreadable }
  if ledger.streams.any(stream => stream.shed_bytes >= count_limit) { fail :unreadable }
  sender = without_blocks(ledger) catch _ { fail :unreadable }
  if not sender.knows_instruments(sender.ledger.requests) { fail :unreadable }
  sender
}

// Adds a saved block, unless `record` couldn't have put it after the ones before it.
fn Sender.restore_block(
  edit self,
  header: Header,
  serial: Size,
  delivery: Delivery,
  plane: fn(Bit) -> [u8],
) fails RestoreError {
  proved require @queue is none
  claim @queue is none and @ledger == old @ledger

  position = @positions.get(header.instrument) else fail :unreadable
  stream = @ledger.streams[position]
  edit backlog = @backlogs[position]
  if not stream.instrument.can_measure(header.lowest)
      or not stream.instrument.can_measure(header.lowest + header.spread)
      or not (0 < delivery.unacknowledged <= header.all_planes())
      or header.end() > stream.next_number
      or serial >= @ledger.blocks_recorded {
    fail :unreadable
  }

  if backlog.blocks.last() is some(last)
      and (last.header.end() > header.first or last.serial >= serial) {
    fail :unreadable
  }

  backlog.push(header, serial, delivery, plane)
}
