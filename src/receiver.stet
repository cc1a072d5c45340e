// The ground's end of the link.

import bytes { Bytes }
import sorted { SortedMap }
import ./block { Block, Header, InstrumentId, PlaneSet, Range, SampleNumber, Span }
import ./block { has_plane, only_plane }
import ./rebuild
import ./wire { PacketError, ReceiptSize, RestoreError, Run, every_plane }

// A block that has at least one of its planes. The missing ones are all zeros.
data Partial { block: Block, missing: PlaneSet }

// Collects planes, in any order, and rebuilds each sample as a range.
pub type Receiver {
  // Blocks never overlap. Each is stored under its instrument and the end of its span, so the first
  // key after a sample's number leads to the only block that could hold it.
  blocks: SortedMap<(InstrumentId, SampleNumber), Partial>,
}

Receiver is Bytes

pub fn Receiver.new() -> Receiver { Receiver { blocks: SortedMap.new() } }

// Takes a packet from a pass. A repeat is harmless. It fails with `conflict` if different data has
// already arrived for the same sample numbers.
pub fn Receiver.receive(edit self, packet: [u8]) fails PacketError {
  plane = wire.read_plane(packet)
  header = plane.header
  key = (header.instrument, header.span().end)
  if edit @blocks.get(key) is some(partial) {
    partial.add(plane)
    return
  }

  if @blocks_after(header.instrument, header.first).next() is some(next)
      and next.value.block.header.first < header.span().end {
    fail :conflict
  }

  var partial = Partial { block: Block.blank(header), missing: header.all_planes() }
  partial.add(plane)
  _ = @blocks.put(key, partial)
}

fn Partial.add(edit self, plane: wire.Plane) fails PacketError {
  if plane.header != @block.header { fail :conflict }
  if has_plane(@missing, plane.bit) {
    @block.set_plane(plane.bit, plane.bytes)
    @missing &= ~only_plane(plane.bit)
  } else if plane.bytes != @block.plane(plane.bit) {
    fail :conflict
  }
}

// Returns a sample's range, or none if nothing has arrived about it.
pub fn Receiver.range(self, instrument: InstrumentId, number: SampleNumber) -> Range? {
  partial = (try @blocks_after(instrument, number).next()).value
  header = partial.block.header
  if number < header.first { return none }
  rebuild.range(header, partial.missing, number - header.first, bit => partial.block.plane(bit))
}

// Calls `visit` with the number and the range of each sample in `span`, in order, apart from those
// that nothing has arrived about. For many samples, it's much faster than `range`.
pub fn Receiver.each_range<E>(
  self,
  instrument: InstrumentId,
  span: Span,
  visit: fn(SampleNumber, Range) fails E,
) fails E {
  var rebuilder = rebuild.Rebuilder.new()
  for entry in @blocks_after(instrument, span.start) {
    partial = entry.value
    header = partial.block.header
    if header.first >= span.end { break }
    rebuilder.each_range(header, partial.missing, span, bit => partial.block.plane(bit), visit)
  }
}

// Returns packets that tell the satellite which planes have arrived, for an instrument's blocks
// that start in `span`. Each has at most `max_size` bytes, and is useful even if the others are
// lost.
pub fn Receiver.receipts(
  self,
  instrument: InstrumentId,
  span: Span = Span {},
  max_size: ReceiptSize = 256,
) -> List<List<u8>> {
  var runs = List<Run>(), covered = span.start
  for entry in @blocks_after(instrument, span.start) {
    held = entry.value.block.header.span()
    if held.start >= span.end { break }
    start = max(held.start, span.start)
    add_run(edit runs, Span { start: covered, end: start }, every_plane)
    covered = min(held.end, span.end)
    add_run(edit runs, Span { start, end: covered }, entry.value.missing)
  }

  // This reports the blocks that were sent last, if all of their packets were lost.
  add_run(edit runs, Span { start: covered, end: span.end }, every_plane)
  wire.write_receipts(instrument, runs, max_size)
}

// Neighbors that lack the same planes share a run, so any number of whole blocks takes a few bytes.
fn add_run(edit runs: List<Run>, span: Span, missing: PlaneSet) {
  if span.start == span.end { return }
  if edit runs.last() is some(last) and last.missing == missing {
    last.span.end = span.end
  } else {
    runs.push(Run { span, missing })
  }
}

// Drops an instrument's blocks that lie wholly inside `span`, once they've been used. Later
// receipts report them as missing, so the satellite would send again any that it still holds.
pub fn Receiver.discard(edit self, instrument: InstrumentId, span: Span) {
  ending_inside = @blocks_after(instrument, span.start).at_most((instrument, span.end))
  inside = ending_inside.filter_map((key, partial) => {
    if partial.block.header.first >= span.start { key } else { none }
  })

  for key in inside { _ = @blocks.remove(key) }
}

// An instrument's blocks that hold this sample or later ones, in order.
fn Receiver.blocks_after(
  self,
  instrument: InstrumentId,
  number: SampleNumber,
) -> sorted.Iter<(InstrumentId, SampleNumber), Partial> {
  from self

  @blocks.iter().greater_than((instrument, number)).at_most((instrument, block.sample_number_limit))
}

// Returns everything that the receiver holds, with a checksum. Store it before you send receipts,
// since they let the satellite erase its copy.
pub fn Receiver.save(self) -> List<u8> {
  var saved = bytes.encode(self)
  wire.add_checksum(edit saved)
  saved
}

pub fn Receiver.restore(saved: [u8]) -> Receiver fails RestoreError {
  body = wire.without_checksum(saved) else fail :damaged
  bytes.try_decode<Receiver>(body) else fail :unreadable
}
