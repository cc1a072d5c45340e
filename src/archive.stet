// The planes that the ground has of one instrument.

import ./block { InstrumentId, Span, has_plane, only_plane }
import ./catalog { Catalog, Partial, Position }
import ./store { Store }
import ./transpose { Bit }
import ./wire { PacketError, Plane }

pub type Archive {
  pub readonly catalog: Catalog,
  pub readonly store: Store = Store.new(),
  recent: Position = Position {},  // The last plane's block was here, so the next is likely near.
}

pub fn Archive.new(instrument: InstrumentId) -> Archive {
  Archive { catalog: Catalog.new(instrument) }
}

pub inline fn Archive.plane(self, partial: Partial, bit: Bit) -> [u8] {
  from self

  @store.get(partial.slot + bit, partial.header.plane_size())
}

// Visits the blocks that have samples in `span`, in order, for a caller that reads their planes.
pub fn Archive.each_block<E>(self, span: Span, visit: fn(Partial) fails E) fails E {
  var at = @catalog.find(span.start)
  while @catalog.starts_before(at, span.end) {
    next = @catalog.next(at)
    @prefetch_after(next, span)
    visit(@catalog.block_at(at))
    at = next
  }
}

// Starts to load the planes of the block after this one, if they're both in `span`.
inline fn Archive.prefetch_after(self, at: Position, span: Span) {
  if @catalog.starts_before(at, span.end) and @catalog.starts_before(@catalog.next(at), span.end) {
    ahead = @catalog.block_at(@catalog.next(at))
    @store.prefetch_planes(ahead.slot, ahead.held())
  }
}

// Stores a plane, unless it's a repeat or contradicts what has arrived.
pub inline fn Archive.add(edit self, plane: Plane) fails PacketError {
  require plane.header.instrument == @catalog.instrument

  header = plane.header
  var at = @catalog.find_near(header.first, @recent)
  if not @catalog.starts_before(at, header.end()) {
    at = @catalog.insert(at, header, @store.add_slots(header.top_bit() + 1))
  }

  @catalog.prefetch_after(at)
  partial = @catalog.block_at(at)
  @store.prefetch_later_slots(partial.slot)
  if partial.header != header { fail :conflict }
  if has_plane(partial.missing, plane.bit) {
    @store.put(partial.slot + plane.bit, 0, plane.bytes)
    @catalog.set_missing(at, partial.missing & ~only_plane(plane.bit))
  } else if plane.bytes != @store.get(partial.slot + plane.bit, plane.bytes.size) {
    fail :conflict
  }

  @recent = at
}

// Drops the blocks that lie wholly inside `span`.
pub fn Archive.discard(edit self, span: Span) {
  var at = @catalog.find(span.start)
  while @catalog.starts_before(at, span.end) {
    partial = @catalog.block_at(at)
    if span.start <= partial.header.first and partial.header.end() <= span.end {
      @store.release_planes(partial.slot, partial.held(), partial.header.plane_size())
      @store.retire_slots(partial.header.top_bit() + 1)
    }

    at = @catalog.next(at)
  }

  @catalog.discard(span)
  @recent = Position {}
  if @store.is_wasteful() { self = @repacked() }
}

// Returns the same blocks, with no room left over from those that were discarded.
fn Archive.repacked(self) -> Archive {
  var packed = Archive.new(@catalog.instrument), at = Position {}
  while @catalog.starts_before(at, block.sample_number_limit) {
    partial = @catalog.block_at(at)
    block.each_plane(partial.held(), bit => {
      plane = Plane { header: partial.header, bit, bytes: @plane(partial, bit) }
      packed.add(plane) catch _ { panic("these planes went together before") }
    })

    at = @catalog.next(at)
  }

  packed
}
