// The planes that the ground has of one instrument.

part proofs/archive

import ./block { Header, InstrumentId, Range, SampleNumber, Span, has_plane, only_plane }
import ./catalog { Catalog, Partial, Position }
import ./rebuild { Rebuilder }
import ./store { Store }
import ./transpose { Bit }
import ./wire { PacketError, Plane }

pub type Archive {
  pub readonly catalog: Catalog,
  pub readonly store: Store = Store.new(),
  // The last plane's block was here, so the next is likely near.
  last_added: Position = Position {},
}
  claim every partial: Partial {
    if @catalog.has(partial) { is_stored(partial, @store) }
  }
  claim every a: Partial {
    every b: Partial {
      if @catalog.has(a) and @catalog.has(b) and a != b {
        a.slot + a.header.top_bit() < b.slot or b.slot + b.header.top_bit() < a.slot
      }
    }
  }

// The store has just the block's planes that aren't missing, and that's at least one.
pub spec fn is_stored(partial: Partial, store: Store) -> Bool {
  header = partial.header
  partial.missing < header.all_planes()
    and partial.slot + header.top_bit() < store.slot_count()
    and every bit in 0..header.top_bit() + 1 {
      store.contents(partial.slot + bit).size
        == if has_plane(partial.missing, bit) { 0 } else { header.plane_size() }
    }
}

// Says whether a plane with these very bytes has arrived.
pub spec fn Archive.has(self, plane: Plane) -> Bool {
  any partial: Partial { @catalog.has(partial) and @is_plane_of(partial, plane) }
}

pub spec fn Archive.is_plane_of(self, partial: Partial, plane: Plane) -> Bool {
  partial.header == plane.header
    and not has_plane(partial.missing, plane.bit)
    and @store.contents(partial.slot + plane.bit) == plane.bytes
}

pub spec fn Archive.plane_at(self, partial: Partial, bit: Bit) -> Plane {
  require @catalog.has(partial),
    bit <= partial.header.top_bit(),
    not has_plane(partial.missing, bit)
  claim @has(result)

  Plane { header: partial.header, bit, bytes: @store.contents(partial.slot + bit) }
}

// One of the planes that a block has.
pub spec fn Archive.some_plane(self, partial: Partial) -> Plane {
  require @catalog.has(partial)
  claim @has(result) and result.header == partial.header

  @plane_at(partial, partial.held().trailing_zeros())
}

pub fn Archive.new(instrument: InstrumentId) -> Archive {
  claim result.catalog.instrument == instrument and every plane: Plane { not result.has(plane) }

  Archive { catalog: Catalog.new(instrument) }
}

pub inline fn Archive.plane(self, partial: Partial, bit: Bit) -> [u8] {
  from self
  claim if @store.contents(partial.slot + bit).size == partial.header.plane_size() {
    result == @store.contents(partial.slot + bit)
  }

  @store.get(partial.slot + bit, partial.header.plane_size())
}

// Says whether a range is the one that the planes which have arrived give for a sample.
pub spec fn Archive.gives(self, number: Int, found: Range) -> Bool {
  opaque

  any partial: Partial {
    @catalog.has(partial) and @block_gives(partial, number, found)
  }
}

spec fn Archive.block_gives(self, partial: Partial, number: Int, found: Range) -> Bool {
  index = number - partial.header.first
  partial.header.covers(number)
    and rebuild.is_range(
      found,
      partial.header,
      partial.missing,
      index,
      bit => @store.contents(partial.slot + bit),
    )
}

// Returns a sample's range, or none if nothing has arrived about it.
pub fn Archive.range(self, number: SampleNumber) -> Range? {
  claim if result is some(found) { @gives(number, found) }
  claim if result is none {
    every plane: Plane { not (@has(plane) and plane.header.covers(number)) }
  }

  partial = try @catalog.block_of(number)
  index = number - partial.header.first
  found = rebuild.range(partial.header, partial.missing, index, bit => @plane(partial, bit))
  prove @block_gives(partial, number, found)
  found
}

pub fn Archive.each_range<E>(self, span: Span, visit: fn(SampleNumber, Range) fails E) fails E {
  claim before rebuild.report(number, found, _) {
    span.start <= number < span.end and @gives(number, found)
  } except [visit]

  claim if succeeds { @has_reported(span, block.sample_number_limit) }

  var rebuilder = Rebuilder.new(), at = @catalog.find(span.start)
  spec var done: Int = span.start
  while @catalog.starts_before(at, span.end) {
    invariant @catalog.is_first_from(at, done) and @has_reported(span, done)

    proof catalog.none_is_skipped(@catalog, at, done)
    partial = @catalog.block_at(at)
    at = @catalog.next(at)
    @prefetch_after(at, span)
    rebuilder.each_range(partial.header, partial.missing, span, bit => @plane(partial, bit), visit)
    spec done = partial.header.end()
  }

  proof catalog.none_is_skipped(@catalog, at, done)
}

// Each sample in `span` has been visited, of the blocks that end by `end`.
spec fn Archive.has_reported(self, span: Span, end: Int) -> Bool {
  every partial: Partial {
    every number in span.start..span.end {
      if @catalog.has(partial) and partial.header.covers(number) and partial.header.end() <= end {
        rebuild.report(number) called
      }
    }
  }
}

// Visits the blocks that have samples in `span`, in order, for a caller that reads their planes.
pub fn Archive.each_block<E>(self, span: Span, visit: fn(Partial) fails E) fails E {
  var at = @catalog.find(span.start)
  while @catalog.starts_before(at, span.end) {
    next = @catalog.next(at)
    @prefetch_after(next, span)
    visit(@catalog.block_at(at))
    at = next
  }
}

// Starts to load the planes of the block after this one, if they're both in `span`.
inline fn Archive.prefetch_after(self, at: Position, span: Span) {
  if @catalog.starts_before(at, span.end) and @catalog.starts_before(@catalog.next(at), span.end) {
    ahead = @catalog.block_at(@catalog.next(at))
    @store.prefetch_planes(ahead.slot, ahead.held())
  }
}

// Stores a plane, unless it's a repeat or contradicts what has arrived.
pub inline fn Archive.add(edit self, plane: Plane) fails PacketError {
  require plane.header.instrument == @catalog.instrument
  claim @catalog.instrument == old @catalog.instrument
  claim every other: Plane {
    @has(other) == ((old self).has(other) or (succeeds and other == plane))
  }

  claim fails == any other: Plane { (old self).has(other) and other.contradicts(plane) }

  header = plane.header
  var at = @catalog.find_near(header.first, @last_added)
  proof catalog.none_is_skipped(@catalog, at, header.first)
  if not @catalog.starts_before(at, header.end()) {
    at = @catalog.insert(at, header, @store.add_slots(header.top_bit() + 1))
  }

  @catalog.prefetch_after(at)
  partial = @catalog.block_at(at)
  @store.prefetch_later_slots(partial.slot)
  prove @catalog.has(partial)
  if partial.header != header {
    prove (old self).some_plane(partial).contradicts(plane)
    fail :conflict
  }

  if has_plane(partial.missing, plane.bit) {
    missing = partial.missing & ~only_plane(plane.bit)
    prove every bit in 0..32 {
      has_plane(missing, bit) == (has_plane(partial.missing, bit) and bit != plane.bit)
    }

    @store.put(partial.slot + plane.bit, 0, plane.bytes)
    @catalog.set_missing(at, missing)
    spec filled = Partial { ..partial, missing }
    prove @catalog.has(filled) and is_stored(filled, @store)
    prove every other: Partial {
      if (old @catalog).has(other) and other != partial {
        @catalog.has(other) and is_intact(other, @store, old @store)
      }
    }
  } else if plane.bytes != @store.get(partial.slot + plane.bit, plane.bytes.size) {
    prove (old self).plane_at(partial, plane.bit).contradicts(plane)
    fail :conflict
  }

  @last_added = at
}

// Drops the blocks that lie wholly inside `span`.
pub fn Archive.discard(edit self, span: Span) {
  claim @catalog.instrument == old @catalog.instrument
  claim every plane: Plane {
    @has(plane) == ((old self).has(plane) and not plane.header.is_inside(span))
  }

  var at = @catalog.find(span.start)
  spec var done: Int = span.start
  proof catalog.blocks_are_apart(@catalog)
  while @catalog.starts_before(at, span.end) {
    invariant @catalog.is_first_from(at, done) and @store.slot_count() == (old @store).slot_count()
    invariant every other: Partial {
      if @catalog.has(other) and (other.header.end() > done or not other.header.is_inside(span)) {
        is_intact(other, @store, old @store)
      }
    }

    proof catalog.none_is_skipped(@catalog, at, done)
    partial = @catalog.block_at(at)
    proof held_planes(partial)
    if span.start <= partial.header.first and partial.header.end() <= span.end {
      @store.release_planes(partial.slot, partial.held(), partial.header.plane_size())
      @store.retire_slots(partial.header.top_bit() + 1)
    }

    at = @catalog.next(at)
    spec done = partial.header.end()
  }

  @catalog.discard(span)
  @last_added = Position {}
  prove every plane: Plane {
    @has(plane) == ((old self).has(plane) and not plane.header.is_inside(span))
  }

  if @store.is_wasteful() { self = @repacked() }
}

// Returns the same blocks, with no room left over from those that were discarded.
fn Archive.repacked(self) -> Archive {
  claim result.catalog.instrument == @catalog.instrument
  claim every plane: Plane { result.has(plane) == @has(plane) }

  var packed = Archive.new(@catalog.instrument), at = @catalog.find(0)
  spec var done: Int = 0
  while @catalog.starts_before(at, block.sample_number_limit) {
    invariant every plane: Plane {
      packed.has(plane) == (@has(plane) and plane.header.end() <= done)
    }

    proof catalog.none_is_skipped(@catalog, at, done)
    partial = @catalog.block_at(at)
    packed.copy_block(self, partial)
    at = @catalog.next(at)
    spec done = partial.header.end()
  }

  proof catalog.none_is_skipped(@catalog, at, done)
  packed
}

fn Archive.copy_block(edit self, source: Archive, partial: Partial) {
  proved require source.catalog.has(partial)
  claim @catalog.instrument == old @catalog.instrument
  claim every plane: Plane {
    @has(plane) == ((old self).has(plane) or source.is_plane_of(partial, plane))
  }

  proof held_planes(partial)
  block.each_plane(partial.held(), bit => {
    invariant every other: Plane {
      @has(other)
        == ((old self).has(other) or (other.bit < bit and source.is_plane_of(partial, other)))
    }

    plane = Plane { header: partial.header, bit, bytes: source.plane(partial, bit) }
    @add(plane) catch _ { panic("these planes went together before") }
  })
}
