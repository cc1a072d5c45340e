// The blocks of one instrument that the ground has planes of.

import ./block { Header, InstrumentId, PlaneSet, SampleNumber, Span, Value, has_plane, only_plane }
import ./search
import ./store { Slot, Store }
import ./transpose { Bit }
import ./wire { PacketError, Plane, every_plane }

// A block that has at least one of its planes. The plane of bit `b` belongs in `slot + b`.
pub data Partial { header: Header, missing: PlaneSet, slot: Slot }

// The blocks are cut into chunks, so that one can be inserted anywhere without moving many others.
const chunk_limit = 256

// Blocks that arrive in order leave room in each chunk for those whose first packet was lost.
const chunk_fill = 224

// A block is kept in two halves. Searches and receipts only read this one, so it's small.
data Extent { first: SampleNumber, count: u32, missing: PlaneSet }
  where 1 <= count <= 1 << 20 and first + count <= block.sample_number_limit

data Detail { lowest: Value, spread: u32, slot: Slot }

// Blocks in order. `run_starts` has a bit for each one that doesn't just carry on from the one
// before it, with no gap and the same planes missing. A receipt only has to look at those.
data Chunk { extents: List<Extent> = [], details: List<Detail> = [], run_starts: [u64; 4] = [0; 4] }

// Where a block is. The position after the last block is the start of a chunk that doesn't exist.
data Position { chunk: Size = 0, index: Size = 0 }

// Blocks never overlap, and no chunk is empty.
pub type Archive {
  pub readonly instrument: InstrumentId,
  chunks: List<Chunk> = [],
  ends: List<SampleNumber> = [],  // Each chunk's last block ends here.
  pub readonly store: Store = Store.new(),
  recent: Position = Position {},  // The last plane's block was here, so the next is likely near.
}

pub fn Archive.new(instrument: InstrumentId) -> Archive { Archive { instrument } }

pub fn Partial.held(self) -> PlaneSet { @header.all_planes() & ~@missing }

fn Extent.end(self) -> SampleNumber { @first + @count }

inline fn Chunk.block(self, index: Size, instrument: InstrumentId) -> Partial {
  Extent { first, count, missing } = @extents[index]
  Detail { lowest, spread, slot } = @details[index]
  Partial { header: Header { instrument, first, count, lowest, spread }, missing, slot }
}

pub inline fn Archive.plane(self, partial: Partial, bit: Bit) -> [u8] {
  from self

  @store.get(partial.slot + bit, partial.header.plane_size())
}

// Returns the position of the first block that holds this sample or later ones.
fn Archive.find(self, number: SampleNumber) -> Position {
  at = @ends.partition_point(end => end <= number)
  chunk = @chunks.get(at) else return Position { chunk: at }
  near = search.guess(number, @ends.get(at - 1) else 0, @ends[at], chunk.extents.size)
  chunk.details.prefetch(near)
  index = search.partition_point_near(chunk.extents, near, extent => extent.end() <= number)
  Position { chunk: at, index }
}

// Does what `find` does. A pass goes through blocks in order, so it tries the next few first.
inline fn Archive.find_near_recent(self, number: SampleNumber) -> Position {
  if number >= (@ends.last() else 0) { return Position { chunk: @chunks.size } }
  extents = @chunks[@recent.chunk].extents
  end = min(@recent.index + 16, extents.size)
  if extents[@recent.index].first <= number <= extents[end - 1].first {
    for index in @recent.index..end {
      if number < extents[index].end() { return Position { chunk: @recent.chunk, index } }
    }
  }

  @find(number)
}

// Returns the block that holds a sample.
pub fn Archive.block_of(self, number: SampleNumber) -> Partial? {
  at = @find(number)
  partial = (try @chunks.get(at.chunk)).block(at.index, @instrument)
  if partial.header.first <= number { partial } else { none }
}

// Visits the blocks that have samples in `span`, in order, for a caller that reads their planes.
pub fn Archive.each_block<E>(self, span: Span, visit: fn(Partial) fails E) fails E {
  start = @find(span.start)
  for number in start.chunk..@chunks.size {
    chunk = @chunks[number]
    for index in (if number == start.chunk { start.index } else { 0 })..chunk.extents.size {
      if chunk.extents[index].first >= span.end { return }
      if index + 2 < chunk.extents.size and chunk.extents[index + 2].first < span.end {
        ahead = chunk.block(index + 2, @instrument)
        @store.prefetch_planes(ahead.slot, ahead.held())
      }

      visit(chunk.block(index, @instrument))
    }
  }
}

// Cuts the blocks into spans of a few hundred, and visits each span with the total of its blocks'
// sizes.
pub fn Archive.each_part(self, size_of: fn(Partial) -> Size, visit: fn(Span, Size)) {
  for number, chunk in @chunks {
    var size: Size = 0
    for index in 0..chunk.extents.size { size += size_of(chunk.block(index, @instrument)) }
    visit(Span { start: chunk.extents[0].first, end: @ends[number] }, size)
  }
}

// Stores a plane, unless it's a repeat or contradicts what has arrived.
pub inline fn Archive.add(edit self, plane: Plane) fails PacketError {
  header = plane.header
  var at = @find_near_recent(header.first)
  if at.chunk == @chunks.size or @chunks[at.chunk].extents[at.index].first >= header.end() {
    at = @insert(at, header)
  }

  edit chunk = @chunks[at.chunk]
  chunk.extents.prefetch(at.index + 20)
  chunk.details.prefetch(at.index + 8)
  partial = chunk.block(at.index, @instrument)
  @store.prefetch_later_slots(partial.slot)
  if partial.header != header { fail :conflict }
  if has_plane(partial.missing, plane.bit) {
    @store.put(partial.slot + plane.bit, 0, plane.bytes)
    chunk.extents[at.index].missing = partial.missing & ~only_plane(plane.bit)
    chunk.mark_run_start(at.index)
    if at.index + 1 < chunk.extents.size { chunk.mark_run_start(at.index + 1) }
  } else if plane.bytes != @store.get(partial.slot + plane.bit, plane.bytes.size) {
    fail :conflict
  }

  @recent = at
}

// Puts a block with no planes before the one at `next`, and returns its position. The caller marks
// whether the two start runs.
fn Archive.insert(edit self, next: Position, header: Header) -> Position {
  var at = next
  if at.chunk == @chunks.size {
    if not (@chunks.last() is some(last) and last.extents.size < chunk_fill) {
      @chunks.push(Chunk {})
      @ends.push(0)
    }

    at = Position { chunk: @chunks.size - 1, index: @chunks[@chunks.size - 1].extents.size }
    @ends[at.chunk] = header.end()
  } else if @chunks[at.chunk].extents.size == chunk_limit {
    @split(at.chunk)
    at = @find(header.first)
  }

  @chunks[at.chunk].insert(at.index, header, @store.add_slots(header.top_bit() + 1))
  at
}

fn Archive.split(edit self, number: Size) {
  edit lower = @chunks[number]
  half = chunk_limit / 2
  var upper = Chunk {
    extents: lower.extents.split_off(half),
    details: lower.details.split_off(half),
  }

  lower.mark_run_starts()
  upper.mark_run_starts()
  @ends.insert(number, lower.extents[half - 1].end())
  @chunks.insert(number + 1, upper)
}

fn Chunk.insert(edit self, index: Size, header: Header, slot: Slot) {
  if index < @extents.size {
    // The later blocks' bits move up with them.
    for word in reverse index / 64 + 1..4 {
      @run_starts[word] = (@run_starts[word] <<% 1) | (@run_starts[word - 1] >> 63)
    }

    below = (u64(1) << (index % 64)) - 1
    edit word = @run_starts[index / 64]
    word = (word & below) | ((word & ~below) <<% 1)
  }

  missing = header.all_planes()
  @extents.insert(index, Extent { first: header.first, count: u32(header.count), missing })
  @details.insert(index, Detail { lowest: header.lowest, spread: header.spread, slot })
}

inline fn Chunk.mark_run_start(edit self, index: Size) {
  carries_on = index > 0
    and (@extents[index - 1].missing == @extents[index].missing)
      & (@extents[index - 1].end() == @extents[index].first)

  edit word = @run_starts[index / 64]
  word = (word | (u64(1) << (index % 64))) ^ (u64(Int(carries_on)) << (index % 64))
}

fn Chunk.mark_run_starts(edit self) {
  @run_starts = [0; 4]
  for index in 0..@extents.size { @mark_run_start(index) }
}

// Calls `change` in order, with each sample number where what's missing may change, and what's
// missing from there on. That covers `span`, though the first and last may be outside it. Every
// plane is missing before the first.
pub inline fn Archive.each_change(self, span: Span, change: fn(SampleNumber, PlaneSet)) {
  start = @find(span.start)
  var covered: SampleNumber = 0
  for number in start.chunk..@chunks.size {
    chunk = @chunks[number]
    ahead = @chunks[min(number + 1, @chunks.size - 1)].extents
    first = if number == start.chunk { start.index } else { 0 }
    for word in first / 64..4 {
      for index in 0..64 by 4 { ahead.prefetch(64 * word + index) }
      var starts = chunk.run_starts[word]
      if word == first / 64 { starts = ((starts >> (first % 64)) | 1) <<% (first % 64) }
      while starts != 0 {
        index = 64 * word + starts.trailing_zeros()
        starts &= starts - 1
        extent = chunk.extents[index]
        if index > first { covered = chunk.extents[index - 1].end() }
        if covered < extent.first { change(covered, every_plane) }
        if extent.first >= span.end { return }
        change(extent.first, extent.missing)
      }
    }

    covered = @ends[number]
  }

  change(covered, every_plane)
}

// Drops the blocks that lie wholly inside `span`.
pub fn Archive.discard(edit self, span: Span) {
  first = @find(span.start).chunk
  var end = first
  while end < @chunks.size and @chunks[end].extents[0].first < span.end {
    edit chunk = @chunks[end]
    low = chunk.extents.partition_point(extent => extent.first < span.start)
    high = max(chunk.extents.partition_point(extent => extent.end() <= span.end), low)
    for index in low..high {
      partial = chunk.block(index, @instrument)
      @store.release_planes(partial.slot, partial.held(), partial.header.plane_size())
      @store.retire_slots(partial.header.top_bit() + 1)
    }

    chunk.extents.remove_range(low, high)
    chunk.details.remove_range(low, high)
    chunk.mark_run_starts()
    end += 1
  }

  // Only the chunks at the two ends can have blocks left.
  var kept = first
  for number in first..end {
    if @chunks[number].extents.last() is some(last) {
      @ends[kept] = last.end()
      @chunks.swap(kept, number)
      kept += 1
    }
  }

  @chunks.remove_range(kept, end)
  @ends.remove_range(kept, end)
  @recent = Position {}
  if @store.is_wasteful() { self = @repacked() }
}

// Returns the same blocks, with no room left over from those that were discarded.
fn Archive.repacked(self) -> Archive {
  var packed = Archive.new(@instrument)
  @each_block(Span {}, partial => {
    block.each_plane(partial.held(), bit => {
      plane = Plane { header: partial.header, bit, bytes: @plane(partial, bit) }
      packed.add(plane) catch _ { panic("these planes went together before") }
    })
  })

  packed
}
