// The blocks of one instrument that the ground has planes of.

import ./block { Header, PlaneSet, SampleNumber, Span, has_plane, only_plane }
import ./store { Slot, Store }
import ./transpose { Bit }
import ./wire { PacketError, Plane, every_plane }

// A block that has at least one of its planes. The plane of bit `b` belongs in `slot + b`.
pub data Partial { header: Header, missing: PlaneSet, slot: Slot }

// The blocks are cut into chunks, so that one can be inserted anywhere without moving many others.
const chunk_limit = 256

// Blocks that arrive in order leave room in each chunk for those whose first packet was lost.
const chunk_fill = 224

// Blocks in order. `run_starts` has a bit for each one that doesn't just carry on from the one
// before it, with no gap and the same planes missing. A receipt only has to look at those.
data Chunk { blocks: List<Partial> = [], run_starts: [u64; 4] = [0; 4] }

// Where a block is. The position after the last block is the start of a chunk that doesn't exist.
data Position { chunk: Size = 0, index: Size = 0 }

// Blocks never overlap, and no chunk is empty.
pub type Archive {
  chunks: List<Chunk> = [],
  ends: List<SampleNumber> = [],  // Each chunk's last block ends here.
  pub readonly store: Store = Store.new(),
  recent: Position = Position {},  // The last plane's block was here, so the next is likely near.
}

pub fn Archive.new() -> Archive { Archive {} }

pub fn Partial.held(self) -> PlaneSet { @header.all_planes() & ~@missing }

pub inline fn Archive.plane(self, partial: Partial, bit: Bit) -> [u8] {
  from self

  @store.get(partial.slot + bit, partial.header.plane_size())
}

// Returns the position of the first block that holds this sample or later ones.
fn Archive.find(self, number: SampleNumber) -> Position {
  chunk = @ends.partition_point(end => end <= number)
  if chunk == @chunks.size { return Position { chunk } }
  index = @chunks[chunk].blocks.partition_point(partial => partial.header.end() <= number)
  Position { chunk, index }
}

// Does what `find` does. A pass goes through blocks in order, so it tries the next few first.
inline fn Archive.find_near_recent(self, number: SampleNumber) -> Position {
  if number >= (@ends.last() else 0) { return Position { chunk: @chunks.size } }
  blocks = @chunks[@recent.chunk].blocks
  if blocks[@recent.index].header.first <= number {
    for index in @recent.index..min(@recent.index + 16, blocks.size) {
      if number < blocks[index].header.end() { return Position { chunk: @recent.chunk, index } }
    }
  }

  @find(number)
}

// Returns the block that holds a sample.
pub fn Archive.block_of(self, number: SampleNumber) -> Partial? {
  at = @find(number)
  partial = (try @chunks.get(at.chunk)).blocks[at.index]
  if partial.header.first <= number { partial } else { none }
}

// Visits the blocks that have samples in `span`, in order.
pub fn Archive.each_block<E>(self, span: Span, visit: fn(Partial) fails E) fails E {
  start = @find(span.start)
  for number in start.chunk..@chunks.size {
    for partial in @chunks[number].blocks[if number == start.chunk { start.index } else { 0 }..] {
      if partial.header.first >= span.end { return }
      visit(partial)
    }
  }
}

// Returns all of the blocks in order, a few hundred at a time.
pub fn Archive.parts(self) -> List<[Partial]> { @chunks.map(chunk => chunk.blocks[..]) }

// Stores a plane, unless it's a repeat or contradicts what has arrived.
pub fn Archive.add(edit self, plane: Plane) fails PacketError {
  header = plane.header
  var at = @find_near_recent(header.first)
  if at.chunk == @chunks.size or @chunks[at.chunk].blocks[at.index].header.first >= header.end() {
    at = @insert(at, header)
  }

  edit chunk = @chunks[at.chunk]
  edit partial = chunk.blocks[at.index]
  if partial.header != header { fail :conflict }
  if has_plane(partial.missing, plane.bit) {
    @store.put(partial.slot + plane.bit, 0, plane.bytes)
    partial.missing &= ~only_plane(plane.bit)
    chunk.mark_run_start(at.index)
    if at.index + 1 < chunk.blocks.size { chunk.mark_run_start(at.index + 1) }
  } else if plane.bytes != @store.get(partial.slot + plane.bit, plane.bytes.size) {
    fail :conflict
  }

  @recent = at
}

// Puts a block with no planes before the one at `next`, and returns its position. The caller marks
// whether the two start runs.
fn Archive.insert(edit self, next: Position, header: Header) -> Position {
  var at = next
  if at.chunk == @chunks.size {
    if not (@chunks.last() is some(last) and last.blocks.size < chunk_fill) {
      @chunks.push(Chunk {})
      @ends.push(0)
    }

    at = Position { chunk: @chunks.size - 1, index: @chunks[@chunks.size - 1].blocks.size }
    @ends[at.chunk] = header.end()
  } else if @chunks[at.chunk].blocks.size == chunk_limit {
    @split(at.chunk)
    at = @find(header.first)
  }

  slot = @store.add_slots(header.top_bit() + 1)
  @chunks[at.chunk].insert(at.index, Partial { header, missing: header.all_planes(), slot })
  at
}

fn Archive.split(edit self, number: Size) {
  edit lower = @chunks[number]
  var upper = Chunk { blocks: lower.blocks.split_off(chunk_limit / 2) }
  lower.mark_run_starts()
  upper.mark_run_starts()
  @ends.insert(number, lower.blocks[lower.blocks.size - 1].header.end())
  @chunks.insert(number + 1, upper)
}

fn Chunk.insert(edit self, index: Size, partial: Partial) {
  if index < @blocks.size {
    // The later blocks' bits move up with them.
    for word in reverse index / 64 + 1..4 {
      @run_starts[word] = (@run_starts[word] <<% 1) | (@run_starts[word - 1] >> 63)
    }

    below = (u64(1) << (index % 64)) - 1
    edit word = @run_starts[index / 64]
    word = (word & below) | ((word & ~below) <<% 1)
  }

  @blocks.insert(index, partial)
}

inline fn Chunk.mark_run_start(edit self, index: Size) {
  carries_on = index > 0
    and (@blocks[index - 1].missing == @blocks[index].missing)
      & (@blocks[index - 1].header.end() == @blocks[index].header.first)

  edit word = @run_starts[index / 64]
  word = (word | (u64(1) << (index % 64))) ^ (u64(Int(carries_on)) << (index % 64))
}

fn Chunk.mark_run_starts(edit self) {
  @run_starts = [0; 4]
  for index in 0..@blocks.size { @mark_run_start(index) }
}

// Calls `change` in order, with each sample number where what's missing may change, and what's
// missing from there on. That covers `span`, though the first and last may be outside it. Every
// plane is missing before the first.
pub inline fn Archive.each_change(self, span: Span, change: fn(SampleNumber, PlaneSet)) {
  start = @find(span.start)
  var covered: SampleNumber = 0
  for number in start.chunk..@chunks.size {
    chunk = @chunks[number]
    first = if number == start.chunk { start.index } else { 0 }
    for word in first / 64..4 {
      var starts = chunk.run_starts[word]
      if word == first / 64 { starts = ((starts >> (first % 64)) | 1) <<% (first % 64) }
      while starts != 0 {
        index = 64 * word + starts.trailing_zeros()
        starts &= starts - 1
        partial = chunk.blocks[index]
        if index > first { covered = chunk.blocks[index - 1].header.end() }
        if covered < partial.header.first { change(covered, every_plane) }
        if partial.header.first >= span.end { return }
        change(partial.header.first, partial.missing)
      }
    }

    covered = @ends[number]
  }

  change(covered, every_plane)
}

// Drops the blocks that lie wholly inside `span`.
pub fn Archive.discard(edit self, span: Span) {
  first = @find(span.start).chunk
  var end = first
  while end < @chunks.size and @chunks[end].blocks[0].header.first < span.end {
    edit blocks = @chunks[end].blocks
    low = blocks.partition_point(partial => partial.header.first < span.start)
    high = max(blocks.partition_point(partial => partial.header.end() <= span.end), low)
    for partial in blocks[low..high] {
      @store.release_planes(partial.slot, partial.held(), partial.header.plane_size())
      @store.retire_slots(partial.header.top_bit() + 1)
    }

    blocks.remove_range(low, high)
    @chunks[end].mark_run_starts()
    end += 1
  }

  // Only the chunks at the two ends can have blocks left.
  var kept = first
  for number in first..end {
    if @chunks[number].blocks.last() is some(last) {
      @ends[kept] = last.header.end()
      @chunks.swap(kept, number)
      kept += 1
    }
  }

  @chunks.remove_range(kept, end)
  @ends.remove_range(kept, end)
  @recent = Position {}
  if @store.is_wasteful() { @move_to_new_store() }
}

fn Archive.move_to_new_store(edit self) {
  old_store = replace(edit @store, Store.new())
  for edit chunk in @chunks {
    if chunk.blocks.size < chunk_limit / 4 { chunk.blocks.shrink_to_fit() }
    for edit partial in chunk.blocks {
      slot = @store.add_slots(partial.header.top_bit() + 1)
      size = partial.header.plane_size()
      block.each_plane(partial.held(), bit => {
        @store.put(slot + bit, 0, old_store.get(partial.slot + bit, size))
      })

      partial.slot = slot
    }
  }
}
