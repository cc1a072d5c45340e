// Lists the blocks of one instrument that the ground has planes of, and what each one lacks.

part proofs/catalog

import ./bit_set { has_flag, is_to_come, move_flags_up, set_flag, starting_at, takes_lowest_flag }
import ./block { Header, InstrumentId, PlaneSet, SampleNumber, Span, Value }
import ./search
import ./store { Slot }
import ./wire { Run, every_plane }

// A block that has at least one of its planes. The plane of bit `b` belongs in `slot + b`.
pub data Partial { header: Header, missing: PlaneSet, slot: Slot }

// The blocks are cut into chunks, so that one can be inserted anywhere without moving many others.
const chunk_limit = 256

// Blocks that arrive in order leave room in each chunk for those whose first packet was lost.
const chunk_fill = 224

// A block is kept in two halves. Searches and receipts only read this one, so it's small.
data Extent { first: SampleNumber, count: u32, missing: PlaneSet }
  where 1 <= count <= 1 << 20 and first + count <= block.sample_number_limit

data Detail { lowest: Value, spread: u32, slot: Slot }

// Blocks in order. `run_starts` has a bit for each one that doesn't just carry on from the one
// before it, with no gap and the same planes missing. A receipt only has to look at those.
data Chunk { extents: List<Extent> = [], details: List<Detail> = [], run_starts: [u64; 4] = [0; 4] }

// Where a block is. The position after the last block is the start of a chunk that doesn't exist.
pub data Position { chunk: Size = 0, index: Size = 0 }

pub type Catalog {
  pub readonly instrument: InstrumentId,
  chunks: List<Chunk> = [],
  ends: List<SampleNumber> = [],  // Each chunk's last block ends here.
}
  claim are_chunks(@chunks, @ends)

// Blocks are in order and never overlap, and no chunk is empty.
spec fn are_chunks(chunks: [Chunk], ends: [SampleNumber]) -> Bool {
  ends.size == chunks.size
    and (every number, chunk in chunks { chunk.is_valid() and chunk.ends_at(ends[number]) })
    and every later, chunk in chunks {
      every number in 0..later { ends[number] <= chunk.extents[0].first }
    }
}

spec fn Chunk.ends_at(self, end: Int) -> Bool {
  @extents.size > 0 and @extents[@extents.size - 1].end() == end
}

spec fn Chunk.is_valid(self) -> Bool {
  @details.size == @extents.size
    and @extents.size <= chunk_limit
    and are_in_order(@extents)
    and every index in 0..@extents.size { @is_marked(index) }
}

spec fn are_in_order(extents: [Extent]) -> Bool {
  every j in 0..extents.size {
    every i in 0..j { extents[i].end() <= extents[j].first }
  }
}

// A block is marked as starting a run, unless it carries on from the one before it.
spec fn Chunk.is_marked(self, index: Int) -> Bool {
  has_flag(@run_starts, index)
    or (0 < index < @extents.size
      and @extents[index - 1].missing == @extents[index].missing
      and @extents[index - 1].end() == @extents[index].first)
}

pub spec fn Catalog.is_block(self, at: Position) -> Bool {
  at.chunk < @chunks.size and at.index < @chunks[at.chunk].extents.size
}

pub spec fn Catalog.has(self, partial: Partial) -> Bool {
  opaque

  claim if result { partial.header.instrument == @instrument }

  partial.header.instrument == @instrument and any_has(@chunks, partial)
}

spec fn any_has(chunks: [Chunk], partial: Partial) -> Bool {
  any chunk in chunks { chunk.has(partial) }
}

spec fn Chunk.has(self, partial: Partial) -> Bool {
  any index in 0..min(@extents.size, @details.size) {
    @block(index, partial.header.instrument) == partial
  }
}

// Says whether a position is that of the first block that holds this sample or later ones.
pub spec fn Catalog.is_first_from(self, at: Position, number: Int) -> Bool {
  (@is_block(at) or (at.chunk == @chunks.size and at.index == 0)) and every c, chunk in @chunks {
    every i, extent in chunk.extents {
      (extent.end() <= number) == (c < at.chunk or (c == at.chunk and i < at.index))
    }
  }
}

pub fn Catalog.new(instrument: InstrumentId) -> Catalog {
  claim result.instrument == instrument and every partial: Partial { not result.has(partial) }

  Catalog { instrument }
}

pub fn Partial.held(self) -> PlaneSet { @header.all_planes() & ~@missing }

fn Extent.end(self) -> SampleNumber { @first + @count }

inline fn Chunk.block(self, index: Size, instrument: InstrumentId) -> Partial {
  Extent { first, count, missing } = @extents[index]
  Detail { lowest, spread, slot } = @details[index]
  Partial { header: Header { instrument, first, count, lowest, spread }, missing, slot }
}

pub inline fn Catalog.block_at(self, at: Position) -> Partial {
  @chunks[at.chunk].block(at.index, @instrument)
}

// Says whether there's a block at this position, and it starts before a sample.
pub inline fn Catalog.starts_before(self, at: Position, number: SampleNumber) -> Bool {
  at.chunk < @chunks.size and @chunks[at.chunk].extents[at.index].first < number
}

// Returns the position after a block's.
pub inline fn Catalog.next(self, at: Position) -> Position {
  claim if @is_block(at) { @is_first_from(result, @block_at(at).header.end()) }

  if at.index + 1 < @chunks[at.chunk].extents.size {
    Position { chunk: at.chunk, index: at.index + 1 }
  } else {
    Position { chunk: at.chunk + 1 }
  }
}

// A plane is mostly for the block after the last one's, and is stored in far less time than a load
// from memory takes. So a block starts to load this many blocks early.
const blocks_ahead = 8

// `find_near` tries this many blocks.
const near_count = 16

// `find_near` reads that far ahead, so the extents start to load one cache line of 4 further on.
const extents_ahead = near_count + 4

// Starts to load the blocks some way after this one.
pub inline fn Catalog.prefetch_after(self, at: Position) {
  @chunks[at.chunk].extents.prefetch(at.index + extents_ahead)
  @chunks[at.chunk].details.prefetch(at.index + blocks_ahead)
}

// Returns the position of the first block that holds this sample or later ones.
pub fn Catalog.find(self, number: SampleNumber) -> Position {
  claim @is_first_from(result, number)

  proof ends_bound_chunks(self)
  prove @ends.is_partitioned(end => end <= number)
  at = @ends.partition_point(end => end <= number)
  chunk = @chunks.get(at) else return Position { chunk: at }
  near = search.guess(number, @ends.get(at - 1) else 0, @ends[at], chunk.extents.size)
  chunk.details.prefetch(near)
  prove chunk.extents.is_partitioned(extent => extent.end() <= number)
  index = search.partition_point_near(chunk.extents, near, extent => extent.end() <= number)
  Position { chunk: at, index }
}

// Does what `find` does, but tries the few blocks from `near` on first.
pub inline fn Catalog.find_near(self, number: SampleNumber, near: Position) -> Position {
  claim @is_first_from(result, number)

  if number >= (@ends.last() else 0) { return Position { chunk: @chunks.size } }
  extents = @chunks[near.chunk].extents
  end = min(near.index + near_count, extents.size)
  if extents[near.index].first <= number <= extents[end - 1].first {
    for index in near.index..end {
      if number < extents[index].end() { return Position { chunk: near.chunk, index } }
    }
  }

  @find(number)
}

// Returns the block that holds a sample.
pub fn Catalog.block_of(self, number: SampleNumber) -> Partial? {
  claim if result is some(found) { @has(found) and found.header.covers(number) }
  claim every other: Partial {
    if @has(other) and other.header.covers(number) { result == other }
  }

  at = @find(number)
  partial = (try @chunks.get(at.chunk)).block(at.index, @instrument)
  if partial.header.first <= number { partial } else { none }
}

// Widens a span to take in the whole of each block that it overlaps.
pub fn Catalog.widened(self, span: Span) -> Span {
  require span.start < span.end
  claim every number: Int {
    result.covers(number)
      == (span.covers(number) or any partial: Partial {
        @has(partial) and partial.header.span().overlaps(span) and partial.header.covers(number)
      })
  }

  Span {
    start: @block_of(span.start)?.header.first else span.start,
    end: @block_of(span.end - 1).map(last => last.header.end()) else span.end,
  }
}

// Cuts the blocks into spans of a few hundred, and visits each span with the total of its blocks'
// sizes.
pub fn Catalog.each_part(self, size_of: fn(Partial) -> Size, visit: fn(Span, Size)) {
  for number, chunk in @chunks {
    var size: Size = 0
    for index in 0..chunk.extents.size { size += size_of(chunk.block(index, @instrument)) }
    visit(Span { start: chunk.extents[0].first, end: @ends[number] }, size)
  }
}

pub inline fn Catalog.set_missing(edit self, at: Position, missing: PlaneSet) {
  proved require @is_block(at)
  claim @instrument == old @instrument
  claim every partial: Partial {
    was = (old self).block_at(at)
    @has(partial)
      == (partial == Partial { ..was, missing } or (partial != was and (old self).has(partial)))
  }

  edit chunk = @chunks[at.chunk]
  chunk.extents[at.index].missing = missing
  chunk.mark_runs_around(at.index)
}

// Puts a block with no planes before the one at `next`, and returns its position.
pub fn Catalog.insert(edit self, next: Position, header: Header, slot: Slot) -> Position {
  proved require @is_first_from(next, header.first), header.instrument == @instrument
  proved require not @is_block(next) or @block_at(next).header.first >= header.end()
  spec added = Partial { header, missing: header.all_planes(), slot }
  claim @instrument == old @instrument and @is_block(result) and @block_at(result) == added
  claim every partial: Partial {
    @has(partial) == (partial == added or (old self).has(partial))
  }

  if next.chunk == @chunks.size { return @push(header, slot) }
  var at = next
  if @chunks[at.chunk].extents.size == chunk_limit {
    @split(at.chunk)
    if at.index >= half_chunk {
      at = Position { chunk: at.chunk + 1, index: at.index - half_chunk }
    }
  }

  @insert_before(at, header, slot)
  at
}

fn Catalog.push(edit self, header: Header, slot: Slot) -> Position {
  proved require header.instrument == @instrument, every end in @ends { end <= header.first }
  spec added = Partial { header, missing: header.all_planes(), slot }
  claim @instrument == old @instrument and @is_block(result) and @block_at(result) == added
  claim every partial: Partial {
    @has(partial) == (partial == added or (old self).has(partial))
  }

  if not (@chunks.last() is some(last) and last.extents.size < chunk_fill) {
    @chunks.push(Chunk {})
    @ends.push(0)
  }

  at = Position { chunk: @chunks.size - 1, index: @chunks[@chunks.size - 1].extents.size }
  @ends[at.chunk] = header.end()
  @chunks[at.chunk].insert(at.index, header, slot)
  at
}

fn Catalog.insert_before(edit self, at: Position, header: Header, slot: Slot) {
  proved require header.instrument == @instrument, @is_block(at), @is_first_from(at, header.first)
  proved require @chunks[at.chunk].extents.size < chunk_limit,
    @chunks[at.chunk].extents[at.index].first >= header.end()
  spec added = Partial { header, missing: header.all_planes(), slot }
  claim @instrument == old @instrument and @is_block(at) and @block_at(at) == added
  claim every partial: Partial {
    @has(partial) == (partial == added or (old self).has(partial))
  }

  @chunks[at.chunk].insert(at.index, header, slot)
}

const half_chunk = chunk_limit / 2

fn Catalog.split(edit self, number: Size) {
  proved require number < @chunks.size, @chunks[number].extents.size == chunk_limit
  claim @instrument == old @instrument and @chunks.size == old @chunks.size + 1
  claim every c, chunk in @chunks {
    whole = (old @chunks)[if c <= number { c } else { c - 1 }].extents
    chunk.extents
      == if c == number {
        whole[..half_chunk]
      } else if c == number + 1 {
        whole[half_chunk..]
      } else {
        whole
      }
  }

  claim every partial: Partial { @has(partial) == (old self).has(partial) }

  upper = @chunks[number].split_off()
  @ends.insert(number, @chunks[number].extents[half_chunk - 1].end())
  @chunks.insert(number + 1, upper)
}

fn Chunk.split_off(edit self) -> Chunk {
  proved require @is_valid(), @extents.size == chunk_limit
  claim @is_valid() and @extents == (old @extents)[..half_chunk]
  claim result.is_valid() and result.extents == (old @extents)[half_chunk..]
  claim every partial: Partial {
    (old self).has(partial) == (@has(partial) or result.has(partial))
  }

  var upper = Chunk {
    extents: @extents.split_off(half_chunk),
    details: @details.split_off(half_chunk),
  }

  @mark_run_starts()
  upper.mark_run_starts()
  upper
}

fn Chunk.insert(edit self, index: Size, header: Header, slot: Slot) {
  proved require @is_valid(), index <= @extents.size < chunk_limit
  proved require index == 0 or @extents[index - 1].end() <= header.first
  proved require index == @extents.size or header.end() <= @extents[index].first
  spec extent = Extent {
    first: header.first,
    count: u32(header.count),
    missing: header.all_planes(),
  }

  claim @is_valid() and @extents == (old @extents)[..index] + [extent] + (old @extents)[index..]
  spec added = Partial { header, missing: header.all_planes(), slot }
  claim @block(index, header.instrument) == added
  claim every partial: Partial {
    if partial.header.instrument == header.instrument {
      @has(partial) == (partial == added or (old self).has(partial))
    }
  }

  if index < @extents.size { move_flags_up(edit @run_starts, index) }
  missing = header.all_planes()
  @extents.insert(index, Extent { first: header.first, count: u32(header.count), missing })
  @details.insert(index, Detail { lowest: header.lowest, spread: header.spread, slot })

  @mark_runs_around(index)
}

// Marks whether a block starts a run, and whether the next one does.
inline fn Chunk.mark_runs_around(edit self, index: Size) {
  claim every other in 0..@extents.size {
    if index <= other <= index + 1 or (old self).is_marked(other) { @is_marked(other) }
  }

  @mark_run_start(index)
  if index + 1 < @extents.size { @mark_run_start(index + 1) }
}

inline fn Chunk.mark_run_start(edit self, index: Size) {
  claim every other in 0..@extents.size {
    if other == index or (old self).is_marked(other) { @is_marked(other) }
  }

  // Lost packets make the first test hard to predict, so `&` does both tests without a branch.
  carries_on = index > 0
    and (@extents[index - 1].missing == @extents[index].missing)
      & (@extents[index - 1].end() == @extents[index].first)

  set_flag(edit @run_starts, index, not carries_on)
}

fn Chunk.mark_run_starts(edit self) {
  claim every index in 0..@extents.size { @is_marked(index) }

  @run_starts = [0; 4]
  for index in 0..@extents.size { @mark_run_start(index) }
}

// Returns runs that say what's missing of each sample in `span`. Neighbors that lack the same
// planes share a run, so any number of whole blocks takes a few bytes.
pub fn Catalog.runs(self, span: Span) -> List<Run> {
  claim wire.fill(result, span.start, span.end)
  claim every run in result { @is_true(run.missing, run.span.start, run.span.end) }

  var writer = RunWriter { span, start: span.start }
  start = @find(span.start)
  for number in start.chunk..@chunks.size {
    invariant writer.is_true_to(
      self,
      if number == start.chunk { span.start } else { @ends[number - 1] },
    )

    first = if number == start.chunk { start.index } else { 0 }
    covered = if number == start.chunk { span.start } else { @ends[number - 1] }
    proof ends_bound_chunks(self)
    if writer.add_chunk(self, Position { chunk: number, index: first }, covered) {
      return writer.finish()
    }
  }

  // This also reports the blocks that were sent last, if all of their packets were lost.
  end = max(@ends.last() else 0, span.start)
  proof gap_lacks_all(self, Position { chunk: @chunks.size }, end)
  writer.change(end, every_plane)
  writer.finish()
}

// Says whether just these planes are missing of every sample from `start` up to `end`.
pub spec fn Catalog.is_true(self, missing: PlaneSet, start: Int, end: Int) -> Bool {
  every number in start..end { @missing_at(number) == missing }
}

pub spec fn Catalog.missing_at(self, number: Int) -> PlaneSet {
  opaque

  claim every partial: Partial {
    if @has(partial) and partial.header.covers(number) { result == partial.missing }
  }

  claim result == every_plane
    or any partial: Partial { @has(partial) and partial.header.covers(number) }

  in_range = SampleNumber.of(number) else return every_plane
  @block_of(in_range)?.missing else every_plane
}

// The last run is still open, and begins at `start`.
data RunWriter {
  span: Span,
  runs: List<Run> = [],
  start: SampleNumber,
  missing: PlaneSet = every_plane,
}

// Notes what's missing from a sample on.
inline fn RunWriter.change(edit self, number: SampleNumber, missing: PlaneSet) {
  claim @span == old @span and (number >= @span.end or @missing == missing)
  claim every catalog: Catalog {
    if (old self).is_true_to(catalog, number) { @is_true_to(catalog, number) }
  }

  if missing == @missing or number >= @span.end { return }
  if number > @start {
    @runs.push(Run { span: Span { start: @start, end: number }, missing: @missing })
    @start = number
  }

  @missing = missing
}

// Adds the samples from `covered` on, up to the end of the chunk that has the block `at`, and says
// whether they pass the span's end.
inline fn RunWriter.add_chunk(
  edit self,
  catalog: Catalog,
  at: Position,
  covered: SampleNumber,
) -> Bool {
  proved require catalog.is_block(at), catalog.is_first_from(at, covered)
  proved require @is_true_to(
    catalog,
    min(covered, catalog.chunks[at.chunk].extents[at.index].first),
  )
  claim @span == old @span
  claim @is_true_to(catalog, if result { @span.end } else { catalog.ends[at.chunk] })

  chunk = catalog.chunks[at.chunk]
  ahead = catalog.chunks[min(at.chunk + 1, catalog.chunks.size - 1)].extents
  first = at.index
  spec var next: Int = first  // It's one past the last block that was added.
  for word in first / 64..4 {
    invariant if word == first / 64 { next == first } else { first < next <= 64 * word }

    for index in 0..64 by 4 { ahead.prefetch(64 * word + index) }
    var starts = chunk.run_starts[word]
    if word == first / 64 { starts = starting_at(starts, first % 64) }
    while starts != 0 {
      // The runs are true so far, and no block that starts one has been skipped.
      invariant @has_added(catalog, at, covered, next)
      invariant next <= 64 * word + 64 and (next > first or is_to_come(first, word, starts))

      invariant every i in next..256 {
        if has_flag(chunk.run_starts, i) { is_to_come(i, word, starts) }
      }

      proof takes_lowest_flag(starts)
      index = 64 * word + starts.trailing_zeros()
      starts &= starts - 1
      extent = chunk.extents[index]
      gap_start = if index > first { chunk.extents[index - 1].end() } else { covered }
      proof reaches_block(self, catalog, at, covered, next, index)
      if gap_start < extent.first { @change(gap_start, every_plane) }
      prove @is_true_to(catalog, extent.first)
      if extent.first >= @span.end { return true }
      @change(extent.first, extent.missing)
      spec next = index + 1
    }
  }

  proof run_is_true(catalog, at.chunk, next - 1, chunk.extents.size - 1)
  false
}

fn RunWriter.finish(take self) -> List<Run> {
  claim every catalog: Catalog {
    if @is_true_to(catalog, @span.end) {
      wire.fill(result, @span.start, @span.end)
        and every run in result { catalog.is_true(run.missing, run.span.start, run.span.end) }
    }
  }

  if @start < @span.end {
    @runs.push(Run { span: Span { start: @start, end: @span.end }, missing: @missing })
  }

  take @runs
}

// Drops the blocks that lie wholly inside `span`.
pub fn Catalog.discard(edit self, span: Span) {
  claim @instrument == old @instrument
  claim every partial: Partial {
    @has(partial) == ((old self).has(partial) and not partial.header.is_inside(span))
  }

  proof ends_bound_chunks(self)
  spec before = @chunks
  first = @find(span.start).chunk
  var end = first
  while end < @chunks.size and @chunks[end].extents[0].first < span.end {
    invariant first <= end <= before.size and @chunks.size == before.size
    invariant every c, chunk in @chunks {
      if first <= c < end { chunk.is_rest_of(before[c], span) } else { chunk == before[c] }
    }

    @chunks[end].discard(span)
    end += 1
  }

  prove every c, chunk in @chunks { chunk.is_rest_of(before[c], span) }
  prove every partial: Partial {
    any_has(@chunks, partial) == (any_has(before, partial) and not partial.header.is_inside(span))
  }

  drop_empty_chunks(edit @chunks, edit @ends, first, end)
}

fn Chunk.discard(edit self, span: Span) {
  proved require @is_valid(), @extents.size > 0
  claim @is_rest_of(old self, span)

  low = @extents.partition_point(extent => extent.first < span.start)
  high = max(@extents.partition_point(extent => extent.end() <= span.end), low)

  @extents.remove_range(low, high)
  @details.remove_range(low, high)
  @mark_run_starts()
}

// Drops the empty chunks in `first..end`, and notes where the others there now end.
fn drop_empty_chunks(
  edit chunks: List<Chunk>,
  edit ends: List<SampleNumber>,
  first: Size,
  end: Size,
) {
  proved require first <= end <= chunks.size, ends.size == chunks.size, are_apart(chunks)
  proved require every c, chunk in chunks {
    chunk.is_valid() and (first <= c < end or chunk.ends_at(ends[c]))
  }

  claim are_chunks(chunks, ends)
  claim every partial: Partial { any_has(chunks, partial) == any_has(old chunks, partial) }

  var kept = first
  for number in first..end {
    invariant first <= kept <= number
      and chunks.size == old chunks.size
      and ends.size == chunks.size
    invariant every c, chunk in chunks {
      chunk.is_valid() and (kept <= c < end or chunk.ends_at(ends[c]))
    }

    invariant every c in kept..number { chunks[c].extents.size == 0 }
    invariant are_apart(chunks)

    if chunks[number].extents.last() is some(last) {
      ends[kept] = last.end()
      chunks.swap(kept, number)
      kept += 1
    }
  }

  chunks.remove_range(kept, end)
  ends.remove_range(kept, end)
}
