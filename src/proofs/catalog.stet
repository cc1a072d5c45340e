// What the catalog's loops keep true, and why.

part of catalog

proof fn ends_bound_chunks(catalog: Catalog) {
  claim every c, chunk in catalog.chunks {
    every extent in chunk.extents {
      chunk.extents[0].first <= extent.first and extent.end() <= catalog.ends[c]
    }
  }
}

pub proof fn blocks_are_apart(catalog: Catalog) {
  claim every a: Partial {
    every b: Partial {
      if catalog.has(a) and catalog.has(b) {
        a == b or a.header.end() <= b.header.first or b.header.end() <= a.header.first
      }
    }
  }
}

// Any other block that holds this sample or later ones comes after the one that was found.
pub proof fn none_is_skipped(catalog: Catalog, at: Position, number: Int) {
  require catalog.is_first_from(at, number)

  claim if catalog.is_block(at) {
    catalog.has(catalog.block_at(at)) and catalog.block_at(at).header.end() > number
  }

  claim every partial: Partial {
    if catalog.has(partial) and partial.header.end() > number {
      catalog.is_block(at)
        and (partial == catalog.block_at(at)
          or partial.header.first >= catalog.block_at(at).header.end())
    }
  }
}

// All that it has noted is true of the samples before `end`.
spec fn RunWriter.is_true_to(self, catalog: Catalog, end: Int) -> Bool {
  wire.fill(@runs, @span.start, @start)
    and (every run in @runs { catalog.is_true(run.missing, run.span.start, run.span.end) })
    and @span.start <= @start <= min(max(end, @span.start), @span.end)
    and catalog.is_true(@missing, @start, min(end, @span.end))
}

// It has added the block before `next`, or else has yet to add the one `at`.
spec fn RunWriter.has_added(self, catalog: Catalog, at: Position, covered: Int, next: Int) -> Bool {
  require catalog.is_block(at)

  extents = catalog.chunks[at.chunk].extents
  if next == at.index {
    return @is_true_to(catalog, min(covered, extents[next].first))
  }

  at.index < next <= extents.size
    and @missing == extents[next - 1].missing
    and @is_true_to(catalog, extents[next - 1].first)
}

// Nothing has arrived of the samples from `number` up to the next block.
proof fn gap_lacks_all(catalog: Catalog, at: Position, number: Int) {
  require catalog.is_first_from(at, number)

  spec end = if catalog.is_block(at) {
    catalog.chunks[at.chunk].extents[at.index].first
  } else {
    block.sample_number_limit
  }

  claim catalog.is_true(every_plane, number, end)
}

// Blocks that don't start a run lack the same planes as the one before them.
proof fn run_is_true(catalog: Catalog, number: Size, first: Int, last: Int) {
  require number < catalog.chunks.size

  spec chunk = catalog.chunks[number]

  require 0 <= first <= last < chunk.extents.size
  require every i in first + 1..last + 1 { not has_flag(chunk.run_starts, i) }
  decreases last

  claim chunk.extents[last].missing == chunk.extents[first].missing
  claim catalog.is_true(
    chunk.extents[first].missing,
    chunk.extents[first].first,
    chunk.extents[last].end(),
  )

  prove chunk.has(chunk.block(last, catalog.instrument)) and chunk.is_marked(last)
  if last > first { run_is_true(catalog, number, first, last - 1) }
}

// The writer is true up to the gap before the next block that starts a run.
proof fn reaches_block(
  writer: RunWriter,
  catalog: Catalog,
  at: Position,
  covered: Int,
  next: Int,
  index: Size,
) {
  require catalog.is_block(at),
    catalog.is_first_from(at, covered),
    writer.has_added(catalog, at, covered, next)

  spec chunk = catalog.chunks[at.chunk]

  require next <= index < chunk.extents.size, (index == at.index) == (next == at.index)
  require every i in next..index { not has_flag(chunk.run_starts, i) }

  spec gap_start = if index > at.index { chunk.extents[index - 1].end() } else { covered }
  claim writer.is_true_to(catalog, min(gap_start, chunk.extents[index].first))
  claim catalog.is_true(every_plane, gap_start, chunk.extents[index].first)

  if index > at.index { run_is_true(catalog, at.chunk, next - 1, index - 1) }
}

// It has the blocks of another chunk that don't lie wholly inside `span`.
spec fn Chunk.is_rest_of(self, before: Chunk, span: Span) -> Bool {
  @is_valid()
    and before.extents.size > 0
    and (every extent in @extents {
      before.extents[0].first <= extent.first
        and extent.end() <= before.extents[before.extents.size - 1].end()
    })
    and every partial: Partial {
      @has(partial) == (before.has(partial) and not partial.header.is_inside(span))
    }
}

// The chunks that aren't empty are in order.
spec fn are_apart(chunks: [Chunk]) -> Bool {
  every j, later in chunks {
    every i in 0..j {
      extents = chunks[i].extents
      extents.size == 0
        or later.extents.size == 0
        or extents[extents.size - 1].end() <= later.extents[0].first
    }
  }
}
