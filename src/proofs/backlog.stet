// What the backlog's loops keep true.

part of backlog

spec fn differ_only_at(waiting: [List<u64>], before: [List<u64>], index: Int) -> Bool {
  waiting.size == before.size and every rank, words in waiting {
    words.size == before[rank].size and every other: Size {
      other == index or has_flag(words, other) == has_flag(before[rank], other)
    }
  }
}

spec fn are_rising(indexes: [Size], limit: Int) -> Bool {
  every j in 0..indexes.size {
    indexes[j] < limit and every i in 0..j { indexes[i] < indexes[j] }
  }
}

spec fn is_applied(runs: [Run], before: Stored, after: Stored) -> Bool {
  (every run in runs {
    if is_run_for(run, before.header, runs) {
      after.delivery == before.delivery.after_receipt(run.missing)
    }
  })
    and (after.delivery == before.delivery
      or any run in runs { is_run_for(run, before.header, runs) })
}

pub proof fn overlapped_block_has_run(runs: [Run], header: Header) {
  require wire.have_no_gaps(runs), any run in runs { run.span.overlaps(header.span()) }

  claim any run in runs { is_run_for(run, header, runs) }

  start = runs[0].span.start
  wire.some_run_covers(runs, start, runs[runs.size - 1].span.end, max(header.first, start))
}

// It has the same planes, and no blocks that have gone.
spec fn Backlog.is_tidied(self, before: Backlog) -> Bool {
  @is_part_of(before)
    and @held_bytes == before.held_bytes
    and @held_blocks == @blocks.size
    and every plane: Plane { @status(plane) == before.status(plane) }
}

// It has just the held ones of another backlog's first `count` blocks.
spec fn Backlog.has_kept(self, before: Backlog, count: Int) -> Bool {
  0 <= count <= before.blocks.size
    and @held_blocks == @blocks.size
    and @held_bytes == before.blocks[..count].sum(done => done.held_bytes())
    and (every kept in @blocks {
      any done in 0..count {
        is_same_block(kept, @store, before.blocks[done], before.store)
      }
    })
    and every done in 0..count {
      was = before.blocks[done]
      was.delivery.is_all_gone() or any kept in @blocks { kept.header == was.header }
    }
}

// They only differ in where their planes are.
spec fn is_same_block(stored: Stored, store: Store, was: Stored, before: Store) -> Bool {
  stored == Stored { ..was, slot: stored.slot } and every bit in 0..32 {
    if has_plane(was.delivery.unacknowledged, bit) {
      store.contents(stored.slot + bit) == before.contents(was.slot + bit)
    }
  }
}

// Its own slots end by `slot`, and those of another backlog's blocks from `start` on are untouched.
spec fn Backlog.has_slots_of(self, before: Backlog, start: Int, slot: Int) -> Bool {
  untouched = before.blocks.get(start)?.slot else before.store.slot_count()
  @store.slot_count() == before.store.slot_count()
    and slot <= untouched
    and (every kept in @blocks { kept.slot + kept.header.top_bit() < slot })
    and every later: Int {
      later < untouched or @store.contents(later) == before.store.contents(later)
    }
}

proof fn keeps_every_plane(tidied: Backlog, before: Backlog) {
  require tidied.has_kept(before, before.blocks.size)

  claim every plane: Plane { tidied.status(plane) == before.status(plane) } by {
    if tidied.blocks.find_where(kept => kept.header == plane.header) is some(index) {
      prove tidied.status(plane) == tidied.status_in(tidied.blocks[index], plane)
    }
  }
}
