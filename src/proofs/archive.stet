// Why the ranges and receipts that come from an archive are right.

part of archive

// A block's planes are as they were.
spec fn is_intact(partial: Partial, store: Store, before: Store) -> Bool {
  every bit in 0..partial.header.top_bit() + 1 {
    store.contents(partial.slot + bit) == before.contents(partial.slot + bit)
  }
}

proof fn held_planes(partial: Partial) {
  claim every bit in 0..32 {
    has_plane(partial.held(), bit)
      == (bit <= partial.header.top_bit() and not has_plane(partial.missing, bit))
  }
}

// The block that a range comes from.
spec fn Archive.source_of(self, number: SampleNumber, found: Range) -> Partial {
  require @gives(number, found)
  claim @catalog.has(result) and @block_gives(result, number, found)

  @catalog.block_of(number) else never
}

pub proof fn range_has_a_plane(archive: Archive, number: SampleNumber, found: Range) {
  require archive.gives(number, found)

  claim any plane: Plane { archive.has(plane) and plane.header.covers(number) }

  prove archive.some_plane(archive.source_of(number, found)).header.covers(number)
}

pub proof fn range_holds_sample(archive: Archive, number: SampleNumber, found: Range, sample: Int) {
  require archive.gives(number, found)
  require every plane: Plane {
    if archive.has(plane) and plane.header.covers(number) { plane.is_true_to(number, sample) }
  }

  claim found.low <= sample <= found.high

  partial = archive.source_of(number, found)
  header = partial.header
  prove archive.some_plane(partial).is_true_to(number, sample)
  offset = u32(sample - header.lowest)
  known = u32(found.low - header.lowest)
  prove every bit in header.depth()..32 { not has_plane(offset, bit) }
  prove every bit in 0..32 {
    has_plane(known, bit) == (has_plane(offset, bit) and not has_plane(partial.missing, bit))
  } by {
    if bit < header.depth() and not has_plane(partial.missing, bit) {
      prove archive.plane_at(partial, bit).is_true_to(number, sample)
    }
  }

  block.same_planes(known, offset & ~partial.missing)
  block.range_holds_sample(header, offset, partial.missing)
}

pub proof fn range_is_exact(archive: Archive, number: SampleNumber, found: Range, header: Header) {
  require archive.gives(number, found), header.covers(number)
  require every bit in 0..header.top_bit() + 1 {
    any plane: Plane {
      archive.has(plane) and plane.header == header and plane.bit == bit
    }
  }

  claim found.low >= found.high

  partial = archive.source_of(number, found)
  catalog.blocks_are_apart(archive.catalog)
  prove any plane: Plane {
    archive.has(plane) and plane.header == header and plane.bit == 0
  }

  prove partial.header == header
  prove every bit in 0..header.top_bit() + 1 { not has_plane(partial.missing, bit) }
  block.planes_end_at_top(header, partial.missing)
  block.same_planes(partial.missing, 0)
}

pub proof fn range_narrows(
  before: Archive,
  after: Archive,
  number: SampleNumber,
  was: Range,
  now: Range,
) {
  require before.gives(number, was), after.gives(number, now)
  require every plane: Plane {
    if before.has(plane) and plane.header.covers(number) { after.has(plane) }
  }

  claim was.low <= now.low and now.high <= was.high

  earlier = before.source_of(number, was)
  later = after.source_of(number, now)
  header = earlier.header
  prove after.has(before.some_plane(earlier))
  prove later.header == header
  prove every bit in 0..header.top_bit() + 1 {
    if not has_plane(earlier.missing, bit) {
      not has_plane(later.missing, bit)
        and after.store.contents(later.slot + bit) == before.store.contents(earlier.slot + bit)
    }
  } by {
    prove after.has(before.plane_at(earlier, bit))
  }

  block.planes_end_at_top(header, later.missing)
  known = u32(now.low - header.lowest)
  prove every bit in 0..32 {
    has_plane(u32(was.low - header.lowest), bit)
      == (has_plane(known, bit) and not has_plane(earlier.missing, bit))
  }

  block.same_planes(u32(was.low - header.lowest), known & ~earlier.missing)
  block.same_planes(known, known & ~later.missing)
  block.same_planes(later.missing, earlier.missing & later.missing)
  block.range_narrows(header, known, earlier.missing, ~later.missing)
}

pub proof fn missing_is_true(archive: Archive, number: SampleNumber, bit: Bit) {
  claim has_plane(archive.catalog.missing_at(number), bit) == not any plane: Plane {
    archive.has(plane)
      and plane.header.covers(number)
      and (plane.bit == bit or bit > plane.header.top_bit())
  }

  if archive.catalog.block_of(number) is some(partial) {
    block.planes_end_at_top(partial.header, partial.missing)
    prove archive.has(archive.some_plane(partial))
    if bit <= partial.header.top_bit() and not has_plane(partial.missing, bit) {
      prove archive.has(archive.plane_at(partial, bit))
    }
  }
}
