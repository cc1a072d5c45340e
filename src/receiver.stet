// The ground's end of the link.

import ./archive { Archive }
import ./block { Header, InstrumentId, Range, SampleNumber, Span }
import ./catalog { Catalog, Partial }
import ./disputes { Disputes }
import ./rebuild
import ./saving
import ./wire { PacketError, Plane, ReceiptSize, RestoreError, Run }

// Collects planes, in any order, and rebuilds each sample as a range.
pub type Receiver {
  archives: List<Archive> = [],
  positions: [u8; 256] = [0; 256],  // An instrument's archive is here, if it has one.
  disputed: Disputes = Disputes.new(),
}
  claim every position, archive in @archives { @positions[archive.catalog.instrument] == position }

// Says whether a plane with these very bytes has arrived, and hasn't been discarded.
internal spec fn Receiver.has(self, plane: Plane) -> Bool {
  @archives.get(@positions[plane.header.instrument]) is some(archive) and archive.has(plane)
}

// Says whether a span is one whole dispute.
internal spec fn Receiver.has_dispute(self, instrument: InstrumentId, dispute: Span) -> Bool {
  @disputed.has(instrument, dispute)
}

internal spec fn Receiver.is_disputed(self, instrument: InstrumentId, number: Int) -> Bool {
  @disputed.covers(instrument, number)
}

spec fn Receiver.is_undisputed(self, instrument: InstrumentId, span: Span) -> Bool {
  every number in span.start..span.end { not @is_disputed(instrument, number) }
}

// Says whether a range is the one that the planes which have arrived give for a sample.
internal spec fn Receiver.gives(self, instrument: InstrumentId, number: Int, found: Range) -> Bool {
  @archives.get(@positions[instrument]) is some(archive)
    and archive.catalog.instrument == instrument
    and archive.gives(number, found)
}

pub fn Receiver.new() -> Receiver {
  claim every plane: Plane { not result.has(plane) }
  claim every id: InstrumentId {
    every number: Int { not result.is_disputed(id, number) }
  }

  Receiver {}
}

inline fn Receiver.archive(self, instrument: InstrumentId) -> edit Archive? {
  position = @positions[instrument]
  if @archives.get(position)?.catalog.instrument != instrument { return none }
  @archives.get(position)
}

// Takes a packet from a pass. A repeat is harmless. It fails with `conflict` if different data has
// already arrived for the same sample numbers, or if any of its block's numbers is disputed. All of
// those are then disputed, and so are the numbers of each block that it contradicts.
pub fn Receiver.receive(edit self, packet: [u8]) fails PacketError {
  claim if succeeds { wire.has_checksum(packet) }
  claim every plane: Plane {
    @has(plane) == ((old self).has(plane) or (succeeds and wire.read_plane(packet) == plane))
  }

  claim if wire.read_plane(packet) returns plane {
    if (old self).conflicts_with(plane) { fails :conflict } else { succeeds }
  }

  // Only a conflict changes the disputes.
  claim every id: InstrumentId {
    every number: Int {
      @is_disputed(id, number)
        == ((old self).is_disputed(id, number)
          or (fails
            and wire.read_plane(packet) returns plane
            and (old self).is_at_stake(plane, id, number)))
    }
  }

  plane = wire.read_plane(packet)
  header = plane.header
  {
    if @disputed.overlaps(header.instrument, header.span()) { fail PacketError.conflict }
    @add(plane)
  } catch :conflict {
    @disputed.add(header.instrument, @widened(header.instrument, header.span()))
    fail :conflict
  }
}

spec fn Receiver.conflicts_with(self, plane: Plane) -> Bool {
  (any other: Plane { @has(other) and other.contradicts(plane) })
    or not @is_undisputed(plane.header.instrument, plane.header.span())
}

// Says whether a number is in a plane's block, or in a block that the plane contradicts.
spec fn Receiver.is_at_stake(self, plane: Plane, instrument: InstrumentId, number: Int) -> Bool {
  plane.is_about(instrument, number) or any other: Plane {
    @has(other) and other.contradicts(plane) and other.is_about(instrument, number)
  }
}

// Widens a span to take in the whole of each block that it overlaps. A block that a plane overlaps
// either contradicts it or has just the same numbers.
fn Receiver.widened(self, instrument: InstrumentId, span: Span) -> Span {
  require span.start < span.end
  claim every number: Int {
    result.covers(number)
      == (span.covers(number) or any plane: Plane {
        @has(plane) and plane.header.span().overlaps(span) and plane.is_about(instrument, number)
      })
  }

  source = @archive(instrument) else return span
  prove every partial: Partial {
    if source.catalog.has(partial) { @has(source.some_plane(partial)) }
  }

  source.catalog.widened(span)
}

// Returns the spans that different data has arrived for, in order. The ground takes no more planes
// of them and leaves them out of its receipts, until a `discard` takes in the whole of one.
pub fn Receiver.disputes(self, instrument: InstrumentId) -> List<Span> {
  claim every dispute: Span { result.has(dispute) == @has_dispute(instrument, dispute) }
  claim every i in 1..result.size { result[i - 1].end < result[i].start }

  @disputed.list(instrument)
}

fn Receiver.add(edit self, plane: Plane) fails PacketError {
  claim every other: Plane {
    @has(other) == ((old self).has(other) or (succeeds and other == plane))
  }

  claim fails == any other: Plane { (old self).has(other) and other.contradicts(plane) }

  instrument = plane.header.instrument
  if @archive(instrument) is none {
    @positions[instrument] = u8(@archives.size)
    @archives.push(Archive.new(instrument))
  }

  @archives[@positions[instrument]].add(plane)
}

// Returns a sample's range, or none if nothing has arrived about it.
pub fn Receiver.range(self, instrument: InstrumentId, number: SampleNumber) -> Range? {
  claim if result is some(found) { @gives(instrument, number, found) }
  claim if result is none {
    every plane: Plane { not (@has(plane) and plane.is_about(instrument, number)) }
  }

  (try @archive(instrument)).range(number)
}

// Calls `visit` with the number and the range of each sample in `span`, in order, apart from those
// that nothing has arrived about. For many samples, it's much faster than `range`.
pub fn Receiver.each_range<E>(
  self,
  instrument: InstrumentId,
  span: Span,
  visit: fn(SampleNumber, Range) fails E,
) fails E {
  claim before rebuild.report(number, found, _) {
    span.start <= number < span.end and @gives(instrument, number, found)
  } except [visit]

  // It leaves out no sample that a plane has arrived about.
  claim if succeeds {
    every plane: Plane {
      every number in span.start..span.end {
        if @has(plane) and plane.is_about(instrument, number) { rebuild.report(number) called }
      }
    }
  }

  if @archive(instrument) is some(archive) { archive.each_range(span, visit) }
}

// Says whether each plane that has arrived about a sample is right about it.
internal spec fn Receiver.is_true_to(
  self,
  instrument: InstrumentId,
  number: Int,
  sample: Int,
) -> Bool {
  every plane: Plane {
    if @has(plane) and plane.is_about(instrument, number) { plane.is_true_to(number, sample) }
  }
}

// A sample lies inside its range, whichever of its planes have arrived. At least one has.
pub proof fn range_holds_sample(
  ground: Receiver,
  instrument: InstrumentId,
  number: SampleNumber,
  found: Range,
) {
  require ground.gives(instrument, number, found)

  claim any plane: Plane { ground.has(plane) and plane.is_about(instrument, number) }
  claim every sample: Int {
    if ground.is_true_to(instrument, number, sample) { found.low <= sample <= found.high }
  }

  source = ground.archives[ground.positions[instrument]]
  archive.range_has_a_plane(source, number, found)
  prove every sample: Int {
    if ground.is_true_to(instrument, number, sample) { found.low <= sample <= found.high }
  } by {
    archive.range_holds_sample(source, number, found, sample)
  }
}

// With all of its block's planes, a range is exact.
pub proof fn range_is_exact(
  ground: Receiver,
  header: Header,
  number: SampleNumber,
  found: Range,
  sample: Int,
) {
  require ground.gives(header.instrument, number, found), header.covers(number)
  require ground.is_true_to(header.instrument, number, sample)
  require every bit in 0..header.top_bit() + 1 {
    any plane: Plane {
      ground.has(plane) and plane.header == header and plane.bit == bit
    }
  }

  claim found.low == sample and found.high == sample

  range_holds_sample(ground, header.instrument, number, found)
  archive.range_is_exact(
    ground.archives[ground.positions[header.instrument]],
    number,
    found,
    header,
  )
}

// More planes never widen a range. So the same planes give only one, and `each_range` agrees with
// `range`.
pub proof fn range_narrows(
  before: Receiver,
  after: Receiver,
  instrument: InstrumentId,
  number: SampleNumber,
  was: Range,
  now: Range,
) {
  require before.gives(instrument, number, was), after.gives(instrument, number, now)
  require every plane: Plane {
    if before.has(plane) and plane.is_about(instrument, number) { after.has(plane) }
  }

  claim was.low <= now.low and now.high <= was.high

  earlier = before.archives[before.positions[instrument]]
  archive.range_narrows(earlier, after.archives[after.positions[instrument]], number, was, now)
}

// Returns packets that tell the satellite which planes have arrived, for an instrument's blocks
// that overlap `span`. Each has at most `max_size` bytes, and is useful even if the others are
// lost. They say nothing about disputed numbers, so the satellite neither erases nor resends those.
pub fn Receiver.receipts(
  self,
  instrument: InstrumentId,
  span: Span = Span {},
  max_size: ReceiptSize = 256,
) -> List<List<u8>> {
  claim every packet in result {
    packet.size <= max_size and any runs: List<Run> { @is_true_receipt(packet, instrument, runs) }
  }

  // Together they cover the rest of the span.
  claim every number in span.start..span.end {
    @is_disputed(instrument, number)
      or any packet in result { wire.tells_of(packet, instrument, number) }
  }

  var packets = List<List<u8>>()
  gaps = @disputed.gaps(instrument, span)
  for done, gap in gaps {
    invariant every number: Int {
      if any i in 0..done { gaps[i].covers(number) } {
        any packet in packets { wire.tells_of(packet, instrument, number) }
      }
    }

    packets.append(@undisputed_receipts(instrument, gap, max_size))
  }

  packets
}

fn Receiver.undisputed_receipts(
  self,
  instrument: InstrumentId,
  span: Span,
  max_size: ReceiptSize,
) -> List<List<u8>> {
  proved require @is_undisputed(instrument, span)
  claim every packet in result {
    packet.size <= max_size and any runs: List<Run> { @is_true_receipt(packet, instrument, runs) }
  }

  claim every number in span.start..span.end {
    any packet in result { wire.tells_of(packet, instrument, number) }
  }

  runs = @runs_of(instrument, span)
  proof wire.runs_are_in_order(runs)
  written = wire.write_receipts(instrument, runs, max_size)

  prove every number in span.start..span.end {
    any run in runs { run.covers(number) }
  } by {
    wire.some_run_covers(runs, span.start, span.end, number)
  }

  written
}

fn Receiver.runs_of(self, instrument: InstrumentId, span: Span) -> List<Run> {
  claim wire.fill(result, span.start, span.end)
  claim every run in result { @is_true_run(instrument, run) }

  source = @archive(instrument) else return Catalog.new(instrument).runs(span)
  prove every number in 0..block.sample_number_limit {
    every bit in 0..32 {
      block.has_plane(source.catalog.missing_at(number), bit) == @lacks(instrument, number, bit)
    }
  } by {
    archive.missing_is_true(source, number, bit)
  }

  source.catalog.runs(span)
}

// It's true of each number that it tells of, and none of those is disputed.
internal spec fn Receiver.is_true_receipt(
  self,
  packet: [u8],
  instrument: InstrumentId,
  runs: [Run],
) -> Bool {
  wire.is_receipt(packet, instrument, runs) and every run in runs {
    @is_true_run(instrument, run) and @is_undisputed(instrument, run.span)
  }
}

// A run lists just the planes that the ground lacks.
internal spec fn Receiver.is_true_run(self, instrument: InstrumentId, run: Run) -> Bool {
  every number in run.span.start..run.span.end {
    every bit in 0..32 {
      block.has_plane(run.missing, bit) == @lacks(instrument, number, bit)
    }
  }
}

// The ground lacks a bit of a sample until it has that plane, or knows that the block has none.
internal spec fn Receiver.lacks(self, instrument: InstrumentId, number: Int, bit: Int) -> Bool {
  not any plane: Plane {
    @has(plane)
      and plane.is_about(instrument, number)
      and (plane.bit == bit or bit > plane.header.top_bit())
  }
}

// Drops an instrument's blocks that lie wholly inside `span`, once they've been used, and ends the
// disputes that do. Later receipts report them as missing, unless they're still disputed, so the
// satellite would send again any that it still holds.
pub fn Receiver.discard(edit self, instrument: InstrumentId, span: Span) {
  claim every plane: Plane {
    is_discarded = plane.header.instrument == instrument and plane.header.is_inside(span)
    @has(plane) == ((old self).has(plane) and not is_discarded)
  }

  claim every id: InstrumentId {
    every dispute: Span {
      is_ended = id == instrument and dispute.is_inside(span)
      @has_dispute(id, dispute) == ((old self).has_dispute(id, dispute) and not is_ended)
    }
  }

  if edit @archive(instrument) is some(archive) { archive.discard(span) }
  @disputed.discard(instrument, span)
}

// Returns everything that the receiver holds, with a checksum. Store it before you send receipts,
// since they let the satellite erase its copy.
pub fn Receiver.save(self) -> List<u8> { saving.write_ground(@disputed, @archives) }

pub fn Receiver.restore(saved: [u8]) -> Receiver fails RestoreError {
  var receiver = Receiver.new()
  disputes = saving.read_ground(saved, found => {
    block.each_plane(found.held, bit => {
      plane = Plane { header: found.header, bit, bytes: found.plane(bit) }
      receiver.add(plane) catch _ { fail RestoreError.unreadable }
    })
  })

  for (id, dispute) in disputes {
    // A block that's cut by a dispute would outlast it, and acknowledge the other data.
    if receiver.widened(id, dispute) != dispute { fail :unreadable }
    receiver.disputed.add(id, dispute)
  }

  receiver
}
