// The blocks of one instrument that the satellite holds, indexed so that neither a pass nor a
// receipt has to look at the ones that it doesn't change.

import ./block { Header, PlaneSet, SampleNumber, Span, Weight }
import ./delivery { Delivery }
import ./search
import ./store { Slot, Store }
import ./transpose { Bit }
import ./wire { Run }

// The width of an instrument's samples.
pub type SampleBits = Int where 1 <= it <= 32

// The bit of the instrument that a plane counts as. Until a block's top plane arrives, the ground
// knows nothing about it. So that one counts as the instrument's top bit, however little the block
// varies.
pub type Rank = Bit

// The plane of bit `b` is in `slot + b` until it's acknowledged.
pub data Stored {
  header: Header,
  serial: Size,  // It counts the blocks that were recorded before this one.
  delivery: Delivery,
  packet_size: u32,
  slot: Slot,
}

// Describes 64 blocks in a row.
data Group {
  first: SampleNumber,
  smallest_packet: u32,
  in_doubt: u64 = 0,  // It has a bit for each block that a receipt could change.
}

pub type Backlog {
  pub readonly sample_bits: SampleBits,
  pub readonly priority: Weight,

  // These are in order. One that's finished with has a complete delivery, and stays until `tidy`.
  pub readonly blocks: List<Stored> = [],
  groups: List<Group> = [],
  waiting: List<List<u64>>,  // For each rank and group, the blocks whose plane is unsent.
  pub readonly store: Store = Store.new(),
  pub readonly smallest_packet: u32 = u32.max_value(),
  unfinished: Size = 0,
  pub readonly stored_bytes: Size = 0,  // It counts all of the planes of each unfinished block.
}
  tested claim @groups.size == @blocks.size.ceil_div(64) and @waiting.size == @sample_bits
  tested claim every words in @waiting { words.size == @groups.size }
  tested claim every index, stored in @blocks {
    is_indexed(stored, index, @groups, @waiting)
      and stored.packet_size == wire.plane_packet_size(stored.header)
      and stored.packet_size >= @smallest_packet
  }

// Says whether a block's group and its bits in `waiting` are true to it.
spec fn is_indexed(stored: Stored, index: Size, groups: [Group], waiting: [List<u64>]) -> Bool {
  index / 64 < groups.size
    and groups[index / 64].smallest_packet <= stored.packet_size
    and (groups[index / 64].in_doubt & flag_of(index) != 0) == stored.delivery.is_in_doubt()
    and stored.header.top_bit() < waiting.size
    and stored.delivery.unacknowledged <= stored.header.all_planes()
    and every rank, words in waiting {
      has_rank = rank < stored.header.top_bit() or rank == waiting.size - 1
      bit = min(rank, stored.header.top_bit())
      index / 64 < words.size
        and (words[index / 64] & flag_of(index) != 0)
          == (has_rank and block.has_plane(stored.delivery.unsent, bit))
    }
}

pub fn Backlog.new(sample_bits: SampleBits, priority: Weight) -> Backlog {
  Backlog { sample_bits, priority, waiting: List.filled(sample_bits, []) }
}

pub fn Backlog.is_empty(self) -> Bool { @unfinished == 0 }

inline fn rank_of(header: Header, bit: Bit, sample_bits: SampleBits) -> Rank {
  if bit == header.top_bit() { sample_bits - 1 } else { bit }
}

// Returns the bit of a block's plane of some rank.
pub fn Stored.bit_of(self, rank: Rank) -> Bit { min(rank, @header.top_bit()) }

fn flag_of(index: Size) -> u64 { u64(1) << (index % 64) }

// Adds a block after the others. `plane` gives each of its unacknowledged planes.
pub fn Backlog.push(
  edit self,
  header: Header,
  serial: Size,
  delivery: Delivery,
  plane: fn(Bit) -> [u8],
) {
  require header.top_bit() < @sample_bits, not delivery.is_complete()

  index = @blocks.size
  packet_size = u32(wire.plane_packet_size(header))
  if index % 64 == 0 {
    @groups.push(Group { first: header.first, smallest_packet: packet_size })
    for edit words in @waiting { words.push(0) }
  }

  edit group = @groups[index / 64]
  group.smallest_packet = min(group.smallest_packet, packet_size)
  if delivery.is_in_doubt() { group.in_doubt |= flag_of(index) }

  slot = @store.add_slots(header.top_bit() + 1)
  block.each_plane(delivery.unacknowledged, bit => {
    // Planes of one rank are sent together, and so are acknowledged together.
    rank = rank_of(header, bit, @sample_bits)
    @store.put(slot + bit, rank, plane(bit))
    if block.has_plane(delivery.unsent, bit) { @waiting[rank][index / 64] |= flag_of(index) }
  })

  @blocks.push(Stored { header, serial, delivery, packet_size, slot })
  @smallest_packet = min(@smallest_packet, packet_size)
  @unfinished += 1
  @stored_bytes += header.depth() * header.plane_size()
}

pub inline fn Backlog.plane(self, stored: Stored, bit: Bit) -> [u8] {
  from self

  @store.get(stored.slot + bit, stored.header.plane_size())
}

// Counts the blocks that start before a sample.
fn Backlog.count_before(self, number: SampleNumber) -> Size {
  groups = @groups.partition_point(group => group.first < number)
  if groups == 0 { return 0 }
  start = 64 * (groups - 1)
  blocks = @blocks[start..].first_items(64)
  end = @groups.get(groups)?.first else blocks[blocks.size - 1].header.end()
  near = search.guess(number, @groups[groups - 1].first, end, blocks.size)
  start + search.partition_point_near(blocks, near, stored => stored.header.first < number)
}

// Returns where the blocks that overlap `span` start and end.
pub fn Backlog.overlapping(self, span: Span) -> (Size, Size) {
  if span.start == span.end { return (0, 0) }
  start = @count_before(span.start)
  is_cut = start > 0 and @blocks[start - 1].header.end() > span.start
  (start - Int(is_cut), @count_before(span.end))
}

// Finds the first block in `start..end` that has an unsent plane of this rank, and whose packets
// have at most `max_size` bytes.
pub inline fn Backlog.find_waiting(
  self,
  rank: Rank,
  start: Size,
  end: Size,
  max_size: Int,
) -> Size? {
  words = @waiting[rank][..end.ceil_div(64)]
  var number = start / 64
  var flags = (try words.get(number)) & (u64.max_value() <<% (start % 64))
  loop {
    if @groups[number].smallest_packet > max_size { flags = 0 }
    while flags != 0 {
      index = 64 * number + flags.trailing_zeros()
      if index >= end { return none }
      @blocks.prefetch(index + 12)
      if @blocks[index].packet_size <= max_size { return index }
      flags &= flags - 1
    }

    number += 1 + try first_nonzero(words[number + 1..])
    flags = words[number]
  }
}

simd fn first_nonzero(words: [u64]) -> Size? {
  for i, word in words {
    if word != 0 { return i }
  }

  none
}

pub inline fn Backlog.mark_sent(edit self, index: Size, bit: Bit) {
  edit stored = @blocks[index]
  stored.delivery.mark_sent(bit)
  @waiting[rank_of(stored.header, bit, @sample_bits)][index / 64] &= ~flag_of(index)
  @groups[index / 64].in_doubt |= flag_of(index)
}

// Applies a receipt's runs, which follow one another with no gaps.
pub fn Backlog.acknowledge(edit self, runs: [Run]) {
  start = (runs.first() else return).span.start
  end = runs[runs.size - 1].span.end
  var run = 0
  for index in @fetch_doubtful(Span { start, end }) {
    first = @blocks[index].header.first
    if first < start { continue }
    if first >= end { break }
    while runs[run].span.end <= first { run += 1 }

    var delivery = copy @blocks[index].delivery
    delivery.apply_receipt(runs[run].missing)
    if delivery != @blocks[index].delivery { @set_delivery(index, delivery) }
  }

  // More receipts are probably on their way, so it's too soon to move any planes.
  if @is_empty() { @tidy() }
}

// Returns the blocks in doubt in the groups that touch `span`. They're scattered in memory, so it
// asks for all of them before any is read, and then for where their planes are.
fn Backlog.fetch_doubtful(self, span: Span) -> List<Size> {
  var doubtful = List<Size>()
  doubtful.reserve(128)
  var number = max(@groups.partition_point(group => group.first <= span.start) - 1, 0)
  while number < @groups.size and @groups[number].first < span.end {
    var flags = @groups[number].in_doubt
    while flags != 0 {
      index = 64 * number + flags.trailing_zeros()
      @blocks.prefetch(index)
      doubtful.push(index)
      flags &= flags - 1
    }

    number += 1
  }

  for index in doubtful {
    stored = @blocks[index]
    sent = stored.delivery.unacknowledged ^ stored.delivery.never_sent
    @store.prefetch_slot(stored.slot + sent.trailing_zeros())
  }

  doubtful
}

// Gives up on the blocks that lie wholly inside `span`.
pub fn Backlog.discard(edit self, span: Span) {
  for index in @count_before(span.start)..@count_before(span.end) {
    if @blocks[index].header.end() <= span.end and not @blocks[index].delivery.is_complete() {
      @set_delivery(index, Delivery.new(0))
    }
  }

  @tidy()
}

// Changes an unfinished block's delivery, and frees the planes that it no longer needs.
inline fn Backlog.set_delivery(edit self, index: Size, delivery: Delivery) {
  edit stored = @blocks[index]
  header = stored.header
  freed: PlaneSet = stored.delivery.unacknowledged & ~delivery.unacknowledged
  @store.release_planes(stored.slot, freed, header.plane_size())
  block.each_plane(stored.delivery.unsent ^ delivery.unsent, bit => {
    @waiting[rank_of(header, bit, @sample_bits)][index / 64] ^= flag_of(index)
  })

  stored.delivery = delivery
  if not delivery.is_in_doubt() { @groups[index / 64].in_doubt &= ~flag_of(index) }
  if delivery.is_complete() {
    @store.retire_slots(header.top_bit() + 1)
    @unfinished -= 1
    @stored_bytes -= header.depth() * header.plane_size()
  }
}

// Drops the finished blocks, if they take up most of the memory.
pub fn Backlog.tidy(edit self) {
  if not @store.is_wasteful() { return }
  var tidied = Backlog.new(@sample_bits, @priority)
  for stored in @blocks {
    if stored.delivery.is_complete() { continue }
    tidied.push(stored.header, stored.serial, stored.delivery, bit => @plane(stored, bit))
  }

  self = tidied
}
