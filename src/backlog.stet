// The blocks of one instrument that the satellite holds, indexed so that a pass, a receipt or
// shedding can skip most of the ones that it doesn't change.

part proofs/backlog

import ./bit_set { flag_is_alone, flag_of, has_flag, is_to_come, set_flag, takes_lowest_flag }
import ./block { Header, PlaneSet, SampleNumber, Span, Weight, has_plane }
import ./delivery { Delivery, Status }
import ./min_tree { MinTree }
import ./search
import ./store { Slot, Store }
import ./transpose { Bit }
import ./wire { Plane, Run }

// The width of an instrument's samples.
pub type SampleBits = Int where 1 <= it <= 32

// The bit of the instrument that a plane counts as. Until a block's top plane arrives, the ground
// knows nothing about it. So that one counts as the instrument's top bit, however little the block
// varies.
pub type Rank = Bit

// The plane of bit `b` is in `slot + b` until it's acknowledged.
pub data Stored {
  header: Header,
  serial: Size,  // It counts the blocks that were recorded before this one.
  delivery: Delivery,
  packet_size: u32,
  slot: Slot,
}

// The bits in a u64.
const word_size = 64

// Any set of a group's blocks is one word, so a word's number is also its group's.
const group_size = word_size

// Describes `group_size` blocks in a row.
data Group {
  first: SampleNumber,
  smallest_packet: u32,
  in_doubt: u64 = 0,  // It has a bit for each block that a receipt could change.
}

pub type Backlog {
  pub readonly sample_bits: SampleBits,
  pub readonly priority: Weight,

  // These are in order. One that has gone holds no plane, but stays in the list until `tidy`.
  pub readonly blocks: List<Stored> = [],
  groups: List<Group> = [],
  waiting: List<List<u64>>,  // For each rank and group, the blocks whose plane is unsent.
  lowest_ranks: MinTree = MinTree.new(),  // This has each block's `lowest_rank`.
  pub readonly store: Store = Store.new(),
  pub readonly smallest_packet: u32 = u32.max_value(),
  pub readonly largest_packet: u32 = 0,  // No held packet is larger.
  held_blocks: Size = 0,                 // It counts the blocks that haven't gone.
  pub readonly stored_bytes: Size = 0,   // It counts all of the planes of each of those.
  pub readonly held_bytes: Size = 0,     // It counts the packet of each unacknowledged plane.
}
  claim @groups.size == @blocks.size.ceil_div(group_size) and @waiting.size == @sample_bits
  claim every words in @waiting { words.size == @groups.size }
  claim every stored in @blocks {
    stored.fits(@sample_bits)
      and stored.packet_size == wire.plane_packet_size(stored.header)
      and stored.packet_size >= @smallest_packet
      and not stored.holds_packet_over(@largest_packet)
  }
  claim are_in_order(@blocks)
  claim are_grouped(@blocks, @groups)
  claim every number, group in @groups {
    every k in 0..word_size {
      if has_bit(group.in_doubt, k) { group_size * number + k < @blocks.size }
    }
  }
  claim are_flagged(@blocks, @waiting)
  claim are_stored(@blocks, @store)
  claim @held_blocks == @blocks.count(stored => not stored.delivery.is_all_gone())
  claim @held_bytes == @blocks.sum(stored => stored.held_bytes())
  claim are_ranked(@blocks, @lowest_ranks.values, @sample_bits)

pub fn Stored.held_bytes(self) -> Int { @delivery.unacknowledged.count_ones() * @packet_size }

pub fn Stored.holds_packet_over(self, size: Int) -> Bool {
  @packet_size > size and not @delivery.is_all_gone()
}

// A block that has gone has this in place of a rank.
const no_rank: u8 = 32

// The rank of the lowest plane that a block still holds.
pub fn Stored.lowest_rank(self, sample_bits: SampleBits) -> u8 {
  if @delivery.is_all_gone() { return no_rank }
  u8(rank_of(@header, @delivery.unacknowledged.trailing_zeros(), sample_bits))
}

// It has no plane that its instrument or its header rules out.
pub spec fn Stored.fits(self, sample_bits: Int) -> Bool {
  @header.top_bit() < sample_bits and @delivery.unacknowledged <= @header.all_planes()
}

// Says whether one of these planes of a block has this rank.
pub spec fn has_rank(header: Header, planes: PlaneSet, rank: Int, sample_bits: Int) -> Bool {
  0 <= rank
    and (rank < header.top_bit() or rank == sample_bits - 1)
    and has_plane(planes, min(rank, header.top_bit()))
}

pub spec fn Stored.waits_at(self, rank: Int, sample_bits: Int) -> Bool {
  has_rank(@header, @delivery.unsent, rank, sample_bits)
}

pub spec fn are_in_order(blocks: [Stored]) -> Bool {
  every j in 0..blocks.size {
    every i in 0..j {
      blocks[i].header.end() <= blocks[j].header.first
        and blocks[i].serial < blocks[j].serial
        and blocks[i].slot + blocks[i].header.top_bit() < blocks[j].slot
    }
  }
}

// Each block's group is true to it.
spec fn are_grouped(blocks: [Stored], groups: [Group]) -> Bool {
  every index, stored in blocks {
    index / group_size < groups.size
      and (index % group_size != 0 or groups[index / group_size].first == stored.header.first)
      and groups[index / group_size].smallest_packet <= stored.packet_size
      and has_bit(groups[index / group_size].in_doubt, index % group_size)
        == stored.delivery.is_in_doubt()
  }
}

// `waiting` has a bit for each unsent plane, and no others.
spec fn are_flagged(blocks: [Stored], waiting: [List<u64>]) -> Bool {
  every rank, words in waiting {
    every index: Size {
      has_flag(words, index) == (index < blocks.size and blocks[index].waits_at(rank, waiting.size))
    }
  }
}

spec fn are_ranked(blocks: [Stored], ranks: [u8], sample_bits: SampleBits) -> Bool {
  ranks.size == blocks.size
    and every index, stored in blocks { ranks[index] == stored.lowest_rank(sample_bits) }
}

// The store has each unacknowledged plane.
spec fn are_stored(blocks: [Stored], store: Store) -> Bool {
  every stored in blocks {
    is_stored(stored.header, stored.delivery, stored.slot, store)
  }
}

spec fn is_stored(header: Header, delivery: Delivery, slot: Int, store: Store) -> Bool {
  slot + header.top_bit() < store.slot_count() and every bit in 0..32 {
    if has_plane(delivery.unacknowledged, bit) {
      bit <= header.top_bit() and store.contents(slot + bit).size == header.plane_size()
    }
  }
}

// How far a plane with these very bytes has got.
pub spec fn Backlog.status(self, plane: Plane) -> Status {
  opaque

  claim every stored in @blocks {
    if stored.header == plane.header { result == @status_in(stored, plane) }
  }

  claim result == :absent or any stored in @blocks { stored.header == plane.header }

  index = @blocks.find_where(stored => stored.header == plane.header) else return :absent
  @status_in(@blocks[index], plane)
}

pub spec fn Backlog.status_in(self, stored: Stored, plane: Plane) -> Status {
  if @store.contents(stored.slot + plane.bit) == plane.bytes {
    stored.delivery.status(plane.bit)
  } else {
    :absent
  }
}

pub spec fn Backlog.holds(self, index: Int, bit: Bit) -> Bool {
  0 <= index < @blocks.size and has_plane(@blocks[index].delivery.unacknowledged, bit)
}

pub spec fn Backlog.plane_at(self, index: Int, bit: Bit) -> Plane {
  require @holds(index, bit)

  Plane { header: @blocks[index].header, bit, bytes: @store.contents(@blocks[index].slot + bit) }
}

pub fn Backlog.new(sample_bits: SampleBits, priority: Weight) -> Backlog {
  Backlog { sample_bits, priority, waiting: List.filled(sample_bits, []) }
}

pub fn Backlog.is_empty(self) -> Bool {
  claim result == every plane: Plane { @status(plane) == :absent }

  prove every index, stored in @blocks {
    if not stored.delivery.is_all_gone() {
      @status(@plane_at(index, stored.delivery.unacknowledged.trailing_zeros())) != :absent
    }
  }

  @held_blocks == 0
}

pub inline fn rank_of(header: Header, bit: Bit, sample_bits: SampleBits) -> Rank {
  if bit == header.top_bit() { sample_bits - 1 } else { bit }
}

// Returns the bit of a block's plane of some rank.
pub fn Stored.bit_of(self, rank: Rank) -> Bit { min(rank, @header.top_bit()) }

// Adds a block after the others, and stores each of its unacknowledged planes, which `plane` gives.
pub fn Backlog.add_with_planes(
  edit self,
  header: Header,
  serial: Size,
  delivery: Delivery,
  plane: fn(Bit) -> [u8],
) {
  require header.top_bit() < @sample_bits, not delivery.is_all_gone()
  require delivery.unacknowledged <= header.all_planes()
  require if @blocks.last() is some(last) {
    last.header.end() <= header.first and last.serial < serial
  }

  claim @sample_bits == old @sample_bits and @priority == old @priority
  claim @blocks.size == old @blocks.size + 1 and @blocks[..old @blocks.size] == old @blocks
  claim @blocks.last() is some(added)
    and added.header == header
    and added.serial == serial
    and added.delivery == delivery
    and @held_bytes == old @held_bytes + added.held_bytes()
  claim every other: Plane {
    @status(other)
      == if other.header != header {
        (old self).status(other)
      } else if has_plane(delivery.unacknowledged, other.bit) and other.bytes == plane(other.bit) {
        delivery.status(other.bit)
      } else {
        :absent
      }
  }

  proof block.planes_end_at_top(header, delivery.unacknowledged)
  slot = @store.add_slots(header.top_bit() + 1)
  block.each_plane(delivery.unacknowledged, bit => {
    invariant @store.slot_count() == slot + header.top_bit() + 1
    invariant every other in 0..slot { @store.contents(other) == (old @store).contents(other) }
    invariant every other in 0..32 {
      if other >= bit {
        @store.contents(slot + other).size == 0
      } else if has_plane(delivery.unacknowledged, other) {
        @store.contents(slot + other) == plane(other)
          and @store.contents(slot + other).size == header.plane_size()
      }
    }

    bytes = plane(bit)
    if bytes.size != header.plane_size() { panic("a plane has its block's size") }

    // Planes of one rank are sent together, and so are acknowledged together.
    @store.put(slot + bit, rank_of(header, bit, @sample_bits), bytes)
  })

  @add_already_stored(header, serial, delivery, slot)
  prove are_intact(old @blocks, @store, old @store)
}

// Adds a block whose planes are already in the store.
inline fn Backlog.add_already_stored(
  edit self,
  header: Header,
  serial: Size,
  delivery: Delivery,
  slot: Slot,
) {
  proved require header.top_bit() < @sample_bits, not delivery.is_all_gone()
  proved require delivery.unacknowledged <= header.all_planes()
  proved require is_stored(header, delivery, slot, @store)
  proved require if @blocks.last() is some(last) {
    last.header.end() <= header.first
      and last.serial < serial
      and last.slot + last.header.top_bit() < slot
  }

  claim @sample_bits == old @sample_bits and @priority == old @priority
  claim identical(@store, old @store) and @held_blocks == old @held_blocks + 1
  claim @blocks.size == old @blocks.size + 1 and @blocks[..old @blocks.size] == old @blocks
  claim @blocks.last() is some(added)
    and added == Stored { ..added, header, serial, delivery, slot }
    and @held_bytes == old @held_bytes + added.held_bytes()

  index = @blocks.size
  packet_size = u32(wire.plane_packet_size(header))
  if index % group_size == 0 {
    @groups.push(Group { first: header.first, smallest_packet: packet_size })
    for edit words in @waiting { words.push(0) }
  }

  edit group = @groups[index / group_size]
  group.smallest_packet = min(group.smallest_packet, packet_size)
  proof flag_is_alone(group.in_doubt, index)
  if delivery.is_in_doubt() { group.in_doubt |= flag_of(index) }

  update_flags(edit @waiting, index, header, 0, delivery.unsent)
  @blocks.push(Stored { header, serial, delivery, packet_size, slot })
  @lowest_ranks.push(@blocks[index].lowest_rank(@sample_bits))
  @smallest_packet = min(@smallest_packet, packet_size)
  @largest_packet = max(@largest_packet, packet_size)
  @held_blocks += 1
  @stored_bytes += header.depth() * header.plane_size()
  @held_bytes += @blocks[index].held_bytes()
}

// Changes the planes of a block that are flagged as unsent.
inline fn update_flags(
  edit waiting: [List<u64>],
  index: Size,
  header: Header,
  was: PlaneSet,
  unsent: PlaneSet,
) {
  proved require header.top_bit() < waiting.size <= 32, was | unsent <= header.all_planes()
  proved require every rank, words in waiting {
    has_flag(words, index) == has_rank(header, was, rank, waiting.size)
  }

  claim every rank, words in waiting {
    has_flag(words, index) == has_rank(header, unsent, rank, waiting.size)
  }

  claim differ_only_at(waiting, old waiting, index)

  proof block.planes_end_at_top(header, was ^ unsent)
  block.each_plane(was ^ unsent, bit => {
    invariant every rank, words in waiting {
      has_flag(words, index)
        == if min(rank, header.top_bit()) < bit {
          has_rank(header, unsent, rank, waiting.size)
        } else {
          has_rank(header, was, rank, waiting.size)
        }
    }

    set_flag(edit waiting[rank_of(header, bit, waiting.size)], index, has_plane(unsent, bit))
  })
}

pub inline fn Backlog.plane(self, stored: Stored, bit: Bit) -> [u8] {
  from self
  claim if @store.contents(stored.slot + bit).size == stored.header.plane_size() {
    result == @store.contents(stored.slot + bit)
  }

  @store.get(stored.slot + bit, stored.header.plane_size())
}

// Counts the blocks that start before a sample.
fn Backlog.count_before(self, number: SampleNumber) -> Size {
  claim result <= @blocks.size
  claim every index, stored in @blocks { (stored.header.first < number) == (index < result) }

  groups = @groups.partition_point(group => group.first < number)
  prove groups == @groups.size or @blocks[group_size * groups].header.first >= number
  if groups == 0 { return 0 }
  start = group_size * (groups - 1)
  prove @blocks[start].header.first < number
  blocks = @blocks[start..].first_items(group_size)
  end = @groups.get(groups)?.first else blocks[blocks.size - 1].header.end()
  near = search.guess(number, @groups[groups - 1].first, end, blocks.size)
  start + search.partition_point_near(blocks, near, stored => stored.header.first < number)
}

// Returns where the blocks that overlap `span` start and end.
pub fn Backlog.overlapping(self, span: Span) -> (Size, Size) {
  claim result.1 <= @blocks.size
  claim every index, stored in @blocks {
    stored.header.span().overlaps(span) == (result.0 <= index < result.1)
  }

  if span.start == span.end { return (0, 0) }
  start = @count_before(span.start)
  is_cut = start > 0 and @blocks[start - 1].header.end() > span.start
  (start - Int(is_cut), @count_before(span.end))
}

// A pass mostly takes one plane from each block in turn. That's much quicker than a load from
// memory, so the load has to start this many blocks early.
const blocks_ahead = 12

// Finds the first block in `start..end` that has an unsent plane of this rank, and whose packets
// have at most `max_size` bytes.
pub inline fn Backlog.find_waiting(
  self,
  rank: Rank,
  start: Size,
  end: Size,
  max_size: Int,
) -> Size? {
  claim if result is some(index) { start <= index < end and @can_send(index, rank, max_size) }
  claim every index in start..(result else end) { not @can_send(index, rank, max_size) }

  words = @waiting[rank][..end.ceil_div(word_size)]
  prove every index in 0..end {
    has_bit(words[index / word_size], index % word_size)
      == (index < @blocks.size and @blocks[index].waits_at(rank, @sample_bits))
  }

  var number = start / group_size
  var flags = (try words.get(number)) & (u64.max_value() <<% (start % word_size))
  loop {
    invariant start / group_size <= number

    if @groups[number].smallest_packet > max_size { flags = 0 }
    while flags != 0 {
      invariant every k in 0..word_size {
        if has_bit(flags, k) {
          has_bit(words[number], k) and start <= group_size * number + k
        }
      }

      invariant every index in start..end {
        if @can_send(index, rank, max_size) { is_to_come(index, number, flags) }
      }

      proof takes_lowest_flag(flags)
      index = group_size * number + flags.trailing_zeros()
      if index >= end { return none }
      @blocks.prefetch(index + blocks_ahead)
      if @blocks[index].packet_size <= max_size { return index }
      flags &= flags - 1
    }

    number += 1 + try first_nonzero(words[number + 1..])
    flags = words[number]
  }
}

// Says whether a block has an unsent plane of this rank, whose packet has at most `max_size` bytes.
pub spec fn Backlog.can_send(self, index: Int, rank: Int, max_size: Int) -> Bool {
  0 <= index < @blocks.size
    and @blocks[index].waits_at(rank, @sample_bits)
    and @blocks[index].packet_size <= max_size
}

simd fn first_nonzero(words: [u64]) -> Size? {
  claim if result is some(i) { i < words.size }
  claim every i in 0..(result else words.size) { words[i] == 0 }

  for i, word in words {
    if word != 0 { return i }
  }

  none
}

pub inline fn Backlog.mark_sent(edit self, index: Size, bit: Bit) {
  require index < @blocks.size, has_plane(@blocks[index].delivery.unsent, bit)
  claim @sample_bits == old @sample_bits and @priority == old @priority
  claim identical(@store, old @store) and @held_bytes == old @held_bytes
  claim @blocks == (old @blocks).with_item_at(index, Stored {
    ..(old @blocks)[index],
    delivery: (old @blocks)[index].delivery.after_sending(bit),
  })

  edit stored = @blocks[index]
  stored.delivery.mark_sent(bit)
  set_flag(edit @waiting[rank_of(stored.header, bit, @sample_bits)], index, false)
  proof flag_is_alone(@groups[index / group_size].in_doubt, index)
  @groups[index / group_size].in_doubt |= flag_of(index)
}

// Applies a receipt's runs to the blocks that they overlap.
pub fn Backlog.acknowledge(edit self, runs: [Run]) {
  proved require wire.have_no_gaps(runs)
  claim @is_part_of(old self)
  claim every plane: Plane { obeys(runs, plane, (old self).status(plane), @status(plane)) }

  @apply_runs(runs)

  // More receipts are probably on their way, so it's too soon to move any planes.
  if @is_empty() { @tidy() }
}

// A block goes by the run that covers the first of its samples that the receipt tells of.
pub spec fn is_run_for(run: Run, header: Header, receipt: [Run]) -> Bool {
  opening = receipt.first() else return false
  number = max(header.first, opening.span.start)
  header.covers(number) and run.covers(number)
}

// A plane's status changes as its block's run says, and not at all if it has none.
pub spec fn obeys(runs: [Run], plane: Plane, before: Status, after: Status) -> Bool {
  (every run in runs {
    if is_run_for(run, plane.header, runs) {
      after == before.after_receipt(has_plane(run.missing, plane.bit))
    }
  }) and (after == before or any run in runs { is_run_for(run, plane.header, runs) })
}

// It's for the same instrument, and has no new blocks or planes.
pub spec fn Backlog.is_part_of(self, before: Backlog) -> Bool {
  @sample_bits == before.sample_bits
    and @priority == before.priority
    and @held_bytes <= before.held_bytes
    and every stored in @blocks {
      any was in before.blocks { stored.is_part_of(was) }
    }
}

pub spec fn Stored.is_part_of(self, was: Stored) -> Bool {
  @header == was.header and @serial == was.serial and every bit in 0..32 {
    if has_plane(@delivery.unacknowledged, bit) { has_plane(was.delivery.unacknowledged, bit) }
  }
}

// Nothing has changed but the deliveries, and the planes that those no longer need.
pub spec fn Backlog.has_blocks_of(self, before: Backlog) -> Bool {
  @sample_bits == before.sample_bits
    and @priority == before.priority
    and @held_bytes <= before.held_bytes
    and @blocks.size == before.blocks.size
    and (every index, stored in @blocks {
      stored == Stored { ..before.blocks[index], delivery: stored.delivery }
        and stored.is_part_of(before.blocks[index])
    })
    and are_intact(@blocks, @store, before.store)
}

fn Backlog.apply_runs(edit self, runs: [Run]) {
  proved require wire.have_no_gaps(runs)
  claim @has_blocks_of(old self)
  claim every index, stored in @blocks { is_applied(runs, (old @blocks)[index], stored) }

  start = (runs.first() else return).span.start
  end = runs[runs.size - 1].span.end
  doubtful = @fetch_doubtful(Span { start, end })
  spec before = @blocks
  proof wire.runs_are_in_order(runs)
  var run = 0
  for done, index in doubtful {
    // Freeing one block's planes harms no other's.
    invariant @has_blocks_of(old self)
    invariant every k in done..doubtful.size {
      @blocks[doubtful[k]] == before[doubtful[k]]
        and (run == 0 or runs[run].span.start <= before[doubtful[k]].header.first)
    }

    invariant every other, stored in @blocks {
      is_applied(runs, before[other], stored)
        or any k in done..doubtful.size { doubtful[k] == other }
    }

    if @blocks[index].header.end() <= start { continue }
    first = max(@blocks[index].header.first, start)
    if first >= end { break }
    while runs[run].span.end <= first {
      invariant 0 <= run < runs.size and runs[run].span.start <= first

      run += 1
    }

    var delivery = copy @blocks[index].delivery
    delivery.apply_receipt(runs[run].missing)
    if delivery != @blocks[index].delivery { @set_delivery(index, delivery) }
  }
}

// Returns the blocks in doubt in the groups that touch `span`. They're scattered in memory, so it
// asks for all of them before any is read, and then for where their planes are.
fn Backlog.fetch_doubtful(self, span: Span) -> List<Size> {
  claim are_rising(result, @blocks.size)
  claim every index, stored in @blocks {
    if stored.delivery.is_in_doubt() and stored.header.span().overlaps(span) { result.has(index) }
  }

  var doubtful = List<Size>()
  doubtful.reserve(128)
  var number = max(@groups.partition_point(group => group.first <= span.start) - 1, 0)
  spec start = group_size * number
  prove every n, group in @groups { group.first == @blocks[group_size * n].header.first }
  prove every index in 0..start { @blocks[index].header.first < span.start }
  while number < @groups.size and @groups[number].first < span.end {
    invariant number >= 0 and are_rising(doubtful, min(group_size * number, @blocks.size))
    invariant every index in start..min(group_size * number, @blocks.size) {
      if @blocks[index].delivery.is_in_doubt() { doubtful.has(index) }
    }

    var flags = @groups[number].in_doubt
    while flags != 0 {
      invariant are_rising(
        doubtful,
        min(group_size * number + flags.trailing_zeros(), @blocks.size),
      )
      invariant every k in 0..word_size {
        if has_bit(flags, k) { group_size * number + k < @blocks.size }
      }

      invariant every index in start..@blocks.size {
        if @blocks[index].delivery.is_in_doubt() {
          doubtful.has(index) or is_to_come(index, number, flags)
        }
      }

      index = group_size * number + flags.trailing_zeros()
      @blocks.prefetch(index)
      doubtful.push(index)
      flags &= flags - 1
    }

    number += 1
  }

  for index in doubtful {
    stored = @blocks[index]
    sent = stored.delivery.unacknowledged ^ stored.delivery.never_sent
    @store.prefetch_slot(stored.slot + sent.trailing_zeros())
  }

  doubtful
}

// Gives up on the blocks that lie wholly inside `span`.
pub fn Backlog.discard(edit self, span: Span) {
  claim @is_part_of(old self)
  claim every plane: Plane {
    @status(plane) == if plane.header.is_inside(span) { :absent } else { (old self).status(plane) }
  }

  var at = @count_before(span.start)
  while @lowest_ranks.find_below(at, no_rank) is some(index)
      and @blocks[index].header.end() <= span.end {
    invariant @has_blocks_of(old self)
    invariant every other, stored in @blocks { other < at or stored.header.first >= span.start }
    invariant every other, stored in @blocks {
      if other < at and stored.header.is_inside(span) {
        stored.delivery.is_all_gone()
      } else {
        stored == (old @blocks)[other]
      }
    }

    @set_delivery(index, Delivery.new(0))
    at = index + 1
  }

  prove every plane: Plane {
    @status(plane) == if plane.header.is_inside(span) { :absent } else { (old self).status(plane) }
  }

  @tidy()
}

// Finds the first block in `start..end` that holds a plane of the lowest rank there.
pub fn Backlog.find_lowest(self, start: Size, end: Size) -> Size? {
  require end <= @blocks.size
  claim if result is some(index) {
    start <= index < end and not @blocks[index].delivery.is_all_gone()
  }

  claim every other in start..end {
    if not @blocks[other].delivery.is_all_gone() {
      result is some(index) and @is_as_low(index, other)
    }
  }

  if start >= end { return none }
  index = @lowest_ranks.find_least(start, end)
  if @lowest_ranks.values[index] == no_rank { none } else { index }
}

// One block's lowest plane has a lower rank than another's, or else the same and it's no newer.
pub spec fn Backlog.is_as_low(self, index: Int, other: Int) -> Bool {
  require 0 <= index < @blocks.size, 0 <= other < @blocks.size

  rank = @blocks[index].lowest_rank(@sample_bits)
  other_rank = @blocks[other].lowest_rank(@sample_bits)
  rank < other_rank or (rank == other_rank and index <= other)
}

// Finds the first block from `start` on that holds a packet of more than `size` bytes.
pub inline fn Backlog.find_larger(self, start: Size, size: Int) -> Size? {
  claim if result is some(index) {
    start <= index < @blocks.size and @blocks[index].holds_packet_over(size)
  }

  claim every index in start..(result else @blocks.size) {
    not @blocks[index].holds_packet_over(size)
  }

  if @largest_packet <= size { return none }
  for index in start..@blocks.size {
    if @blocks[index].holds_packet_over(size) { return index }
  }

  none
}

// Gives up on one plane. Call `tidy` afterward, to free the room that its block took.
pub fn Backlog.shed(edit self, index: Size, bit: Bit) {
  require index < @blocks.size, has_plane(@blocks[index].delivery.unacknowledged, bit)
  claim @has_blocks_of(old self)
  claim @held_bytes == old @held_bytes - (old self).plane_at(index, bit).packet().size
  claim every plane: Plane {
    @status(plane)
      == if plane == (old self).plane_at(index, bit) { :absent } else { (old self).status(plane) }
  }

  @set_delivery(index, @blocks[index].delivery.without(bit))
}

// Changes a held block's delivery, and frees the planes that it no longer needs.
inline fn Backlog.set_delivery(edit self, index: Size, delivery: Delivery) {
  proved require index < @blocks.size, not @blocks[index].delivery.is_all_gone()
  proved require delivery.unacknowledged & ~@blocks[index].delivery.unacknowledged == 0
  proved require @blocks[index].delivery.is_in_doubt() or not delivery.is_in_doubt()
  claim @sample_bits == old @sample_bits and @priority == old @priority
  claim @blocks == (old @blocks).with_item_at(index, Stored { ..(old @blocks)[index], delivery })
  claim are_intact(@blocks, @store, old @store)
  claim @held_bytes <= old @held_bytes
  claim @held_bytes
    == old @held_bytes - (old @blocks)[index].held_bytes() + @blocks[index].held_bytes()

  edit stored = @blocks[index]
  header = stored.header
  freed: PlaneSet = stored.delivery.unacknowledged & ~delivery.unacknowledged
  @store.release_planes(stored.slot, freed, header.plane_size())
  update_flags(edit @waiting, index, header, stored.delivery.unsent, delivery.unsent)

  proof block.counts_add_up(stored.delivery.unacknowledged, delivery.unacknowledged)
  @held_bytes -= freed.count_ones() * stored.packet_size
  stored.delivery = delivery
  @lowest_ranks.set(index, stored.lowest_rank(@sample_bits))
  proof flag_is_alone(@groups[index / group_size].in_doubt, index)
  if not delivery.is_in_doubt() { @groups[index / group_size].in_doubt &= ~flag_of(index) }
  if delivery.is_all_gone() {
    @store.retire_slots(header.top_bit() + 1)
    @held_blocks -= 1
    @stored_bytes -= header.depth() * header.plane_size()
  }
}

// The blocks' unacknowledged planes are as they were.
spec fn are_intact(blocks: [Stored], store: Store, before: Store) -> Bool {
  every stored in blocks {
    every bit in 0..32 {
      if has_plane(stored.delivery.unacknowledged, bit) {
        store.contents(stored.slot + bit) == before.contents(stored.slot + bit)
      }
    }
  }
}

// This many more blocks may have gone than are held, so that a short backlog isn't tidied at every
// call.
const tidy_slack = 64

// Drops the blocks that have gone, if they take up most of the memory or are most of the blocks.
pub fn Backlog.tidy(edit self) {
  claim @is_part_of(old self) and @held_bytes == old @held_bytes
  claim every plane: Plane { @status(plane) == (old self).status(plane) }

  // So the memory goes by what's held, and not by how long the mission has lasted.
  claim @blocks.size <= 2 * @blocks.count(stored => not stored.delivery.is_all_gone()) + tidy_slack

  if @store.is_wasteful() {
    @tidy_by_copying()
  } else if @blocks.size > 2 * @held_blocks + tidy_slack {
    @tidy_in_place()
  } else if @largest_packet > @held_bytes {
    @measure_largest_packet()  // That packet must have gone, so `find_larger` needn't look for it.
  }
}

fn Backlog.measure_largest_packet(edit self) {
  claim @has_blocks_of(old self) and @held_bytes == old @held_bytes
  claim every plane: Plane { @status(plane) == (old self).status(plane) }

  var largest: u32 = 0
  for stored in @blocks {
    if not stored.delivery.is_all_gone() { largest = max(largest, stored.packet_size) }
  }

  @largest_packet = largest
}

// Drops the blocks that have gone, and copies the others' planes to free the room between them.
fn Backlog.tidy_by_copying(edit self) {
  claim @is_tidied(old self)

  var tidied = Backlog.new(@sample_bits, @priority)
  for index, stored in @blocks {
    invariant tidied.held_blocks == tidied.blocks.size
    invariant tidied.held_bytes == @blocks[..index].sum(done => done.held_bytes())

    invariant every plane: Plane {
      tidied.status(plane)
        == if any done in 0..index { @blocks[done].header == plane.header } {
          @status(plane)
        } else {
          :absent
        }
    }

    if stored.delivery.is_all_gone() { continue }
    tidied.add_with_planes(
      stored.header,
      stored.serial,
      stored.delivery,
      bit => @plane(stored, bit),
    )
  }

  self = tidied
}

// Drops the blocks that have gone, and leaves the others' planes where they are. Copying large
// ones would take as much memory again.
fn Backlog.tidy_in_place(edit self) {
  claim @is_tidied(old self)

  var tidied = Backlog.new(@sample_bits, @priority), slot: Slot = 0
  swap(edit tidied.store, edit @store)
  for index, stored in @blocks {
    invariant tidied.sample_bits == @sample_bits and tidied.priority == @priority
    invariant tidied.has_kept(old self, index) and tidied.has_slots_of(old self, index, slot)

    if stored.delivery.is_all_gone() { continue }
    count = stored.header.top_bit() + 1
    tidied.store.move_slots(stored.slot, slot, count)
    tidied.add_already_stored(stored.header, stored.serial, stored.delivery, slot)
    slot += count
  }

  tidied.store.keep_slots(slot)
  proof keeps_every_plane(tidied, old self)
  self = tidied
}
