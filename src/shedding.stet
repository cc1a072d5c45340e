// Decides which plane a full satellite gives up next, in the order that `Order.is_before` gives.
//
// Blocks that are too large come first. They're rare, so a plain search finds them, and a bound on
// the packets' size usually shows that there are none.
//
// For the rest, the blocks are split into stretches that each have one weight, so a stretch's first
// plane to go is its oldest of the lowest rank, leaving the recent blocks for last. A heap finds
// the first of those. It only has a bound for each stretch, which stays true as planes go, and is
// brought up to date when it reaches the top.

part proofs/shedding

import ./backlog { Backlog, SampleBits, rank_of }
import ./block { Header, Span, Weight, has_plane }
import ./pass { boost_of }
import ./schedule { Boost, Pick }
import ./transpose { Bit }
import ./wire

// All that the order depends on, apart from the planes. `recent` has each backlog's recent numbers.
pub data Order { capacity: Int?, boosts: List<Boost>, recent: List<Span> }

// The planes of blocks that are too large go first, and the others go by their turns.
pub spec fn Order.is_before(self, a: Held, b: Held) -> Bool {
  not @is_too_large(b) and (@is_too_large(a) or @turn(a).is_before(@turn(b)))
}

pub spec fn Order.is_too_large(self, held: Held) -> Bool {
  @capacity is some(capacity) and held.packet_size() > capacity
}

// A plane's place in the order, among those that aren't too large.
pub data Turn { is_recent: Bool = false, value: Int = 0, serial: Size = 0 }

pub fn Turn.is_before(self, other: Turn) -> Bool {
  if @is_recent != other.is_recent { return other.is_recent }
  if @value == other.value { @serial < other.serial } else { @value < other.value }
}

// Describes a plane in a way that still holds once its backlog has been tidied.
pub data Held {
  position: u8,
  priority: Weight,
  sample_bits: SampleBits,
  header: Header,
  serial: Size,
  bit: Bit,
}

pub spec fn Held.is_in(self, backlogs: [Backlog]) -> Bool {
  @position < backlogs.size
    and @priority == backlogs[@position].priority
    and @sample_bits == backlogs[@position].sample_bits
    and any stored in backlogs[@position].blocks {
      stored.header == @header
        and stored.serial == @serial
        and has_plane(stored.delivery.unacknowledged, @bit)
    }
}

pub spec fn Held.packet_size(self) -> Int { wire.plane_packet_size(@header) }

pub spec fn is_held(pick: Pick, backlogs: [Backlog]) -> Bool {
  pick.position < backlogs.size and backlogs[pick.position].holds(pick.block, pick.bit)
}

pub spec fn held_at(pick: Pick, backlogs: [Backlog]) -> Held {
  require is_held(pick, backlogs)
  claim result.is_in(backlogs)

  backlog = backlogs[pick.position]
  stored = backlog.blocks[pick.block]
  Held {
    position: pick.position,
    priority: backlog.priority,
    sample_bits: backlog.sample_bits,
    header: stored.header,
    serial: stored.serial,
    bit: pick.bit,
  }
}

pub spec fn Order.weight(self, held: Held) -> Int {
  claim 1 <= result < 1 << 32

  held.priority * boost_of(@boosts, held.position, held.header)
}

pub spec fn Order.turn(self, held: Held) -> Turn {
  claim result.value > 0

  rank = min(rank_of(held.header, held.bit, held.sample_bits), held.sample_bits - 1)
  Turn {
    is_recent: @recent.get(held.position) is some(span) and held.header.end() > span.start,
    value: @weight(held) << (32 - held.sample_bits + rank),
    serial: held.serial,
  }
}

// No plane that's held comes before this one.
pub spec fn Order.starts_with(self, pick: Pick, backlogs: [Backlog]) -> Bool {
  is_held(pick, backlogs) and every held: Held {
    if held.is_in(backlogs) { not @is_before(held, held_at(pick, backlogs)) }
  }
}

// How far the search for blocks that are too large has got. It holds a block's index, so it only
// lasts until the backlogs are tidied.
pub data Search { position: Size = 0, block: Size = 0 }

// It has passed no block that holds a packet of more than `capacity` bytes.
pub spec fn Search.is_for(self, backlogs: [Backlog], capacity: Int) -> Bool {
  every n, backlog in backlogs {
    every index, stored in backlog.blocks {
      if stored.holds_packet_over(capacity) {
        n > @position or (n == @position and index >= @block)
      }
    }
  }
}

// Moves on to the next block that's too large, and returns its lowest plane. It may look at all of
// an instrument's blocks. But one that's too large has far more samples than the satellite can keep
// blocks, so it took about as long to record.
inline fn Search.next(edit self, backlogs: [Backlog], capacity: Int) -> Pick? {
  proved require @is_for(backlogs, capacity)
  claim @is_for(backlogs, capacity)
  claim if result is some(pick) {
    is_held(pick, backlogs) and held_at(pick, backlogs).packet_size() > capacity
  } else {
    are_at_most(backlogs, capacity)
  }

  while backlogs.get(@position) is some(backlog) {
    if backlog.find_larger(@block, capacity) is some(index) {
      @block = index
      bit = backlog.blocks[index].delivery.unacknowledged.trailing_zeros()
      return Pick { position: u8(@position), block: index, bit: u8(bit) }
    }

    self = Search { position: @position + 1 }
  }

  none
}

// No plane that's held has a packet of more than `size` bytes.
spec fn are_at_most(backlogs: [Backlog], size: Int) -> Bool {
  every held: Held {
    if held.is_in(backlogs) { held.packet_size() <= size }
  }
}

// The blocks of one backlog that overlap `span`. None has a plane whose turn is before `bound`,
// unless it's in another stretch too.
data Stretch { position: u8, span: Span, weight: u32, bound: Turn = Turn {} }

fn goes_before(a: Stretch, b: Stretch) -> Bool { a.bound.is_before(b.bound) }

// Returns the stretch's first plane to go, and its turn.
fn Stretch.first(self, backlogs: [Backlog], order: Order) -> (Pick, Turn)? {
  proved require order.fits(self, backlogs)
  claim if result is some((pick, turn)) {
    is_held(pick, backlogs) and turn == order.turn(held_at(pick, backlogs))
  }

  claim every held: Held {
    if held.is_in(backlogs) and @has(held) {
      result is some((_, turn)) and not order.turn(held).is_before(turn)
    }
  }

  backlog = backlogs[@position]
  recent = order.recent[@position]
  (start, end) = backlog.overlapping(@span)
  blocks = backlog.blocks[start..end]
  split = start + blocks.partition_point(stored => stored.header.end() <= recent.start)
  index = try (backlog.find_lowest(start, split) else backlog.find_lowest(split, end))
  stored = backlog.blocks[index]
  bit = stored.delivery.unacknowledged.trailing_zeros()
  value = schedule.value_of(@weight, rank_of(stored.header, bit, backlog.sample_bits), backlog)
  turn = Turn { is_recent: index >= split, value, serial: stored.serial }
  pick = Pick { position: @position, block: index, bit: u8(bit) }
  prove is_held(pick, backlogs) and @has(held_at(pick, backlogs))
  prove turn == order.turn(held_at(pick, backlogs))
  prove every held: Held {
    if held.is_in(backlogs) and @has(held) { not order.turn(held).is_before(turn) }
  } by {
    other = held.pick(backlogs)
    prove start <= other.block < end
    if (other.block < split) == (index < split) { lowest_goes_first(order, backlogs, pick, other) }
  }

  (pick, turn)
}

// It stays right while planes are sent, given up or tidied, so it can be kept from one recording to
// the next. Otherwise each would have to find the blocks of every request again.
pub type Queue {
  pub readonly order: Order,
  stretches: Heap<Stretch>,

  // No held packet is larger. Each backlog has such a bound too, but with many instruments, a loop
  // over them would show in the time for a recording.
  largest_packet: Int,
}
  claim is_heap(@stretches.items(), goes_before)

pub spec fn Queue.is_for(self, backlogs: [Backlog]) -> Bool {
  opaque

  @order.recent.size == backlogs.size
    and @order.is_covered(@stretches.items(), backlogs)
    and are_at_most(backlogs, @largest_packet)
}

pub fn Queue.new(backlogs: [Backlog], take order: Order) -> Queue {
  proved require order.recent.size == backlogs.size
  proved require every n, backlog in backlogs {
    every stored in backlog.blocks { stored.header.end() <= order.recent[n].end }
  }

  claim result.order == order and result.is_for(backlogs)

  lanes = schedule.lanes_of(backlogs, order.boosts)
  stretches = lanes.map(lane => {
    blocks = backlogs[lane.position].blocks
    span = Span { start: blocks[lane.start].header.first, end: blocks[lane.end - 1].header.end() }
    Stretch { position: lane.position, span, weight: lane.weight }
  })

  prove every held: Held {
    if held.is_in(backlogs) { order.is_bounded(held, stretches) }
  } by {
    pick = held.pick(backlogs)
    prove schedule.is_in_a_lane(lanes, pick.position, pick.block)
    if lanes.find_where(lane => lane.has(pick.position, pick.block)) is some(n) {
      prove stretches[n].has(held) and stretches[n].bound == Turn {}
    }
  }

  var largest_packet = 0
  for backlog in backlogs { largest_packet = max(largest_packet, backlog.largest_packet) }
  Queue { order, stretches: Heap.of(stretches, goes_before), largest_packet }
}

// No turn depends on the capacity, so the stretches are kept.
pub fn Queue.set_capacity(edit self, capacity: Int?, backlogs: ProofOnly<List<Backlog>>) {
  proved require @is_for(backlogs)
  claim @is_for(backlogs) and @order == Order { ..old @order, capacity }

  @order.capacity = capacity
}

// A backlog may have gained blocks, from some number on, and nothing else has been added.
pub spec fn has_grown(after: [Backlog], before: [Backlog], position: Int, span: Span) -> Bool {
  after.size == before.size and every held: Held {
    if held.is_in(after) {
      held.is_in(before) or (held.position == position and held.header.is_inside(span))
    }
  }
}

// Takes in a recording, after which a backlog's recent numbers are `recent`. Each block that's new,
// or is no longer recent, gets a stretch of its own. Those pile up, so in the end it returns none.
pub fn Queue.after_recording(
  take self,
  backlogs: [Backlog],
  position: u8,
  recent: Span,
  before: ProofOnly<List<Backlog>>,
) -> Queue? {
  proved require @is_for(before),
    position < @order.recent.size,
    @order.recent[position].end <= recent.end
  proved require has_grown(backlogs, before, position, Span {
    start: @order.recent[position].end,
    end: recent.end,
  })

  proved require every stored in backlogs[position].blocks { stored.header.end() <= recent.end }
  claim if result is some(queue) {
    queue.is_for(backlogs)
      and queue.order.capacity == old @order.capacity
      and queue.order.boosts == old @order.boosts
      and queue.order.recent == (old @order.recent).with_item_at(position, recent)
  }

  was = @order.recent[position]
  @order.recent[position] = recent
  @largest_packet = max(@largest_packet, backlogs[position].largest_packet)

  // A new queue has at most a stretch for each backlog, and two for each boost.
  limit = 64 + 4 * (backlogs.size + @order.boosts.size)
  aged = Span { start: was.start, end: min(recent.start, was.end) }
  added = Span { start: was.end, end: recent.end }

  // Only those blocks can have an earlier turn than they had.
  prove every held: Held {
    is_changed = held.position == position
      and (held.header.span().overlaps(aged) or held.header.span().overlaps(added))
    if held.is_in(backlogs) and not is_changed { @order.is_bounded(held, @stretches.items()) }
  }

  if not @add_stretches(backlogs, position, aged, limit) { return none }
  if not @add_stretches(backlogs, position, added, limit) { return none }
  prove every held: Held {
    if held.is_in(backlogs) { @order.is_bounded(held, @stretches.items()) }
  }

  self
}

// Adds a stretch for each block that overlaps `span`, unless that would make more than `limit`.
fn Queue.add_stretches(
  edit self,
  backlogs: [Backlog],
  position: u8,
  span: Span,
  limit: Int,
) -> Bool {
  proved require position < backlogs.size == @order.recent.size
  proved require every stored in backlogs[position].blocks {
    stored.header.end() <= @order.recent[position].end
  }

  proved require every stretch in @stretches.items() { @order.fits(stretch, backlogs) }
  claim @order == old @order and @largest_packet == old @largest_packet
  claim every stretch in @stretches.items() { @order.fits(stretch, backlogs) }
  claim every stretch in (old @stretches).items() { @stretches.items().has(stretch) }
  claim every held: Held {
    if @order.is_bounded(held, (old @stretches).items()) {
      @order.is_bounded(held, @stretches.items())
    }
  }

  claim every held: Held {
    if result
        and held.is_in(backlogs)
        and held.position == position
        and held.header.span().overlaps(span) {
      @order.is_bounded(held, @stretches.items())
    }
  }

  backlog = backlogs[position]
  (start, end) = backlog.overlapping(span)
  if @stretches.size + (end - start) > limit { return false }
  for index in start..end {
    invariant every done in start..index {
      any stretch in @stretches.items() {
        stretch.position == position
          and stretch.span == backlog.blocks[done].header.span()
          and stretch.bound == Turn {}
      }
    }

    header = backlog.blocks[index].header
    weight = u32(backlog.priority) * largest_factor(@order.boosts, position, header)
    @stretches.push(Stretch { position, span: header.span(), weight }, goes_before)
  }

  true
}

fn largest_factor(boosts: [Boost], position: u8, header: Header) -> Weight {
  claim result == boost_of(boosts, position, header)

  var largest: Weight = 1
  for boost in boosts {
    if boost.position == position and boost.span.overlaps(header.span()) {
      largest = max(largest, boost.factor)
    }
  }

  largest
}

// Returns the plane that's first in the order, or none if no plane is held. Pass the same `search`
// each time, so that it doesn't go over the same blocks again.
pub inline fn Queue.first(edit self, backlogs: [Backlog], edit search: Search) -> Pick? {
  proved require @is_for(backlogs)
  proved require if @order.capacity is some(capacity) { search.is_for(backlogs, capacity) }
  claim @is_for(backlogs) and @order == old @order
  claim if @order.capacity is some(capacity) { search.is_for(backlogs, capacity) }
  claim if result is some(pick) {
    @order.starts_with(pick, backlogs)
  } else {
    every held: Held { not held.is_in(backlogs) }
  }

  if @order.capacity is some(capacity) and @largest_packet > capacity {
    if search.next(backlogs, capacity) is some(pick) { return pick }
    @largest_packet = capacity
  }

  @first_by_turn(backlogs)
}

// Returns the plane that has the earliest turn.
fn Queue.first_by_turn(edit self, backlogs: [Backlog]) -> Pick? {
  proved require @is_for(backlogs)
  claim @is_for(backlogs) and @order == old @order and @largest_packet == old @largest_packet
  claim if result is some(pick) { is_held(pick, backlogs) }
  claim every held: Held {
    if held.is_in(backlogs) {
      result is some(pick) and not @order.turn(held).is_before(@order.turn(held_at(pick, backlogs)))
    }
  }

  loop {
    invariant @order == old @order and @order.is_covered(@stretches.items(), backlogs)
    invariant is_heap(@stretches.items(), goes_before)

    spec all = @stretches.items()
    stretch = try @stretches.pop(goes_before)
    spec others = @stretches.items()
    proof adds_one(others, stretch, all)
    (pick, turn) = stretch.first(backlogs, @order) else continue
    proof heap_root_is_minimum(@stretches.items(), goes_before)
    is_first = not (@stretches.peek() is some(rival) and rival.bound.is_before(turn))
    @stretches.push(Stretch { ..stretch, bound: turn }, goes_before)
    proof stays_covered(@order, backlogs, all, stretch, turn, @stretches.items())
    if is_first { return pick }
  }
}
