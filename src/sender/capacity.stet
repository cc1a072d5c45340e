// Keeps the satellite within its capacity. src/shedding.stet chooses the planes that it gives up.

part of sender

// Limits `held_bytes` from now on, and sheds planes until it's within the limit.
pub fn Sender.set_capacity(edit self, bytes: Capacity?) {
  claim @capacity() == bytes and @is_within_capacity()
  claim every plane: Plane {
    @status(plane) == (old self).status(plane) or @status(plane) == :absent
  }

  // If all that's held fits, nothing is lost.
  claim if not (bytes is some(limit) and (old self).total_held() > limit) {
    every plane: Plane { @status(plane) == (old self).status(plane) }
  }

  @ledger.capacity = bytes
  if edit @queue is some(queue) { queue.set_capacity(bytes, proof_only(@backlogs)) }
  @shed()
}

pub fn Sender.capacity(self) -> Capacity? { @ledger.capacity }

// Protects the blocks that have any of the last `count` numbers that an instrument has used up.
// Unless they're too large for the capacity, they only lose a plane when no other blocks are left.
pub fn Sender.keep_recent(edit self, id: InstrumentId, count: RecentCount) fails SenderError {
  claim succeeds == @has_instrument(id)
  claim every other: InstrumentId {
    @recent_count(other)
      == if succeeds and other == id { count } else { (old self).recent_count(other) }
  }

  claim every plane: Plane { @status(plane) == (old self).status(plane) }

  @ledger.streams[@positions.get(id) else fail :unknown_instrument(id)].recent_count = count
  @queue = none  // Its turns were for the blocks that used to be recent. `shed` makes a new one.
}

// The size of the packets of all the planes that an instrument has ever shed.
pub fn Sender.shed_bytes(self, id: InstrumentId) -> Int fails SenderError {
  @ledger.streams[@positions.get(id) else fail :unknown_instrument(id)].shed_bytes
}

// Gives up one plane at a time, in the queue's order, until the rest fit.
fn Sender.shed(edit self) {
  claim @is_within_capacity() and @is_left_of(old self)
  claim if (old self).is_within_capacity() {
    identical(self, old self)
  } else {
    @has_shed_since(old self)
  }

  claim @has_spared_best_of(old self)
  claim @needed_room_since(old self)

  capacity = @ledger.capacity else return
  var held = @held_bytes()
  if held <= capacity { return }

  var queue = @queue.take() else Queue.new(@backlogs, @order()), search = Search {}
  while held > capacity {
    invariant @queue is none and held == @total_held() and @is_left_of(old self)
    invariant @has_shed_in_order_since(old self)
    invariant queue.is_for(@backlogs) and is_order_of(queue.order, @ledger, @positions)
    invariant search.is_for(@backlogs, capacity)

    pick = queue.first(@backlogs, edit search) else panic("some plane is held")
    proof first_is_next_to_shed(self, queue.order, pick)
    proof next_spares_best(self, pick)
    spec before = @backlogs
    held -= @shed_plane(pick)
    proof shedding.stays_right(queue, before, @backlogs)  // Losing a plane breaks no bound.
  }

  proof none_is_too_large(self)
  spec untidy = @backlogs
  tidy_all(edit @backlogs)
  proof shedding.stays_right(queue, untidy, @backlogs)
  @queue = queue
}

// Every plane that's shed goes through here. It returns the size of the plane's packet.
fn Sender.shed_plane(edit self, pick: Pick) -> Int {
  proved require @queue is none, shedding.is_held(pick, @backlogs)

  spec plane = (old @backlogs)[pick.position].plane_at(pick.block, pick.bit)

  // No plane is shed while it's within its capacity, or while it keeps one that comes earlier.
  proved require not @is_within_capacity()
  proved require @is_next_to_shed(@backlogs[pick.position].plane_at(pick.block, pick.bit))

  // Just that plane is lost, and it counts toward its instrument's total.
  claim every other: Plane {
    @status(other) == if other == plane { :absent } else { (old self).status(other) }
  }

  claim result == plane.packet().size and @total_held() == (old self).total_held() - result
  claim @queue is none and @is_left_of(old self)
  claim @backlogs.size == old @backlogs.size
    and every n, backlog in @backlogs { backlog.has_blocks_of((old @backlogs)[n]) }

  size = @backlogs[pick.position].blocks[pick.block].packet_size
  @backlogs[pick.position].shed(pick.block, pick.bit)
  @ledger.streams[pick.position].shed_bytes += size
  size
}

fn tidy_all(edit backlogs: [Backlog]) {
  claim backlogs.sum(backlog => backlog.held_bytes)
    == (old backlogs).sum(backlog => backlog.held_bytes)
  claim every n, backlog in backlogs {
    backlog.is_part_of((old backlogs)[n])
      and backlog.held_bytes == (old backlogs)[n].held_bytes
      and every plane: Plane { backlog.status(plane) == (old backlogs)[n].status(plane) }
  }

  for edit backlog in backlogs { backlog.tidy() }
}

fn Sender.order(self) -> Order {
  claim is_order_of(result, @ledger, @positions)

  recent = @ledger.streams.map(stream => stream.recent_numbers())
  Order { capacity: @ledger.capacity, boosts: @boosts(), recent }
}

fn Stream.recent_numbers(self) -> Span {
  Span { start: max(@next_number - @recent_count, 0), end: @next_number }
}

// The rest of this file has the terms that its claims use.

internal spec fn Sender.is_within_capacity(self) -> Bool {
  capacity = @ledger.capacity else return true
  @total_held() <= capacity
}

spec fn Sender.recent_count(self, id: InstrumentId) -> Int {
  position = @positions.get(id) else return 0
  @ledger.streams[position].recent_count
}

spec fn Sender.total_shed(self) -> Int { @ledger.streams.sum(stream => stream.shed_bytes) }

spec fn Sender.has_shed_since(self, before: Sender) -> Bool { @total_shed() > before.total_shed() }

// Nothing has changed, except that planes have gone, and each counts toward its instrument's total.
spec fn Sender.is_left_of(self, before: Sender) -> Bool {
  identical(@positions, before.positions)
    and @has_requests_of(before)
    and @ledger.capacity == before.ledger.capacity
    and @total_held() + @total_shed() == before.total_held() + before.total_shed()
    and @ledger.streams.size == before.ledger.streams.size
    and (every n, stream in @ledger.streams {
      was = before.ledger.streams[n]
      stream == Stream { ..was, shed_bytes: stream.shed_bytes }
        and stream.shed_bytes - was.shed_bytes
          == before.backlogs[n].held_bytes - @backlogs[n].held_bytes
    })
    and every plane: Plane {
      @status(plane) == before.status(plane) or @status(plane) == :absent
    }
}

// If planes have been lost that could have been kept, there's still no room for one of them. So
// none was lost for the sake of a block that can never fit.
spec fn Sender.needed_room_since(self, before: Sender) -> Bool {
  capacity = @ledger.capacity else return true
  (every plane: Plane { not @has_given_up(plane, before) }) or any plane: Plane {
    @has_given_up(plane, before) and @total_held() + plane.packet().size > capacity
  }
}

// Says whether a plane has gone, though it would have fitted by itself.
spec fn Sender.has_given_up(self, plane: Plane, before: Sender) -> Bool {
  before.status(plane) != :absent and @status(plane) == :absent and not before.is_too_large(plane)
}

spec fn Sender.is_too_large(self, plane: Plane) -> Bool {
  @ledger.capacity is some(capacity) and plane.packet().size > capacity
}

// No block has lost a plane above one that it keeps, which would leave that one of little use. And
// no recent block that could fit has lost a plane while a block that isn't recent keeps one.
spec fn Sender.has_spared_best_of(self, before: Sender) -> Bool {
  every lost: Plane {
    every kept: Plane {
      if before.status(lost) != :absent and @status(lost) == :absent and @status(kept) != :absent {
        not before.is_worse_loss(lost, kept)
      }
    }
  }
}

spec fn Sender.is_worse_loss(self, a: Plane, b: Plane) -> Bool {
  (a.header == b.header and a.bit > b.bit)
    or (@is_recent(a.header) and not @is_too_large(a) and not @is_recent(b.header))
}

spec fn Sender.is_next_to_shed(self, plane: Plane) -> Bool {
  every other: Plane {
    if @status(other) != :absent { not @sheds_before(other, plane) }
  }
}

// The order of shedding, as README.md gives it.
spec fn Sender.sheds_before(self, a: Plane, b: Plane) -> Bool {
  if @is_too_large(a) or @is_too_large(b) { return not @is_too_large(b) }
  if @is_recent(a.header) != @is_recent(b.header) { return @is_recent(b.header) }
  if @value(a) != @value(b) { @value(a) < @value(b) } else { @serial(a.header) < @serial(b.header) }
}

spec fn Sender.is_recent(self, header: Header) -> Bool {
  position = @positions.get(header.instrument) else return false
  stream = @ledger.streams[position]
  any number in header.first..header.end() {
    stream.next_number - stream.recent_count <= number < stream.next_number
  }
}

// How many blocks were recorded before this one.
spec fn Sender.serial(self, header: Header) -> Int {
  position = @positions.get(header.instrument) else return 0
  blocks = @backlogs[position].blocks
  index = blocks.find_where(stored => stored.header == header) else return 0
  blocks[index].serial
}
