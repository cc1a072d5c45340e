// What the queue's stretches keep true, and why.

part of shedding

spec fn Stretch.has(self, held: Held) -> Bool {
  @position == held.position
    and max(@span.start, held.header.first) < min(@span.end, held.header.first + held.header.count)
}

// The stretch has the weight of each of its blocks, and none of the numbers that are yet to come.
spec fn Order.fits(self, stretch: Stretch, backlogs: [Backlog]) -> Bool {
  stretch.position < @recent.size
    and stretch.span.end <= @recent[stretch.position].end
    and every held: Held {
      if held.is_in(backlogs) and stretch.has(held) { stretch.weight == @weight(held) }
    }
}

spec fn Order.is_bounded(self, held: Held, stretches: [Stretch]) -> Bool {
  any stretch in stretches {
    stretch.has(held) and not @turn(held).is_before(stretch.bound)
  }
}

// Each plane that's held is in a stretch whose bound is true of it.
spec fn Order.is_covered(self, stretches: [Stretch], backlogs: [Backlog]) -> Bool {
  (every stretch in stretches { @fits(stretch, backlogs) }) and every held: Held {
    if held.is_in(backlogs) { @is_bounded(held, stretches) }
  }
}

pub proof fn stays_right(queue: Queue, before: [Backlog], after: [Backlog]) {
  require queue.is_for(before), after.size == before.size
  require every n, backlog in after { backlog.is_part_of(before[n]) }

  claim queue.is_for(after)

  prove every held: Held {
    if held.is_in(after) { held.is_in(before) }
  }
}

spec fn Held.pick(self, backlogs: [Backlog]) -> Pick {
  require @is_in(backlogs)
  claim is_held(result, backlogs) and held_at(result, backlogs) == self

  block = backlogs[@position].blocks.find_where(stored => stored.header == @header) else 0
  Pick { position: @position, block, bit: u8(@bit) }
}

// Among blocks of one weight and kind, the order goes by rank and then by age.
proof fn lowest_goes_first(order: Order, backlogs: [Backlog], pick: Pick, other: Pick) {
  require is_held(pick, backlogs), is_held(other, backlogs), other.position == pick.position

  spec backlog = backlogs[pick.position]
  spec a = held_at(pick, backlogs)
  spec b = held_at(other, backlogs)

  require pick.bit == backlog.blocks[pick.block].delivery.unacknowledged.trailing_zeros()
  require backlog.is_as_low(pick.block, other.block)
  require order.weight(a) == order.weight(b), order.turn(a).is_recent == order.turn(b).is_recent

  claim not order.turn(b).is_before(order.turn(a))

  spec rank = rank_of(a.header, a.bit, a.sample_bits)
  spec other_rank = rank_of(b.header, b.bit, b.sample_bits)
  prove a.bit <= a.header.top_bit() < a.sample_bits and b.bit <= b.header.top_bit() < b.sample_bits
  prove backlog.blocks[other.block].delivery.unacknowledged.trailing_zeros() <= b.bit
  prove rank < other_rank or (rank == other_rank and a.serial <= b.serial)
  prove if rank < other_rank { order.turn(a).value < order.turn(b).value }
}

proof fn adds_one(others: [Stretch], added: Stretch, all: [Stretch]) {
  require is_permutation(all, others + [added])

  claim all.has(added) and every stretch in others { all.has(stretch) }
  claim every stretch in all { others.has(stretch) or stretch == added }
}

// A stretch's bound may rise to the turn of its first plane.
proof fn stays_covered(
  order: Order,
  backlogs: [Backlog],
  before: [Stretch],
  raised: Stretch,
  turn: Turn,
  after: [Stretch],
) {
  require every held: Held {
    if held.is_in(backlogs) { order.is_bounded(held, before) }
  }

  require after.has(Stretch { ..raised, bound: turn })
  require every stretch in before { stretch == raised or after.has(stretch) }
  require every held: Held {
    if held.is_in(backlogs) and raised.has(held) { not order.turn(held).is_before(turn) }
  }

  claim every held: Held {
    if held.is_in(backlogs) { order.is_bounded(held, after) }
  }
}
