// Carries what's proved of the transposition over to the stored planes, and what's proved of the
// scheduler's picks over to the packets that leave the satellite.

part of sender

spec fn describes_part<T: Sample>(header: Header, first: Int, samples: [T]) -> Bool {
  first <= header.first
    and header.end() <= first + samples.size
    and header.describes(samples[header.first - first..][..header.count])
}

// The headers are right about their samples, and cover the first `count`.
spec fn are_headers<T: Sample>(
  headers: [Header],
  id: InstrumentId,
  first: Int,
  samples: [T],
  count: Int,
) -> Bool {
  (every header in headers {
    header.instrument == id and describes_part(header, first, samples)
  })
    and every number in first..first + count {
      any header in headers { header.covers(number) }
    }
}

// The backlog has gained a block for each header, whose planes are true to the samples.
spec fn has_added<T: Sample>(
  backlog: Backlog,
  before: Backlog,
  headers: [Header],
  first: Int,
  samples: [T],
) -> Bool {
  backlog.sample_bits == before.sample_bits
    and backlog.priority == before.priority
    and backlog.blocks.size == before.blocks.size + headers.size
    and backlog.blocks[..before.blocks.size] == before.blocks
    and (every i, header in headers {
      added = backlog.blocks[before.blocks.size + i]
      added.header == header and added.delivery.never_sent == header.all_planes()
    })
    and every plane: Plane {
      backlog.status(plane) == before.status(plane)
        or (before.status(plane) == :absent
          and backlog.status(plane) == :never_sent
          and headers.has(plane.header)
          and plane.is_cut_from(first, samples))
    }
}

spec fn is_slice_of(plane: Plane, planes: [u8]) -> Bool {
  size = plane.header.plane_size()
  plane.bit * size + size <= planes.size and plane.bytes == planes[plane.bit * size..][..size]
}

proof fn slice_is_true<T: Sample>(plane: Plane, planes: [u8], first: Int, samples: [T]) {
  spec header = plane.header

  require describes_part(header, first, samples)

  spec part = samples[header.first - first..][..header.count]

  require transpose.are_planes(planes, part, u32.wrap(header.lowest), 0, header.depth())
  require is_slice_of(plane, planes)

  claim plane.is_cut_from(first, samples)

  prove every number in header.first..header.end() {
    plane.is_true_to(number, samples[number - first].value())
  } by {
    index = number - header.first
    prove transpose.offset_at(part, u32.wrap(header.lowest), index)
      == part[index].value() - header.lowest
    if header.spread > 0 {
      transpose.plane_has_bit(
        planes,
        part,
        u32.wrap(header.lowest),
        header.depth(),
        plane.bit,
        index,
      )
    }
  }
}

spec fn Sender.are_boosts(self, boosts: [Boost], requests: [Request]) -> Bool {
  are_boosts_for(boosts, requests, @positions)
}

spec fn are_boosts_for(
  boosts: [Boost],
  requests: [Request],
  positions: Map<InstrumentId, u8>,
) -> Bool {
  boosts.size == requests.size and every i, request in requests {
    positions.get(request.instrument) == boosts[i].position
      and boosts[i].span == request.span
      and boosts[i].factor == request.boost
  }
}

spec fn Sender.is_planning(self, plan: Pass) -> Bool {
  identical(plan.backlogs, @backlogs) and @are_boosts(plan.boosts, @ledger.requests)
}

proof fn boosts_agree(
  sender: Sender,
  boosts: [Boost],
  requests: [Request],
  position: u8,
  header: Header,
) {
  require sender.are_boosts(boosts, requests), sender.positions.get(header.instrument) == position

  claim pass.boost_of(boosts, position, header) == largest_boost(requests, header)

  if requests.size > 0 {
    boosts_agree(sender, boosts[..boosts.size - 1], requests[..requests.size - 1], position, header)
  }
}

// The pick that would send a plane.
spec fn Sender.pick_for(self, plane: Plane) -> Pick {
  position = @positions.get(plane.header.instrument)
    else return Pick { position: 0, block: 0, bit: 0 }
  index = @backlogs[position].blocks.find_where(stored => stored.header == plane.header) else 0
  Pick { position, block: index, bit: u8(plane.bit) }
}

// These two say that the waiting picks and the unsent planes match one to one.
proof fn pick_has_plane(sender: Sender, plan: Pass, pick: Pick) {
  require sender.is_planning(plan), plan.is_waiting(pick)

  spec plane = plan.plane_of(pick)
  claim sender.status(plane).is_unsent() and sender.pick_for(plane) == pick
  claim sender.value(plane) == plan.value(pick)
  claim plane.packet().size + plan.overhead == plan.cost(pick)

  boosts_agree(sender, plan.boosts, sender.ledger.requests, pick.position, plane.header)
}

proof fn plane_has_pick(sender: Sender, plan: Pass, plane: Plane) {
  require sender.is_planning(plan), sender.status(plane).is_unsent()

  claim plan.is_waiting(sender.pick_for(plane)) and plan.plane_of(sender.pick_for(plane)) == plane
}

spec fn are_packets_for(sent: [List<u8>], picks: [Pick], plan: Pass) -> Bool {
  sent.size == picks.size and every i, pick in picks {
    plan.is_waiting(pick) and sent[i] == plan.plane_of(pick).packet()
  }
}

proof fn costs_agree(plan: Pass, picks: [Pick], sent: [List<u8>]) {
  require are_packets_for(sent, picks, plan)

  claim sent.sum(packet => packet.size + plan.overhead) == plan.total_cost(picks)

  if picks.size > 0 {
    costs_agree(plan, picks[..picks.size - 1], sent[..picks.size - 1])
  }
}

proof fn packet_was_picked(
  sender: Sender,
  plan: Pass,
  picks: [Pick],
  sent: [List<u8>],
  plane: Plane,
) {
  require sender.is_planning(plan), are_packets_for(sent, picks, plan)

  claim sent.has(plane.packet())
    == (sender.status(plane).is_unsent() and picks.has(sender.pick_for(plane)))

  if sent.find_where(packet => packet == plane.packet()) is some(i) {
    wire.packets_differ(plane, plan.plane_of(picks[i]))
    pick_has_plane(sender, plan, picks[i])
  }
}

proof fn followers_agree(
  sender: Sender,
  plan: Pass,
  picks: [Pick],
  sent: [List<u8>],
  plane: Plane,
) {
  require sender.is_planning(plan),
    are_packets_for(sent, picks, plan),
    sender.status(plane).is_unsent()

  spec pick = sender.pick_for(plane)
  claim sender.can_follow(sent, plane, plan.budget, plan.overhead) == plan.can_follow(picks, pick)
  claim plan.is_waiting(pick) and sender.value(plane) == plan.value(pick)

  plane_has_pick(sender, plan, plane)
  pick_has_plane(sender, plan, pick)
  packet_was_picked(sender, plan, picks, sent, plane)
  costs_agree(plan, picks, sent)
}

proof fn best_pick_is_best_plane(
  sender: Sender,
  plan: Pass,
  picks: [Pick],
  sent: [List<u8>],
  next: Pick,
) {
  require sender.is_planning(plan),
    are_packets_for(sent, picks, plan),
    plan.is_best_next(picks, next)

  claim sender.is_best_next(sent, plan.plane_of(next), plan.budget, plan.overhead)

  pick_has_plane(sender, plan, next)
  followers_agree(sender, plan, picks, sent, plan.plane_of(next))
  prove every other: Plane {
    if sender.can_follow(sent, other, plan.budget, plan.overhead) {
      sender.value(other) <= plan.value(next)
    }
  } by {
    followers_agree(sender, plan, picks, sent, other)
  }
}

proof fn higher_packet_is_earlier(
  sender: Sender,
  plan: Pass,
  picks: [Pick],
  sent: [List<u8>],
  at: Int,
  plane: Plane,
  higher: Plane,
) {
  require sender.is_planning(plan), are_packets_for(sent, picks, plan), plan.is_top_down(picks)
  require 0 <= at < sent.size, sent[at] == plane.packet(), sender.status(higher).is_unsent()
  require higher.header == plane.header, higher.bit > plane.bit

  claim sent[..at].has(higher.packet())

  wire.packets_differ(plane, plan.plane_of(picks[at]))
  pick_has_plane(sender, plan, picks[at])
  plane_has_pick(sender, plan, higher)
  packet_was_picked(sender, plan, picks[..at], sent[..at], higher)
}

proof fn copies_agree(sender: Sender, plan: Pass, picks: [Pick], sent: [List<u8>]) {
  require sender.is_planning(plan), are_packets_for(sent, picks, plan), plan.has_right_copies(picks)

  claim every at in 0..=sent.size { is_copy(sent, at) == is_copy(picks, at) }
  claim has_right_copies(sent, plan.budget, plan.overhead, plan.repeat_top)
  claim plan.repeat_top or has_no_repeats(sent)

  prove every j in 0..sent.size {
    every i in 0..j { (sent[i] == sent[j]) == (picks[i] == picks[j]) }
  } by {
    wire.packets_differ(plan.plane_of(picks[i]), plan.plane_of(picks[j]))
    pick_has_plane(sender, plan, picks[i])
    pick_has_plane(sender, plan, picks[j])
  }

  prove every at, pick in picks {
    sent[..at].sum(packet => packet.size + plan.overhead) == plan.total_cost(picks[..at])
      and sent[at].size + plan.overhead == plan.cost(pick)
  } by {
    costs_agree(plan, picks[..at], sent[..at])  // So both leave the same room for a copy.
    pick_has_plane(sender, plan, pick)
  }
}

proof fn packets_keep_rules(sender: Sender, plan: Pass, picks: [Pick], sent: [List<u8>]) {
  require sender.is_planning(plan), are_packets_for(sent, picks, plan)
  require plan.is_top_down(picks),
    plan.has_right_copies(picks),
    plan.is_best_first(picks),
    plan.is_full(picks)

  claim sent.sum(packet => packet.size + plan.overhead) == plan.total_cost(picks)
  claim sender.is_top_down(sent)
  claim has_right_copies(sent, plan.budget, plan.overhead, plan.repeat_top)
  claim plan.repeat_top or has_no_repeats(sent)
  claim sender.is_best_first(sent, plan.budget, plan.overhead)
  claim every plane: Plane {
    not sender.can_follow(sent, plane, plan.budget, plan.overhead)
  }

  prove every at, packet in sent {
    every plane: Plane {
      every higher: Plane {
        if packet == plane.packet()
            and higher.header == plane.header
            and higher.bit > plane.bit
            and sender.status(higher).is_unsent() {
          sent[..at].has(higher.packet())
        }
      }
    }
  } by {
    higher_packet_is_earlier(sender, plan, picks, sent, at, plane, higher)
  }

  copies_agree(sender, plan, picks, sent)
  prove every at, pick in picks {
    if not is_copy(picks, at) {
      sender.is_best_next(sent[..at], plan.plane_of(pick), plan.budget, plan.overhead)
    }
  } by {
    best_pick_is_best_plane(sender, plan, picks[..at], sent[..at], pick)
  }

  prove every plane: Plane {
    if sender.status(plane).is_unsent() {
      not sender.can_follow(sent, plane, plan.budget, plan.overhead)
    }
  } by {
    followers_agree(sender, plan, picks, sent, plane)
  }
}

// The picks' planes now count as sent, and nothing else has changed.
spec fn are_marked(backlogs: [Backlog], before: [Backlog], picks: [Pick]) -> Bool {
  backlogs.size == before.size
    and (every n, backlog in backlogs {
      backlog.has_blocks_of(before[n]) and identical(backlog.store, before[n].store)
    })
    and every pick: Pick {
      if pick.position < before.size and pick.block < before[pick.position].blocks.size {
        was = before[pick.position].blocks[pick.block].delivery.status(pick.bit)
        now = backlogs[pick.position].blocks[pick.block].delivery.status(pick.bit)
        now == if picks.has(pick) { :sent } else { was }
      }
    }
}

proof fn packets_count_as_sent(
  before: Sender,
  after: Sender,
  plan: Pass,
  picks: [Pick],
  sent: [List<u8>],
) {
  require before.is_planning(plan), are_packets_for(sent, picks, plan)
  require identical(after.positions, before.positions),
    are_marked(after.backlogs, before.backlogs, picks)

  claim every plane: Plane {
    after.status(plane) == if sent.has(plane.packet()) { :sent } else { before.status(plane) }
  } by {
    packet_was_picked(before, plan, picks, sent, plane)
    if before.status(plane).is_unsent() { plane_has_pick(before, plan, plane) }
  }
}

// No two planes on board tell of different data for the same numbers.
pub proof fn planes_agree(sender: Sender) {
  claim every a: Plane {
    every b: Plane {
      if sender.status(a) != :absent and sender.status(b) != :absent { not a.contradicts(b) }
    }
  }
}

spec fn is_order_of(order: Order, ledger: Ledger, positions: Map<InstrumentId, u8>) -> Bool {
  order.capacity == ledger.capacity
    and are_boosts_for(order.boosts, ledger.requests, positions)
    and order.recent.size == ledger.streams.size
    and every n, stream in ledger.streams { order.recent[n] == stream.recent_numbers() }
}

proof fn queue_stays_right(kept: Queue?, before: [Backlog], after: [Backlog]) {
  require if kept is some(queue) { queue.is_for(before) }
  require after.size == before.size, every n, backlog in after { backlog.is_part_of(before[n]) }

  claim if kept is some(queue) { queue.is_for(after) }

  if kept is some(queue) { shedding.stays_right(queue, before, after) }
}

// The queue's turn for a plane is its place in the sender's order.
proof fn turn_is_true(sender: Sender, order: Order, pick: Pick) {
  require is_order_of(order, sender.ledger, sender.positions),
    shedding.is_held(pick, sender.backlogs)

  spec plane = sender.backlogs[pick.position].plane_at(pick.block, pick.bit)
  spec turn = order.turn(shedding.held_at(pick, sender.backlogs))
  claim order.is_too_large(shedding.held_at(pick, sender.backlogs)) == sender.is_too_large(plane)
  claim turn.is_recent == sender.is_recent(plane.header)
  claim turn.value == sender.value(plane)
  claim turn.serial == sender.serial(plane.header)

  boosts_agree(sender, order.boosts, sender.ledger.requests, pick.position, plane.header)
}

spec fn Sender.has_none_too_large(self) -> Bool {
  every plane: Plane { @status(plane) == :absent or not @is_too_large(plane) }
}

// It sheds nothing that could fit until all that's too large has gone, and then spares the best.
spec fn Sender.has_shed_in_order_since(self, before: Sender) -> Bool {
  if @has_none_too_large() {
    @has_spared_best_of(before) and @needed_room_since(before)
  } else {
    every plane: Plane { not @has_given_up(plane, before) }
  }
}

// Such a plane would take the satellite over its capacity by itself.
proof fn none_is_too_large(sender: Sender) {
  require sender.is_within_capacity()

  claim every plane: Plane {
    sender.status(plane) == :absent or not sender.is_too_large(plane)
  } by {
    if sender.status(plane) != :absent {
      pick = sender.pick_for(plane)
      backlog = sender.backlogs[pick.position]
      prove backlog.blocks[pick.block].held_bytes() <= backlog.held_bytes <= sender.total_held()
    }
  }
}

proof fn first_is_next_to_shed(sender: Sender, order: Order, pick: Pick) {
  require is_order_of(order, sender.ledger, sender.positions),
    order.starts_with(pick, sender.backlogs)

  spec plane = sender.backlogs[pick.position].plane_at(pick.block, pick.bit)
  claim sender.is_next_to_shed(plane)

  turn_is_true(sender, order, pick)
  prove every other: Plane {
    if sender.status(other) != :absent { not sender.sheds_before(other, plane) }
  } by {
    turn_is_true(sender, order, sender.pick_for(other))
  }
}

proof fn next_spares_best(sender: Sender, pick: Pick) {
  require shedding.is_held(pick, sender.backlogs)

  spec plane = sender.backlogs[pick.position].plane_at(pick.block, pick.bit)

  require sender.is_next_to_shed(plane)

  claim sender.is_too_large(plane) or sender.has_none_too_large()
  claim every kept: Plane {
    if sender.status(kept) != :absent and not sender.is_too_large(plane) {
      not sender.is_worse_loss(plane, kept)
    }
  } by {
    prove if kept.header == plane.header and kept.bit < plane.bit {
      sender.value(kept) < sender.value(plane)
    }
  }
}
