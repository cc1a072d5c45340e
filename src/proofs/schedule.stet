// What the scheduler's loops keep true, and why.

part of schedule

spec fn Cover.has(self, position: Int, index: Int) -> Bool {
  @position == position and @start <= index < @end
}

// A cover has just the blocks that a boost touches.
spec fn Cover.is_for(self, boost: Boost, backlogs: [Backlog]) -> Bool {
  @position == boost.position
    and @factor == boost.factor
    and @position < backlogs.size
    and @start < @end <= backlogs[@position].blocks.size
    and every index, stored in backlogs[@position].blocks {
      touches(boost, @position, stored.header) == (@start <= index < @end)
    }
}

spec fn touches_nothing(boost: Boost, backlogs: [Backlog]) -> Bool {
  boost.position < backlogs.size and every stored in backlogs[boost.position].blocks {
    not touches(boost, boost.position, stored.header)
  }
}

spec fn are_covers(covers: [Cover], boosts: [Boost], backlogs: [Backlog]) -> Bool {
  (every cover in covers {
    any boost in boosts { cover.is_for(boost, backlogs) }
  })
    and every boost in boosts {
      touches_nothing(boost, backlogs) or any cover in covers { cover.is_for(boost, backlogs) }
    }
}

spec fn are_sorted(covers: [Cover]) -> Bool {
  every j in 0..covers.size {
    every i in 0..j {
      covers[i].position < covers[j].position
        or (covers[i].position == covers[j].position and covers[i].start <= covers[j].start)
    }
  }
}

// The sweep has begun each cover that starts before this block, and none that starts after it. It
// has only dropped those that have ended.
spec fn Sweep.is_at(self, position: Int, index: Int) -> Bool {
  is_heap(@begun.items(), is_stronger)
    and (every cover in @begun.items() {
      @covers.has(cover) and cover.position == position and cover.start <= index
    })
    and every i, cover in @covers {
      if i < @next {
        cover.position < position
          or (cover.position == position and (cover.end <= index or @begun.items().has(cover)))
      } else {
        cover.position > position or (cover.position == position and cover.start >= index)
      }
    }
}

// Says whether `factor` is the largest of the covers that have a block, or is 1 if none does.
spec fn is_strongest(factor: Int, covers: [Cover], position: Int, index: Int) -> Bool {
  (every cover in covers {
    if cover.has(position, index) { cover.factor <= factor }
  })
    and (factor == 1
      or any cover in covers { cover.has(position, index) and cover.factor == factor })
}

proof fn strongest_is_boost(
  factor: Int,
  covers: [Cover],
  boosts: [Boost],
  backlogs: [Backlog],
  number: Size,
  index: Size,
) {
  require number < backlogs.size, index < backlogs[number].blocks.size
  require are_covers(covers, boosts, backlogs), is_strongest(factor, covers, number, index)

  claim factor == boost_of(boosts, number, backlogs[number].blocks[index].header)
}

pub spec fn Lane.has(self, position: Int, index: Int) -> Bool {
  @position == position and @start <= index < @end
}

// The lane's blocks exist, and each has the lane's weight.
spec fn Lane.is_weighted(self, backlogs: [Backlog], boosts: [Boost]) -> Bool {
  @position < backlogs.size
    and @start < @end <= backlogs[@position].blocks.size
    and every index in @start..@end {
      backlog = backlogs[@position]
      @weight == backlog.priority * boost_of(boosts, @position, backlog.blocks[index].header)
    }
}

spec fn are_apart(lanes: [Lane]) -> Bool {
  every j in 0..lanes.size {
    every i in 0..j {
      lanes[i].position != lanes[j].position or lanes[i].end <= lanes[j].start
    }
  }
}

pub spec fn is_in_a_lane(lanes: [Lane], position: Int, index: Int) -> Bool {
  any lane in lanes { lane.has(position, index) }
}

// Each block is in one lane, which has its weight.
spec fn are_lanes(lanes: [Lane], backlogs: [Backlog], boosts: [Boost]) -> Bool {
  (every lane in lanes { lane.is_weighted(backlogs, boosts) })
    and are_apart(lanes)
    and every number, backlog in backlogs {
      every index in 0..backlog.blocks.size { is_in_a_lane(lanes, number, index) }
    }
}

spec fn Lane.is_at_start(self, backlogs: [Backlog]) -> Bool {
  @position < backlogs.size and @at == @start and @rank == backlogs[@position].sample_bits - 1
}

spec fn Lane.has_layout(self, other: Lane) -> Bool {
  @position == other.position
    and @start == other.start
    and @end == other.end
    and @weight == other.weight
}

spec fn have_layout(lanes: [Lane], layout: [Lane]) -> Bool {
  lanes.size == layout.size and every n, lane in lanes { lane.has_layout(layout[n]) }
}

// Says whether the lane has yet to pass a block's plane of some rank.
spec fn Lane.awaits(self, index: Int, rank: Int) -> Bool {
  @start <= index < @end and (rank < @rank or (rank == @rank and index >= @at))
}

// The lane has moved on, but hasn't passed a plane that could be sent.
spec fn Lane.has_skipped(self, before: Lane, backlog: Backlog, max_size: Int) -> Bool {
  @has_layout(before)
    and ((@rank < before.rank and @at >= @start) or (@rank == before.rank and @at >= before.at))
    and every index in @start..@end {
      every rank in 0..32 {
        if before.awaits(index, rank) and backlog.can_send(index, rank, max_size) {
          @awaits(index, rank)
        }
      }
    }
}

// The lane has stopped at the first plane that could be sent, or there was none.
spec fn Lane.is_sought(
  self,
  before: Lane,
  backlog: Backlog,
  max_size: Int,
  is_found: Bool,
) -> Bool {
  if is_found {
    @has_skipped(before, backlog, max_size)
      and @at < @end
      and backlog.can_send(@at, @rank, max_size)
  } else {
    @has_layout(before) and every index in @start..@end {
      every rank in 0..32 {
        not (before.awaits(index, rank) and backlog.can_send(index, rank, max_size))
      }
    }
  }
}

spec fn rank_in(plan: Pass, pick: Pick) -> Int {
  require plan.is_waiting(pick)

  rank_of(plan.block_of(pick).header, pick.bit, plan.backlogs[pick.position].sample_bits)
}

// An unsent plane is flagged under its rank, and no other plane of its block has that rank.
proof fn waits_at_its_rank(plan: Pass, pick: Pick) {
  require plan.is_waiting(pick)

  spec sample_bits = plan.backlogs[pick.position].sample_bits
  spec rank = rank_in(plan, pick)
  claim 0 <= rank < sample_bits and plan.block_of(pick).waits_at(rank, sample_bits)
  claim pick.bit == min(rank, plan.block_of(pick).header.top_bit())
  claim plan.cost(pick) == plan.block_of(pick).packet_size + plan.overhead
}

// The picks once a plane has gone, with its copy if it has one.
spec fn with_pick(plan: Pass, picks: [Pick], next: Pick) -> [Pick] {
  if plan.goes_twice(picks, next) { picks + [next] + [next] } else { picks + [next] }
}

proof fn pick_adds_up(plan: Pass, picks: [Pick], next: Pick) {
  spec after = with_pick(plan, picks, next)
  spec cost = if plan.goes_twice(picks, next) { 2 * plan.cost(next) } else { plan.cost(next) }
  claim plan.total_cost(after) == plan.total_cost(picks) + cost
  claim every pick: Pick { after.has(pick) == (picks.has(pick) or pick == next) }
}

// The lane has passed each of its planes that was picked, and none that still could be.
spec fn Lane.is_current(self, plan: Pass, picks: [Pick]) -> Bool {
  @start <= @at and every pick: Pick {
    if @has(pick.position, pick.block) and plan.is_waiting(pick) {
      @is_right_about(plan, picks, pick)
    }
  }
}

spec fn Lane.is_right_about(self, plan: Pass, picks: [Pick], pick: Pick) -> Bool {
  require plan.is_waiting(pick)

  if @awaits(pick.block, rank_in(plan, pick)) {
    not picks.has(pick)
  } else {
    not plan.can_follow(picks, pick)
  }
}

// None of the lane's planes can still be picked.
spec fn Lane.is_spent(self, plan: Pass, picks: [Pick]) -> Bool {
  every pick: Pick {
    if @has(pick.position, pick.block) { not plan.can_follow(picks, pick) }
  }
}

// The lane is at an unsent plane.
spec fn Lane.is_ready(self, plan: Pass) -> Bool {
  @position < plan.backlogs.size
    and @at < min(@end, plan.backlogs[@position].blocks.size)
    and plan.backlogs[@position].blocks[@at].waits_at(@rank, plan.backlogs[@position].sample_bits)
}

spec fn Lane.next_pick(self, plan: Pass) -> Pick {
  require @is_ready(plan)

  Pick {
    position: @position,
    block: @at,
    bit: u8(plan.backlogs[@position].blocks[@at].bit_of(@rank)),
  }
}

spec fn Lane.next_offer(self, plan: Pass, number: Size) -> Offer {
  require @is_ready(plan)

  @offer(plan.backlogs[@position], number)
}

// The lane's next plane is its one offer, or else it has no offer and is spent.
spec fn is_offered(plan: Pass, picks: [Pick], lane: Lane, number: Size, offers: [Offer]) -> Bool {
  match offers_of(offers, number) {
    0 => lane.is_spent(plan, picks)
    1 => lane.is_ready(plan)
      and lane.is_current(plan, picks)
      and offers.has(lane.next_offer(plan, number))
    else => false
  }
}

spec fn offers_of(offers: [Offer], number: Int) -> Int {
  offers.count(offer => offer.lane == number)
}

proof fn adds_one_offer(others: [Offer], added: Offer, all: [Offer]) {
  require is_permutation(all, others + [added])

  claim every n: Size {
    offers_of(all, n) == offers_of(others, n) + Int(n == added.lane)
  }

  claim every offer: Offer { all.has(offer) == (others.has(offer) or offer == added) }
  claim every offer in others { offers_of(others, offer.lane) > 0 }
}

proof fn starts_current(plan: Pass, lane: Lane) {
  require lane.is_at_start(plan.backlogs)

  claim lane.is_current(plan, [])
}

proof fn seek_keeps_current(plan: Pass, picks: [Pick], before: Lane, lane: Lane, is_found: Bool) {
  spec max_size = plan.budget - plan.total_cost(picks) - plan.overhead

  require before.position < plan.backlogs.size, before.is_current(plan, picks)
  require lane.is_sought(before, plan.backlogs[before.position], max_size, is_found)

  claim if is_found {
    lane.is_ready(plan) and lane.is_current(plan, picks)
  } else {
    lane.is_spent(plan, picks)
  }

  prove every pick: Pick {
    if lane.has(pick.position, pick.block) and plan.can_follow(picks, pick) {
      is_found and lane.awaits(pick.block, rank_in(plan, pick))
    }
  } by {
    waits_at_its_rank(plan, pick)
  }
}

// A lane may pass its next plane once that has been picked, or if it doesn't fit.
proof fn step_keeps_current(plan: Pass, earlier: [Pick], picks: [Pick], lane: Lane) {
  require lane.is_ready(plan), lane.is_current(plan, earlier)

  spec next = lane.next_pick(plan)

  require picks
    == if plan.can_follow(earlier, next) { with_pick(plan, earlier, next) } else { earlier }

  spec moved = Lane { ..lane, at: lane.at + 1 }
  claim moved.is_current(plan, picks)

  pick_adds_up(plan, earlier, next)
  prove every pick: Pick {
    if lane.has(pick.position, pick.block) and plan.is_waiting(pick) {
      moved.is_right_about(plan, picks, pick)
    }
  } by {
    waits_at_its_rank(plan, pick)
  }
}

// A pick from one lane leaves the others' offers right.
proof fn stays_offered(
  plan: Pass,
  picks: [Pick],
  next: Pick,
  lane: Lane,
  number: Size,
  offers: [Offer],
) {
  require is_offered(plan, picks, lane, number, offers), not lane.has(next.position, next.block)

  claim is_offered(plan, with_pick(plan, picks, next), lane, number, offers)

  pick_adds_up(plan, picks, next)
}

proof fn stays_best_first(plan: Pass, picks: [Pick], next: Pick) {
  require plan.is_best_first(picks), plan.is_best_next(picks, next)

  claim plan.is_best_first(with_pick(plan, picks, next))
}

proof fn copies_stay_right(plan: Pass, picks: [Pick], next: Pick) {
  require plan.has_right_copies(picks), not picks.has(next)

  claim plan.has_right_copies(with_pick(plan, picks, next))
}

// A lane's offer has its next plane's value, and no plane that it has yet to pass is better.
proof fn offer_leads_lane(plan: Pass, lane: Lane, number: Size, pick: Pick) {
  require lane.is_weighted(plan.backlogs, plan.boosts), lane.is_ready(plan)
  require plan.is_waiting(pick),
    pick.position == lane.position,
    lane.awaits(pick.block, rank_in(plan, pick))

  spec offer = lane.next_offer(plan, number)
  claim if rank_in(plan, pick) == lane.rank {
    plan.value(pick) == offer.value and plan.block_of(pick).serial >= offer.serial
  } else {
    plan.value(pick) < offer.value
  }

  waits_at_its_rank(plan, pick)
  prove plan.value(pick)
    == lane.weight << (32 - plan.backlogs[lane.position].sample_bits + rank_in(plan, pick))
  prove lane.weight > 0
}

// If no offer beats a lane's next plane, and that fits, it's the best that does.
proof fn next_is_best(
  plan: Pass,
  picks: [Pick],
  layout: [Lane],
  lanes: [Lane],
  offers: [Offer],
  lane: Lane,
  number: Size,
) {
  require are_lanes(layout, plan.backlogs, plan.boosts),
    have_layout(lanes, layout),
    number < layout.size <= 1 << 48
  require lane.has_layout(layout[number]), lane.is_ready(plan), lane.is_current(plan, picks)
  require every n, other in lanes { n == number or is_offered(plan, picks, other, n, offers) }
  require is_minimum(lane.next_offer(plan, number), offers, goes_before)

  spec next = lane.next_pick(plan)

  require plan.can_follow(picks, next)

  claim plan.is_best_next(picks, next)

  offer_leads_lane(plan, lane, number, next)
  prove every other: Pick {
    if plan.can_follow(picks, other) { not plan.is_better(other, next) }
  } by {
    prove is_in_a_lane(layout, other.position, other.block)
    if layout.find_where(each => each.has(other.position, other.block)) is some(n) {
      owner = if n == number { lane } else { lanes[n] }
      prove owner.is_ready(plan) and owner.is_current(plan, picks)
      prove owner.is_right_about(plan, picks, other)
      prove not goes_before(owner.next_offer(plan, n), lane.next_offer(plan, number))
      offer_leads_lane(plan, owner, n, other)
    }
  }
}

proof fn no_offers_means_full(
  plan: Pass,
  picks: [Pick],
  layout: [Lane],
  lanes: [Lane],
  offers: [Offer],
) {
  require are_lanes(layout, plan.backlogs, plan.boosts),
    have_layout(lanes, layout),
    layout.size <= 1 << 48
  require offers.size == 0, every n, lane in lanes { is_offered(plan, picks, lane, n, offers) }

  claim plan.is_full(picks)

  prove every other: Pick {
    if plan.is_waiting(other) { not plan.can_follow(picks, other) }
  } by {
    prove is_in_a_lane(layout, other.position, other.block)
    if layout.find_where(each => each.has(other.position, other.block)) is some(n) {
      prove lanes[n].is_spent(plan, picks)
    }
  }
}
