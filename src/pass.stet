// The rules for a pass, which the scheduler and `Sender.plan_pass` are proved to keep. They speak
// of blocks and planes, and know nothing of the scheduler's lanes or the backlogs' indexes.

import ./backlog { Backlog, Stored }
import ./block { Header, has_plane }
import ./schedule { Boost, Pick }
import ./wire { Plane }

// All that a pass is planned from.
pub spec data Pass {
  backlogs: List<Backlog>,
  boosts: List<Boost>,
  budget: Size,
  overhead: u32,
  repeat_top: Bool,
}

// Says whether a pick names a plane that's unsent when the pass begins.
pub spec fn Pass.is_waiting(self, pick: Pick) -> Bool {
  pick.position < @backlogs.size
    and pick.block < @backlogs[pick.position].blocks.size
    and has_plane(@backlogs[pick.position].blocks[pick.block].delivery.unsent, pick.bit)
}

pub spec fn Pass.block_of(self, pick: Pick) -> Stored {
  require @is_waiting(pick)

  @backlogs[pick.position].blocks[pick.block]
}

pub spec fn Pass.plane_of(self, pick: Pick) -> Plane {
  require @is_waiting(pick)

  @backlogs[pick.position].plane_at(pick.block, pick.bit)
}

pub spec fn Pass.cost(self, pick: Pick) -> Int {
  if @is_waiting(pick) { wire.plane_packet_size(@block_of(pick).header) + @overhead } else { 0 }
}

pub spec fn Pass.total_cost(self, picks: [Pick]) -> Int { picks.sum(pick => @cost(pick)) }

// Says whether a plane gets a copy, if it comes after these picks.
pub spec fn Pass.goes_twice(self, earlier: [Pick], pick: Pick) -> Bool {
  @repeat_top
    and @is_waiting(pick)
    and pick.bit == @block_of(pick).header.top_bit()
    and @total_cost(earlier) + 2 * @cost(pick) <= @budget
}

// The largest boost that touches a block, or 1 if none does.
pub spec fn boost_of(boosts: [Boost], position: Int, header: Header) -> Int {
  claim 1 <= result <= 65_535
  claim every boost in boosts {
    if touches(boost, position, header) { boost.factor <= result }
  }

  claim result == 1
    or any boost in boosts { touches(boost, position, header) and boost.factor == result }

  last = boosts.last() else return 1
  others = boost_of(boosts[..boosts.size - 1], position, header)
  if touches(last, position, header) { max(others, Int(last.factor)) } else { others }
}

pub spec fn touches(boost: Boost, position: Int, header: Header) -> Bool {
  boost.position == position
    and max(boost.span.start, header.first) < min(boost.span.end, header.first + header.count)
}

// A plane's value is its instrument's priority, times its block's boost, times the share of the
// instrument's full scale that its bit stands for, in units of 2^-32. A block's top plane counts as
// the instrument's top bit.
pub spec fn Pass.value(self, pick: Pick) -> Int {
  require @is_waiting(pick)

  backlog = @backlogs[pick.position]
  header = @block_of(pick).header
  place = if pick.bit == header.top_bit() { 31 } else { 32 - backlog.sample_bits + pick.bit }
  (backlog.priority * boost_of(@boosts, pick.position, header)) << place
}

// The older block wins a tie.
pub spec fn Pass.is_better(self, a: Pick, b: Pick) -> Bool {
  require @is_waiting(a), @is_waiting(b)

  @value(a) > @value(b) or (@value(a) == @value(b) and @block_of(a).serial < @block_of(b).serial)
}

// Says whether a plane is still unsent after these picks, and fits in the room that they leave.
pub spec fn Pass.can_follow(self, earlier: [Pick], pick: Pick) -> Bool {
  @is_waiting(pick) and not earlier.has(pick) and @total_cost(earlier) + @cost(pick) <= @budget
}

pub spec fn Pass.is_best_next(self, earlier: [Pick], pick: Pick) -> Bool {
  @can_follow(earlier, pick) and every other: Pick {
    if @can_follow(earlier, other) { not @is_better(other, pick) }
  }
}

// The most valuable plane that fits always goes next.
pub spec fn Pass.is_best_first(self, picks: [Pick]) -> Bool {
  every at, pick in picks { is_copy(picks, at) or @is_best_next(picks[..at], pick) }
}

// Each plane that goes twice does so in a row, and each of the others goes once.
pub spec fn Pass.has_right_copies(self, picks: [Pick]) -> Bool {
  has_no_later_repeats(picks) and every at, pick in picks {
    is_copy(picks, at) or is_copy(picks, at + 1) == @goes_twice(picks[..at], pick)
  }
}

// No unsent plane fits in the room that's left.
pub spec fn Pass.is_full(self, picks: [Pick]) -> Bool {
  every other: Pick { not @can_follow(picks, other) }
}

// Every pick comes after all of its block's higher planes that were unsent.
pub spec fn Pass.is_top_down(self, picks: [Pick]) -> Bool {
  every at, pick in picks {
    every bit in Int(pick.bit) + 1..32 {
      higher = Pick { ..pick, bit: u8(bit) }
      if @is_waiting(higher) { picks[..at].has(higher) }
    }
  }
}

pub spec fn has_no_repeats<T: Exact>(items: [T]) -> Bool {
  every j in 0..items.size {
    every i in 0..j { not identical(items[i], items[j]) }
  }
}

// Says whether an item repeats the one just before it.
pub spec fn is_copy<T: Exact>(items: [T], at: Int) -> Bool {
  0 < at < items.size and identical(items[at - 1], items[at])
}

// Only neighbors are ever the same, so nothing comes three times.
pub spec fn has_no_later_repeats<T: Exact>(items: [T]) -> Bool {
  every j in 0..items.size {
    every i in 0..j - 1 { not identical(items[i], items[j]) }
  }
}

// A higher plane costs the same and is worth more, so it's always picked first.
pub proof fn best_first_is_top_down(pass: Pass, picks: [Pick]) {
  require pass.is_best_first(picks), has_no_later_repeats(picks)

  claim pass.is_top_down(picks)

  prove every at, pick in picks {
    every bit in Int(pick.bit) + 1..32 {
      higher = Pick { ..pick, bit: u8(bit) }
      if pass.is_waiting(higher) { picks[..at].has(higher) }
    }
  } by {
    first = if is_copy(picks, at) { at - 1 } else { at }
    prove pass.is_best_next(picks[..first], picks[first])
    higher_is_better(pass, pick, Pick { ..pick, bit: u8(bit) })
  }
}

proof fn higher_is_better(pass: Pass, pick: Pick, higher: Pick) {
  require pass.is_waiting(pick), pass.is_waiting(higher)
  require higher.position == pick.position, higher.block == pick.block, higher.bit > pick.bit

  claim pass.value(higher) > pass.value(pick) and pass.cost(higher) == pass.cost(pick)
}
