// The rules for a pass, which the scheduler and `Sender.plan_pass` are proved to keep. They speak
// of blocks and planes, and know nothing of the scheduler's lanes or the backlogs' indexes.

import ./backlog { Backlog, Stored }
import ./block { Header, has_plane }
import ./schedule { Boost, Pick }
import ./wire

// All that a pass is planned from.
pub spec data Pass { backlogs: List<Backlog>, boosts: List<Boost>, budget: Size, overhead: u32 }

// Says whether a pick names a plane that's unsent when the pass begins.
pub spec fn Pass.is_waiting(self, pick: Pick) -> Bool {
  pick.backlog < @backlogs.size
    and pick.block < @backlogs[pick.backlog].blocks.size
    and has_plane(@backlogs[pick.backlog].blocks[pick.block].delivery.unsent, pick.bit)
}

pub spec fn Pass.block_of(self, pick: Pick) -> Stored {
  require @is_waiting(pick)

  @backlogs[pick.backlog].blocks[pick.block]
}

pub spec fn Pass.cost(self, pick: Pick) -> Int {
  if @is_waiting(pick) { wire.plane_packet_size(@block_of(pick).header) + @overhead } else { 0 }
}

pub spec fn Pass.total_cost(self, picks: [Pick]) -> Int { picks.sum(pick => @cost(pick)) }

// The largest boost that touches a block, or 1 if none does.
pub spec fn boost_of(boosts: [Boost], backlog: Int, header: Header) -> Int {
  claim 1 <= result <= 65_535
  claim every boost in boosts {
    if touches(boost, backlog, header) { boost.factor <= result }
  }

  claim result == 1
    or any boost in boosts { touches(boost, backlog, header) and boost.factor == result }

  last = boosts.last() else return 1
  others = boost_of(boosts[..boosts.size - 1], backlog, header)
  if touches(last, backlog, header) { max(others, Int(last.factor)) } else { others }
}

pub spec fn touches(boost: Boost, backlog: Int, header: Header) -> Bool {
  boost.backlog == backlog
    and max(boost.span.start, header.first) < min(boost.span.end, header.first + header.count)
}
