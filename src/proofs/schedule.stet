// What the scheduler's loops keep true, and why.

part of schedule

spec fn Cover.has(self, backlog: Int, index: Int) -> Bool {
  @backlog == backlog and @start <= index < @end
}

// A cover has just the blocks that a boost touches.
spec fn Cover.is_for(self, boost: Boost, backlogs: [Backlog]) -> Bool {
  @backlog == boost.backlog
    and @factor == boost.factor
    and @backlog < backlogs.size
    and @start < @end <= backlogs[@backlog].blocks.size
    and every index, stored in backlogs[@backlog].blocks {
      touches(boost, @backlog, stored.header) == (@start <= index < @end)
    }
}

spec fn touches_nothing(boost: Boost, backlogs: [Backlog]) -> Bool {
  boost.backlog < backlogs.size and every stored in backlogs[boost.backlog].blocks {
    not touches(boost, boost.backlog, stored.header)
  }
}

spec fn are_covers(covers: [Cover], boosts: [Boost], backlogs: [Backlog]) -> Bool {
  (every cover in covers {
    any boost in boosts { cover.is_for(boost, backlogs) }
  })
    and every boost in boosts {
      touches_nothing(boost, backlogs) or any cover in covers { cover.is_for(boost, backlogs) }
    }
}

spec fn are_sorted(covers: [Cover]) -> Bool {
  every j in 0..covers.size {
    every i in 0..j {
      covers[i].backlog < covers[j].backlog
        or (covers[i].backlog == covers[j].backlog and covers[i].start <= covers[j].start)
    }
  }
}

// The sweep has begun each cover that starts before this block, and none that starts after it. It
// has only dropped those that have ended.
spec fn Sweep.is_at(self, backlog: Int, index: Int) -> Bool {
  is_heap(@begun.items(), is_stronger)
    and (every cover in @begun.items() {
      @covers.has(cover) and cover.backlog == backlog and cover.start <= index
    })
    and every i, cover in @covers {
      if i < @next {
        cover.backlog < backlog
          or (cover.backlog == backlog and (cover.end <= index or @begun.items().has(cover)))
      } else {
        cover.backlog > backlog or (cover.backlog == backlog and cover.start >= index)
      }
    }
}

// Says whether `factor` is the largest of the covers that have a block, or is 1 if none does.
spec fn is_strongest(factor: Int, covers: [Cover], backlog: Int, index: Int) -> Bool {
  (every cover in covers {
    if cover.has(backlog, index) { cover.factor <= factor }
  })
    and (factor == 1
      or any cover in covers { cover.has(backlog, index) and cover.factor == factor })
}

proof fn strongest_is_boost(
  factor: Int,
  covers: [Cover],
  boosts: [Boost],
  backlogs: [Backlog],
  number: Size,
  index: Size,
) {
  require number < backlogs.size, index < backlogs[number].blocks.size
  require are_covers(covers, boosts, backlogs), is_strongest(factor, covers, number, index)

  claim factor == boost_of(boosts, number, backlogs[number].blocks[index].header)
}

spec fn Lane.has(self, backlog: Int, index: Int) -> Bool {
  @backlog == backlog and @start <= index < @end
}

// The lane's blocks exist, and each has the lane's weight.
spec fn Lane.is_weighted(self, backlogs: [Backlog], boosts: [Boost]) -> Bool {
  @backlog < backlogs.size
    and @start < @end <= backlogs[@backlog].blocks.size
    and every index in @start..@end {
      backlog = backlogs[@backlog]
      @weight == backlog.priority * boost_of(boosts, @backlog, backlog.blocks[index].header)
    }
}

spec fn are_apart(lanes: [Lane]) -> Bool {
  every j in 0..lanes.size {
    every i in 0..j {
      lanes[i].backlog != lanes[j].backlog or lanes[i].end <= lanes[j].start
    }
  }
}

spec fn is_in_a_lane(lanes: [Lane], backlog: Int, index: Int) -> Bool {
  any lane in lanes { lane.has(backlog, index) }
}

// Each block is in one lane, which has its weight.
spec fn are_lanes(lanes: [Lane], backlogs: [Backlog], boosts: [Boost]) -> Bool {
  (every lane in lanes { lane.is_weighted(backlogs, boosts) })
    and are_apart(lanes)
    and every number, backlog in backlogs {
      every index in 0..backlog.blocks.size { is_in_a_lane(lanes, number, index) }
    }
}

spec fn Lane.is_at_start(self, backlogs: [Backlog]) -> Bool {
  @backlog < backlogs.size and @at == @start and @rank == backlogs[@backlog].sample_bits - 1
}
