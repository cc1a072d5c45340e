// Decides which planes go in a pass, and in what order.
//
// A block's planes fall in value from the top down, and a boost applies to blocks in a row. So the
// blocks are split into a few lanes that each have one weight. A lane offers its planes a rank at a
// time, oldest first, and the pass merges the lanes.

import ./backlog { Backlog, Rank }
import ./block { Span, Weight, has_plane }

// A request, for the backlog at some position in the list.
pub data Boost { backlog: u8, span: Span, factor: Weight }

// A plane to send. `backlog` is a position in the list, and `block` is a position in that backlog.
pub data Pick { backlog: u8, block: Size, bit: u8 } where bit < 32

// The blocks in `start..end` of one backlog. Its next plane is the one of `rank` in block `at`.
data Lane { backlog: u8, start: Size, end: Size, weight: u32, rank: Rank, at: Size }

// A lane's next plane.
data Offer { value: Int, serial: Size, lane: Size }

// Repeatedly picks the most valuable plane that fits in what's left of the budget, out of each
// block's highest unsent one. A packet costs its size plus `overhead`.
pub fn choose(backlogs: [Backlog], boosts: [Boost], budget: Size, overhead: u32) -> List<Pick> {
  tested claim every pick in result { is_waiting(backlogs, pick) }
  claim total_cost(backlogs, result, overhead) <= budget
  tested claim is_top_down(backlogs, result)

  var lanes = lanes_of(backlogs, boosts), offers = Heap<Offer>()
  for number, edit lane in lanes {
    backlog = backlogs[lane.backlog]
    if lane.seek(backlog, budget - overhead) {
      offers.push(lane.offer(backlog, number), goes_before)
    }
  }

  var picks = List<Pick>(), room = budget
  while offers.pop(goes_before) is some(best) {
    invariant total_cost(backlogs, picks, overhead) + room == budget

    // Stay with this lane until another has a better offer.
    rival = offers.peek() else Offer { value: 0, serial: 0, lane: 0 }
    var lane = lanes[best.lane]
    backlog = backlogs[lane.backlog]
    loop {
      invariant total_cost(backlogs, picks, overhead) + room == budget

      stored = backlog.blocks[lane.at]
      cost = Int(stored.packet_size) + overhead
      if cost <= room {
        picks.push(Pick {
          backlog: lane.backlog,
          block: lane.at,
          bit: u8(stored.bit_of(lane.rank)),
        })

        room -= cost
      }

      lane.at += 1
      if not lane.seek(backlog, room - overhead) { break }
      offer = lane.offer(backlog, best.lane)
      if goes_before(rival, offer) {
        lanes[best.lane] = lane
        offers.push(offer, goes_before)
        break
      }
    }
  }

  picks
}

pub spec fn total_cost(backlogs: [Backlog], picks: [Pick], overhead: u32) -> Int {
  picks.sum(pick => {
    if pick.backlog < backlogs.size and pick.block < backlogs[pick.backlog].blocks.size {
      Int(backlogs[pick.backlog].blocks[pick.block].packet_size) + overhead
    } else {
      0
    }
  })
}

pub spec fn is_waiting(backlogs: [Backlog], pick: Pick) -> Bool {
  pick.backlog < backlogs.size
    and pick.block < backlogs[pick.backlog].blocks.size
    and has_plane(backlogs[pick.backlog].blocks[pick.block].delivery.unsent, pick.bit)
}

// Every pick comes after all of its block's higher planes that were unsent.
spec fn is_top_down(backlogs: [Backlog], picks: [Pick]) -> Bool {
  every at, pick in picks {
    every bit in Int(pick.bit) + 1..32 {
      higher = Pick { ..pick, bit: u8(bit) }
      if is_waiting(backlogs, higher) { picks[..at].has(higher) }
    }
  }
}

// Moves on to the first unsent plane from here whose packet has at most `max_size` bytes, and says
// whether there is one. A block's packets all have the same size, and the room only shrinks, so one
// that's passed over is done for this pass.
inline fn Lane.seek(edit self, backlog: Backlog, max_size: Int) -> Bool {
  if max_size < backlog.smallest_packet { return false }
  loop {
    if backlog.find_waiting(@rank, @at, @end, max_size) is some(index) {
      @at = index
      return true
    }

    if @rank == 0 { return false }
    @rank -= 1
    @at = @start
  }
}

// A plane's value is its weight, times the share of the instrument's full scale that its rank
// stands for, in units of 2^-32.
inline fn Lane.offer(self, backlog: Backlog, number: Size) -> Offer {
  value = Int(@weight) << (32 - backlog.sample_bits + @rank)
  Offer { value, serial: backlog.blocks[@at].serial, lane: number }
}

fn goes_before(a: Offer, b: Offer) -> Bool {
  if a.value == b.value { a.serial < b.serial } else { a.value > b.value }
}

// A boost for the blocks in `start..end` of one backlog.
data Cover { backlog: u8, start: Size, end: Size, factor: Weight }

fn is_stronger(a: Cover, b: Cover) -> Bool { a.factor > b.factor }

// Splits the backlogs wherever the largest boost may change.
fn lanes_of(backlogs: [Backlog], boosts: [Boost]) -> List<Lane> {
  var covers = boosts.filter_map(boost => {
    (start, end) = backlogs[boost.backlog].overlapping(boost.span)
    if start < end {
      Cover { backlog: boost.backlog, start, end, factor: boost.factor }
    } else {
      none
    }
  })

  covers.sort_by(cover => (cover.backlog, cover.start))
  var lanes = List<Lane>(), begun = Heap<Cover>(), next = 0
  for number, backlog in backlogs {
    begun.clear()
    var start: Size = 0
    while start < backlog.blocks.size {
      var end = backlog.blocks.size
      while covers.get(next) is some(cover) and cover.backlog == number {
        if cover.start > start {
          end = cover.start
          break
        }

        begun.push(cover, is_stronger)
        next += 1
      }

      while begun.peek() is some(cover) and cover.end <= start { begun.pop(is_stronger) }
      var weight = u32(backlog.priority)
      if begun.peek() is some(strongest) {
        end = min(end, strongest.end)
        weight *= strongest.factor
      }

      rank = backlog.sample_bits - 1
      lanes.push(Lane { backlog: u8(number), start, end, weight, rank, at: start })
      start = end
    }
  }

  lanes
}
