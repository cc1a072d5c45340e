// Decides which planes go in a pass, and in what order.
//
// A block's planes fall in value from the top down, and a boost applies to blocks in a row. So the
// blocks are split into a few lanes that each have one weight. A lane offers its planes a rank at a
// time, oldest first, and the pass merges the lanes.

part proofs/schedule

import ./backlog { Backlog, Rank, rank_of }
import ./block { Span, Weight, has_plane }
import ./pass { Pass, best_first_is_top_down, boost_of, touches }

// A request, for the backlog at some position in the list.
pub data Boost { position: u8, span: Span, factor: Weight }

// A plane to send, by its backlog's position in the list and its block's index in that backlog.
pub data Pick { position: u8, block: Size, bit: u8 } where bit < 32

// The blocks in `start..end` of one backlog. Its next plane is the one of `rank` in block `at`.
pub data Lane { position: u8, start: Size, end: Size, weight: u32, rank: Rank, at: Size }

// A lane's next plane.
data Offer { value: Int, serial: Size, lane: Size }

// Every plane is worth at least 1, so this never goes first. It stands in for the last lane's
// rival, which spares the inner loop a test for none.
const no_offer = Offer { value: 0, serial: 0, lane: 0 }

// Repeatedly picks the most valuable plane that fits in what's left of the budget, out of each
// block's highest unsent one. A packet costs its size plus `overhead`. With `repeat_top`, a top
// plane is picked again at once, if it still fits.
pub fn choose(
  backlogs: [Backlog],
  boosts: [Boost],
  budget: Size,
  overhead: u32,
  repeat_top: Bool,
) -> List<Pick> {
  spec plan = Pass { backlogs, boosts, budget, overhead, repeat_top }
  claim every pick in result { plan.is_waiting(pick) }
  claim plan.total_cost(result) <= budget
  claim plan.is_top_down(result) and plan.has_right_copies(result)
  claim plan.is_best_first(result) and plan.is_full(result)

  var lanes = lanes_of(backlogs, boosts), offers = Heap<Offer>()
  spec layout = lanes
  for number, edit lane in lanes {
    invariant have_layout(lanes, layout) and lanes[number..] == layout[number..]
    invariant is_heap(offers.items(), goes_before)
    invariant every offer in offers.items() { offer.lane < number }
    invariant every n in 0..number { is_offered(plan, [], lanes[n], n, offers.items()) }

    backlog = backlogs[lane.position]
    spec before = lane
    spec others = offers.items()
    proof starts_current(plan, lane)
    is_found = lane.seek(backlog, budget - overhead)
    proof seek_keeps_current(plan, [], before, lane, is_found)
    if is_found {
      offers.push(lane.offer(backlog, number), goes_before)
      proof adds_one_offer(others, lane.next_offer(plan, number), offers.items())
    }
  }

  var picks = List<Pick>(), room = budget
  loop {
    invariant plan.total_cost(picks) + room == budget
    invariant plan.is_best_first(picks) and plan.has_right_copies(picks)
    invariant have_layout(lanes, layout) and is_heap(offers.items(), goes_before)
    invariant every n, lane in lanes { is_offered(plan, picks, lane, n, offers.items()) }

    spec all = offers.items()
    best = offers.pop(goes_before) else break
    proof adds_one_offer(offers.items(), best, all)

    // Stay with this lane until another has a better offer.
    rival = offers.peek() else no_offer
    proof heap_root_is_minimum(offers.items(), goes_before)
    var lane = lanes[best.lane]
    backlog = backlogs[lane.position]
    spec others = offers.items()
    spec resting = lanes
    loop {
      invariant offers.items() == others and lanes == resting
      invariant plan.total_cost(picks) + room == budget
      invariant plan.is_best_first(picks) and plan.has_right_copies(picks)
      invariant lane.has_layout(layout[best.lane])
        and lane.is_ready(plan)
        and lane.is_current(plan, picks)
      invariant every n, other in lanes {
        n == best.lane or is_offered(plan, picks, other, n, others)
      }

      invariant is_minimum(lane.next_offer(plan, best.lane), others, goes_before)

      stored = backlog.blocks[lane.at]
      cost = Int(stored.packet_size) + overhead
      pick = Pick { position: lane.position, block: lane.at, bit: u8(stored.bit_of(lane.rank)) }
      spec earlier = picks
      prove pick == lane.next_pick(plan) and cost == plan.cost(pick)
      if cost <= room {
        proof next_is_best(plan, picks, layout, lanes, others, lane, best.lane)
        proof stays_best_first(plan, picks, pick)
        proof copies_stay_right(plan, picks, pick)
        proof pick_adds_up(plan, picks, pick)
        picks.push(pick)
        room -= cost
        if repeat_top and pick.bit == stored.header.top_bit() and cost <= room {
          picks.push(pick)
          room -= cost
        }

        prove picks == with_pick(plan, earlier, pick)
        prove every n, other in lanes {
          if n != best.lane { is_offered(plan, picks, other, n, others) }
        } by {
          stays_offered(plan, earlier, pick, other, n, others)
        }
      }

      proof step_keeps_current(plan, earlier, picks, lane)
      lane.at += 1
      spec before = lane
      is_found = lane.seek(backlog, room - overhead)
      proof seek_keeps_current(plan, picks, before, lane, is_found)
      if not is_found { break }
      offer = lane.offer(backlog, best.lane)
      if goes_before(rival, offer) {
        lanes[best.lane] = lane
        offers.push(offer, goes_before)
        proof adds_one_offer(others, offer, offers.items())
        break
      }
    }
  }

  proof no_offers_means_full(plan, picks, layout, lanes, offers.items())
  proof best_first_is_top_down(plan, picks)
  picks
}

// Moves on to the first unsent plane from here whose packet has at most `max_size` bytes, and says
// whether there is one. A block's packets all have the same size, and the room only shrinks, so one
// that's passed over is done for this pass.
inline fn Lane.seek(edit self, backlog: Backlog, max_size: Int) -> Bool {
  claim @is_sought(old self, backlog, max_size, result)

  if max_size < backlog.smallest_packet { return false }
  loop {
    // It passes no plane that could be sent.
    invariant @has_skipped(old self, backlog, max_size)

    if backlog.find_waiting(@rank, @at, @end, max_size) is some(index) {
      @at = index
      return true
    }

    if @rank == 0 { return false }
    @rank -= 1
    @at = @start
  }
}

// A plane's value is its weight, times the share of the instrument's full scale that its rank
// stands for, in units of 2^-32.
pub inline fn value_of(weight: u32, rank: Rank, backlog: Backlog) -> Int {
  Int(weight) << (32 - backlog.sample_bits + rank)
}

inline fn Lane.offer(self, backlog: Backlog, number: Size) -> Offer {
  value = value_of(@weight, @rank, backlog)
  Offer { value, serial: backlog.blocks[@at].serial, lane: number }
}

fn goes_before(a: Offer, b: Offer) -> Bool {
  if a.value == b.value { a.serial < b.serial } else { a.value > b.value }
}

// A boost for the blocks in `start..end` of one backlog.
data Cover { position: u8, start: Size, end: Size, factor: Weight }

fn is_stronger(a: Cover, b: Cover) -> Bool { a.factor > b.factor }

// Returns a cover for each boost that touches a block, in order of where they start.
fn covers_of(backlogs: [Backlog], boosts: [Boost]) -> List<Cover> {
  claim are_covers(result, boosts, backlogs)
  claim every cover in result {
    cover.position < backlogs.size
      and cover.start < cover.end <= backlogs[cover.position].blocks.size
  }

  claim are_sorted(result)

  var covers = List<Cover>()
  for at, boost in boosts {
    invariant are_covers(covers, boosts[..at], backlogs)

    (start, end) = backlogs[boost.position].overlapping(boost.span)
    cover = Cover { position: boost.position, start, end, factor: boost.factor }
    prove if start < end { cover.is_for(boost, backlogs) } else { touches_nothing(boost, backlogs) }
    if start < end { covers.push(cover) }
  }

  covers.sort_by(cover => (cover.position, cover.start))
  covers
}

// Splits the backlogs wherever the largest boost may change.
pub fn lanes_of(backlogs: [Backlog], boosts: [Boost]) -> List<Lane> {
  claim are_lanes(result, backlogs, boosts)
  claim every lane in result { lane.is_at_start(backlogs) }

  var sweep = Sweep { covers: covers_of(backlogs, boosts) }, lanes = List<Lane>()
  spec covers = sweep.covers
  for number, backlog in backlogs {
    // The sweep has passed just the covers of the earlier backlogs.
    invariant every i, cover in covers {
      if i < sweep.next { cover.position < number } else { cover.position >= number }
    }

    invariant every lane in lanes {
      lane.is_weighted(backlogs, boosts) and lane.is_at_start(backlogs) and lane.position < number
    }

    invariant are_apart(lanes)

    sweep.begun.clear()
    var start: Size = 0
    while start < backlog.blocks.size {
      invariant every lane in lanes {
        lane.is_weighted(backlogs, boosts) and lane.is_at_start(backlogs)
      }

      invariant every lane in lanes {
        lane.position < number or (lane.position == number and lane.end <= start)
      }

      invariant every done in 0..number {
        every index in 0..backlogs[done].blocks.size { is_in_a_lane(lanes, done, index) }
      }

      invariant every index in 0..start { is_in_a_lane(lanes, number, index) }

      (end, factor) = sweep.advance(u8(number), start, backlog.blocks.size)
      prove every index in start..end {
        factor == boost_of(boosts, number, backlog.blocks[index].header)
      } by {
        strongest_is_boost(factor, covers, boosts, backlogs, number, index)
      }

      weight = u32(backlog.priority) * factor
      rank = backlog.sample_bits - 1
      lane = Lane { position: u8(number), start, end, weight, rank, at: start }
      lanes.push(lane)
      start = end
    }
  }

  lanes
}

// Goes through the covers in order. Those before `next` have begun, and may have ended since.
data Sweep { covers: List<Cover>, next: Size = 0, begun: Heap<Cover> = Heap() }

// Passes some blocks from `start` on that have the same largest boost, and returns where they end
// and that boost. The backlog has `count` blocks.
inline fn Sweep.advance(edit self, position: u8, start: Size, count: Size) -> (Size, Weight) {
  proved require start < count, @is_at(position, start), are_sorted(@covers)
  claim @covers == old @covers and start < result.0 <= count and @is_at(position, result.0)
  claim every index in start..result.0 { is_strongest(result.1, @covers, position, index) }

  var end = count
  while @covers.get(@next) is some(cover) and cover.position == position {
    if cover.start > start {
      end = min(end, cover.start)
      break
    }

    @begun.push(cover, is_stronger)
    @next += 1
  }

  while @begun.peek() is some(cover) and cover.end <= start {
    invariant @is_at(position, start)

    @begun.pop(is_stronger)
  }

  strongest = @begun.peek() else return (end, 1)
  (min(end, strongest.end), strongest.factor)
}
