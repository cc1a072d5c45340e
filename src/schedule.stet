// Decides which planes go in a pass, and in what order.

import ./block { Header, PlaneSet, Weight, has_plane, only_plane }
import ./transpose { Bit }
import ./wire

// The width of an instrument's samples.
pub type SampleBits = Int where 1 <= it <= 32

// What the scheduler needs to know about a block.
pub data Backlog {
  header: Header,
  unsent: PlaneSet,
  sample_bits: SampleBits,
  priority: Weight,
  boost: Weight,
  serial: Size,  // It counts the blocks that were recorded before this one.
} where header.top_bit() < sample_bits and unsent <= header.all_planes()

// A plane to send. `block` is a position in the list of backlogs.
pub data Pick { block: Size, bit: Bit }

// A block's next plane.
data Offer { value: Int, serial: Size, block: Size }

// Repeatedly picks the most valuable plane that fits in what's left of the budget, out of each
// block's highest unsent one. A packet costs its size plus `overhead`.
pub fn choose(backlogs: [Backlog], budget: Size, overhead: u32) -> List<Pick> {
  claim every pick in result { is_waiting(backlogs, pick) }
  claim total_cost(backlogs, result, overhead) <= budget
  claim is_top_down(backlogs, result)

  var unsent = backlogs.map(backlog => backlog.unsent)
  var offers = Heap.of(first_offers(backlogs), goes_before)
  var picks = List<Pick>(), room = budget
  while offers.peek() is some(best) {
    invariant total_cost(backlogs, picks, overhead) + room == budget
    invariant is_top_down(backlogs, picks)
    invariant every b in 0..backlogs.size {
      every bit in 0..32 {
        has_plane(backlogs[b].unsent, bit)
          == (has_plane(unsent[b], bit) or picks.has(Pick { block: b, bit }))
      }
    }

    block = best.block
    backlog = backlogs[block]
    cost = packet_cost(backlog, overhead)
    if cost > room {
      // A block's planes all cost the same, so one that doesn't fit now is done for this pass.
      offers.retain(offer => packet_cost(backlogs[offer.block], overhead) <= room, goes_before)
      continue
    }

    bit = highest_plane(unsent[block])
    picks.push(Pick { block, bit })
    room -= cost
    unsent[block] &= ~only_plane(bit)
    if unsent[block] == 0 {
      offers.pop(goes_before)
    } else {
      offers.replace_first(offer_for(backlog, block, unsent[block]), goes_before)
    }
  }

  picks
}

pub spec fn total_cost(backlogs: [Backlog], picks: [Pick], overhead: u32) -> Int {
  picks.sum(pick => {
    if pick.block < backlogs.size {
      wire.plane_packet_size(backlogs[pick.block].header) + overhead
    } else {
      0
    }
  })
}

pub spec fn is_waiting(backlogs: [Backlog], pick: Pick) -> Bool {
  pick.block < backlogs.size and has_plane(backlogs[pick.block].unsent, pick.bit)
}

// Every pick comes after all of its block's higher planes that were unsent.
spec fn is_top_down(backlogs: [Backlog], picks: [Pick]) -> Bool {
  every at, pick in picks {
    pick.block < backlogs.size and every higher in pick.bit + 1..32 {
      if has_plane(backlogs[pick.block].unsent, higher) {
        picks[..at].has(Pick { block: pick.block, bit: higher })
      }
    }
  }
}

fn packet_cost(backlog: Backlog, overhead: u32) -> Size {
  wire.plane_packet_size(backlog.header) + overhead
}

fn first_offers(backlogs: [Backlog]) -> List<Offer> {
  var offers = List<Offer>()
  for block, backlog in backlogs {
    if backlog.unsent != 0 { offers.push(offer_for(backlog, block, backlog.unsent)) }
  }

  offers
}

fn offer_for(backlog: Backlog, block: Size, unsent: PlaneSet) -> Offer {
  Offer { value: backlog.value(highest_plane(unsent)), serial: backlog.serial, block }
}

fn goes_before(a: Offer, b: Offer) -> Bool {
  if a.value == b.value { a.serial < b.serial } else { a.value > b.value }
}

fn highest_plane(planes: PlaneSet) -> Bit {
  require planes != 0
  claim has_plane(planes, result)
  claim every higher in 0..32 {
    if higher > result { not has_plane(planes, higher) }
  }

  planes.bit_width() - 1
}

// A plane's weights, times the share of the instrument's full scale that its bit stands for, in
// units of 2^-32. Until a block's top plane arrives, the ground knows nothing about it. So that one
// counts as the instrument's top bit, however little the block varies.
fn Backlog.value(self, bit: Bit) -> Int {
  require bit <= @header.top_bit()

  bits_from_top = if bit == @header.top_bit() { 0 } else { @sample_bits - 1 - bit }
  (Int(@priority) * Int(@boost)) << (31 - bits_from_top)
}
