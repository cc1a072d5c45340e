// Fills a pass with packets. src/schedule.stet chooses their planes.

part of sender

// Returns the packets for a pass, most valuable first, and counts them as sent. Together they take
// at most `budget` bytes, where each counts as its size plus `overhead`, which is for what the
// radio adds to it. With `repeat_top`, each top plane is followed by a copy, if that fits in the
// budget too.
pub fn Sender.plan_pass(
  edit self,
  budget: Size,
  overhead: u32 = 0,
  repeat_top: Bool = false,
) -> List<List<u8>> {
  claim result.sum(packet => packet.size + overhead) <= budget
  claim (old self).is_top_down(result)
  claim (old self).is_best_first(result, budget, overhead)
  claim has_right_copies(result, budget, overhead, repeat_top)
  claim repeat_top or has_no_repeats(result)

  // It only stops when no unsent plane fits.
  claim every plane: Plane { not (old self).can_follow(result, plane, budget, overhead) }

  // Just the pass's planes now count as sent, and none is erased.
  claim every plane: Plane {
    @status(plane) == if result.has(plane.packet()) { :sent } else { (old self).status(plane) }
  }

  boosts = @boosts()
  picks = schedule.choose(@backlogs, boosts, budget, overhead, repeat_top)
  written = packets.write(@backlogs, picks)
  spec plan = Pass { backlogs: @backlogs, boosts, budget, overhead, repeat_top }
  proof packets_keep_rules(self, plan, picks, written)
  @mark_sent(picks)
  proof packets_count_as_sent(old self, self, plan, picks, written)
  written
}

fn Sender.mark_sent(edit self, picks: [Pick]) {
  claim identical(@positions, old @positions) and are_marked(@backlogs, old @backlogs, picks)
  claim @total_held() == (old self).total_held()

  for done, pick in picks {
    invariant are_marked(@backlogs, old @backlogs, picks[..done])

    if done > 0 and picks[done - 1] == pick { continue }  // It's a copy.
    @backlogs[pick.position].mark_sent(pick.block, pick.bit)
  }
}

// The rest of this file has the terms that its claims use.

// Every packet comes after those of all of its block's higher planes that were unsent.
spec fn Sender.is_top_down(self, sent: [List<u8>]) -> Bool {
  every at, packet in sent {
    every plane: Plane {
      every higher: Plane {
        if packet == plane.packet()
            and higher.header == plane.header
            and higher.bit > plane.bit
            and @status(higher).is_unsent() {
          sent[..at].has(higher.packet())
        }
      }
    }
  }
}

// With `repeat_top`, each top plane comes twice in a row if there's room for both. Every other
// packet comes once.
spec fn has_right_copies(sent: [List<u8>], budget: Int, overhead: Int, repeat_top: Bool) -> Bool {
  has_no_later_repeats(sent) and every at, packet in sent {
    room = budget - sent[..at].sum(earlier => earlier.size + overhead)
    every plane: Plane {
      if packet == plane.packet() and not is_copy(sent, at) {
        is_top = plane.bit == plane.header.top_bit()
        is_copy(sent, at + 1) == (repeat_top and is_top and 2 * (packet.size + overhead) <= room)
      }
    }
  }
}

// Each packet that isn't a copy has an unsent plane, and no other that would have fit there is more
// valuable.
spec fn Sender.is_best_first(self, sent: [List<u8>], budget: Int, overhead: Int) -> Bool {
  every at, packet in sent {
    is_copy(sent, at) or any plane: Plane {
      packet == plane.packet() and @is_best_next(sent[..at], plane, budget, overhead)
    }
  }
}

spec fn Sender.is_best_next(
  self,
  earlier: [List<u8>],
  plane: Plane,
  budget: Int,
  overhead: Int,
) -> Bool {
  @can_follow(earlier, plane, budget, overhead) and every other: Plane {
    if @can_follow(earlier, other, budget, overhead) { @value(other) <= @value(plane) }
  }
}

// Says whether a plane is still unsent after these packets, and fits in the room that they leave.
spec fn Sender.can_follow(
  self,
  earlier: [List<u8>],
  plane: Plane,
  budget: Int,
  overhead: Int,
) -> Bool {
  @status(plane).is_unsent()
    and not earlier.has(plane.packet())
    and earlier.sum(packet => packet.size + overhead) + plane.packet().size + overhead <= budget
}

// A plane's value as README.md gives it, in units of 2^-32.
spec fn Sender.value(self, plane: Plane) -> Int {
  position = @positions.get(plane.header.instrument) else return 0
  instrument = @ledger.streams[position].instrument
  place = if plane.bit == plane.header.top_bit() { 31 } else { 32 - instrument.bits + plane.bit }
  (instrument.priority * largest_boost(@ledger.requests, plane.header)) << place
}

spec fn largest_boost(requests: [Request], header: Header) -> Int {
  claim result >= 1

  last = requests.last() else return 1
  others = largest_boost(requests[..requests.size - 1], header)
  is_for_block = last.instrument == header.instrument and last.span.overlaps(header.span())
  if is_for_block { max(others, Int(last.boost)) } else { others }
}
