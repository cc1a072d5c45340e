// Decides which plane a full satellite gives up next.
//
// The blocks are split into stretches that each have one weight, so a stretch's first plane to go
// is its oldest of the lowest rank, leaving the recent blocks for last. A heap finds the first of
// those. It only has a bound for each stretch, which stays true as planes go, and is brought up to
// date when it reaches the top.

import ./backlog { Backlog, rank_of }
import ./block { Header, Span, Weight }
import ./schedule { Boost, Pick }

// A plane's place in the order of shedding.
data Turn { is_recent: Bool = false, value: Int = 0, serial: Size = 0 }

fn Turn.is_before(self, other: Turn) -> Bool {
  if @is_recent != other.is_recent { return other.is_recent }
  if @value == other.value { @serial < other.serial } else { @value < other.value }
}

// The blocks of one backlog that overlap `span`. None has a plane whose turn is before `bound`.
data Stretch { backlog: u8, span: Span, weight: u32, bound: Turn = Turn {} }

fn goes_before(a: Stretch, b: Stretch) -> Bool { a.bound.is_before(b.bound) }

// Returns the stretch's first plane to go, and its turn.
fn Stretch.first(self, backlog: Backlog, recent: Span) -> (Pick, Turn)? {
  (start, end) = backlog.overlapping(@span)
  blocks = backlog.blocks[start..end]
  split = start + blocks.partition_point(stored => stored.header.end() <= recent.start)
  index = try (backlog.find_lowest(start, split) else backlog.find_lowest(split, end))
  stored = backlog.blocks[index]
  bit = stored.delivery.unacknowledged.trailing_zeros()
  value = schedule.value_of(@weight, rank_of(stored.header, bit, backlog.sample_bits), backlog)
  turn = Turn { is_recent: index >= split, value, serial: stored.serial }
  (Pick { backlog: @backlog, block: index, bit: u8(bit) }, turn)
}

// It stays right while planes are sent, given up or tidied, so it can be kept from one recording to
// the next. Otherwise each would have to find the blocks of every request again.
pub type Queue {
  boosts: List<Boost>,
  recent: List<Span>,  // This has each backlog's recent numbers.
  stretches: Heap<Stretch>,
}

pub fn Queue.new(backlogs: [Backlog], take boosts: List<Boost>, take recent: List<Span>) -> Queue {
  stretches = schedule.lanes_of(backlogs, boosts).map(lane => {
    blocks = backlogs[lane.backlog].blocks
    span = Span { start: blocks[lane.start].header.first, end: blocks[lane.end - 1].header.end() }
    Stretch { backlog: lane.backlog, span, weight: lane.weight }
  })

  Queue { boosts, recent, stretches: Heap.of(stretches, goes_before) }
}

// Takes in a recording, after which a backlog's recent numbers are `recent`. Each block that's new,
// or is no longer recent, gets a stretch of its own. Those pile up, so in the end it returns none.
pub fn Queue.after_recording(take self, backlogs: [Backlog], position: u8, recent: Span) -> Queue? {
  was = @recent[position]
  @recent[position] = recent

  // A new queue has at most a stretch for each backlog, and two for each boost.
  limit = 64 + 4 * (backlogs.size + @boosts.size)
  backlog = backlogs[position]
  aged = Span { start: was.start, end: min(recent.start, was.end) }
  for span in [aged, Span { start: was.end, end: recent.end }] {
    (start, end) = backlog.overlapping(span)
    if @stretches.size + (end - start) > limit { return none }
    for index in start..end {
      header = backlog.blocks[index].header
      weight = u32(backlog.priority) * largest_factor(@boosts, position, header)
      @stretches.push(Stretch { backlog: position, span: header.span(), weight }, goes_before)
    }
  }

  self
}

fn largest_factor(boosts: [Boost], position: u8, header: Header) -> Weight {
  var largest: Weight = 1
  for boost in boosts {
    if boost.backlog == position and boost.span.overlaps(header.span()) {
      largest = max(largest, boost.factor)
    }
  }

  largest
}

// Returns the plane that's first in the order, or none if no plane is held.
pub fn Queue.first(edit self, backlogs: [Backlog]) -> Pick? {
  loop {
    stretch = try @stretches.pop(goes_before)
    (pick, turn) = stretch.first(backlogs[stretch.backlog], @recent[stretch.backlog]) else continue
    is_first = not (@stretches.peek() is some(rival) and rival.bound.is_before(turn))
    @stretches.push(Stretch { ..stretch, bound: turn }, goes_before)
    if is_first { return pick }
  }
}
