import ./backlog { SampleBits }
import ./block { BlockSize, Header, PlaneSet }
import ./delivery { Delivery }
import ./wire

// The only block of its instrument.
data Lone {
  header: Header,
  unsent: PlaneSet,
  sample_bits: SampleBits,
  priority: Weight,
  boost: Weight,
  serial: Size,
}

fn Lone.backlog(self) -> Backlog {
  var backlog = Backlog.new(@sample_bits, @priority)
  delivery = Delivery.of(@header.all_planes(), @unsent, @unsent) else panic("it has those planes")
  plane = List.filled(@header.plane_size(), u8(0))
  backlog.add_with_planes(@header, @serial, delivery, _ => plane)
  backlog
}

fn choose_among(blocks: [Lone], budget: Size, overhead: u32) -> List<Pick> {
  boosts = List.filled_by(blocks.size, i => {
    Boost { position: u8(i), span: Span {}, factor: blocks[i].boost }
  })

  choose(blocks.map(lone => lone.backlog()), boosts, budget, overhead, repeat_top: false)
}

// A block of 8-bit samples that uses all of its planes. Each packet has 12 bytes.
fn lone_block(serial: Size, priority: Weight = 1, count: BlockSize = 8) -> Lone {
  header = Header { instrument: 0, first: 0, count, lowest: 0, spread: 255 }
  Lone { header, unsent: 0xff, sample_bits: 8, priority, boost: 1, serial }
}

fn order(blocks: [Lone], budget: Size, overhead: u32 = 0) -> List<(Int, Int)> {
  choose_among(blocks, budget, overhead).map(pick => (Int(pick.position), Int(pick.bit)))
}

test "high planes go first, and the older block wins a tie" {
  expect order([lone_block(1), lone_block(0)], 48) == [(1, 7), (0, 7), (1, 6), (0, 6)]
}

test "four times the weight is worth two bits" {
  urgent = each(lone_block(1, priority: 4), Lone { ..lone_block(1, priority: 2), boost: 2 })
  expect order([lone_block(0), urgent], 60) == [(1, 7), (1, 6), (0, 7), (1, 5), (0, 6)]
}

test "a quiet block is announced early, and refined when the others have caught up" {
  header = Header { instrument: 0, first: 0, count: 8, lowest: 0, spread: 63 }
  quiet = Lone { ..lone_block(0), header, unsent: 0x3f }
  expect order([quiet, lone_block(1)], 70) == [(0, 5), (1, 7), (1, 6), (1, 5), (0, 4), (1, 4)]
}

test "the budget is used to its last byte, and counts the overhead" {
  blocks = [lone_block(0)]
  expect order(blocks, 0).is_empty() and order(blocks, 11).is_empty()
  expect order(blocks, 23).size == 1 and order(blocks, 24).size == 2
  expect order(blocks, 29, 3).size == 1 and order(blocks, 30, 3).size == 2
  expect order(blocks, 1 << 56).size == 8 and order([], 100).is_empty()
}

test "a block that doesn't fit leaves its room to a smaller one" {
  expect order([lone_block(0, priority: 99, count: 800), lone_block(1)], 124) == [(0, 7), (1, 7)]
}

test "the largest weights don't overflow" {
  heaviest = Lone { ..lone_block(1, priority: 65_535), boost: 65_535 }
  expect order([lone_block(0), heaviest], 12) == [(1, 7)]
}

// The plain version looks at every block for each pick.
fn plain_choose(blocks: [Lone], budget: Int, overhead: Int) -> List<Pick> {
  var picks = List<Pick>(), room = budget
  loop {
    var best: (Pick, F64, Int)? = none
    for position, lone in blocks {
      cost = wire.plane_packet_size(lone.header) + overhead
      waiting = List
        .filled_by(32, bit => Pick { position: u8(position), block: 0, bit: u8(bit) })
        .filter(pick => (lone.unsent >> Int(pick.bit)) % 2 == 1 and not picks.has(pick))

      pick = waiting.last() else continue
      is_top = lone.header.spread >> Int(pick.bit) <= 1
      share = if is_top { 0.5 } else { F64(1 << Int(pick.bit)) / F64(1 << lone.sample_bits) }
      value = F64(lone.priority) * F64(lone.boost) * share
      if cost <= room and (best is none or (best is some((_, most, _)) and value > most)) {
        best = (pick, value, cost)
      }
    }

    (chosen, _, spent) = best else return picks
    picks.push(chosen)
    room -= spent
  }
}

data Sketch { count: u8, spread: u32, sent: u32, spare_bits: u8, priority: Weight, boost: Weight }
type Sketches = List<Sketch> where it.size <= 6

test "the scheduler agrees with the plain version" (sketches: Sketches, budget: u16, overhead: u8) {
  var blocks = List<Lone>()
  for serial, sketch in sketches {
    count = Int(sketch.count) + 1
    header = Header { instrument: 0, first: 0, count, lowest: 0, spread: sketch.spread }
    blocks.push(Lone {
      header,
      unsent: header.all_planes() & ~sketch.sent,
      sample_bits: min(header.top_bit() + 1 + sketch.spare_bits % 8, 32),
      priority: sketch.priority,
      boost: sketch.boost,
      serial,
    })
  }

  expect choose_among(blocks, budget, overhead) == plain_choose(blocks, budget, overhead)
}
