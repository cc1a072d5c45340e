// Runs both ends through an unreliable link, and checks the rules in NOTES.md after every step. The
// model knows only the true samples and the packets that it has seen go by.

import random
import ./tests/helpers { PlaneId, id_of }

const instruments = [
  Instrument { id: 0, bits: 6, block_size: 5 },
  Instrument { id: 1, bits: 32, is_signed: true, priority: 3, block_size: 9 },
]

type Channel = Int where 0 <= it <= 1
type Count = Int where 0 <= it <= 20
type Budget = Int where 0 <= it <= 400

type Step =
  | record(Channel, gap: Bool, Count)
  | pass(Budget, overhead: Count, repeat_top: Bool)
  | send_receipts(Channel)
  | request(Channel, start: Count, Weight)
  | replay_downlink
  | replay_uplink
  | restart

type Steps = List<Step> where it.size <= 24

data Mission {
  satellite: Sender,
  ground: Receiver = Receiver.new(),
  rng: random.Rng,
  truth: List<List<Int?>> = [[], []],  // A none is a number that was skipped.
  ranges: Map<(Int, Int), Range> = Map(),
  sent: Set<PlaneId> = Set(),
  arrived: Set<PlaneId> = Set(),
  acknowledged: Set<PlaneId> = Set(),
  downlinked: List<List<u8>> = [],
  uplinked: List<List<u8>> = [],
  revision: u64 = 0,
}

fn Mission.record(edit self, channel: Channel, gap: Bool, count: Count) {
  if gap { @truth[channel].push(none) }
  full_scale = 1 << instruments[channel].bits
  spread = 1 << @rng.below(instruments[channel].bits + 1)
  base = @rng.below(full_scale - spread + 1) - if channel == 1 { full_scale / 2 } else { 0 }
  samples = List.filled_by(count, _ => i32(base + @rng.below(spread)))
  @satellite.record(u8(channel), @truth[channel].size, samples)
  for sample in samples { @truth[channel].push(Int(sample)) }
}

// Plans a pass, and checks its size, its order and its copies.
fn Mission.plan(
  edit self,
  budget: Size,
  overhead: u32,
  repeat_top: Bool = false,
) -> List<List<u8>> {
  packets = @satellite.plan_pass(budget, overhead, repeat_top)
  expect packets.sum(packet => packet.size + overhead) <= budget
  var at = 0, room: Int = budget
  while packets.get(at) is some(packet) {
    (instrument, first, bit) = id_of(packet)
    depth = wire.read_plane(packet).header.spread.bit_width()
    for higher in bit + 1..depth { expect @sent.has((instrument, first, higher)) }
    expect not @sent.has(id_of(packet)) and not @acknowledged.has(id_of(packet))
    @sent.add(id_of(packet))
    @downlinked.push(packet)
    at += 1
    cost = packet.size + overhead
    room -= cost
    if repeat_top and bit + 1 >= depth and cost <= room {
      expect packets[at] == packet
      at += 1
      room -= cost
    }
  }

  packets
}

fn Mission.deliver(edit self, packet: [u8]) {
  @ground.receive(packet)
  @arrived.add(id_of(packet))
}

fn Mission.lossy_pass(edit self, budget: Size, overhead: u32, repeat_top: Bool = false) {
  var packets = @plan(budget, overhead, repeat_top)
  @rng.shuffle(edit packets)
  for edit packet in packets {
    match @rng.below(5) {
      0 => {}  // It's lost.
      1 => {
        packet[@rng.below(packet.size)] ^= u8(1 + @rng.below(255))
        expect @ground.receive(packet) fails :damaged
      }
      else => @deliver(packet)
    }
  }
}

// A plane that a receipt leaves out counts as unsent again.
fn Mission.deliver_receipt(edit self, packet: [u8]) {
  @satellite.receive(packet)
  :receipt(channel, runs) = wire.read_uplink(packet) else panic("it's a receipt")
  for id in @downlinked.map(id_of) {
    (instrument, first, bit) = id
    run = runs.first_where(run => run.span.start <= first < run.span.end) else continue
    if instrument != channel { continue }
    if (run.missing >> bit) % 2 == 0 {
      expect @arrived.has(id)
      @acknowledged.add(id)
      @sent.add(id)
    } else if not @acknowledged.has(id) {
      _ = @sent.swap_remove(id)
    }
  }
}

fn Mission.step(edit self, step: Step) {
  match step {
    :record(channel, gap, count) => @record(channel, gap, count)
    :pass(budget, overhead, repeat_top) => @lossy_pass(budget, u32(overhead), repeat_top)
    :send_receipts(channel) => for packet in @ground.receipts(u8(channel), max_size: 29) {
      @uplinked.push(packet)
      if @rng.chance(0.7) { @deliver_receipt(packet) }
    }
    :request(channel, start, boost) => {
      @revision += 1
      request = Request { instrument: u8(channel), span: Span { start, end: start + 7 }, boost }
      @satellite.receive(request_packet(@revision, [request]))
    }
    :replay_downlink => if @rng.choice(@downlinked) is some(packet) { @deliver(packet) }
    :replay_uplink => if @rng.choice(@uplinked) is some(packet) { @deliver_receipt(packet) }
    :restart => {
      @satellite = Sender.restore(@satellite.save())
      @ground = Receiver.restore(@ground.save())
    }
  }
}

// Every range holds its true sample, and lies inside the range that was last reported for it.
fn Mission.check_ranges(edit self) {
  var ranges = Map<(Int, Int), Range>()
  for channel, truth in @truth {
    @ground.each_range(u8(channel), Span {}, (number, range) => {
      expect truth[number] is some(sample) and range.low <= sample <= range.high
      ranges[(channel, Int(number))] = range
    })
  }

  for key, before in @ranges {
    expect ranges.get(key) is some(now) and before.low <= now.low and now.high <= before.high
  }

  @ranges = ranges
}

fn Mission.exchange_receipts(edit self) {
  for instrument in instruments {
    for packet in @ground.receipts(instrument.id) { @deliver_receipt(packet) }
  }
}

// Once the link clears, one pass makes every sample exact, and the satellite can forget them.
fn Mission.finish(edit self) {
  @exchange_receipts()
  for packet in @plan(1 << 30, 0) {
    expect not @arrived.has(id_of(packet))
    @deliver(packet)
  }

  @exchange_receipts()
  expect @satellite.is_empty()
  for channel, truth in @truth {
    for number, sample in truth {
      expect @ground.range(u8(channel), number) == sample.map(low => Range { low, high: low })
    }
  }
}

test "the rules hold over a link that loses, damages and repeats" (seed: u32, steps: Steps) {
  var mission = Mission { satellite: Sender.new(instruments), rng: random.new(seed) }
  for channel in 0..2 { mission.record(channel, false, 12) }
  for step in steps {
    mission.step(step)
    mission.check_ranges()
    for instrument in instruments { expect mission.ground.disputes(instrument.id).is_empty() }
  }

  mission.finish()
}

test "a plane is still acknowledged after an old receipt has queued it again" {
  var mission = Mission { satellite: Sender.new(instruments), rng: random.new(0) }
  mission.record(1, false, 12)
  old_receipt = mission.ground.receipts(1)[0]
  for packet in mission.plan(40, 0) { mission.deliver(packet) }
  mission.deliver_receipt(old_receipt)
  mission.finish()
}

test "a sample becomes exact when the receipts start at it, in the middle of its block" {
  var satellite = Sender.new(instruments), ground = Receiver.new()
  satellite.record(0, 0, [u8(0), 9, 20, 41, 63])
  lost = each(1, 6)  // The top plane is lost, or all of them are.
  for packet in satellite.plan_pass(999)[lost..] { ground.receive(packet) }

  for _ in 0..2 {
    for receipt in ground.receipts(0, Span { start: 2 }) { satellite.receive(receipt) }
    for packet in satellite.plan_pass(999) { ground.receive(packet) }
  }

  expect ground.range(0, 2) == Range { low: 20, high: 20 }
  expect satellite.is_empty()
}

test "a restored sender goes on as the saved one would" {
  var satellite = Sender.new(instruments)
  satellite.record(0, 0, List.filled_by(12, i => u8(5 * i)))
  request = Request { instrument: 0, span: Span { start: 5 }, boost: 9 }
  satellite.receive(request_packet(5, [request]))
  _ = satellite.plan_pass(30)

  var restored = Sender.restore(satellite.save())
  expect restored.plan_pass(999) == satellite.plan_pass(999)
  expect restored.record(0, 11, [u8(0)]) fails :number_already_used(12)
  expect restored.receive(request_packet(4, [])) fails :outdated
}

test "saved state that's damaged, or is the other end's, is refused" {
  sender_state = Sender.new(instruments).save()
  receiver_state = Receiver.new().save()
  expect Sender.restore(sender_state[1..]) fails :damaged
  expect Receiver.restore(receiver_state[1..]) fails :damaged
  expect Sender.restore(receiver_state) fails :unreadable
  expect Receiver.restore(sender_state) fails :unreadable
}

// Changes some of the bytes, and mends the checksum.
fn altered(saved: [u8], changes: [(u16, u8)]) -> List<u8> {
  var body = copy saved[..saved.size - 4]
  for (at, byte) in changes.first_items(3) { body[at % body.size] = byte }
  wire.add_checksum(edit body)
  body
}

fn busy_mission() -> Mission {
  var mission = Mission { satellite: Sender.new(instruments), rng: random.new(3) }
  for channel in 0..2 { mission.record(channel, false, 12) }
  mission.lossy_pass(150, 0)
  mission.exchange_receipts()
  mission
}

test "a sender's altered state is refused, or still works" (changes: List<(u16, u8)>) {
  saved = altered(busy_mission().satellite.save(), changes)
  var satellite = Sender.restore(saved) catch e {
    expect e == :unreadable
    return
  }

  var ground = Receiver.new()
  for _ in 0..2 {
    for packet in satellite.plan_pass(1 << 30) { ground.receive(packet) }
    for id in 0..256 {
      for receipt in ground.receipts(u8(id)) {
        satellite.receive(receipt) catch :invalid {}
      }
    }
  }

  expect satellite.plan_pass(1 << 30).is_empty()
}

// It has a dispute for each instrument, and has discarded all the blocks of one.
fn disputing_ground() -> Receiver {
  var ground = busy_mission().ground, other = Sender.new(instruments)
  for instrument in instruments { other.record(instrument.id, 8, [u8(1); 5]) }
  for packet in other.plan_pass(999) { expect ground.receive(packet) fails :conflict }
  ground.discard(0, Span { end: 12 })
  ground
}

test "a receiver's altered state is refused, or still works" (
  changes: List<(u16, u8)>,
  has_disputes: Bool,
) {
  original = if has_disputes { disputing_ground() } else { busy_mission().ground }
  saved = altered(original.save(), changes)
  ground = Receiver.restore(saved) catch e {
    expect e == :unreadable
    return
  }

  expect Receiver.restore(ground.save()).save() == ground.save()
  for instrument in instruments {
    ground.each_range(instrument.id, Span { end: 99 }, (number, range) => {
      expect ground.range(instrument.id, number) == range
    })
  }
}

test "saved state that's cut inside a block is refused" {
  mission = busy_mission()
  sender_state = mission.satellite.save()
  receiver_state = mission.ground.save()
  expect Sender.restore(altered(sender_state[..sender_state.size - 1], [])) fails :unreadable
  expect Receiver.restore(altered(receiver_state[..receiver_state.size - 1], [])) fails :unreadable
}
