// Rules about both ends together, stated as the harm that must never happen. Nothing calls this
// code. It only makes the calls that a mission would, so that its claims cover every mission.

import ./backlog
import ./block { Header, InstrumentId, Range, SampleNumber, Span }
import ./receiver { Receiver }
import ./sender { Capacity, Instrument, RecentCount, Sender }
import ./transpose { Sample }
import ./wire { Plane, ReceiptSize, tells_of }

// The satellite never erases a plane that the ground didn't have when it wrote the receipt. That's
// so however late the receipt comes, unless the ground has other data under the same numbers.
pub fn deliver_receipt(
  edit satellite: Sender,
  ground: Receiver,
  instrument: InstrumentId,
  span: Span,
  max_size: ReceiptSize,
  which: Size,
) {
  claim every plane: Plane {
    if (old satellite).status(plane) != :absent and satellite.status(plane) == :absent {
      ground.has(plane) or any other: Plane { ground.has(other) and other.contradicts(plane) }
    }
  } by {
    what_is_not_lacked_is_held(ground, plane)
  }

  // It leaves a disputed block just as it was.
  claim every plane: Plane {
    if is_all_disputed(ground, plane.header) {
      satellite.status(plane) == (old satellite).status(plane)
    }
  }

  receipts = ground.receipts(instrument, span, max_size)
  packet = receipts.get(which) else return
  prove every runs: List<wire.Run> {
    if ground.is_true_receipt(packet, instrument, runs) {
      wire.read_uplink(packet) returns :receipt(id, found) and id == instrument and found == runs
    }
  } by {
    wire.receipt_reads_back(packet, instrument, runs)
  }

  prove every runs: List<wire.Run> {
    if ground.is_true_receipt(packet, instrument, runs) {
      spares_disputes(ground, instrument, runs)
    }
  } by {
    true_receipt_spares_disputes(ground, packet, instrument, runs)
  }

  satellite.receive(packet)
}

spec fn spares_disputes(ground: Receiver, instrument: InstrumentId, runs: [wire.Run]) -> Bool {
  every header: Header {
    if header.instrument == instrument and is_all_disputed(ground, header) {
      every run in runs { not backlog.is_run_for(run, header, runs) }
    }
  }
}

proof fn true_receipt_spares_disputes(
  ground: Receiver,
  packet: [u8],
  instrument: InstrumentId,
  runs: [wire.Run],
) {
  require ground.is_true_receipt(packet, instrument, runs)

  claim spares_disputes(ground, instrument, runs)

  prove every header: Header {
    every run in runs {
      if backlog.is_run_for(run, header, runs) {
        not ground.is_disputed(instrument, max(header.first, runs[0].span.start))
      }
    }
  }
}

proof fn what_is_not_lacked_is_held(ground: Receiver, plane: Plane) {
  claim every number in plane.header.first..plane.header.end() {
    if not ground.lacks(plane.header.instrument, number, plane.bit) {
      ground.has(plane) or any other: Plane { ground.has(other) and other.contradicts(plane) }
    }
  }
}

// Once a span's receipts have arrived, no plane of any undisputed sample in it is left waiting for
// an answer. So each one that was lost is queued again, wherever the span cuts its block.
pub fn deliver_receipts(
  edit satellite: Sender,
  ground: Receiver,
  instrument: InstrumentId,
  span: Span,
  max_size: ReceiptSize,
) {
  claim every number in span.start..span.end {
    ground.is_disputed(instrument, number) or is_settled(satellite, instrument, number)
  }

  receipts = ground.receipts(instrument, span, max_size)
  for done, packet in receipts {
    invariant every number in span.start..span.end {
      if any i in 0..done { tells_of(receipts[i], instrument, number) } {
        is_settled(satellite, instrument, number)
      }
    }

    settle(edit satellite, instrument, packet)
  }
}

fn settle(edit satellite: Sender, instrument: InstrumentId, packet: [u8]) {
  proved require any runs: List<wire.Run> { wire.is_receipt(packet, instrument, runs) }

  // A receipt is only refused for an unknown instrument, which has no planes.
  claim if fails {
    every number: Int { is_settled(satellite, instrument, number) }
  }

  claim if succeeds {
    every number: Int {
      if tells_of(packet, instrument, number) or is_settled(old satellite, instrument, number) {
        is_settled(satellite, instrument, number)
      }
    }
  }

  prove every runs: List<wire.Run> {
    if wire.is_receipt(packet, instrument, runs) {
      wire.read_uplink(packet) returns :receipt(id, found) and id == instrument and found == runs
    }
  } by {
    wire.receipt_reads_back(packet, instrument, runs)
  }

  satellite.receive(packet)
  prove every runs: List<wire.Run> {
    every plane: Plane {
      if wire.is_receipt(packet, instrument, runs)
          and plane.header.instrument == instrument
          and any run in runs { run.span.overlaps(plane.header.span()) } {
        satellite.status(plane) != :sent
      }
    }
  } by {
    backlog.overlapped_block_has_run(runs, plane.header)
  }
}

spec fn is_settled(satellite: Sender, instrument: InstrumentId, number: Int) -> Bool {
  every plane: Plane {
    if plane.is_about(instrument, number) { satellite.status(plane) != :sent }
  }
}

// Something that the ground does.
pub type Event =
  | hear(List<u8>)
  | send_receipt(InstrumentId, Span, ReceiptSize, which: Size)
  | discard(InstrumentId, Span)

// Once the ground has refused a plane, no receipt that it writes makes the satellite erase or
// resend any of that block, whatever else the ground does, until a discard ends the dispute.
pub fn go_on_after_conflict(
  edit satellite: Sender,
  edit ground: Receiver,
  packet: [u8],
  events: [Event],
) {
  claim every plane: Plane {
    if wire.read_plane(packet) returns refused and plane.header == refused.header {
      satellite.status(plane) == (old satellite).status(plane)
    }
  }

  header = wire.read_plane(packet).header
  if not refuses(edit ground, packet) { return }
  for event in events {
    // The whole block stays disputed, so no receipt has a run for it.
    invariant is_all_disputed(ground, header)

    match event {
      :hear(other) => ground.receive(other) catch _ {}
      :send_receipt(id, span, max_size, which) => {
        deliver_receipt(edit satellite, ground, id, span, max_size, which)
      }
      :discard(id, span) => {
        ended =
          ground.disputes(id).filter(each => span.start <= each.start and each.end <= span.end)
        if id == header.instrument and ended.any(each => each.overlaps(header.span())) { return }
        ground.discard(id, span)
      }
    }
  }
}

spec fn is_all_disputed(ground: Receiver, header: Header) -> Bool {
  every number in header.first..header.end() { ground.is_disputed(header.instrument, number) }
}

fn refuses(edit ground: Receiver, packet: [u8]) -> Bool {
  ground.receive(packet) catch :conflict { return true }
  false
}

// No packet changes a disputed sample's range, and that includes the one that starts the dispute.
// It returns the range from before the packet and the one from after it.
pub fn range_around(
  edit ground: Receiver,
  packet: [u8],
  instrument: InstrumentId,
  number: SampleNumber,
) -> (Range?, Range?) {
  claim if (old ground).is_disputed(instrument, number) { ground.is_disputed(instrument, number) }
  claim if ground.is_disputed(instrument, number) { result.0 == result.1 }

  spec before = ground
  was = ground.range(instrument, number)
  ground.receive(packet) catch _ {}
  now = ground.range(instrument, number)
  prove if ground.is_disputed(instrument, number) { was == now } by {
    if was is some(found) {
      receiver.range_holds_sample(before, instrument, number, found)
    }

    if now is some(found) {
      receiver.range_holds_sample(ground, instrument, number, found)
    }

    if was is some(earlier) and now is some(later) {
      receiver.range_narrows(before, ground, instrument, number, earlier, later)
      receiver.range_narrows(ground, before, instrument, number, later, earlier)
    }
  }

  (was, now)
}

// Any one sample of a mission.
pub data Truth { instrument: InstrumentId, number: SampleNumber, value: Int }

spec fn Truth.agrees_with(self, plane: Plane) -> Bool {
  if plane.is_about(@instrument, @number) { plane.is_true_to(@number, @value) }
}

// Both ends, and every packet that has been sent. Any of those may arrive at any time, or never.
pub type Mission { truth: Truth, satellite: Sender, ground: Receiver, sent: List<List<u8>> }
  // No plane is wrong about the sample, on board, on the ground or on its way.
  claim every plane: Plane {
    if @satellite.status(plane) != :absent or @ground.has(plane) { @truth.agrees_with(plane) }
  }
  claim every packet in @sent {
    any plane: Plane { packet == plane.packet() and @truth.agrees_with(plane) }
  }

  // The satellite is never reset, so it uses no number twice, and no two planes contradict.
  claim every plane: Plane {
    if is_made(plane, @satellite, @ground, @sent) {
      plane.header.end() <= @satellite.next_number(plane.header.instrument)
    }
  }
  claim every a: Plane {
    every b: Plane {
      if is_made(a, @satellite, @ground, @sent) and is_made(b, @satellite, @ground, @sent) {
        not a.contradicts(b)
      }
    }
  }
  claim every id: InstrumentId {
    every number: Int { not @ground.is_disputed(id, number) }
  }

spec fn is_made(plane: Plane, satellite: Sender, ground: Receiver, sent: [List<u8>]) -> Bool {
  satellite.status(plane) != :absent or ground.has(plane) or sent.has(plane.packet())
}

// No dispute ever arises.
pub fn Mission.disputes(self, id: InstrumentId) -> List<Span> {
  claim result.is_empty()

  found = @ground.disputes(id)
  prove if found.first() is some(dispute) { @ground.is_disputed(id, dispute.start) }
  found
}

// The true sample always lies inside its range.
pub fn Mission.range(self) -> Range? {
  claim if result is some(found) { found.low <= @truth.value <= found.high }

  found = try @ground.range(@truth.instrument, @truth.number)
  proof receiver.range_holds_sample(@ground, @truth.instrument, @truth.number, found)
  found
}

pub fn Mission.new(truth: Truth, instruments: [Instrument]) -> Mission {
  Mission { truth, satellite: Sender.new(instruments), ground: Receiver.new(), sent: [] }
}

pub type Samples =
  | u8s(List<u8>)
  | u16s(List<u16>)
  | u32s(List<u32>)
  | i8s(List<i8>)
  | i16s(List<i16>)
  | i32s(List<i32>)

pub fn Mission.record(edit self, id: InstrumentId, first: SampleNumber, samples: Samples) {
  match samples {
    :u8s(list) => @record_list(id, first, list)
    :u16s(list) => @record_list(id, first, list)
    :u32s(list) => @record_list(id, first, list)
    :i8s(list) => @record_list(id, first, list)
    :i16s(list) => @record_list(id, first, list)
    :i32s(list) => @record_list(id, first, list)
  }
}

fn Mission.record_list<T: Sample>(edit self, id: InstrumentId, first: SampleNumber, samples: [T]) {
  // The sample's true value is the one that's recorded for it.
  require if id == @truth.instrument and samples.get(@truth.number - first) is some(sample) {
    sample.value() == @truth.value
  }

  @satellite.record(id, first, samples)
  proof sender.planes_agree(@satellite)  // So the new planes don't contradict one another.

  // A new plane is on board, and starts after all the numbers that were used before.
  prove every plane: Plane {
    if is_made(plane, @satellite, @ground, @sent)
        and not is_made(plane, old @satellite, @ground, @sent) {
      @satellite.status(plane) != :absent
        and plane.header.first >= (old @satellite).next_number(plane.header.instrument)
    }
  }
}

pub fn Mission.plan_pass(edit self, budget: Size, overhead: u32, repeat_top: Bool) {
  prove every a: Plane {
    every b: Plane { a == b or a.packet() != b.packet() }
  } by {
    wire.packets_differ(a, b)
  }

  @sent.append(@satellite.plan_pass(budget, overhead, repeat_top))
}

pub fn Mission.deliver(edit self, which: Size) {
  packet = @sent.get(which) else return
  prove every plane: Plane {
    if packet == plane.packet() { wire.read_plane(packet) == plane }
  } by {
    wire.plane_reads_back(plane)
  }

  @ground.receive(packet)
}

// The satellite may hear any bytes at all.
pub fn Mission.uplink(edit self, packet: [u8]) { @satellite.receive(packet) }

pub fn Mission.discard_on_board(edit self, id: InstrumentId, span: Span) {
  @satellite.discard(id, span)
}

pub fn Mission.set_capacity(edit self, bytes: Capacity?) { @satellite.set_capacity(bytes) }

pub fn Mission.keep_recent(edit self, id: InstrumentId, count: RecentCount) {
  @satellite.keep_recent(id, count)
}

pub fn Mission.discard_on_ground(edit self, id: InstrumentId, span: Span) {
  @ground.discard(id, span)
}
