// Works through a long backlog a block at a time. That takes well under a second if each call only
// visits the blocks that it changes, and minutes if it visits the ones before them too.

import downlink { Instrument, Sender, Span }

const count = 1_000_000

fn for_each_block<E>(job: Str, step: fn(Int) fails E) fails E {
  start = Clock.monotonic()
  for number in 0..count {
    step(number)
    if Clock.monotonic() - start > 20s { panic("{job} only got through {number} blocks in 20 s") }
  }
}

fn main() {
  var satellite = Sender.new([Instrument { id: 1, bits: 1, block_size: 1 }])
  satellite.record(1, 0, List.filled(count, u8(1)))
  for_each_block("discarding on board", number => satellite.discard(1, Span { end: number + 1 }))
  if not satellite.is_empty() { panic("the satellite still holds some blocks") }
}
