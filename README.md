# downlink: most important bits first
This Stet package is for a satellite that measures more than it can send in one pass over a ground station. It sends the most important bits of every sample first, and the rest on later passes. The package only makes and reads packets, so the radio and the storage are yours.

The satellite cuts its samples into *blocks*, and uses vector code to slice each block into *planes*, which each hold one bit of every sample. It fills each pass with the most valuable planes, one to a packet. The ground gets every sample as a *range*, which narrows as planes arrive until it's exact. It answers with *receipts*, which say what has arrived, and it can send *requests* to have some samples sooner.

A satellite that runs out of room *sheds* its least valuable planes. If different data arrives under the same sample numbers, the ground calls that a *dispute*, and leaves you to decide.

## Run it
Make a project with `stet new trial tool empty`. In its folder, run `stet add DIR space/downlink`, where DIR is this package's folder. Then replace src/main.stet with this program, and run `stet run`. It sends three samples in passes of 48 bytes, and prints the second one's range after each pass.

```stet
import space/downlink { Instrument, Receiver, Sender }

fn main() {
  var satellite = Sender.new([Instrument { id: 1, bits: 12 }])
  var ground = Receiver.new()
  satellite.record(1, 0, [u16(100), 2345, 4000])  // These are instrument 1's samples 0, 1 and 2.

  while not satellite.is_empty() {
    for packet in satellite.plan_pass(48) {
      ground.receive(packet) catch :damaged {}  // A receipt will ask for it again.
    }

    for receipt in ground.receipts(1) { satellite.receive(receipt) catch :damaged {} }
    if ground.range(1, 1) is some(range) { Console.print("{range.low} to {range.high}") }
  }
}
```
```text
2148 to 2659
2340 to 2403
2340 to 2347
2345 to 2345
```
For a mission with three instruments, lost packets and a request, which draws a solar flare as it comes into focus, run `stet build demo/main.stet -o tmp/demo && tmp/demo` in this package's folder.

## What's proved, and what's tested
These rules are proved for every input, provided that the call returns. No proof follows data through `save` and `restore`, and all of them take it that vector instructions and threads do what the plain loops say.
- **A pass's size and order.** It never exceeds its budget, counting the overhead. It only has planes that were unsent, and none comes ahead of an unsent higher plane from the same block. Apart from the copies, the most valuable plane whose own packet fits goes next, with or without `repeat_top`, and the pass only ends when none fits. Its planes then count as sent, and no other plane changes.
- **Copies.** With `repeat_top`, a top plane is followed by its copy just if that fits in what's left, with its overhead. No other plane comes twice, and without the option none does.
- **A recording.** A valid one is accepted, and one that's refused changes nothing. Each new plane has its samples' true bits, and its packet keeps to the size that `block_size` allows. Unless something is shed, no plane is lost, and all of the new planes wait to be sent. That sender never accepts the same numbers again.
- **A plane's trip.** It's stored unchanged at both ends, and its packet reads back as that plane. The ground accepts it unless it contradicts one that has arrived or has a disputed number, and keeps it until it's discarded.
- **Ranges.** A sample has a range once any plane of its block has arrived, and `range` and `each_range` give the same one. It never widens as planes arrive. If no sample number is used twice, it holds the true sample, and is exact once all of its block's planes have arrived. That's so however packets are lost, repeated or reordered, and whatever the satellite is sent or sheds.
- **Receipts.** They fit `max_size`, cover the undisputed numbers of their span, list just the planes that the ground lacks, and read back as they were written. Once a span's receipts have all arrived, each sent plane of its undisputed samples is acknowledged or queued again.
- **Erasing.** The satellite only gives up a plane if it sheds it, if you discard it, or if it has sent it and a receipt acknowledges it. No receipt erases a plane that the ground lacked when it wrote that receipt, unless the ground had other data under the same sample numbers.
- **Disputes.** A conflict disputes just the numbers that [Disputes](#disputes) gives, and no other packet disputes any. `disputes` lists them in order, and `discard` ends just those that lie wholly inside its span. No packet changes a disputed sample's range. Once the ground has refused a plane with `conflict`, no receipt that it writes from then on makes the satellite erase or resend any of that block, until a discard ends the dispute. If no sample number is used twice, no dispute arises, however packets are lost, repeated or reordered.
- **Shedding.** A sender is within its capacity when it's made or restored, and after every call. No plane is shed while the satellite is within its capacity, or while it keeps a plane that comes earlier in [the order](#shedding). So a block never sheds a plane above one that it keeps, and a recent block that isn't too large loses nothing while a block that isn't recent is left. A block that's too large costs no other block a plane. Only `record` and `set_capacity` shed, and each shed plane's packet is added to its instrument's total.
- **Requests.** The satellite accepts a list just when it knows the list's instruments, and the list is newer than the current one or repeats it. Nothing else changes its requests.
- **A sender** can be made for any instruments with different ids, and `is_empty` is true just when it holds no plane. Each block's lowest and highest samples fit its instrument, even in a restored sender.
- **Parsing.** No bytes can make the parsing of a packet panic or hang, and neither end accepts a packet whose checksum is wrong.

The claims are at the top of the calls that they're about, and those about both ends together are in src/proved.stet. Most of their lemmas are in src/proofs/. To check them, run `stet prove --thorough`, and to run all of the tests, run `stet test --thorough --scripts`.

These are only tested:
- The calls end, don't panic, and are quick. That includes what `receive` does with a packet once it's parsed. Indexes and sums that aren't proved safe are checked at run time, as are the order of the satellite's blocks and the sizes of their planes.
- Each end comes back from `save` and `restore` with all that it had, older state still opens, and altered state is refused or still works.
- The checksum catches damage, which the rules for ranges, erasing and disputes rely on. Like any of 32 bits, it misses about one in four billion badly damaged packets.
- A refused block comes down once its dispute has ended.
- The satellite reads a list of requests as `request_packet` wrote it.
- On a tie, the block that was recorded first is sent first, and is shed first.
- `each_range` hands each range to `visit` just once, and in order.
- Receipts merge runs where they can.
- `stored_bytes`, `shed_bytes`, and a range's `has` and `is_exact` return what [Calls](#calls) says.
- The satellite's memory stays level on a long mission. The figures that this page gives for memory and time are only measured.

Tests also back up the proofs:
- Generated missions compare every packet, receipt, range, dispute and shed total with those of a plain version of both ends (src/plain.tests).
- Others lose, damage, reorder and repeat packets, and save and restore. They check the ranges, the budget and the order at every step, and that every sample ends up exact. Some reset the satellite, and reuse its numbers.
- Two programs in test/ run the real vector instructions and threads. test/vector_code.sh builds them as a user would, with and without AVX-512, and looks for those instructions in their slicing and rebuilding. Only a processor that has the instructions runs them. The programs check the ranges, and that each pass fits its budget, is full, repeats just the top planes that it's asked to, and goes from the top down and most valuable first.
- Two programs in tests/timed/ run against a deadline. One works through a million blocks and a million disputes, one at a time, and discards over blocks that have already gone. The other records millions of blocks into a full satellite, and checks its peak memory and the size of its saved state.
- test/level_memory.sh checks that with large blocks, a long mission's peak memory is within a quarter of a short one's.

## Before you use it
- **Never use a sample number twice,** even after a restart that loses state or restores an older save. [Disputes](#disputes) says how to avoid it, and what happens if you do.
- **Expect `receive` to refuse some packets,** with `damaged`, `outdated` for requests that come late, `invalid` for a packet that isn't for this end, or `conflict`. Only a `conflict` on the ground changes anything.
- **Store the ground's state before you send receipts,** since they let the satellite erase its copy.
- **Send receipts before you discard on the ground,** or leave those samples out of their span. Otherwise the satellite sends again the planes that it still holds.
- **Choose `block_size` to suit the radio.** A packet has a bit for each sample of a block and at most 28 more bytes, so the default of 1792 fits in 256 bytes. A block is never sent in a pass that's smaller than its packet.
- **Keep receipts short** on a long mission by passing a span that starts at the oldest sample that you still want. The satellite keeps any unacknowledged blocks before that until you `discard` them there.
- **The checksum catches damage, and not forgery.** Authenticate the link if others can transmit on it.

These four follow from the rules, but can cost you link time or data:
- **Receipts that arrive one pass late halve the link, even with no loss.** A receipt queues again every unacknowledged plane of the blocks that its span overlaps, including those that were sent after it was written. So 1000 default blocks of 12-bit noise, in passes of 24,000 bytes, take 239 passes where 120 would do. Get each pass's receipts up before you plan the next.
- **The gap that `restarts << 40` leaves ends the protection of the recent blocks from before the restart.** That numbering [avoids disputes](#disputes), but the numbers that it skips count as used up. So after the next recording, those blocks are [shed](#shedding) like any other old ones, though they may be just the data that explains the restart.
- **If the ground discards a block that's partly down, its ranges stay wide.** The satellite has erased the planes that the ground acknowledged, so they never come again. The ground only gets the block's other planes.
- **One wrong, huge sample number uses up all of that instrument's numbers below it, for good.** Even an empty recording does that. A recording from any lower number then fails with `number_already_used`, and neither a discard nor saving and restoring undoes it.

## Calls
| On the satellite | What it does |
|-|-|
| `Sender.new(instruments)` | Each has an `id` and 1 to 32 `bits`, and may set `is_signed`, `priority` and `block_size`. |
| `record(id, first, samples)` | Stores u8, u16, u32, i8, i16 or i32 samples, numbered from `first`. |
| `plan_pass(budget, overhead = 0, repeat_top = false)` | Returns the packets to send, best first. Each counts as its size plus `overhead`. With `repeat_top`, it [sends each top plane twice](#on-a-poor-link). |
| `receive(packet)` | Takes a receipt or a list of requests. |
| `stored_bytes()`, `is_empty()`, `discard(id, span)` | Say what's still held, and give some of it up. |
| `held_bytes()` | Adds up the packets of all the planes that are held, sent or not, with no overhead. |
| `set_capacity(bytes)`, `capacity()` | Set and read a limit on `held_bytes`, which it keeps by [shedding](#shedding). At first it's none. |
| `keep_recent(id, count)` | Sheds last the blocks that have any of an instrument's last `count` numbers. At first it's 0. |
| `shed_bytes(id)` | Adds up the packets of all the planes that an instrument has ever shed. |

| On the ground | What it does |
|-|-|
| `Receiver.new()`, `receive(packet)` | Collect packets, in any order. |
| `range(id, number)` | Returns a sample's `low` and `high`, or none if nothing has arrived about it. |
| `each_range(id, span, visit)` | Visits many samples' ranges quickly. |
| `receipts(id, span = Span {}, max_size = 256)` | Returns packets that say what has arrived. Send them for every instrument, since a lost plane is only sent again after one. |
| `downlink.request_packet(revision, requests)` | Returns a packet that boosts spans of samples. It replaces the last list, so its revision has to be higher. |
| `disputes(id)` | Returns the spans that different data has arrived for, in order. |
| `discard(id, span)` | Drops samples that you've finished with, and ends each dispute that lies wholly inside the span. |

A `Range` includes both its `low` and its `high`. Its `has(value)` says whether a value lies inside it, `is_exact()` says whether its two ends are equal, and `middle()` returns the best single guess, which is halfway between them and rounded down.

Both ends have `save()`, which returns bytes, and `restore(saved)`. State that any earlier release saved still opens. If it's from before disputes or shedding, it has no disputes, no capacity, and recent counts and shed totals of 0. No earlier release can open what the satellite saves now, with or without a capacity. The first can't open what the ground saves either, and none from before disputes can open state that has one.

## Disputes
If a restart reuses sample numbers, the ground can't know which data you want, so it stops and lets you decide. When it refuses a plane with `conflict`, every number of that plane's block becomes disputed, and so does every number of each held block that the plane contradicts. Spans that overlap or touch are one dispute. While it lasts:
- A plane whose block has any disputed number is refused with `conflict` too, even a repeat, and can widen the dispute in the same way.
- Receipts say nothing about its numbers, so the satellite keeps those planes and doesn't resend them.
- `range` and `each_range` still give what had arrived before.

**To clear a dispute,** find its span with `disputes(id)`, and copy out the ranges that you want. If you don't want the satellite's data, `discard` it there first. Then `discard` the whole span on the ground, and send new receipts, which ask for those numbers again. A dispute that's partly outside the discarded span stays whole. Any discard that takes one in ends it, so look at `disputes` before a routine one.

**To avoid disputes,** put the count of restarts in the high bits of the sample numbers, as in `(restarts << 40) + number`. Keep that count where restoring an older save doesn't set it back. The gap in the numbers has [a cost for recent blocks](#before-you-use-it).

**One limit remains.** Until the ground has refused a plane of the second block, it can't tell that there are two. It may mix them, and a receipt written by then may erase planes, even if it arrives later.

## What goes first
A block's planes hold each sample's distance above its lowest sample, so it only has planes for the bits that vary. A plane's value is its instrument's priority, times the largest boost that touches its block, times the share of the instrument's full scale that its bit stands for. So twice the weight is worth one bit. A block's top plane counts as the instrument's top bit, since it's the first news of that block. The most valuable plane that fits goes next, and the older block wins a tie.

## On a poor link
A block's top plane is the worst one to lose, since its ranges stay very wide until a receipt gets up and another pass comes. `plan_pass(budget, repeat_top: true)` follows each top plane at once with a copy of its packet, and either one's arrival is enough. The option is for that pass alone, and the ground needs no change.
- **A top plane is the highest that its block was recorded with,** or the one packet of a block of equal samples. One that a receipt has queued again is repeated too. One that still counts as sent gets no copy later.
- **A copy costs a whole packet, with its overhead,** so less valuable planes wait for a later pass. That's about one bit of precision for each block. It takes no storage, so `held_bytes`, `stored_bytes` and shedding don't count it.
- **A top plane never waits for its copy.** If the copy doesn't fit in what's left, the plane goes once and counts as sent, and the pass goes on.

**It's worth it when losses are high and the pass has room for several planes of each block.** With room for six, it narrows the mean range once more than about 3% of packets are lost. With room for only a few, it widens it. With room for fewer than two, it leaves out some blocks altogether. These are for one pass over 20,000 default blocks of 12-bit noise, where a sample with no range counts as 4095 wide.

| Room for each block | Packets lost | Blocks with no top plane | With the option | Mean range | With the option |
|-|-|-|-|-|-|
| 6 packets | 0% | 0% | 0% | 62 | 126 |
| 6 packets | 3% | 3% | 0.1% | 185 | 186 |
| 6 packets | 10% | 10% | 1% | 471 | 341 |
| 6 packets | 30% | 30% | 9% | 1283 | 882 |
| 3 packets | 10% | 10% | 1% | 869 | 1146 |
| 1 packet | 10% | 10% | 50% | 2249 | 3078 |

Each packet there is lost independently. A fade that lasts for several packets tends to take a plane and its copy together, so the option helps less.

## Shedding
A full satellite gives up precision before it gives up news. After an accepted recording or a change of capacity, it sheds one plane at a time until `held_bytes` is within the capacity. No other call sheds, and a recording is never refused for lack of room, though its own planes may be shed. The order is:
1. A block whose one packet is larger than the capacity goes first, and whole, however recent, valuable or requested it is. A packet that equals the capacity isn't too large.
2. Of the rest, blocks that aren't recent go before those that are. A block is recent while it has any of the last `count` numbers that its instrument has used up, counting gaps and empty recordings.
3. Within each kind, the least valuable plane goes first, by the value that a pass would give it then. So a block loses its lowest plane first.
4. On a tie, the older block's plane goes first.

Planes that are sent but unacknowledged, or disputed, are shed like any others. A shed plane is gone for good, and the rest of its block comes down as usual. The capacity, the recent counts and the shed totals are saved.

**Two limits:**
- **The ground isn't told what was shed.** A range that will never narrow looks like one that's waiting for a pass, and a block that was shed whole looks like one that's late. Send `shed_bytes` in your own telemetry.
- **Recent data that fills the capacity pushes out all older blocks,** whatever their priority, and even if they've been requested. An instrument that stops recording keeps its last blocks recent, until you lower its count or make an empty recording further on.

**To choose a recent count,** take the numbers that the instrument uses up in the time that it takes to send a block coarsely, look at it, and get a request back up. Allow for the longest wait between passes. One recent number protects its whole block, so at worst recent blocks hold `(count + block_size) * bits / 8` bytes, and up to 29 more for each plane. Keep the total for all instruments well below the capacity. What's left decides how long an outage can be with no block lost, at one packet for each block if all have the same priority and boost. A block with more weight keeps one more packet for each doubling.

**To choose a capacity,** find the factor below for the worst data that an instrument could give, and **allow one and a half times that, plus 30 MB.** The margin is for the allocator, since the peak also depends on the exact capacity and on what else your program allocates. The capacity counts packets, and each block also takes memory to describe, so small packets cost far more.
- **With default blocks or larger, the worst case is equal samples,** as from an idle or saturated instrument. So for a capacity of 10 MB, allow 300 MB unless you can rule those out.
- **The worst of all is tiny blocks that span 32 bits.** Each recording starts a block, so short recordings make tiny blocks whatever the `block_size`.

These are measured with a capacity of 10 MB and a long mission with no passes, where nearly every block is down to its top plane.

| Samples in a block | Data | Peak memory | Times the capacity | Saved state |
|-|-|-|-|-|
| 1,048,576 | 12-bit noise | 15 MB | 1.5 | 10 MB |
| 1,048,576 | 32-bit noise | 20 MB | 2 | 10 MB |
| 65,536 | 12-bit noise | 13 MB | 1.3 | 10 MB |
| 1792 | 12-bit noise | 36 MB | 3.6 | 11 MB |
| 1792 | 32-bit noise | 89 MB | 8.9 | 11 MB |
| 64 | 12-bit noise | 196 MB | 20 | 23 MB |
| 4 | 12-bit noise | 270 MB | 27 | 29 MB |
| 4 | 32-bit noise | 365 MB | 37 | 21 MB |
| 2 | 0 and 2^32 - 1 | 471 MB | 47 | 27 MB |
| Any | Equal samples | Up to 183 MB | 18 | Up to 35 MB |

With large blocks of noise, the peak levels off once the satellite has recorded about three times as many blocks as it can hold. With small packets it rises in steps for longer.

To measure your own, run `stet build bench/capacity.stet -o tmp/capacity && tmp/capacity BITS SAMPLES BLOCKS`, where 0 bits gives equal samples. Record at least twenty times as many blocks as the capacity has room for packets. Leave room as well for the bytes that `save` returns, and for your largest recording, which is stored whole before anything is shed.

## Packets
Numbers are LEB128 varints, apart from the first byte and an instrument, which is a byte. Each packet ends with the CRC-32C of the rest, low byte first.

| First byte | What follows |
|-|-|
| 0 to 31: the plane of that bit | The instrument, the first sample's number, the count, the lowest sample (zigzag), the highest minus the lowest, and the plane. That has `size` bytes, which is the count divided by 8 and rounded up, and sample `i` is bit `i / size` of byte `i % size`. If the samples are all equal, it's empty. |
| 32: a receipt | The instrument, a sample number, and then runs that follow on from it. A run is a length, and then 0 if nothing has arrived, or else 1 plus the mask of the missing planes. |
| 33: requests | The revision, and for each request its instrument, first sample number, length and boost. |

The layout of saved state is in src/saving.stet.

## Speed
These times are for a mission of 300 short passes and some long ones, which brings down 518 million samples from six instruments. They're from four cores of an EPYC with AVX-512. To repeat them, run `stet build bench/mission.stet -o tmp/mission && tmp/mission 300`. bench/main.stet times one large backlog.

| Job | Time |
|-|-|
| Recording | 0.14 s |
| Planning 3.2 million packets | 0.20 s |
| Receiving them | 0.23 s |
| Writing and applying receipts and requests | 0.18 s |
| Reading every range twice | 0.16 s |
| Saving both ends six times, 2.4 GB in all | 0.12 s |
| The whole mission | 1.0 s |

It takes 1.2 s with only AVX2, and 1.3 s on one core. It peaks at 1.2 GB, holding both ends and a saved copy of one.

- **`save` and passes of 16,384 packets or more use all cores.** Set `STET_CORES=1` to stop that. Linking the threads adds about 1 MB to a program that had none.
- **Plan a whole pass in one call.** Where packets differ in size, filling its last bytes can take a look at every unsent plane. For a million blocks, that has taken 106 ms with 12 bits, and 177 ms with 32. Those are measurements and not limits, so time it on your own processor before you plan a deadline by it.
- **Give `each_range` long spans.** It rebuilds all of each block that it touches, so `range` is quicker for a few samples of a large one.
- **Recording into a full satellite takes time for what's recorded and shed,** which is 0.3 to 0.6 µs for each plane. 400,000 default blocks of noise take 1.5 s. Each block is also compared with every current request, at a few nanoseconds each. Now and then a call moves the planes that are left, to free the room between them, and that one takes time for all that its instrument holds.
- **A discard takes time for the blocks that it drops,** however many in its span have already gone. On the satellite, it too may then move what's left.
- **Each end only holds the planes that it needs.** The satellite frees acknowledged planes a few dozen at a time, and doesn't save them. `stored_bytes` still counts all of a block's planes until the last is acknowledged.
