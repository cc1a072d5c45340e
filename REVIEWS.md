# Reviews

## 2027-01-08, second review, at f3454fc
I looked where the review below didn't, and found two more wrong statements in README.md. I found no wrong range, broken pass, lost plane or panic, outside the limits that README.md gives. The package's code hasn't changed since that review, so its four bugs are still open.

### Bugs, worst first
1. **With the largest blocks, memory grows as the mission goes on, to over twice what README.md says to allow.**
   - Input: README.md's own measurement, `tmp/capacity 12 1048576 60000`. That's 12-bit noise in blocks of 1,048,576 samples, with a capacity of 10 MB and no passes.
   - Right: the table gives a peak of 15 MB, or 1.5 times the capacity, and says "None grows as the mission goes on". Users are told to divide their memory by that factor.
   - Seen: 14 MB after 1000 blocks, 20 after 30,000, 30 after 60,000, and 33 after 160,000, where it levels off. So a satellite that's sized by the table passes a short trial, and runs out of memory later. Measuring "with enough blocks that the peak stops rising" can mislead too, since it hardly moves from 300 blocks to 1000. The table's other five rows held for 20 to 50 million blocks.
2. **The gate doesn't check the vector code's answers, though README.md says that it's tested.**
   - Input: `stet test --thorough --scripts`.
   - Right: "Two scripts in test/ run the real vector instructions and threads." That matters, since the proofs take it that those instructions do what the plain loops say.
   - Seen: test/largest.stet and test/long_pass.stet get development builds. I disassembled the programs that the gate ran, and their slicing and rebuilding have no AVX2 or AVX-512 instruction. Built by hand with `stet build`, they have thousands, and both pass.

### For the owner to decide
These follow the written rules, but could hurt a user.
- **Receipts that are one pass late halve the link, even with no loss.** Record 1000 default blocks of 12-bit noise, make passes of 24,000 bytes, and write receipts after each. If they get up before the next pass, it takes 120 passes and 12,000 packets. If they get up just after it, as they might through a second station, it takes 239 passes and 23,900 packets. Two passes late, it's 356 and 35,600. NOTES.md says that an old receipt "can cause repeats", but README.md doesn't warn of it. Should it?
- **The numbering that README.md recommends for restarts ends the protection of recent blocks.** Use a capacity of 200,000 and `keep_recent(1, 17_920)`, and record 500 default blocks of 12-bit noise. Save, restore, record five more, and send everything. If the numbers carry on, the last five blocks from before the restart are exact. If they go on from `1 << 40`, those blocks end up 63 wide, since the gap counts as used up. They may be just the data that would explain the restart.
- **One block that's too large for the capacity empties the satellite.** With a capacity of 100,000, record 30 default blocks of 12-bit noise, which hold 85,548 bytes. Then record one block of 1,048,576 samples of noise on a second instrument with the same priority. All 30 are shed whole, and then so is the new block, whose top plane could never have fitted. The call succeeds, and `held_bytes` is 0.
- **One wrong sample number stops an instrument for good.** After a recording from `1 << 61`, even an empty one, every recording with the usual numbers fails with `number_already_used`. Neither `discard` nor a restore from a later save clears that. The caller has to go on from the wrong number, or give up that sender.
- **The memory table leaves no margin.** Another caller that makes the benchmark's recordings of default blocks, and also times each one, peaked at 66 MB where the table has 54. With a capacity of 12 MB, it peaked at 7.3 times that, and not 5.4. I didn't find out why.

### What I tried, and found right
- 1000 random missions with block sizes on each side of the vector and page sizes. Half had resets to older saves, reused numbers and discards on the ground, and the rest were checked against known samples. A second ground was restored from its save at every step, and gave the same refusals, receipts, disputes and ranges as the first. Clearing the disputes as README.md says always let the satellite finish.
- Those missions gave the same packets, receipts and ranges with AVX-512 on all cores as with AVX2 on one, and so did the first 40 as Wasm and as JavaScript. I couldn't build for arm64, macOS or Windows here.
- A new project that adds the package: README.md's example gives its output, and passes `stet release`. Another upgraded from the first release, and opened the state that it had saved.
- Today's saved state in four versions from before shedding. Each opens or refuses it as README.md says.
- Each kind of packet and saved state, given to both ends' `receive` and `restore`: whole, cut at each byte, doubled, and padded with 0x00 or 0xff, and also up to 5000 bytes of nothing else. None was taken that shouldn't be.
- Long passes and saves from 16 tasks, and inside a caller's own parallel loop. A `visit` that fails stops `each_range`.
- A full satellite's memory with lossy passes and receipts, and with up to 64 instruments that take turns. It stayed level with the passes, and within what one instrument took.
- The mean ranges in the table for a poor link, ten million blocks over a link that loses 30%, and a million nested requests through a save, a pass and shedding.

## 2027-01-08, at c48af51
I found one slow call, and three statements in README.md that the package doesn't live up to. I found no wrong range, broken pass, lost plane or panic, outside the limits that README.md gives.

### Bugs, worst first
1. **`Sender.discard` takes minutes where a fraction of a second would do, if an older block is kept.**
   - Input: `Instrument { id: 1, bits: 2, block_size: 2 }`. Record 0, 3, 0, 3, … from number 0, for a million blocks. Keep the first, as one might a calibration or the data from before a restart, and drop the others one at a time: `for n in 2..=1_000_000 { satellite.discard(1, Span { start: 2, end: 2 * n }) }`.
   - Right: about 0.2 s, which is what it takes with `start: 0`, since each call drops one block. The same loop on the ground takes 0.5 s. README.md says that a million blocks are worked through one at a time against a deadline.
   - Seen: 456 s, with the right blocks dropped. It's 2.4 s for 100,000 blocks and 13 s for 200,000. Dropping the newest first, with `Span { start: 2 * n }` for falling `n`, is slow too: 20 s only got through 128,000 of the million.
2. **Recent blocks can hold a hundred times README.md's worst case, so following its advice loses whole blocks.**
   - Input: `Instrument { id: 1, bits: 12, block_size: 1 << 20 }`, a capacity of 1,000,000 and `keep_recent(1, 10_000)`. Record five full blocks of 12-bit noise, and then send everything.
   - Right: "At worst, recent blocks hold `count * bits / 8` bytes, and up to 28 more for each plane" gives 15,336 bytes. That's well below the capacity, so all five blocks should be heard of, as they are with a count of 0.
   - Seen: the one recent block has 1,573,056 bytes before shedding. It fills the satellite, and the other four are shed whole. With the default block size and a count of 100, the formula gives 486 bytes, and the recent block holds 2844. The shedding follows its rules, so it's the advice that's wrong.
3. **With unequal priorities, an outage loses blocks long before README.md says that it will.**
   - Input: two instruments of 12 bits, with priorities 4 and 1, and a capacity of 51,200, which is 256 bytes for each of 200 blocks. Record 100 default blocks of noise on each, in turn, and then send everything.
   - Right: what's left of the capacity "decides how long an outage can be with no block lost, at one packet for each block". So all 200 should be heard of, as they are with equal priorities.
   - Seen: 92 of the second instrument's 100 blocks are shed whole. With priority 2 it's 42, and with 16 it's all of them. Here too the shedding follows its rules, and the advice is wrong.
4. **Filling a pass's last bytes can take 50 to 190 ms for a million blocks, and README.md says about 3.**
   - Input: a million blocks of 256 samples of 12-bit noise, where every 50th has equal samples. Make a pass of 100,000,000 bytes, and then time passes of 30 or 10,030 bytes.
   - Right: "about 3 ms for a million", which someone may plan a deadline by.
   - Seen: about 50 ms for each pass. With 32-bit noise, a pass of 30 bytes takes 155 ms, or 190 with `repeat_top`.

### For the owner to decide
These follow the written rules, but could hurt a user.
- **Quiet data takes three times the memory that the table gives for its block size.** With default blocks and a capacity of 10 MB, noise peaks at 54 MB, as in README.md. If 90% of the blocks have equal samples, as from an idle or saturated instrument, it's 100 MB, and if all do, 158 MB. README.md says that its table is for noise, but not that other data can be worse. Should it give the worst case?
- **Discarding a block on the ground while it's partly down spoils it for good.** Record 10, 20, 30, 40, and send two planes and their receipts. Sample 0 is 10 to 17. Discard it on the ground, and go on. The satellite sends the three low planes and ends up empty, and sample 0 comes back as 10 to 34 and stays so. README.md says that the satellite "sends them again", but that's only the planes that it still holds.
- **A reused number can give an exact, wrong range with no dispute.** Record 100, 103, 101, 102 from 4, and send the top plane. Reset, record 103, 100, 102, 101 from 4, and lose the top plane of that pass. The ground has exactly 101, 102, 100, 103, which is neither recording, and its receipt empties the satellite. This is the limit that you've accepted.
- **A pass with `repeat_top` can be empty although a plane would fit.** With 10, 20, 30, 40 on board, one of 21 bytes has nothing. This is the open question in NOTES.md.
- **One list of requests with the largest revision blocks all later ones.** You've decided that revisions don't wrap around.

### What I tried, and found right
All of it was through built programs, so with the real vector code and threads.
- 3000 random missions against known samples, with all six sample types, 1 to 32 bits, extreme values and weights, and numbers near 2^62. They had lost, damaged, repeated and late packets, late receipts, requests, shedding and `repeat_top`. A second sender was restored from its save at every step, and gave the same packets and saved bytes as the first.
- State saved by five earlier versions, from the first release to the last before shedding, for 120 missions each. Those included no instruments, 256 of them, and the largest blocks. Each opened, and went on to the same packets, receipts and ranges as in the version that saved it.
- Saving and restoring a satellite that holds 4.6 GB.
- The largest budget, overhead, capacity, recent count, revision, receipt size and sample number, and packets of 0 to 9 zero bytes.
- The time for a million blocks that arrive backward or shuffled, or that the ground discards from either end, and for a full satellite with 256 instruments and 20,000 requests.
