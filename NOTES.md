# Notes

## Rules that must always hold
They take it that damage doesn't leave a checksum right. Rules 1, 2 and 6 also take it that no sample number is used twice.
1. The true sample always lies inside the range that the ground reports, whichever packets were lost, repeated, reordered or damaged.
2. A range never widens unless the ground discards its block, and it's exact once all of its block's planes have arrived.
3. A pass never exceeds its byte budget.
4. No plane is scheduled ahead of an unsent higher plane from the same block.
5. The most valuable plane whose own packet fits goes next, apart from rule 12's copies, and a pass goes on until no plane fits.
6. The satellite keeps a plane until the ground acknowledges it, the caller discards it or it's shed, and doesn't send it again after that.
7. Once the ground has refused a plane with `conflict`, no receipt that it writes makes the satellite erase any of that block, until a discard ends the dispute.
8. A disputed sample's range doesn't change, except by a discard.
9. If no sample number is used twice, no dispute arises, however packets are lost, repeated or reordered.
10. After every call, `held_bytes` is within the capacity.
11. No plane is shed while the satellite is within its capacity, or while it keeps a plane that comes earlier in the order: blocks whose one packet is larger than the capacity first, then blocks that aren't recent, then the least valuable plane, then the older block.
12. With `repeat_top`, a top plane is followed by its copy just if that fits in what's left, with its overhead. No other plane comes twice in a pass.
13. A block that can never fit costs no other block a plane.

## Other rules
- Sample numbers run from 0 to 2^62 - 1, and a block has 1 to 2^20 samples. A priority or a boost is from 1 to 65,535. These keep the packets' fields and the scheduler's sums in range.
- A recording is refused whole if a sample doesn't fit its instrument's bits, or if its numbers don't come after the last recording's. Each recording starts a new block. An empty one still uses up the numbers below its first.
- Planes are cut from each sample's distance above its block's lowest sample, so no pass is spent on high bits that every sample shares.
- A plane's value is its instrument's priority, times the ground's boost, times the share of the instrument's full scale that its bit stands for.
- A plane counts as sent until a receipt leaves it out. Otherwise one lost receipt would waste a whole pass on repeats.
- Packets have no digest or epoch, so a receipt only names sample numbers.
- The ground forgets what it discards, so its receipts ask again for any such block that's still on board, unless it's still disputed.
- A receipt queues again every unacknowledged plane of the blocks that its span overlaps, so an old one can cause repeats, but never a loss.
- A receipt can't acknowledge a plane that the sender doesn't remember sending. So a sender that's restored from an older save sends such planes once more.
- A request boosts whole blocks, including those recorded later. A repeat of the current list is accepted. A lower revision fails with `outdated`, and a different list with the same revision fails with `conflict`. Revisions don't wrap around, so a list with the largest can never be replaced.
- A packet that's refused changes nothing, unless it's a plane that's refused with `conflict`. That includes one from the ground that names an unknown instrument.
- Where the ground has mixed planes of different data that share a header, and together they put a sample above its block's highest, its range is empty: `low` is above `high`.
- The ground never drops data by itself, and the satellite only sheds after an accepted recording or a change of capacity. `discard` spares a block that's partly outside its span.
- A recording is stored whole, and its numbers count as used up, before anything is shed for it.
- Shedding never skips ahead to a plane of a better size, and doesn't put back a small one that the last plane made room for.
- Across instruments, the older block is the one that was recorded first, whatever its sample numbers.
- A restored sender keeps the instruments that it was saved with.
- Saved state whose checksum is right, but whose blocks contradict one another or their instrument, is refused as `unreadable`. So is state that counts 2^55 or more blocks or shed bytes, holds more than its capacity, or has a dispute that's empty or takes in only part of a held block.
