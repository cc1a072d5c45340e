# Notes

## Open questions
SPEC.md is a brief, so these were decided here. The owner may want them otherwise.
- **Should a receipt say which data it's about?** Here it only has sample numbers, and the caller must never reuse one. But a sender that's restored from an older save lets it. The ground then refuses the new block, its receipts still erase that block on board, and the ranges are the old data's. A digest or an epoch in each packet would stop that, at the cost of a new format and longer receipts.
- **Should the ground remember what it has discarded?** Here it doesn't, so its receipts ask again for any such block that's still on board. A ground that discards before each receipt for the whole span is sent the same planes in every pass. It could acknowledge them instead, but a discard would then erase the satellite's copy too.
- **Should a mistaken revision be recoverable?** Here a list of requests with the largest revision can never be replaced. Revisions could wrap around instead.
- **What makes a plane valuable?** Here it's the instrument's priority, times the ground's boost, times the share of the instrument's full scale that the plane's bit stands for. So twice the weight is worth one bit.
- **Does "unsent" mean "unacknowledged"?** Not here. A plane that was sent in an earlier pass counts as sent until a receipt from the ground leaves it out. Otherwise one lost receipt would waste a whole pass on repeats.
- **Are planes cut from the raw samples?** They're cut from each sample's distance above its block's lowest sample, so no pass is spent on high bits that every sample shares.

## Rules that must always hold
They take it that no sample number is used twice, and that damage doesn't leave a checksum right.
1. The true sample always lies inside the range that the ground reports, whichever packets were lost, repeated, reordered or damaged.
2. A range never widens unless the ground discards its block, and it's exact once all of its block's planes have arrived.
3. A pass never exceeds its byte budget.
4. No plane is scheduled ahead of an unsent higher plane from the same block.
5. The most valuable plane that fits goes next.
6. The satellite keeps a plane until the ground acknowledges it or the caller discards it, and doesn't send it again after that.

## Other rules
- Sample numbers run from 0 to 2^62 - 1, and a block has 1 to 2^20 samples. A priority or a boost is from 1 to 65,535. These keep the packets' fields and the scheduler's sums in range.
- A recording is refused whole if a sample doesn't fit its instrument's bits, or if its numbers don't come after the last recording's. Each recording starts a new block. An empty one still uses up the numbers below its first.
- A receipt queues again every unacknowledged plane of the blocks that its span overlaps, so an old one can cause repeats, but never a loss.
- A receipt can't acknowledge a plane that the sender doesn't remember sending. So a sender that's restored from an older save sends such planes once more.
- A request boosts whole blocks, including those recorded later. A repeat of the current list is accepted. A lower revision fails with `outdated`, and a different list with the same revision fails with `conflict`.
- A packet that's refused changes nothing. That includes one from the ground that names an unknown instrument.
- If planes of different data share a header, the ground can't tell. Where together they put a sample above its block's highest, its range is empty: `low` is above `high`.
- Neither end drops data by itself to make room. `discard` spares a block that's partly outside its span.
- A restored sender keeps the instruments that it was saved with.
- Saved state whose checksum is right, but whose blocks contradict one another or their instrument, is refused as `unreadable`. So is state that counts 2^55 blocks or more.
