# Notes

## Rules that must always hold
They take it that damage doesn't leave a checksum right. Rules 1, 2 and 6 also take it that no sample number is used twice.
1. The true sample always lies inside the range that the ground reports, whichever packets were lost, repeated, reordered or damaged.
2. A range never widens unless the ground discards its block, and it's exact once all of its block's planes have arrived.
3. A pass never exceeds its byte budget.
4. No plane is scheduled ahead of an unsent higher plane from the same block.
5. The most valuable plane whose own packet fits goes next, and a pass goes on until no plane fits. The one exception is that with `repeat_top`, a top plane is followed by its copy just if that fits in what's left, with its overhead. No other plane comes twice in a pass.
6. The satellite keeps a plane until the ground acknowledges it, the caller discards it or it's shed, and doesn't send it again after that.
7. Once the ground has refused a plane with `conflict`, no receipt that it writes makes the satellite erase any of that block, until a discard ends the dispute. A disputed sample's range doesn't change, except by a discard.
8. If no sample number is used twice, no dispute arises, however packets are lost, repeated or reordered.
9. After every call, `held_bytes` is within the capacity.
10. No plane is shed while the satellite is within its capacity, or while it keeps a plane that comes earlier in the order. Blocks whose one packet is larger than the capacity come first, so they cost no other block a plane. Then come the blocks that aren't recent, then the least valuable plane, and then the older block.

## Other rules
- Sample numbers run from 0 to 2^62 - 1, and a block has 1 to 2^20 samples. A priority or a boost is from 1 to 65,535. These keep the packets' fields and the scheduler's sums in range.
- A recording is refused whole if a sample doesn't fit its instrument's bits, or if its numbers don't come after the last recording's.
- A recording's numbers count as used up before anything is shed for it.
- A sender that's restored from an older save sends once more the planes that it doesn't remember sending, even if a receipt says that they've arrived.
- A request also boosts blocks that are recorded after it arrives.
- A different list of requests with the current revision fails with `conflict`. Revisions don't wrap around, so a list with the largest can never be replaced.
- A packet from the ground that names an unknown instrument is refused whole, as `invalid`.
- Where the ground has mixed planes of different data that share a header, and together they put a sample above its block's highest, its range is empty: `low` is above `high`.
- At either end, `discard` spares a block that's partly outside its span.
- Shedding never skips ahead to a plane of a better size, and doesn't put back a small one that the last plane made room for.
- A restored sender keeps the instruments that it was saved with.
- Saved state whose checksum is right, but whose blocks contradict one another or their instrument, is refused as `unreadable`. So is state that counts 2^55 or more blocks or shed bytes, holds more than its capacity, or has a dispute that's empty or takes in only part of a held block.
