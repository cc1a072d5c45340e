# Notes

## Open questions
SPEC.md is a brief, so these were decided here. The owner may want them otherwise.
- **What makes a plane valuable?** Here it's the instrument's priority, times the ground's boost, times the share of the instrument's full scale that the plane's bit stands for. So twice the weight is worth one bit.
- **Does "unsent" mean "unacknowledged"?** Not here. A plane that was sent in an earlier pass counts as sent until a receipt from the ground leaves it out. Otherwise one lost receipt would waste a whole pass on repeats.
- **Are planes cut from the raw samples?** They're cut from each sample's distance above its block's lowest sample, so no pass is spent on high bits that every sample shares.

## Rules that must always hold
1. The true sample always lies inside the range that the ground reports, whichever packets were lost, repeated, reordered or damaged.
2. A range never widens, and it's exact once all of its block's planes have arrived.
3. A pass never exceeds its byte budget.
4. No plane is scheduled ahead of an unsent higher plane from the same block.
5. The most valuable plane that fits goes next.
6. The satellite keeps a plane until the ground acknowledges it or the caller discards it, and doesn't send it again after that.
