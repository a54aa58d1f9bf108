# Notes

## Open questions about the spec
None.

## Rules that must always hold
Here a channel is a single channel or either half of a pair.

1. An accepted channel's whole mask is inside one licensed block, and never in a gap between blocks.
2. No two accepted channels' necessary bandwidths overlap, even if they're halves of the same pair.
3. An accepted channel is exactly on the raster of a block that holds its whole mask, unless I
   explicitly admitted that channel. A block that has no raster of its own uses the plan's.
4. Admitting a channel excuses it from the raster, and from nothing else. A split is never excused.
5. A single channel or a pair that breaks no rule is accepted.
6. A rejection gives every rule that's broken, and names a block edge or a neighbor that's really at
   fault.
7. A program that bans the opt-out has no other way to admit a channel. The one line that bans
   `validate_grandfathered` is enough, for halves too.
8. A pair is accepted whole or not at all, and its centers are then exactly an allowed split apart.
9. A rejected entry never costs another its place, even if one of its halves has no fault.

## Other rules
- Blocks may be listed in any order, and may overlap.
- Blocks that touch aren't joined, so a mask can't cross the edge that they share.
- Where blocks overlap, one that holds the whole mask is enough, whichever other edges it crosses.
- A mask that's narrower than its channel's necessary bandwidth is rejected.
- Of two entries that overlap, the earlier wins, whether or not either is grandfathered.
- Of the blocks that have a rejected channel's center, the one that holds the most of its mask is
  named. If none has it, the nearest is. A tie goes to the one that's listed first.
- A channel is on the raster if it's on that of any block that holds its whole mask. If it's on none
  of theirs, its offset is measured on the first of those blocks. If no block holds its mask, it's
  judged by the raster of the block whose edge is blamed, or by the plan's if there are no blocks.
- Faults come in the order raster, mask, edges, neighbors, with the lower side first and none twice.
- A pair's faults come in the order transmit half, receive half, split, halves that overlap.
- Either half may be the higher, and they needn't share a block. Their bandwidths may touch.
- Each half of an accepted pair is a neighbor to later entries, but never to its own other half.
- Only the nearest neighbor on each side is named. One with the same center counts as being below.
- A neighbor is printed by its name, and its half if it's in a pair. Its center isn't printed.
- A channel whose center is in no block is rejected, even if its mask is empty.
- A clearance's name has to match exactly, in case too. One that matches no channel is ignored.
- A clearance excuses a half if it has the pair's name and that half's center.
- A clearance lasts if its channel is widened.
