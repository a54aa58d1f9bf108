# Notes

## Open questions about the spec
None.

## Rules that must always hold
Here a channel is a single channel or either half of a pair.

1. An accepted channel's whole mask is inside one licensed block, and never in a gap between blocks.
2. No two accepted channels' necessary bandwidths overlap, even if they're halves of the same pair.
3. An accepted channel is exactly on the raster of a block that holds its whole mask, unless I
   explicitly admitted that channel. A block that has no raster of its own uses the plan's.
4. Admitting a channel excuses it from the raster, and from nothing else. A split is never excused.
5. A single channel or a pair that breaks no rule is accepted.
6. A rejection gives every rule that's broken, and names a block edge or a neighbor that's really at
   fault.
7. A program that bans the opt-out has no other way to admit a channel. The one line that bans
   `validate_grandfathered` is enough, for halves too.
8. A pair is accepted whole or not at all, and its centers are then exactly an allowed split apart.
9. A rejected proposal never costs another entry its place, even if one of its halves has no fault. A
   rejected entry that's on the air keeps proposals out, but never another that's on the air.
10. No proposal ever costs an entry that's on the air its place.
11. A plan with no marks gets the same verdicts and wording as it did before there were marks.
12. No accepted proposal's necessary bandwidth overlaps that of any entry that's on the air, whether
    that entry is accepted or rejected.

## Other rules
- Blocks may be listed in any order, and may overlap.
- Blocks that touch aren't joined, so a mask can't cross the edge that they share.
- Where blocks overlap, one that holds the whole mask is enough, whichever other edges it crosses.
- A mask that's narrower than its channel's necessary bandwidth is rejected.
- A single channel, or a pair as a whole, may be marked as on the air. Any other entry is a proposal.
- Of two entries that overlap, one that's on the air wins over a proposal, wherever each is listed.
  Otherwise the earlier wins. It makes no difference whether either is grandfathered.
- The mark excuses nothing, and a program that bans grandfathering can use it.
- Verdicts come in the order of the list, and a neighbor's position is its position in the list.
- Of the blocks that have a rejected channel's center, the one that holds the most of its mask is
  named. If none has it, the nearest is. A tie goes to the one that's listed first.
- A channel is on the raster if it's on that of any block that holds its whole mask. If it's on none
  of theirs, its offset is measured on the first of those blocks. If no block holds its mask, it's
  judged by the raster of the block whose edge is blamed, or by the plan's if there are no blocks.
- Faults come in the order raster, mask, edges, neighbors, with the lower side first and none twice.
- A pair's faults come in the order transmit half, receive half, split, halves that overlap.
- Either half may be the higher, and they needn't share a block. Their bandwidths may touch.
- A proposal's neighbors are all the entries that are on the air, and the earlier accepted proposals.
  Those of an entry that's on the air are only the earlier accepted ones that are on the air.
- Each half of such a pair is a neighbor in its own right, but never to its own other half.
- At most one neighbor on each side is named. One with the same center counts as being below.
- A proposal is told of a neighbor that's on the air, if one overlaps it on that side: below, the one
  whose bandwidth ends highest, and above, the one whose bandwidth begins lowest. A tie goes to the
  earlier in the list, and then to a transmit half. In every other case the nearest neighbor is named.
- A neighbor is printed by its name, and its half if it's in a pair. Its center isn't printed.
- A channel whose center is in no block is rejected, even if its mask is empty.
- A clearance's name has to match exactly, in case too. One that matches no channel is ignored.
- A clearance excuses a half if it has the pair's name and that half's center.
- A clearance lasts if its channel is widened.
