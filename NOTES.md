# Notes

## Open questions about the spec
- **May a mask cross the shared edge of two blocks that touch?** SPEC.md rejects "any emission mask
  crossing a block edge", but later only forbids crossing "into an unlicensed gap". The stricter
  reading meets both, so one block has to hold the whole mask. An operator who may combine two blocks
  lists them as one.
- **May a mask cross a block's edge where a second block overlaps it?** Yes, if the second holds the
  whole mask, since all of it is then licensed. Read strictly, "any emission mask crossing a block
  edge" would reject it, and an extra license could then cost an operator a channel.
- **Does a clearance last if its channel is widened?** Yes. It has only a name and a center, so an old
  channel stays excused with any bandwidth and mask that meet the other rules. It could instead
  record the bandwidth that was cleared, and lapse beyond it.
- **Is a name enough to tell which neighbor is at fault?** Names needn't be unique. The `Neighbor`
  value has the channel's position too, but a printed verdict has only the name, so it can say
  "overlaps that of Ridge" twice, of two channels. It could print the neighbor's center as well.
- **Which of two overlapping channels is rejected?** The one that's listed later, whether or not
  either is grandfathered.
- **What if a mask is narrower than its channel's necessary bandwidth?** The channel is rejected.
  Otherwise an empty mask, or one typed in kilohertz, would pass while the signal lay over an edge.

## Rules that must always hold
1. An accepted channel's whole mask is inside a licensed block, and never in a gap between blocks.
2. No two accepted channels' necessary bandwidths overlap.
3. An accepted channel is exactly on the raster, unless I explicitly admitted that channel.
4. Admitting a channel excuses it from the raster, and from nothing else.
5. A channel that breaks no rule is accepted.
6. A rejection gives every rule that's broken, and names a block edge or a neighbor that's really at
   fault.
7. A program that bans the opt-out has no other way to admit a channel.

## Other rules
- Blocks may be listed in any order, and may overlap.
- Of the blocks that have a rejected channel's center, the one that holds the most of its mask is
  named. If none has it, the nearest is. A tie goes to the one that's listed first.
- Faults come in the order raster, mask, edges, neighbors, with the lower side first and none twice.
- Only the nearest neighbor on each side is named. One with the same center counts as being below.
- A channel whose center is in no block is rejected, even if its mask is empty.
- A clearance's name has to match exactly, in case too. One that matches no channel is ignored.
