# Notes

## Open questions about the spec
None.

## Rules that must always hold
Here a channel is a single channel or either half of a pair, and an entry is a single channel or a
whole pair. An entry that isn't on the air is a proposal.

1. An accepted channel's whole mask is inside one licensed block, and never in a gap between blocks.
2. No two accepted channels' necessary bandwidths overlap, even if they're halves of the same pair.
   Nor does an accepted proposal's overlap that of a rejected entry that's on the air.
3. An accepted channel is exactly on the raster of a block that holds its whole mask, unless the caller
   cleared that channel. A clearance excuses it from nothing else, so it never excuses a split.
4. A pair is accepted whole or not at all, and its centers are then exactly an allowed split apart.
5. An entry that breaks no rule is accepted.
6. A rejected proposal never costs another entry its place, even if one of its halves has no fault. An
   entry that's on the air can only lose its place to an earlier, accepted one that's on the air too.
7. A rejection gives every rule that's broken, and names a block edge or a neighbor that's really at
   fault.
8. A program that bans the opt-out has no other way to admit a channel. The one line that bans
   `validate_grandfathered` is enough, for halves too.

## Other rules
- A channel whose center is in no block is told so, even if its mask is empty.
- A pair's faults are printed in the order transmit half, receive half, split, halves that overlap.
- Each half of a pair is a neighbor in its own right, but never to its own other half.
- A neighbor is printed by its name, and its half if it's in a pair. Its center isn't printed.
- A clearance's name has to match exactly, in case too. One that matches no channel is ignored.
- A clearance lasts if its channel is widened.
