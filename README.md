# bandplan
A Stet package that checks a band plan against the spectrum that an operator is licensed for. Give it
the licensed blocks, a channel raster and a list of channels and duplex pairs. It accepts or rejects
each, and names the block edge or the neighbor at fault. Frequencies are whole hertz, and nothing is
rounded.

## Using it
Add it to your project with `stet add PATH/TO/THIS/FOLDER radio/bandplan`. It needs no grants, except
to admit grandfathered channels in a plan with pairs.

```stet
import radio/bandplan { Block, Channel, Mask, Raster, Step }

fn main() {
  blocks = [Block { name: "A", low: 442_000_000, high: 442_100_000 }]
  raster = Raster { origin: 442_000_000, spacing: 12_500 }

  // Each step holds out to `reach` hertz from the center.
  mask = Mask.symmetric([
    Step { reach: 5_625, attenuation_db: 0.0 },
    Step { reach: 15_000, attenuation_db: 60.0 },
  ])

  plan = [
    Channel { name: "Ridge", center: 442_025_000, bandwidth: 11_250, mask },
    Channel { name: "Harbor", center: 442_087_500, bandwidth: 11_250, mask },
    Channel { name: "Old Mill", center: 442_055_000, bandwidth: 11_250, mask },
  ]

  verdicts = bandplan.validate(blocks, raster, plan)
  for i, channel in plan { Console.print("{channel.name}: {verdicts[i]}") }
}
```
```text
Ridge: accepted
Harbor: rejected: its mask goes 2,500 Hz past the upper edge of block A (442,100,000 Hz)
Old Mill: rejected: its center is 5,000 Hz above a raster point
```
A verdict is `:accepted` or `:rejected(faults)`, and verdicts.stet lists the faults. demo/main.stet is
a longer example, which `stet build demo/main.stet -o tmp/demo` builds.

A channel is accepted if it meets all of these rules:
- **Raster.** Its center is the raster's origin, plus or minus a whole number of spacings. A block
  may have its own, as in `Block { name, low, high, raster }`, and one that hasn't uses the plan's. The
  raster that counts is that of a block which holds the channel's whole mask, and any such block will do.
- **Mask.** Its mask covers its necessary bandwidth. For uneven sides, write `Mask { below, above }`.
- **Edges.** One block holds its whole mask, however faint the outer steps are. The mask may end
  exactly on an edge. Blocks that touch aren't joined, so list them as one if you may use them as one.
  Where blocks overlap, the mask may cross one's edge if another holds all of it.
- **Neighbors.** Its necessary bandwidth overlaps no accepted channel that has priority over it. A
  channel that's marked `on_air: true` has priority over one that isn't, and otherwise the earlier in
  the list has. One that isn't marked also mustn't overlap a marked one that's rejected. Bandwidths may
  touch, and masks may overlap.

The types rule out a negative frequency or reach, a bandwidth, a spacing or a split that isn't
positive, and a block whose `low` isn't below its `high`. That's checked as your program builds the
value, and it panics there. So test numbers from a file first, by `Hertz.of(n)`, `Width.of(n)` and
`low < high`.

## Pairs
`validate_entries` takes a plan that mixes single channels and pairs, and the splits that are allowed.

```stet
import radio/bandplan { Block, Channel, Entry, Half, Mask, Pair, Raster, Step, Width }

const mask = Mask.symmetric([Step { reach: 15_000, attenuation_db: 60.0 }])

fn repeater(name: Str, transmit: Int, receive: Int) -> Entry {
  :pair(Pair {
    name,
    transmit: Half { center: transmit, bandwidth: 11_250, mask },
    receive: Half { center: receive, bandwidth: 11_250, mask },
  })
}

fn main() {
  blocks = [
    Block { name: "Out", low: 442_000_000, high: 442_100_000 },
    Block { name: "In", low: 447_000_000, high: 447_100_000 },
  ]

  raster = Raster { origin: 442_000_000, spacing: 12_500 }
  splits: List<Width> = [5_000_000]
  plan: List<Entry> = [
    repeater("Ridge", 442_025_000, 447_025_000),
    repeater("Harbor", 442_050_000, 447_055_000),
    :single(Channel { name: "Late", center: 447_025_000, bandwidth: 11_250, mask }),
    :single(Channel { name: "Talk", center: 442_050_000, bandwidth: 11_250, mask }),
  ]

  for verdict in bandplan.validate_entries(blocks, raster, splits, plan) { Console.print("{verdict}") }
}
```
```text
accepted
rejected: receive half: its center is 5,000 Hz above a raster point; its split of 5,005,000 Hz isn't allowed
rejected: its necessary bandwidth overlaps that of Ridge's receive half
accepted
```
A pair is accepted if each half meets the four rules above, the distance between its centers is exactly
one of the splits, and its halves' necessary bandwidths don't overlap each other. Otherwise the whole
pair is rejected, and neither half keeps anything out, unless the pair is on the air. Either half may
be the higher.

A verdict here is `:accepted`, `:rejected(:single(faults))` or `:rejected(:pair(faults))`. A pair's
faults have the fields `transmit`, `receive`, `bad_split` and `halves_overlap`. A `Neighbor` has its
entry's `position`, and its `half`, which is none for a single channel.

## Entries that are on the air
Give a `Channel`, or a whole `Pair`, the mark `on_air: true`. An entry without it is a proposal, and no
proposal can push out a marked entry, wherever each is listed. With the first example's blocks, raster
and mask:

```stet
plan = [
  Channel { name: "New", center: 442_025_000, bandwidth: 11_250, mask },
  Channel { name: "Ridge", center: 442_025_000, bandwidth: 11_250, mask, on_air: true },
]
```
```text
New: rejected: its necessary bandwidth overlaps that of Ridge
Ridge: accepted
```
Verdicts still come in the order of your list, and a neighbor's `position` is its position there. The
mark works in every call, needs no grant, and isn't stopped by the ban below.

End any pattern for a `Channel` or a `Pair` with `..`, as in `Pair { name, transmit, receive, .. }`,
since one that just lists the fields stops building when a field is added, as `on_air` was.

It excuses nothing. A marked entry is still rejected if it breaks a rule of its own, or overlaps an
earlier marked entry that's accepted. An old channel that's off the raster needs a clearance too. But a
marked entry transmits whatever its verdict, so **it keeps proposals out even if it's rejected,** with
both halves if it's a pair. A rejected one never keeps out another marked entry.

A rejected proposal, or each half of one, is told of at most one neighbor on each side. One with the
same center counts as below.
- If marked entries overlap it there, it's told of the one whose bandwidth ends highest on the lower
  side, or begins lowest on the upper side. A tie goes to the earlier in the list, and then to a
  transmit half.
- Otherwise it's told of the nearest earlier accepted proposal that overlaps it.

## Grandfathered channels
To admit old channels that are off the raster, list each by its name and center. They're excused from
the raster, and from nothing else. A clearance gives no priority over neighbors, so also mark those
that are `on_air`.

```stet
cleared = [bandplan.Clearance { name: "Old Mill", center: 442_055_000 }]
verdicts = bandplan.validate_grandfathered(blocks, raster, plan, cleared)
```
For a plan with pairs, import `radio/bandplan/grandfathered`. A half is cleared by its pair's name and
its own center, and a split is never excused.

```stet
verdicts = grandfathered.validate_entries(blocks, raster, splits, plan, cleared)
```
That needs the line `may use bandplan.validate_grandfathered`, indented below the package's entry in
your package.stet.

Both calls are opt-outs. To ban both, add this one `nobody` line to your program's `limits` block in
package.stet. The program then won't build if it uses either call, or imports
`radio/bandplan/grandfathered`. If your project has several programs, add the line to each one's block.

```text
limits src/main.stet
  nobody may use radio/bandplan.validate_grandfathered
```

## What's proved
These hold for every plan, with or without pairs, marks and clearances (rules.stet, mixed_rules.stet
and proved.stet). Here a channel is a single channel or either half of a pair. An entry is a single
channel or a whole pair.

What's accepted:
- An accepted channel's whole mask and necessary bandwidth are inside one licensed block.
  `Mask.symmetric` puts every step that you give it on both sides, however faint it is.
- No two accepted channels' necessary bandwidths overlap, even by half a hertz.
- No accepted proposal's necessary bandwidth overlaps that of any entry that's on the air, whether that
  entry is accepted or rejected.
- An accepted channel is exactly on the raster of a block that holds its whole mask, unless you listed
  its name and center as cleared. `bandplan.validate` and `bandplan.validate_entries` excuse nobody.
- An accepted pair's centers are exactly an allowed split apart, even if both are cleared.
- Every entry gets one verdict, and it's accepted if it meets the rules under "Using it" and "Pairs".
  So a rejected proposal never keeps another entry out, even with a half that has no fault.
- No proposal gets an entry that's on the air rejected. That entry is only rejected for a fault of its
  own, or for overlapping an earlier, accepted entry that's on the air too.

What a rejection says:
- It gives every rule that the channel breaks, in the order raster, mask, edges, neighbors. Each fault
  in it is true, and none is given twice.
- For a pair, it does so for each half. It also says if the split isn't allowed, or if the halves
  overlap, and never says so wrongly.
- If no block holds the whole mask, one block is blamed. Of those that have the channel's center, it's
  the one that holds the most of the mask. Each of its edges that the mask crosses is named, with the
  exact amount.
- If no block has the center, the nearest block is blamed, and its nearer edge is named. In both cases,
  a tie goes to the block that's listed first.
- An offset is measured on the raster of the first block that holds the whole mask, or else on that of
  the block that's blamed. If there are no blocks, it's measured on the plan's.
- It names at most one neighbor below the channel and one above, and never leaves out a side where
  something keeps the channel out.
- On a side where a proposal overlaps entries that are on the air, it names one of those, chosen as
  "Entries that are on the air" says. In every other case it names the nearest accepted channel that
  overlaps it and has priority over it. Others may overlap it too.

Validation also ends, and its arithmetic never overflows. The compiler checks that the code which
applies clearances is only reached through the four calls on this page.

### Where the proofs stop
- They go by your marks, so a working repeater that isn't marked is only a proposal. And a marked entry
  can be accepted on top of another marked entry that's rejected.
- They begin at the blocks, rasters, splits, steps and entries that you pass, and end at the verdicts.
  Reading your files comes before that, and the wording of a verdict comes after. So a ban doesn't
  stop a program from passing a finer raster than the real one, for the plan or for a block.
- They're about calls that return. A plan that's too large for memory panics, and gets no verdicts.
- They take Stet's own libraries, such as its sorted map, to do what they claim.

## What's checked as your program runs
The ranges of frequencies and widths, and that a block's `low` is below its `high` (Using it, above).

## What's only tested
- That the claims say what was meant. Whole verdicts are compared with a slow model's, on generated
  plans at 0 Hz, 442 MHz and 71 GHz, with and without marks.
- That an entry which is on the air gets the same wording as if there were no proposals.
- That a value which is out of range does stop the program.
- The wording of verdicts, including the order in which a pair's faults are printed, and
  `Edge.frequency`, which gives the frequency that's printed for an edge.
- That a ban stops a program's build, and that no other public function takes clearances.
- That a program which has the ban, and no grant, can use the mark.
- That a package which is built on this one can be added to a program, and isn't called unproved.
- Speed. In 1,000 blocks, about 200,000 channels took 0.4 seconds and 75 MB, and 150,000 pairs took 0.6
  seconds and 100 MB. In one block, 100,000 proposals among 100,000 marked channels that all overlap
  took 0.1 seconds. The tests check how many are accepted in the first two plans, and the last one's
  rejections and that it takes under 10 seconds. The figures here were measured by hand.
  Time grows with channels times blocks.
