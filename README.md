# bandplan
This Stet package checks a band plan against the spectrum that an operator is licensed for. It's for
frequency coordinators who keep plans for repeater networks and point-to-point links.

You give it the licensed blocks, a channel raster, and a list of channels or duplex pairs. It accepts
or rejects each one, and names the block edge or the neighbor at fault. You can mark the channels that
are already on the air, so that no new proposal takes their place. You can also grandfather old
channels that sit off the raster, and a program can ban that. Frequencies are whole hertz, and nothing
is rounded.

## Checking a plan
Add the package to your project with `stet add PATH/TO/THIS/FOLDER radio/bandplan`. Then save this
program as src/main.stet, and run it with `stet run src/main.stet`.

```stet
import radio/bandplan { Block, Channel, Mask, Raster, Step }

fn main() {
  blocks = [Block { name: "A", low: 442_000_000, high: 442_100_000 }]
  raster = Raster { origin: 442_000_000, spacing: 12_500 }

  // Each step holds out to `reach` hertz from the center.
  mask = Mask.symmetric([
    Step { reach: 5_625, attenuation_db: 0.0 },
    Step { reach: 15_000, attenuation_db: 60.0 },
  ])

  plan = [
    Channel { name: "Ridge", center: 442_025_000, bandwidth: 11_250, mask },
    Channel { name: "Harbor", center: 442_087_500, bandwidth: 11_250, mask },
    Channel { name: "Old Mill", center: 442_055_000, bandwidth: 11_250, mask },
  ]

  verdicts = bandplan.validate(blocks, raster, plan)
  for i, channel in plan { Console.print("{channel.name}: {verdicts[i]}") }
}
```
```text
Ridge: accepted
Harbor: rejected: its mask goes 2,500 Hz past the upper edge of block A (442,100,000 Hz)
Old Mill: rejected: its center is 5,000 Hz above a raster point
```
You get one verdict for each channel, in the order of your list. A verdict is `:accepted` or
`:rejected(faults)`, and verdicts.stet lists the faults. demo/main.stet is a longer example, which
`stet build demo/main.stet -o tmp/demo` builds.

## Channels that are on the air
Mark a channel that's already transmitting with `on_air: true`. A channel without that mark is a
proposal. No proposal can push out a channel that's on the air, wherever each is listed. Try this plan
in the program above.

```stet
plan = [
  Channel { name: "New", center: 442_025_000, bandwidth: 11_250, mask },
  Channel { name: "Ridge", center: 442_025_000, bandwidth: 11_250, mask, on_air: true },
]
```
```text
New: rejected: its necessary bandwidth overlaps that of Ridge
Ridge: accepted
```
The mark excuses nothing, so a channel that's on the air is still rejected if it breaks a rule. But it
transmits whatever its verdict is, so **it keeps proposals out even if it's rejected.** The mark works
in every call, needs no grant, and isn't stopped by the ban on grandfathering.

## The rules
A channel is accepted if it meets all four of these rules.

- **Raster.** Its center is the raster's origin, plus or minus a whole number of spacings. A block may
  have its own raster, as in `Block { name, low, high, raster }`, and one that hasn't uses the plan's.
  The raster that counts is that of a block which holds the channel's whole mask, and any such block
  will do.
- **Mask.** Its mask covers its necessary bandwidth. For uneven sides, write `Mask { below, above }`.
- **Edges.** One block holds its whole mask, however faint the outer steps are. The mask may end
  exactly on an edge. Blocks may be listed in any order. Those that touch aren't joined, so list them
  as one if you may use them as one. Where blocks overlap, the mask may cross one's edge if another
  holds all of it.
- **Neighbors.** Its necessary bandwidth doesn't overlap that of a neighbor. Bandwidths may touch, and
  masks may overlap.
  - A proposal's neighbors are all the channels that are on the air, and the accepted proposals that
    are listed before it.
  - The neighbors of a channel that's on the air are the accepted channels on the air that are listed
    before it.

## What a rejection says
A rejection gives every rule that the channel breaks, in the order raster, mask, edges, neighbors. A
fault on the lower side comes before one on the upper side.

- **Edges.** If no block holds the whole mask, one block is blamed. Of those that have the channel's
  center, it's the one that holds the most of the mask, and each of its edges that the mask crosses is
  named with the exact amount. If no block has the center, the nearest block is blamed, and its nearer
  edge is named. In both cases, a tie goes to the block that's listed first.
- **Raster.** An offset is measured on the raster of the first block that holds the whole mask. If no
  block holds it, the channel is judged by the raster of the block that's blamed, or by the plan's if
  there are no blocks.
- **Neighbors.** One neighbor is named on each side where any overlaps the channel, though others may
  overlap it too. One that has the same center counts as being below. A `Neighbor` has its `name`, and
  its `position` in your list.
  - A proposal is told of a neighbor that's on the air, if any overlaps it on that side. Below, that's
    the one whose bandwidth ends highest, and above, it's the one whose bandwidth begins lowest. A tie
    goes to the earlier in the list, and then to a pair's transmit half.
  - In every other case, the nearest neighbor is named.

## Pairs
`validate_entries` takes the splits that are allowed, and a plan whose entries are single channels and
pairs.

```stet
import radio/bandplan { Block, Channel, Entry, Half, Mask, Pair, Raster, Step, Width }

const mask = Mask.symmetric([Step { reach: 15_000, attenuation_db: 60.0 }])

fn repeater(name: Str, transmit: Int, receive: Int) -> Entry {
  :pair(Pair {
    name,
    transmit: Half { center: transmit, bandwidth: 11_250, mask },
    receive: Half { center: receive, bandwidth: 11_250, mask },
  })
}

fn main() {
  blocks = [
    Block { name: "Out", low: 442_000_000, high: 442_100_000 },
    Block { name: "In", low: 447_000_000, high: 447_100_000 },
  ]

  raster = Raster { origin: 442_000_000, spacing: 12_500 }
  splits: List<Width> = [5_000_000]
  plan: List<Entry> = [
    repeater("Ridge", 442_025_000, 447_025_000),
    repeater("Harbor", 442_050_000, 447_055_000),
    :single(Channel { name: "Late", center: 447_025_000, bandwidth: 11_250, mask }),
    :single(Channel { name: "Talk", center: 442_050_000, bandwidth: 11_250, mask }),
  ]

  for verdict in bandplan.validate_entries(blocks, raster, splits, plan) { Console.print("{verdict}") }
}
```
```text
accepted
rejected: receive half: its center is 5,000 Hz above a raster point; its split of 5,005,000 Hz isn't allowed
rejected: its necessary bandwidth overlaps that of Ridge's receive half
accepted
```
A pair is accepted if each half meets the four rules, the distance between its centers is exactly one
of the splits, and its halves' necessary bandwidths don't overlap each other. Either half may be the
higher, they needn't share a block, and their bandwidths may touch.

A pair is accepted or rejected as a whole, and `on_air: true` marks it as a whole. So a proposed pair
that's rejected keeps nobody out, and a pair that's on the air keeps proposals out with both halves.

A verdict here is `:accepted`, `:rejected(:single(faults))` or `:rejected(:pair(faults))`. A pair's
faults have the fields `transmit`, `receive`, `bad_split` and `halves_overlap`. A `Neighbor` also has a
`half`, which is none for a single channel.

## Grandfathered channels
To admit old channels that are off the raster, list each by its name and center. They're excused from
the raster, and from nothing else. A clearance gives no priority over neighbors, so also mark those
that are on the air.

```stet
cleared = [bandplan.Clearance { name: "Old Mill", center: 442_055_000 }]
verdicts = bandplan.validate_grandfathered(blocks, raster, plan, cleared)
```
For a plan with pairs, import `radio/bandplan/grandfathered`. A half is cleared by its pair's name and
its own center, and a split is never excused.

```stet
verdicts = grandfathered.validate_entries(blocks, raster, splits, plan, cleared)
```
That's the only call that needs a grant. Write `may use bandplan.validate_grandfathered`, indented
below the package's entry in your package.stet.

Both calls are opt-outs. To ban both, add this one `nobody` line to your program's `limits` block in
package.stet. The program then won't build if it uses either call, or imports
`radio/bandplan/grandfathered`. If your project has several programs, add the line to each one's block.

```text
limits src/main.stet
  nobody may use radio/bandplan.validate_grandfathered
```

## Advice for your program
The types rule out a negative frequency or reach, a bandwidth, a spacing or a split that isn't
positive, and a block whose `low` isn't below its `high`. That's checked as your program builds the
value, and it panics there. So test numbers from a file first, by `Hertz.of(n)`, `Width.of(n)` and
`low < high`.

End any pattern for a `Channel` or a `Pair` with `..`, as in `Pair { name, transmit, receive, .. }`.
A pattern that just lists the fields stops building when a field is added.

## What's proved
These hold for every plan, in all four calls. rules.stet and proved.stet state them exactly. Here a
channel is a single channel or either half of a pair, and an entry is a single channel or a whole pair.

- Every entry gets one verdict, and it's accepted if and only if it meets the rules on this page.
- An accepted channel's whole mask and necessary bandwidth are inside one licensed block.
  `Mask.symmetric` puts every step that you give it on both sides, however faint it is.
- No two accepted channels' necessary bandwidths overlap, even by half a hertz.
- No accepted proposal's necessary bandwidth overlaps that of any entry that's on the air, whether that
  entry is accepted or rejected.
- An accepted channel is exactly on the raster of a block that holds its whole mask, unless you listed
  its name and center as cleared. `bandplan.validate` and `bandplan.validate_entries` excuse nobody.
- An accepted pair's centers are exactly an allowed split apart, even if both are cleared.
- A rejected proposal never keeps another entry out, even with a half that has no fault.
- No proposal gets an entry that's on the air rejected. That entry is only rejected for a fault of its
  own, or for overlapping an earlier, accepted entry that's on the air too.
- A rejected channel's faults are those that "What a rejection says" describes. Each is true, none is
  left out, and none is given twice.
- A rejected pair has such faults for each half. It's also told if its split isn't allowed, or if its
  halves overlap, and it's never told so wrongly.
- Validation ends, and its arithmetic never overflows.

The compiler also checks that the code which applies clearances is only reached through the four calls.

### Where the proofs stop
- They go by your marks, so a repeater that transmits without `on_air: true` is only a proposal. And an
  entry that's on the air can be accepted on top of another that's on the air and rejected.
- They begin at the blocks, rasters, splits, steps and entries that you pass, and end at the verdicts.
  Reading your files comes before that, and the wording of a verdict comes after. So a ban doesn't
  stop a program from passing a finer raster than the real one, for the plan or for a block.
- They're about calls that return. A plan that's too large for memory panics, and gets no verdicts.
- They take Stet's own libraries, such as its sorted map, to do what they claim.

## What's only tested
- Tests check that the claims say what was meant. They compare whole verdicts with a slow model's, on
  generated plans at 0 Hz, 442 MHz and 71 GHz, with and without entries on the air.
- An entry that's on the air gets the same wording as if there were no proposals.
- A value that's out of range stops the program, as "Advice for your program" says.
- The wording of verdicts is only tested. That includes the order in which a pair's faults are printed,
  and `Edge.frequency`, which gives the frequency that's printed for an edge.
- The ban stops a program's build, and no other public function takes clearances.
- A program that has the ban, and no grant, can put entries on the air.
- A package that's built on this one can be added to a program, and isn't called unproved.
- Very large plans get the right number of acceptances. A large plan whose channels on the air all
  overlap gets the right rejections, in under 10 seconds.

## Speed
Time grows with channels times blocks. These figures were measured by hand. In 1,000 blocks, about
200,000 channels took 0.3 seconds and 75 MB, and 150,000 pairs took 0.5 seconds and 100 MB. In one
block, 100,000 proposals among 100,000 channels on the air that all overlap took 0.1 seconds.
