# Reviews
The owner has decided all eight cases below. Cases 1, 4, 6, 7 and 8 were mended, and 2, 3 and 5 stay as built.

## 2027-01-07, at 0660e9e (entries that are on the air)
**No bug was found.**

### What was tried
Everything was run from a separate program that adds the package as README.md says.
- 30,000 random plans went through all four calls, and 854,356 verdicts matched a new model's, in
  wording and in neighbors' positions. They had marks, pairs, clearances, nested blocks, block rasters,
  ties, repeated entries, odd names, empty masks, and numbers from 0 to the largest Int.
- The ticket's cases 1 to 6, README.md's two whole programs and the demo give the right answers.
- Ten ways around the ban were all refused at build time, among them private modules, imports by path,
  constants, a stored function and a helper module. So was editing a block or a bandwidth out of
  range. A split of 0 panics, as README.md says.
- Plans of 200,000 channels took under a second for all four calls together, whether sorted, reversed,
  all on one frequency or very wide. With 1,000 overlapping blocks that have rasters, they took 3
  seconds. README.md's figures for time and memory are about right.

### For the owner to decide
README.md or NOTES.md allows each of these, but each could hurt a user. They use the blocks, raster,
split, mask and bandwidth of the ticket's cases, unless they say otherwise.

1. **A proposal can be accepted on top of a working repeater** (NOTES.md, questions 1 and 2). Take New at
   442,050,000, and Mill at 442,055,000, marked but not cleared. Mill is rejected for the raster. New is
   just "accepted", though it overlaps Mill, and neither verdict mentions the overlap. A program that
   bans grandfathering can't clear Mill, so it has no way to protect it where it really is. The same
   happens to a marked pair's good half: after Link at 447,025,000, marked, pair Quarry (442,025,000,
   447,025,000), marked, is rejected, and Talk is accepted at 442,025,000. Should a marked entry keep
   proposals out even when it's rejected?
2. **A clearance lasts if its channel is widened.** Mill, cleared at 442,055,000, is still accepted off
   the raster with its bandwidth raised to 30,000. Should a clearance name the bandwidth too?
3. **A block's own raster doesn't bind inside a larger block.** Add a block from 442,020,000 to
   442,080,000 whose raster has origin 442,000,000 and spacing 25,000. A channel at 442,037,500 is in it
   and off its raster, but is accepted, since Out holds it too. Should the inner block's raster win?
4. **A rejection may not name the working repeater that a proposal overlaps.** Take Near at 442,037,500,
   Ridge at 442,025,000, marked, and Wide at 442,050,000, with bandwidth 45,000 and a mask that reaches
   22,500. Wide is told only of Near, as the ticket's "nearest" asks. So withdrawing Near looks like a
   cure, but Wide overlaps Ridge too. Should a marked neighbor always be named?
5. **The ban doesn't stop a finer raster.** A program that has the ban gets an off-raster channel
   accepted by passing a spacing of 1. The package can't know the real raster, so whoever relies on the
   ban has to check the rasters that the program passes.

## 2027-01-07, at 7370b5a (the same code, where the review above didn't look)
**No bug was found.**

### What was tried
Everything was run from separate programs and packages that add this one.
- **The version before marks** (bea0c54). On 40,000 random plans with no marks, all four calls printed
  the same 2,323,180 verdicts as it does. Some attenuations were negative or not a number.
- **Changing one thing at a time,** on 40,000 random plans with marks. The wording is what listing the
  marked entries first, unmarked, would give. Marking every entry is the same as marking none. The same
  entries are accepted if the accepted ones alone are marked and the list is shuffled, if blocks are
  shuffled and repeated, if halves are swapped, or if the plan is listed twice.
- **Plans read from JSON,** and passed through Stet's binary format. One with no `on_air` reads as all
  proposals. Eight values that are out of range or not whole were each refused, with no panic.
- **The ban** held through another package that wraps the opt-out, and through a second copy of this one
  that such a package bundles, even with their grants. It held in `stet run`, `--dev`, `--debug` and a
  release. A second program that has no ban of its own isn't covered, as README.md says.
- **Other builds.** JavaScript, Wasm and Python builds printed the same verdicts as a native one, on
  3,000 plans at up to 3 THz. 64 tasks calling at once each got their own answer. README.md's first
  program can be released, and `stet publish` of this package passes.
- **Other large inputs.** A million pairs, with two million clearances and a million splits, took 1
  second. Names of 1,000 bytes, masks of 1,000 steps and centers that differ only in their high bits
  caused no stall. 20,000 pairs in 20,000 blocks took 2 seconds at worst.

### For the owner to decide
These are besides the five above, and use the same blocks, raster, mask and bandwidth.

6. **Clearing one working repeater can cost another its place** (NOTES.md, question 1). Take Mill at
   442,055,000, marked, then Ridge at 442,050,000, marked, then the proposal New at 442,037,500 with
   bandwidth 16,000. With no clearance, Ridge is accepted, and New is rejected for overlapping it. Clear
   Mill, and Ridge is rejected for overlapping Mill, while New is just "accepted", on top of Ridge. This
   is case 1's harm, but to a repeater that breaks no rule of its own. Keeping proposals out of every
   marked entry's bandwidth would stop New in both.
7. **The mark stops some older programs from building.** The ticket says "Calls that programs make today
   keep working", and calls do. But a pattern that lists every field, such as
   `Pair { name, transmit, receive }` or `Channel { name, center, bandwidth, mask: _ }`, builds with
   bea0c54 and is now refused with `fields-left`. The compiler says to add `..`, so nothing goes wrong
   silently. Should README.md warn those who upgrade?
8. **A package that's built on this one looks unproved when it's added.** Take one whose only function
   calls `bandplan.validate`. `stet add` of it exits with 3 and says "NOT PROVED". It blames alone.stet,
   lines 28 and 32, and bandplan.stet, line 152, with "Its author needs to fix it". The program still
   builds, gives the right answer and can be released, and `stet prove deps` passes for this package. So
   it may be the toolchain's doing, but it could put users off, or stop their scripts.
