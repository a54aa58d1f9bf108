// Validates a very large plan whose channels on the air all overlap each other. A search that
// visited each one that overlaps a proposal would take some ten billion steps.

import bandplan { Block, Channel, Entry, Mask, Raster, Step }
import random

const count = 100_000
const spacing = 12_500
const lowest = 10_000_000_000
const wide = 2 * count * spacing
const overlap = "its necessary bandwidth overlaps that of"

fn main() -> u8 {
  blocks = [Block { name: "all", low: 0, high: 2 * lowest }]
  raster = Raster { origin: 0, spacing }
  mask = Mask.symmetric([Step { reach: wide, attenuation_db: 60.0 }])

  // Each channel on the air covers every proposal. The first reaches highest, and the last lowest.
  var plan = List<Channel>()
  for slot in 0..=count {
    center = lowest + 2 * slot * spacing
    bandwidth = if slot == 0 or slot == count { 8 * wide } else { 2 * wide }
    plan.push(Channel { name: "old {slot}", center, bandwidth, mask, on_air: true })
    if slot < count {
      plan.push(Channel { name: "new {slot}", center: center + spacing, bandwidth: 11_000, mask })
    }
  }

  var rng = random.new(1)
  rng.shuffle(edit plan)

  began = Clock.monotonic()
  verdicts = bandplan.validate(blocks, raster, plan)
  entries = bandplan.validate_entries(blocks, raster, [], plan.map(each => Entry.single(each)))
  took = Clock.monotonic() - began

  expected = "rejected: {overlap} old 0; {overlap} old {count}"
  var told = 0
  for position, channel in plan {
    if not channel.on_air
        and "{verdicts[position]}" == expected
        and "{entries[position]}" == expected {
      told += 1
    }
  }

  Console.print("{told} of {count} proposals were told of the two widest channels, in {took}")
  if told == count and took < 10s { 0 } else { 1 }
}
