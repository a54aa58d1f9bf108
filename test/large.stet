// Validates a plan that's far larger than a real one, with its channels in no order.

import bandplan { Block, Channel, Clearance, Mask, Raster, Step }
import random

const block_count = 1_000
const slots_per_block = 100
const spacing = 12_500

fn main() -> u8 {
  // Each block is followed by a gap of one slot.
  pitch = (slots_per_block + 1) * spacing
  blocks = List.filled_by(block_count, i => Block {
    name: "{i}",
    low: i * pitch,
    high: i * pitch + slots_per_block * spacing,
  })

  // Every slot, gaps included, is wanted by one channel on the raster and one that's a hertz off
  // it. In every other slot, the second is on the air.
  raster = Raster { origin: spacing / 2, spacing }
  mask = Mask.symmetric([Step { reach: 6_000, attenuation_db: 60.0 }])
  var plan = List<Channel>(), cleared = List<Clearance>()
  for slot in 0..block_count * (slots_per_block + 1) {
    center = raster.origin + slot * spacing
    plan.push(Channel { name: "new {slot}", center, bandwidth: 11_000, mask })
    on_air = slot % 2 == 0
    plan.push(Channel { name: "old {slot}", center: center + 1, bandwidth: 11_000, mask, on_air })
    cleared.push(Clearance { name: "old {slot}", center: center + 1 })
  }

  var rng = random.new(1)
  rng.shuffle(edit plan)

  verdicts = bandplan.validate_grandfathered(blocks, raster, plan, cleared)
  accepted = verdicts.count(verdict => verdict is :accepted)
  Console.print("{accepted} of {plan.size} channels were accepted")
  var kept = 0
  for position, channel in plan {
    if channel.on_air and verdicts[position] is :accepted { kept += 1 }
  }

  Console.print("{kept} of those are on the air")
  if accepted == block_count * slots_per_block and 2 * kept == accepted { 0 } else { 1 }
}
