// Validates a plan of pairs that's far larger than a real one, with its entries in no order.

import bandplan { Block, Clearance, Entry, Half, Mask, Pair, Raster, Step }
import grandfathered
import random

const blocks_per_side = 500
const slots_per_block = 100
const spacing = 12_500
const block_width = slots_per_block * spacing
const slot_count = blocks_per_side * slots_per_block

// The upper blocks are shifted by this much, and have a raster of their own to match.
const split = 1_000_000_007

fn half(center: Int) -> Half {
  Half {
    center,
    bandwidth: 11_000,
    mask: Mask.symmetric([Step { reach: 6_000, attenuation_db: 60.0 }]),
  }
}

fn main() -> u8 {
  raster = Raster { origin: spacing / 2, spacing }
  shifted = Raster { ..raster, origin: raster.origin + split }
  var blocks = List<Block>()
  for i in 0..blocks_per_side {
    low = i * block_width
    blocks.push(Block { name: "lower {i}", low, high: low + block_width })
    blocks.push(Block {
      name: "upper {i}",
      low: low + split,
      high: low + split + block_width,
      raster: shifted,
    })
  }

  // Every slot is wanted by three pairs. One is on the raster, one is a hertz off it and admitted,
  // and one has only a good transmit half, which mustn't keep the others out. In every other
  // slot, the admitted one is on the air.
  var plan = List<Entry>(), cleared = List<Clearance>()
  for slot in 0..slot_count {
    center = raster.origin + slot * spacing
    plan.push(:pair(Pair {
      name: "new {slot}",
      transmit: half(center),
      receive: half(center + split),
    }))

    plan.push(:pair(Pair {
      name: "bad {slot}",
      transmit: half(center),
      receive: half(center + split + 1),
    }))

    name = "old {slot}"
    plan.push(:pair(Pair {
      name,
      transmit: half(center + split + 1),
      receive: half(center + 1),
      on_air: slot % 2 == 0,
    }))

    cleared.push(Clearance { name, center: center + split + 1 })
    cleared.push(Clearance { name, center: center + 1 })
  }

  var rng = random.new(1)
  rng.shuffle(edit plan)

  verdicts = grandfathered.validate_entries(blocks, raster, [split], plan, cleared)
  accepted = verdicts.count(verdict => verdict is :accepted)
  Console.print("{accepted} of {plan.size} pairs were accepted")
  var kept = 0
  for position, entry in plan {
    if entry is :pair(pair) and pair.on_air and verdicts[position] is :accepted { kept += 1 }
  }

  Console.print("{kept} of those are on the air")
  if accepted == slot_count and 2 * kept == accepted { 0 } else { 1 }
}
