// Checks a small repeater network's plan, first strictly and then admitting its two old channels.

import bandplan { Block, Channel, Clearance, Hertz, Mask, Raster, Step, Verdict }

fn repeater(name: Str, center: Hertz, on_air: Bool = false) -> Channel {
  mask = Mask.symmetric([
    Step { reach: 5_625, attenuation_db: 0.0 },
    Step { reach: 9_000, attenuation_db: 45.0 },
    Step { reach: 12_500, attenuation_db: 70.0 },
  ])

  Channel { name, center, bandwidth: 11_250, mask, on_air }
}

fn print_report(title: Str, plan: [Channel], verdicts: [Verdict]) {
  Console.print(title)
  for position, channel in plan {
    Console.print("  {channel.name.pad_end(9)} {verdicts[position]}")
  }
}

fn main() {
  blocks = [
    Block { name: "A", low: 442_000_000, high: 442_100_000 },
    Block { name: "B", low: 442_150_000, high: 442_250_000 },
  ]

  raster = Raster { origin: 442_000_000, spacing: 12_500 }

  // The channels that are on the air have priority over the proposals, wherever they're listed.
  plan = [
    repeater("Ridge", 442_012_500),
    repeater("Harbor", 442_062_500),
    repeater("Old Mill", 442_055_000, on_air: true),
    repeater("Old Quay", 442_095_000, on_air: true),
    repeater("Summit", 442_137_500),
    repeater("Valley", 442_200_000),
  ]

  print_report("Strictly:", plan, bandplan.validate(blocks, raster, plan))

  cleared = [
    Clearance { name: "Old Mill", center: 442_055_000 },
    Clearance { name: "Old Quay", center: 442_095_000 },
  ]

  verdicts = bandplan.validate_grandfathered(blocks, raster, plan, cleared)
  print_report("With the old channels admitted:", plan, verdicts)
}
