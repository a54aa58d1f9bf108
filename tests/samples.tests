// Small plans for the tests, with numbers that are easy to check by eye.

import bandplan { Block, Channel, Edge, Entry, Half, Hertz, Mask, Pair, Raster, Step, Width }

pub const west = Block { name: "west", low: 1000, high: 2000 }
pub const east = Block { name: "east", low: 2100, high: 3000 }

pub const every_hertz = Raster { origin: 0, spacing: 1 }
pub const hundreds = Raster { origin: 1500, spacing: 100 }

pub fn lower(block: Block) -> Edge { Edge { block, side: :lower } }
pub fn upper(block: Block) -> Edge { Edge { block, side: :upper } }

pub fn steps(reaches: [Hertz]) -> List<Step> {
  reaches.map(reach => Step { reach, attenuation_db: 30.0 })
}

// A channel whose mask extends `reach` hertz each way.
pub fn channel(center: Hertz, bandwidth: Width = 20, reach: Hertz = 50) -> Channel {
  Channel { name: "at {center}", center, bandwidth, mask: Mask.symmetric(steps([reach])) }
}

// A repeater band, whose two blocks are 5 MHz apart.
pub const duplex_blocks: List<Block> = [
  Block { name: "Out", low: 442_000_000, high: 442_100_000 },
  Block { name: "In", low: 447_000_000, high: 447_100_000 },
]

pub const duplex_raster = Raster { origin: 442_000_000, spacing: 12_500 }

pub fn named(name: Str, center: Hertz, bandwidth: Width = 11_250, on_air: Bool = false) -> Channel {
  Channel { ..channel(center, bandwidth, 15_000), name, on_air }
}

pub fn single(name: Str, center: Hertz, on_air: Bool = false) -> Entry {
  :single(named(name, center, on_air: on_air))
}

pub fn half(center: Hertz, bandwidth: Width, reach: Hertz = 15_000) -> Half {
  Half { center, bandwidth, mask: Mask.symmetric(steps([reach])) }
}

pub fn pair(
  name: Str,
  transmit: Hertz,
  receive: Hertz,
  bandwidth: Width = 11_250,
  reach: Hertz = 15_000,
  on_air: Bool = false,
) -> Entry {
  :pair(Pair {
    name,
    transmit: half(transmit, bandwidth, reach),
    receive: half(receive, bandwidth, reach),
    on_air,
  })
}
