// Small plans for the tests, with numbers that are easy to check by eye.

import bandplan { Block, Channel, Edge, Hertz, Mask, Raster, Step, Width }

pub const west = Block { name: "west", low: 1000, high: 2000 }
pub const east = Block { name: "east", low: 2100, high: 3000 }

pub const every_hertz = Raster { origin: 0, spacing: 1 }
pub const hundreds = Raster { origin: 1500, spacing: 100 }

pub fn lower(block: Block) -> Edge { Edge { block, side: :lower } }
pub fn upper(block: Block) -> Edge { Edge { block, side: :upper } }

pub fn steps(reaches: [Hertz]) -> List<Step> {
  reaches.map(reach => Step { reach, attenuation_db: 30.0 })
}

// A channel whose mask extends `reach` hertz each way.
pub fn channel(center: Hertz, bandwidth: Width = 20, reach: Hertz = 50) -> Channel {
  Channel { name: "at {center}", center, bandwidth, mask: Mask.symmetric(steps([reach])) }
}
