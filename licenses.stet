// Licensed blocks, and the rule that a mask has to stay inside one.

import ./channels { Channel, Hertz, reach }
import ./rasters { Raster }

// The spectrum from `low` to `high`. A mask may end exactly on either edge. A block that has no
// raster of its own uses the plan's.
pub data Block { name: Text, low: Hertz, high: Hertz, raster: Raster? = none } where low < high

// A plan's blocks, and the raster of those that have none of their own. Unless `rasters_vary`, a
// channel that's off one block's raster is off them all, so the rest needn't be searched.
pub type Licenses {
  pub readonly blocks: [Block],
  pub readonly raster: Raster,
  pub readonly rasters_vary: Bool,
}
  claim @rasters_vary == any block in @blocks { block.raster is not none }

pub fn Licenses.new(blocks: [Block], raster: Raster) -> Licenses {
  Licenses { blocks, raster, rasters_vary: blocks.any(block => block.raster is not none) }
}

pub type Side = lower | upper

pub data Edge { block: Block, side: Side }

pub fn Edge.frequency(self) -> Hertz {
  match @side {
    :lower => @block.low
    :upper => @block.high
  }
}

Edge is Shown {
  fn text(self) -> Text {
    "the {@side.name} edge of block {@block.name} ({@frequency().with_commas()} Hz)"
  }
}

// Returns the position of the first block that holds a channel's whole mask. Blocks that touch
// aren't joined, since a mask that lies in both crosses an edge.
pub fn find_holder(blocks: [Block], channel: Channel) -> Size? {
  claim if result is some(first) { first < blocks.size }

  below = reach(channel.mask.below)
  above = reach(channel.mask.above)
  blocks.find_where(block => has_room(block, channel.center, below, above))
}

// Whether one block both holds a channel's whole mask, and has its center on the raster.
pub fn fits_on_a_raster(blocks: [Block], plan_raster: Raster, channel: Channel) -> Bool {
  below = reach(channel.mask.below)
  above = reach(channel.mask.above)
  blocks.any(
    block => has_room(block, channel.center, below, above)
      and rasters.offset(block.raster else plan_raster, channel.center) == 0
  )
}

// The distances to the edges can't overflow, though the mask's own ends could.
fn has_room(block: Block, center: Hertz, below: Hertz, above: Hertz) -> Bool {
  below <= center - block.low and above <= block.high - center
}

// Of the blocks that have a channel's center, returns the one that holds the most of its mask. If
// there are none, returns the nearest block. A tie goes to the first.
pub fn best_block(blocks: [Block], channel: Channel) -> read Block? {
  below = reach(channel.mask.below)
  above = reach(channel.mask.above)
  blocks.max_by(block => {
    room_below = channel.center - block.low
    room_above = block.high - channel.center

    // A block that hasn't the center scores less than 0, by how far away it is.
    if room_below < 0 or room_above < 0 {
      min(room_below, room_above)
    } else {
      min(below, room_below) + min(above, room_above)
    }
  })
}

pub spec fn holds(block: Block, channel: Channel) -> Bool {
  block.low <= channel.center - reach(channel.mask.below)
    and channel.center + reach(channel.mask.above) <= block.high
}
