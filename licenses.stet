// Licensed blocks, and the rule that a mask has to stay inside one.

import ./channels { Channel, Hertz, reach }

// The spectrum from `low` to `high`. A mask may end exactly on either edge.
pub data Block { name: Text, low: Hertz, high: Hertz } where low < high

pub type Side = lower | upper

pub data Edge { block: Block, side: Side }

pub fn Edge.frequency(self) -> Hertz {
  match @side {
    :lower => @block.low
    :upper => @block.high
  }
}

Edge is Shown {
  fn text(self) -> Text {
    "the {@side.name} edge of block {@block.name} ({@frequency().with_commas()} Hz)"
  }
}

// Whether one block holds a channel's whole mask. Blocks that touch aren't joined, since a mask
// that lies in both crosses an edge.
pub fn fits_a_block(blocks: [Block], channel: Channel) -> Bool {
  claim result == any block in blocks { holds(block, channel) }

  below = reach(channel.mask.below)
  above = reach(channel.mask.above)

  // The distances to the edges can't overflow, though the mask's own ends could.
  blocks.any(block => below <= channel.center - block.low and above <= block.high - channel.center)
}

// Returns the first block that has the frequency, or else the first of those that are nearest to
// it.
pub fn nearest_block(blocks: [Block], frequency: Hertz) -> read Block? {
  blocks.min_by(block => max(0, max(block.low - frequency, frequency - block.high)))
}

pub spec fn holds(block: Block, channel: Channel) -> Bool {
  block.low <= channel.center - reach(channel.mask.below)
    and channel.center + reach(channel.mask.above) <= block.high
}
