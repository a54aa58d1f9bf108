// The rules that verdicts are proved to follow. None of this runs.

import ./channels { Channel, reach }
import ./licenses { Block, holds }
import ./rasters { Clearance, Raster, is_on }
import ./verdicts { Verdict }

// Whether a channel has been given the right verdict, given the verdicts before it.
pub spec fn is_right(
  blocks: [Block],
  raster: Raster,
  cleared: [Clearance],
  plan: [Channel],
  decided: [Verdict],
  position: Int,
) -> Bool {
  require 0 <= position < plan.size, position < decided.size

  (decided[position] is :accepted)
    == (passes_alone(blocks, raster, cleared, plan[position]) and is_clear(plan, decided, position))
}

// Whether a channel breaks no rule, leaving aside its neighbors.
pub spec fn passes_alone(
  blocks: [Block],
  raster: Raster,
  cleared: [Clearance],
  channel: Channel,
) -> Bool {
  (is_on(raster, channel.center) or is_cleared(cleared, channel))
    and has_full_mask(channel)
    and any block in blocks { holds(block, channel) }
}

// Whether no accepted channel that's earlier in the plan overlaps the one at `position`.
pub spec fn is_clear(plan: [Channel], decided: [Verdict], position: Int) -> Bool {
  require 0 <= position < plan.size, position <= decided.size

  every earlier in 0..position {
    not (decided[earlier] is :accepted and bandwidths_overlap(plan[earlier], plan[position]))
  }
}

pub spec fn is_cleared(cleared: [Clearance], channel: Channel) -> Bool {
  any clearance in cleared {
    clearance.name == channel.name and clearance.center == channel.center
  }
}

spec fn has_full_mask(channel: Channel) -> Bool {
  2 * reach(channel.mask.below) >= channel.bandwidth
    and 2 * reach(channel.mask.above) >= channel.bandwidth
}

spec fn bandwidths_overlap(a: Channel, b: Channel) -> Bool {
  2 * (a.center - b.center).abs() < a.bandwidth + b.bandwidth
}
