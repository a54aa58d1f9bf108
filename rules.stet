// The rules that verdicts are proved to follow. None of this runs.

import ./channels { Channel, reach }
import ./licenses { Block, Side, holds }
import ./rasters { Clearance, Raster, is_on }
import ./verdicts { Fault, Neighbor, Verdict }

// Whether a channel has been given the right verdict, given the verdicts on those that outrank it.
pub spec fn is_right(
  blocks: [Block],
  raster: Raster,
  cleared: [Clearance],
  plan: [Channel],
  decided: [Verdict],
  position: Int,
) -> Bool {
  require 0 <= position < plan.size, decided.size == plan.size

  (decided[position] is :accepted)
    == (passes_alone(blocks, raster, is_cleared(cleared, plan[position]), plan[position])
      and is_clear(plan, decided, position))
}

// Whether a channel's verdict, if it's a rejection, gives some faults, in order, and only true
// ones.
pub spec fn is_explained(
  blocks: [Block],
  raster: Raster,
  cleared: [Clearance],
  plan: [Channel],
  decided: [Verdict],
  position: Int,
) -> Bool {
  require 0 <= position < plan.size, decided.size == plan.size

  :rejected(faults) = decided[position] else return true
  not faults.is_empty() and is_in_order(plan, position, faults) and every fault in faults {
    if fault is :overlaps(neighbor) {
      is_in_the_way(plan, decided, position, neighbor)
    } else {
      is_own_fault(blocks, raster, is_cleared(cleared, plan[position]), plan[position], fault)
    }
  }
}

// Whether a channel's verdict, if it's a rejection, leaves out no rule that the channel breaks.
pub spec fn is_complete(
  blocks: [Block],
  raster: Raster,
  cleared: [Clearance],
  plan: [Channel],
  decided: [Verdict],
  position: Int,
) -> Bool {
  require 0 <= position < plan.size, decided.size == plan.size

  :rejected(faults) = decided[position] else return true
  has_own_faults(blocks, raster, is_cleared(cleared, plan[position]), plan[position], faults)
    and has_neighbor_faults(plan, decided, position, faults)
}

// Whether a channel breaks no rule, leaving aside its neighbors.
pub spec fn passes_alone(
  blocks: [Block],
  raster: Raster,
  is_excused: Bool,
  channel: Channel,
) -> Bool {
  has_full_mask(channel) and any block in blocks {
    holds(block, channel) and (is_excused or is_on(raster_of(block, raster), channel.center))
  }
}

// Whether the channel at `a` has priority over the one at `b`. One that's on the air has it over a
// proposal, and otherwise the earlier has it.
pub spec fn outranks(plan: [Channel], a: Int, b: Int) -> Bool {
  require 0 <= a < plan.size, 0 <= b < plan.size

  if plan[a].on_air == plan[b].on_air { a < b } else { plan[a].on_air }
}

// Whether the channel at `other` is accepted, and outranks the one at `position`.
spec fn is_ahead(plan: [Channel], decided: [Verdict], other: Int, position: Int) -> Bool {
  require 0 <= other < plan.size, 0 <= position < plan.size, decided.size == plan.size

  decided[other] is :accepted and outranks(plan, other, position)
}

// Whether the channel at `position` is a proposal that overlaps the one at `other`, and that one is
// on the air. Its verdict makes no difference.
spec fn is_on_top_of(plan: [Channel], other: Int, position: Int) -> Bool {
  require 0 <= other < plan.size, 0 <= position < plan.size

  plan[other].on_air
    and not plan[position].on_air
    and bandwidths_overlap(plan[other], plan[position])
}

pub spec fn keeps_out(plan: [Channel], decided: [Verdict], other: Int, position: Int) -> Bool {
  require 0 <= other < plan.size, 0 <= position < plan.size, decided.size == plan.size

  is_on_top_of(plan, other, position)
    or (is_ahead(plan, decided, other, position)
      and bandwidths_overlap(plan[other], plan[position]))
}

// Whether no channel keeps out the one at `position`.
pub spec fn is_clear(plan: [Channel], decided: [Verdict], position: Int) -> Bool {
  require 0 <= position < plan.size, decided.size == plan.size

  every other in 0..plan.size { not keeps_out(plan, decided, other, position) }
}

// Whether a fault is true of a channel, leaving aside its neighbors.
pub spec fn is_own_fault(
  blocks: [Block],
  raster: Raster,
  is_excused: Bool,
  channel: Channel,
  fault: Fault,
) -> Bool {
  match fault {
    :off_raster(offset) => not is_excused
      and not is_on_its_raster(blocks, raster, channel)
      and is_its_offset(blocks, raster, channel, offset)
    :mask_too_narrow => not has_full_mask(channel)
    else => is_edge_fault(blocks, channel, fault)
  }
}

// Whether a channel is on the raster of a block that holds its mask. If no block does, it's judged
// by the one that's to blame.
spec fn is_on_its_raster(blocks: [Block], raster: Raster, channel: Channel) -> Bool {
  if blocks.is_empty() { return is_on(raster, channel.center) }
  is_held = any block in blocks { holds(block, channel) }
  any block in blocks {
    (if is_held { holds(block, channel) } else { is_to_blame(blocks, channel, block) })
      and is_on(raster_of(block, raster), channel.center)
  }
}

// Whether an offset is measured on the first block that holds a channel's mask, or else on the one
// that's to blame.
spec fn is_its_offset(blocks: [Block], raster: Raster, channel: Channel, offset: Int) -> Bool {
  if blocks.is_empty() { return is_offset(raster, channel.center, offset) }
  if blocks.first_where(block => holds(block, channel)) is some(first) {
    return is_offset(raster_of(first, raster), channel.center, offset)
  }

  any block in blocks {
    is_to_blame(blocks, channel, block)
      and is_offset(raster_of(block, raster), channel.center, offset)
  }
}

spec fn is_offset(raster: Raster, center: Int, offset: Int) -> Bool {
  offset < raster.spacing and is_on(raster, center - offset)
}

pub spec fn raster_of(block: Block, plan_raster: Raster) -> Raster { block.raster else plan_raster }

pub spec fn is_edge_fault(blocks: [Block], channel: Channel, fault: Fault) -> Bool {
  match fault {
    :crosses_edge(edge, excess) => is_to_blame(blocks, channel, edge.block)
      and edge.block.low <= channel.center <= edge.block.high
      and match edge.side {
        :lower => channel.center - reach(channel.mask.below) == edge.block.low - excess
        :upper => channel.center + reach(channel.mask.above) == edge.block.high + excess
      }
    :outside_edge(edge) => is_to_blame(blocks, channel, edge.block)
      and not (any block in blocks { block.low <= channel.center <= block.high })
      and match edge.side {
        :lower => channel.center < edge.block.low
        :upper => channel.center > edge.block.high
      }
    :no_blocks => blocks.is_empty()
    :off_raster(_) | :mask_too_narrow | :overlaps(_) => false
  }
}

// Whether there's a fault for each rule that a channel breaks, leaving aside its neighbors.
pub spec fn has_own_faults(
  blocks: [Block],
  raster: Raster,
  is_excused: Bool,
  channel: Channel,
  faults: [Fault],
) -> Bool {
  (is_on_its_raster(blocks, raster, channel)
      or is_excused
      or any fault in faults { fault is :off_raster(_) })
    and (has_full_mask(channel) or faults.has(:mask_too_narrow))
    and has_edge_faults(blocks, channel, faults)
}

// Whether a mask that no block holds has a fault. If its center is in a block, there has to be one
// for each edge of that block which it crosses.
pub spec fn has_edge_faults(blocks: [Block], channel: Channel, faults: [Fault]) -> Bool {
  if any block in blocks { holds(block, channel) } { return true }
  if blocks.is_empty() { return faults.has(:no_blocks) }
  if not any block in blocks { block.low <= channel.center <= block.high } {
    return any fault in faults { fault is :outside_edge(_) }
  }

  every block in blocks {
    if is_to_blame(blocks, channel, block) {
      (block.low <= channel.center - reach(channel.mask.below) or has_crossing(faults, :lower))
        and (channel.center + reach(channel.mask.above) <= block.high
          or has_crossing(faults, :upper))
    }
  }
}

spec fn has_crossing(faults: [Fault], side: Side) -> Bool {
  any fault in faults { fault is :crosses_edge(edge, _) and edge.side == side }
}

// Whether a block is the one to blame for a channel. No block suits it better, and none that's
// listed earlier suits it as well.
pub spec fn is_to_blame(blocks: [Block], channel: Channel, block: Block) -> Bool {
  any at in 0..blocks.size {
    blocks[at] == block
      and (every other in blocks { not suits_better(other, block, channel) })
      and every earlier in 0..at { suits_better(block, blocks[earlier], channel) }
  }
}

// Whether a neighbor is named on each side where a channel keeps out the one at `position`.
pub spec fn has_neighbor_faults(
  plan: [Channel],
  decided: [Verdict],
  position: Int,
  faults: [Fault],
) -> Bool {
  require 0 <= position < plan.size, decided.size == plan.size

  every other in 0..plan.size {
    if keeps_out(plan, decided, other, position) {
      any fault in faults {
        fault is :overlaps(neighbor)
          and neighbor.position < plan.size
          and is_above(plan[neighbor.position], plan[position])
            == is_above(plan[other], plan[position])
      }
    }
  }
}

// Whether a neighbor keeps out the channel at `position`, and is the one to name on its side. If
// that's a proposal on top of any channels on the air there, it's the one of those that comes
// first. Otherwise no other channel that's ahead is between them.
pub spec fn is_in_the_way(
  plan: [Channel],
  decided: [Verdict],
  position: Int,
  neighbor: Neighbor,
) -> Bool {
  require 0 <= position < plan.size, decided.size == plan.size

  named = neighbor.position
  named < plan.size
    and keeps_out(plan, decided, named, position)
    and plan[named].name == neighbor.name
    and (every other in 0..plan.size {
      if is_on_top_of(plan, other, position)
          and is_above(plan[other], plan[position]) == is_above(plan[named], plan[position]) {
        plan[named].on_air and not comes_first(plan, other, named, plan[position])
      }
    })
    and (is_on_top_of(plan, named, position) or every other in 0..plan.size {
      not (is_ahead(plan, decided, other, position)
        and is_between(plan[other], plan[named], plan[position]))
    })
}

// Of two channels on the air on one side of a proposal, whether to name the one at `a` rather than
// `b`.
spec fn comes_first(plan: [Channel], a: Int, b: Int, proposal: Channel) -> Bool {
  require 0 <= a < plan.size, 0 <= b < plan.size

  lead = if is_above(plan[a], proposal) {
    (2 * plan[b].center - plan[b].bandwidth) - (2 * plan[a].center - plan[a].bandwidth)
  } else {
    (2 * plan[a].center + plan[a].bandwidth) - (2 * plan[b].center + plan[b].bandwidth)
  }

  lead > 0 or (lead == 0 and a < b)
}

// Whether the faults of the channel at `position` are in order, with none given twice.
pub spec fn is_in_order(plan: [Channel], position: Int, faults: [Fault]) -> Bool {
  require 0 <= position < plan.size

  every i in 1..faults.size {
    rank(plan, position, faults[i - 1]) < rank(plan, position, faults[i])
  }
}

// Whether faults that don't name neighbors are in order, with none given twice.
pub spec fn are_own_faults_in_order(faults: [Fault]) -> Bool {
  every i in 1..faults.size { own_rank(faults[i - 1]) < own_rank(faults[i]) }
}

spec fn rank(plan: [Channel], position: Int, fault: Fault) -> Int {
  require 0 <= position < plan.size

  if fault is :overlaps(neighbor)
      and neighbor.position < plan.size
      and is_above(plan[neighbor.position], plan[position]) {
    5
  } else {
    own_rank(fault)
  }
}

pub spec fn own_rank(fault: Fault) -> Int {
  match fault {
    :off_raster(_) => 0
    :mask_too_narrow => 1
    :outside_edge(_) | :no_blocks => 2
    :crosses_edge(edge, _) => if edge.side is :lower { 2 } else { 3 }
    :overlaps(_) => 4
  }
}

pub spec fn is_cleared(cleared: [Clearance], channel: Channel) -> Bool {
  any clearance in cleared {
    clearance.name == channel.name and clearance.center == channel.center
  }
}

// Whether `a` is nearer than `b` to a channel's center, or both have it and less of the mask is
// outside `a`.
spec fn suits_better(a: Block, b: Block, channel: Channel) -> Bool {
  distance(a, channel.center) < distance(b, channel.center)
    or (distance(a, channel.center) == 0 and overhang(a, channel) < overhang(b, channel))
}

spec fn overhang(block: Block, channel: Channel) -> Int {
  max(0, block.low - (channel.center - reach(channel.mask.below)))
    + max(0, channel.center + reach(channel.mask.above) - block.high)
}

spec fn distance(block: Block, frequency: Int) -> Int {
  if frequency < block.low {
    block.low - frequency
  } else if frequency > block.high {
    frequency - block.high
  } else {
    0
  }
}

spec fn has_full_mask(channel: Channel) -> Bool {
  2 * reach(channel.mask.below) >= channel.bandwidth
    and 2 * reach(channel.mask.above) >= channel.bandwidth
}

// A neighbor that has the same center counts as being below.
spec fn is_above(neighbor: Channel, channel: Channel) -> Bool { neighbor.center > channel.center }

spec fn is_between(other: Channel, neighbor: Channel, channel: Channel) -> Bool {
  neighbor.center < other.center <= channel.center
    or channel.center < other.center < neighbor.center
}

pub spec fn bandwidths_overlap(a: Channel, b: Channel) -> Bool {
  2 * (a.center - b.center).abs() < a.bandwidth + b.bandwidth
}
