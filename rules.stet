// The rules that the verdicts of all four calls are proved to follow. None of this runs.
//
// They're stated for entries, and a plan of channels counts as a plan of single entries. Where a
// rule takes `earlier`, that has the verdicts on the entries listed before the one that it's about.

import ./bands { Band }
import ./channels { Channel, Width, reach }
import ./licenses { Block, Side, holds }
import ./pairs { Direction, Entry, Half, Pair }
import ./rasters { Clearance, Raster, is_on }
import ./verdicts { EntryVerdict, Fault, Neighbor, Verdict }

// --- Verdicts ---

// Whether an entry is accepted just if it breaks no rule, and a rejection gives just its faults.
pub spec fn is_right(
  blocks: [Block],
  raster: Raster,
  splits: [Width],
  cleared: [Clearance],
  plan: [Entry],
  decided: [EntryVerdict],
  position: Int,
) -> Bool {
  require 0 <= position < decided.size <= plan.size

  earlier = decided[..position]
  verdict = decided[position]
  match plan[position] {
    :single(channel) =>
      is_right_for_single(blocks, raster, cleared, plan, earlier, channel, verdict)
    :pair(pair) => is_right_for_pair(blocks, raster, splits, cleared, plan, earlier, pair, verdict)
  }
}

pub spec fn as_entries(plan: [Channel]) -> [Entry] { plan.map(channel => Entry.single(channel)) }

pub spec fn as_entry_verdicts(decided: [Verdict]) -> [EntryVerdict] {
  decided.map(verdict => as_entry_verdict(verdict))
}

pub spec fn as_entry_verdict(verdict: Verdict) -> EntryVerdict {
  match verdict {
    :accepted => :accepted
    :rejected(faults) => :rejected(:single(faults))
  }
}

spec fn is_right_for_single(
  blocks: [Block],
  raster: Raster,
  cleared: [Clearance],
  plan: [Entry],
  earlier: [EntryVerdict],
  channel: Channel,
  verdict: EntryVerdict,
) -> Bool {
  is_good = passes(blocks, raster, cleared, plan, earlier, channel)
  match verdict {
    :accepted => is_good
    :rejected(:single(faults)) =>
      not is_good and are_its_faults(blocks, raster, cleared, plan, earlier, channel, faults)
    :rejected(:pair(_)) => false
  }
}

spec fn is_right_for_pair(
  blocks: [Block],
  raster: Raster,
  splits: [Width],
  cleared: [Clearance],
  plan: [Entry],
  earlier: [EntryVerdict],
  pair: Pair,
  verdict: EntryVerdict,
) -> Bool {
  transmit = channel_of(pair, pair.transmit)
  receive = channel_of(pair, pair.receive)
  split = (transmit.center - receive.center).abs()
  is_allowed = any allowed in splits { allowed == split }
  halves_overlap = bandwidths_overlap(transmit.center, transmit.bandwidth, receive)
  is_good = passes(blocks, raster, cleared, plan, earlier, transmit)
    and passes(blocks, raster, cleared, plan, earlier, receive)
    and is_allowed
    and not halves_overlap

  match verdict {
    :accepted => is_good
    :rejected(:single(_)) => false
    :rejected(:pair(faults)) => not is_good
      and are_its_faults(blocks, raster, cleared, plan, earlier, transmit, faults.transmit)
      and are_its_faults(blocks, raster, cleared, plan, earlier, receive, faults.receive)
      and (if faults.bad_split is some(given) {
        given == split and not is_allowed
      } else {
        is_allowed
      })
      and faults.halves_overlap == halves_overlap
  }
}

spec fn channel_of(pair: Pair, half: Half) -> Channel {
  Channel {
    name: pair.name,
    center: half.center,
    bandwidth: half.bandwidth,
    mask: half.mask,
    on_air: pair.on_air,
  }
}

// Whether a single channel or a half breaks no rule.
spec fn passes(
  blocks: [Block],
  raster: Raster,
  cleared: [Clearance],
  plan: [Entry],
  earlier: [EntryVerdict],
  channel: Channel,
) -> Bool {
  passes_alone(blocks, raster, is_cleared(cleared, channel), channel)
    and every band: Band { not keeps_out(plan, earlier, channel, band) }
}

// Whether the faults of a single channel or a half are all true, leave out no rule that it breaks,
// and are in order.
pub spec fn are_its_faults(
  blocks: [Block],
  raster: Raster,
  cleared: [Clearance],
  plan: [Entry],
  earlier: [EntryVerdict],
  channel: Channel,
  faults: [Fault],
) -> Bool {
  is_excused = is_cleared(cleared, channel)
  (every fault in faults {
    if fault is :overlaps(neighbor) {
      is_in_the_way(plan, earlier, channel, neighbor)
    } else {
      is_own_fault(blocks, raster, is_excused, channel, fault)
    }
  })
    and faults.is_empty() == passes(blocks, raster, cleared, plan, earlier, channel)
    and has_own_faults(blocks, raster, is_excused, channel, faults)
    and has_neighbor_faults(plan, earlier, channel, faults)
    and is_in_order(plan, channel, faults)
}

// Whether faults are in order, with none given twice.
spec fn is_in_order(plan: [Entry], channel: Channel, faults: [Fault]) -> Bool {
  every i in 1..faults.size {
    rank(plan, channel, faults[i - 1]) < rank(plan, channel, faults[i])
  }
}

// Whether faults that don't name neighbors are in order, with none given twice.
pub spec fn are_own_faults_in_order(faults: [Fault]) -> Bool {
  every i in 1..faults.size { own_rank(faults[i - 1]) < own_rank(faults[i]) }
}

spec fn rank(plan: [Entry], channel: Channel, fault: Fault) -> Int {
  if fault is :overlaps(neighbor) and is_above(plan, neighbor, channel) {
    5
  } else {
    own_rank(fault)
  }
}

spec fn own_rank(fault: Fault) -> Int {
  match fault {
    :off_raster(_) => 0
    :mask_too_narrow => 1
    :outside_edge(_) | :no_blocks => 2
    :crosses_edge(edge, _) => if edge.side is :lower { 2 } else { 3 }
    :overlaps(_) => 4
  }
}

// --- A channel by itself ---

// Whether a channel breaks no rule, leaving aside its neighbors.
pub spec fn passes_alone(
  blocks: [Block],
  raster: Raster,
  is_excused: Bool,
  channel: Channel,
) -> Bool {
  has_full_mask(channel) and any block in blocks {
    holds(block, channel) and (is_excused or is_on(raster_of(block, raster), channel.center))
  }
}

pub spec fn is_cleared(cleared: [Clearance], channel: Channel) -> Bool {
  any clearance in cleared {
    clearance.name == channel.name and clearance.center == channel.center
  }
}

spec fn has_full_mask(channel: Channel) -> Bool {
  2 * reach(channel.mask.below) >= channel.bandwidth
    and 2 * reach(channel.mask.above) >= channel.bandwidth
}

// Whether a fault is true of a channel, leaving aside its neighbors.
pub spec fn is_own_fault(
  blocks: [Block],
  raster: Raster,
  is_excused: Bool,
  channel: Channel,
  fault: Fault,
) -> Bool {
  match fault {
    :off_raster(offset) => not is_excused
      and not is_on_its_raster(blocks, raster, channel)
      and is_its_offset(blocks, raster, channel, offset)
    :mask_too_narrow => not has_full_mask(channel)
    else => is_edge_fault(blocks, channel, fault)
  }
}

// Whether a channel is on the raster of a block that holds its mask. If no block does, it's judged
// by the one that's to blame.
spec fn is_on_its_raster(blocks: [Block], raster: Raster, channel: Channel) -> Bool {
  if blocks.is_empty() { return is_on(raster, channel.center) }
  is_held = any block in blocks { holds(block, channel) }
  any block in blocks {
    (if is_held { holds(block, channel) } else { is_to_blame(blocks, channel, block) })
      and is_on(raster_of(block, raster), channel.center)
  }
}

// Whether an offset is measured on the first block that holds a channel's mask, or else on the one
// that's to blame.
spec fn is_its_offset(blocks: [Block], raster: Raster, channel: Channel, offset: Int) -> Bool {
  if blocks.is_empty() { return is_offset(raster, channel.center, offset) }
  if blocks.first_where(block => holds(block, channel)) is some(first) {
    return is_offset(raster_of(first, raster), channel.center, offset)
  }

  any block in blocks {
    is_to_blame(blocks, channel, block)
      and is_offset(raster_of(block, raster), channel.center, offset)
  }
}

spec fn is_offset(raster: Raster, center: Int, offset: Int) -> Bool {
  offset < raster.spacing and is_on(raster, center - offset)
}

spec fn raster_of(block: Block, plan_raster: Raster) -> Raster { block.raster else plan_raster }

spec fn is_edge_fault(blocks: [Block], channel: Channel, fault: Fault) -> Bool {
  match fault {
    :crosses_edge(edge, excess) => is_to_blame(blocks, channel, edge.block)
      and edge.block.low <= channel.center <= edge.block.high
      and match edge.side {
        :lower => channel.center - reach(channel.mask.below) == edge.block.low - excess
        :upper => channel.center + reach(channel.mask.above) == edge.block.high + excess
      }
    :outside_edge(edge) => is_to_blame(blocks, channel, edge.block)
      and not (any block in blocks { block.low <= channel.center <= block.high })
      and match edge.side {
        :lower => channel.center < edge.block.low
        :upper => channel.center > edge.block.high
      }
    :no_blocks => blocks.is_empty()
    :off_raster(_) | :mask_too_narrow | :overlaps(_) => false
  }
}

// Whether there's a fault for each rule that a channel breaks, leaving aside its neighbors.
pub spec fn has_own_faults(
  blocks: [Block],
  raster: Raster,
  is_excused: Bool,
  channel: Channel,
  faults: [Fault],
) -> Bool {
  (is_on_its_raster(blocks, raster, channel)
      or is_excused
      or any fault in faults { fault is :off_raster(_) })
    and (has_full_mask(channel) or faults.has(:mask_too_narrow))
    and has_edge_faults(blocks, channel, faults)
}

// Whether a mask that no block holds has a fault. If its center is in a block, there has to be one
// for each edge of that block which it crosses.
spec fn has_edge_faults(blocks: [Block], channel: Channel, faults: [Fault]) -> Bool {
  if any block in blocks { holds(block, channel) } { return true }
  if blocks.is_empty() { return faults.has(:no_blocks) }
  if not any block in blocks { block.low <= channel.center <= block.high } {
    return any fault in faults { fault is :outside_edge(_) }
  }

  every block in blocks {
    if is_to_blame(blocks, channel, block) {
      (block.low <= channel.center - reach(channel.mask.below) or has_crossing(faults, :lower))
        and (channel.center + reach(channel.mask.above) <= block.high
          or has_crossing(faults, :upper))
    }
  }
}

spec fn has_crossing(faults: [Fault], side: Side) -> Bool {
  any fault in faults { fault is :crosses_edge(edge, _) and edge.side == side }
}

// Whether a block is the one to blame for a channel. No block suits it better, and none that's
// listed earlier suits it as well.
spec fn is_to_blame(blocks: [Block], channel: Channel, block: Block) -> Bool {
  any at in 0..blocks.size {
    blocks[at] == block
      and (every other in blocks { not suits_better(other, block, channel) })
      and every earlier in 0..at { suits_better(block, blocks[earlier], channel) }
  }
}

// Whether `a` is nearer than `b` to a channel's center, or both have it and less of the mask is
// outside `a`.
spec fn suits_better(a: Block, b: Block, channel: Channel) -> Bool {
  distance(a, channel.center) < distance(b, channel.center)
    or (distance(a, channel.center) == 0 and overhang(a, channel) < overhang(b, channel))
}

spec fn overhang(block: Block, channel: Channel) -> Int {
  max(0, block.low - (channel.center - reach(channel.mask.below)))
    + max(0, channel.center + reach(channel.mask.above) - block.high)
}

spec fn distance(block: Block, frequency: Int) -> Int {
  if frequency < block.low {
    block.low - frequency
  } else if frequency > block.high {
    frequency - block.high
  } else {
    0
  }
}

// --- Neighbors ---

// Whether a channel has to stay clear of a band. A proposal's neighbors are all that's on the air,
// and the earlier accepted proposals. A channel that's on the air has only the earlier accepted
// entries that are on the air too.
spec fn is_neighbor(plan: [Entry], earlier: [EntryVerdict], channel: Channel, band: Band) -> Bool {
  (is_band_on_air(plan, band) and not channel.on_air)
    or (is_taken(plan, earlier, band) and band.on_air == channel.on_air)
}

pub spec fn keeps_out(
  plan: [Entry],
  earlier: [EntryVerdict],
  channel: Channel,
  band: Band,
) -> Bool {
  is_neighbor(plan, earlier, channel, band) and bandwidths_overlap(band.center, band.width, channel)
}

// Whether a neighbor keeps a channel out, and is the one to name on its side. If the channel is on
// top of any bands there that are on the air, it's the one of those that comes first. Otherwise no
// other neighbor is between them.
pub spec fn is_in_the_way(
  plan: [Entry],
  earlier: [EntryVerdict],
  channel: Channel,
  neighbor: Neighbor,
) -> Bool {
  named = band_at(plan, neighbor.position, neighbor.half) else return false
  keeps_out(plan, earlier, channel, named)
    and named.name == neighbor.name
    and (every other: Band {
      if is_on_top_of(plan, channel, other)
          and (other.center > channel.center) == (named.center > channel.center) {
        is_band_on_air(plan, named) and not comes_first(other, named, channel)
      }
    })
    and (is_on_top_of(plan, channel, named) or every other: Band {
      if is_neighbor(plan, earlier, channel, other) {
        not (named.center < other.center <= channel.center
          or channel.center < other.center < named.center)
      }
    })
}

// Whether a channel is a proposal, or half of one, that overlaps a band which is on the air.
spec fn is_on_top_of(plan: [Entry], channel: Channel, band: Band) -> Bool {
  not channel.on_air
    and is_band_on_air(plan, band)
    and bandwidths_overlap(band.center, band.width, channel)
}

// Of two bands on the air on one side of a proposal, whether to name `a` rather than `b`.
spec fn comes_first(a: Band, b: Band, proposal: Channel) -> Bool {
  lead = if a.center > proposal.center {
    (2 * b.center - b.width) - (2 * a.center - a.width)
  } else {
    (2 * a.center + a.width) - (2 * b.center + b.width)
  }

  if lead != 0 { return lead > 0 }
  a.position < b.position
    or (a.position == b.position and a.half == :transmit and b.half == :receive)
}

// Whether a neighbor is named on each side where something keeps a channel out.
pub spec fn has_neighbor_faults(
  plan: [Entry],
  earlier: [EntryVerdict],
  channel: Channel,
  faults: [Fault],
) -> Bool {
  every band: Band {
    if keeps_out(plan, earlier, channel, band) {
      any fault in faults {
        fault is :overlaps(neighbor)
          and is_above(plan, neighbor, channel) == (band.center > channel.center)
      }
    }
  }
}

// A neighbor that has the same center counts as being below.
spec fn is_above(plan: [Entry], neighbor: Neighbor, channel: Channel) -> Bool {
  band_at(plan, neighbor.position, neighbor.half) is some(band) and band.center > channel.center
}

// Whether a band is the necessary bandwidth of an accepted channel, or of an accepted pair's half.
pub spec fn is_taken(plan: [Entry], earlier: [EntryVerdict], band: Band) -> Bool {
  band.position < earlier.size
    and earlier[band.position] is :accepted
    and band_at(plan, band.position, band.half) == band
}

// Whether a band is the necessary bandwidth of a channel or a half that's on the air. Its verdict
// makes no difference.
pub spec fn is_band_on_air(plan: [Entry], band: Band) -> Bool {
  band_at(plan, band.position, band.half) == band and band.on_air
}

// The necessary bandwidth of a single channel or a half, if the plan has one there.
pub spec fn band_at(plan: [Entry], position: Size, half: Direction?) -> Band? {
  if position >= plan.size { return none }
  match plan[position] {
    :single(channel) => if half is none {
      Band {
        position,
        name: channel.name,
        half,
        center: channel.center,
        width: channel.bandwidth,
        on_air: channel.on_air,
      }
    } else {
      none
    }
    :pair(pair) => {
      direction = half else return none
      chosen = if direction is :transmit { pair.transmit } else { pair.receive }
      Band {
        position,
        name: pair.name,
        half,
        center: chosen.center,
        width: chosen.bandwidth,
        on_air: pair.on_air,
      }
    }
  }
}

spec fn bandwidths_overlap(center: Int, width: Int, channel: Channel) -> Bool {
  2 * (center - channel.center).abs() < width + channel.bandwidth
}
