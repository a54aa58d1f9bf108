// The faults that a channel has by itself, whatever else is in the plan.

import ./channels { Channel, mask_covers_bandwidth, reach }
import ./licenses { Block, Edge, Licenses, best_block, find_holder, fits_on_a_raster }
import ./rasters { Raster }
import ./rules
import ./verdicts { Fault }

// Returns a channel's faults, leaving aside its neighbors.
pub fn own_faults(licensed: Licenses, is_excused: Bool, channel: Channel) -> List<Fault> {
  claim result.is_empty()
    == rules.passes_alone(licensed.blocks, licensed.raster, is_excused, channel)
  claim every fault in result {
    rules.is_own_fault(licensed.blocks, licensed.raster, is_excused, channel, fault)
  }

  claim rules.has_own_faults(licensed.blocks, licensed.raster, is_excused, channel, result)
  claim rules.are_own_faults_in_order(result)

  Licenses { blocks, raster, rasters_vary } = licensed
  if find_holder(blocks, channel) is some(first) {
    if is_excused or (rasters_vary and fits_on_a_raster(blocks[first..], raster, channel)) {
      return mask_faults(channel)
    }

    return raster_faults(blocks[first].raster else raster, channel) + mask_faults(channel)
  }

  blamed = best_block(blocks, channel)
  var faults = List<Fault>()
  if not is_excused {
    faults.append(raster_faults(blamed?.raster else raster, channel))
  }

  faults.append(mask_faults(channel))
  faults.append(if blamed is some(block) { edge_faults(block, channel) } else { [:no_blocks] })
  faults
}

fn raster_faults(raster: Raster, channel: Channel) -> List<Fault> {
  offset = rasters.offset(raster, channel.center)
  if offset == 0 { [] } else { [:off_raster(offset)] }
}

fn mask_faults(channel: Channel) -> List<Fault> {
  if mask_covers_bandwidth(channel) { [] } else { [:mask_too_narrow] }
}

fn edge_faults(block: Block, channel: Channel) -> List<Fault> {
  lower = Edge { block, side: :lower }
  upper = Edge { block, side: :upper }
  if channel.center < block.low { return [:outside_edge(lower)] }
  if channel.center > block.high { return [:outside_edge(upper)] }

  past_lower = reach(channel.mask.below) - (channel.center - block.low)
  past_upper = reach(channel.mask.above) - (block.high - channel.center)
  var faults = List<Fault>()
  if past_lower > 0 { faults.push(:crosses_edge(lower, past_lower)) }
  if past_upper > 0 { faults.push(:crosses_edge(upper, past_upper)) }
  faults
}
