// Checks a band plan's channels against the blocks that an operator is licensed for.

pub module

must be proved
must only panic explicitly

import ./channels { mask_covers_bandwidth, reach }
import ./licenses { fits_a_block, holds, nearest_block }
import ./rasters
import ./verdicts

pub type Hertz = channels.Hertz
pub type Width = channels.Width
pub type Step = channels.Step
pub type Mask = channels.Mask
pub type Channel = channels.Channel
pub type Block = licenses.Block
pub type Side = licenses.Side
pub type Edge = licenses.Edge
pub type Raster = rasters.Raster
pub type Verdict = verdicts.Verdict
pub type Fault = verdicts.Fault

// Returns a verdict for each channel of the plan, in the same order.
pub fn validate(blocks: [Block], raster: Raster, plan: [Channel]) -> List<Verdict> uses nothing {
  plan.map(channel => {
    var faults = List<Fault>()
    offset = rasters.offset(raster, channel.center)
    if offset > 0 { faults.push(:off_raster(offset)) }
    if not mask_covers_bandwidth(channel) { faults.push(:mask_too_narrow) }
    faults.append(edge_faults(blocks, channel))
    if faults.is_empty() { Verdict.accepted } else { Verdict.rejected(faults) }
  })
}

fn edge_faults(blocks: [Block], channel: Channel) -> List<Fault> {
  claim result.is_empty() == any block in blocks { holds(block, channel) }

  if fits_a_block(blocks, channel) { return [] }
  block = nearest_block(blocks, channel.center) else return [:no_blocks]
  lower = Edge { block, side: :lower }
  upper = Edge { block, side: :upper }
  if channel.center < block.low { return [:outside_edge(lower)] }
  if channel.center > block.high { return [:outside_edge(upper)] }

  past_lower = reach(channel.mask.below) - (channel.center - block.low)
  past_upper = reach(channel.mask.above) - (block.high - channel.center)
  var faults = List<Fault>()
  if past_lower > 0 { faults.push(:crosses_edge(lower, past_lower)) }
  if past_upper > 0 { faults.push(:crosses_edge(upper, past_upper)) }
  faults
}
