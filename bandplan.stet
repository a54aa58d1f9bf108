// Checks a band plan's channels against the blocks that an operator is licensed for.

pub module

must be proved
must only panic explicitly
must terminate

import ./channels { mask_covers_bandwidth, reach }
import ./licenses { best_block, find_holder, fits_on_a_raster }
import ./occupancy { Band, Occupancy }
import ./rasters
import ./rules
import ./verdicts

// `decide` can excuse any channel from the raster. With another way to reach it, a program could do
// that without using the opt-out, and a ban wouldn't stop it.
claim never uses decide except [validate, validate_grandfathered]

pub type Hertz = channels.Hertz
pub type Width = channels.Width
pub type Step = channels.Step
pub type Mask = channels.Mask
pub type Channel = channels.Channel
pub type Block = licenses.Block
pub type Side = licenses.Side
pub type Edge = licenses.Edge
pub type Raster = rasters.Raster
pub type Clearance = rasters.Clearance
pub type Verdict = verdicts.Verdict
pub type Fault = verdicts.Fault
pub type Neighbor = verdicts.Neighbor

// Returns a verdict for each channel of the plan, in the same order. Of two channels that overlap,
// the earlier keeps its place, unless it's rejected for a fault of its own.
pub fn validate(blocks: [Block], raster: Raster, plan: [Channel]) -> List<Verdict> uses nothing {
  claim result.size == plan.size
  claim every i in 0..plan.size { rules.is_right(blocks, raster, [], plan, result, i) }
  claim every i in 0..plan.size { rules.is_explained(blocks, raster, [], plan, result, i) }
  claim every i in 0..plan.size { rules.is_complete(blocks, raster, [], plan, result, i) }

  decide(blocks, raster, [], plan)
}

// Like `validate`, but excuses from the raster each channel whose name and center are in `cleared`.
// Every other rule still applies to those channels.
pub restricted fn validate_grandfathered(
  blocks: [Block],
  raster: Raster,
  plan: [Channel],
  cleared: [Clearance],
) -> List<Verdict> uses nothing {
  weakens "A channel that the caller lists as cleared is accepted even if it's off the raster."

  claim result.size == plan.size
  claim every i in 0..plan.size { rules.is_right(blocks, raster, cleared, plan, result, i) }
  claim every i in 0..plan.size { rules.is_explained(blocks, raster, cleared, plan, result, i) }
  claim every i in 0..plan.size { rules.is_complete(blocks, raster, cleared, plan, result, i) }

  decide(blocks, raster, cleared, plan)
}

fn decide(blocks: [Block], raster: Raster, cleared: [Clearance], plan: [Channel]) -> List<Verdict> {
  claim result.size == plan.size
  claim every i in 0..plan.size { rules.is_right(blocks, raster, cleared, plan, result, i) }
  claim every i in 0..plan.size { rules.is_explained(blocks, raster, cleared, plan, result, i) }
  claim every i in 0..plan.size { rules.is_complete(blocks, raster, cleared, plan, result, i) }

  excused = Set.of(cleared)
  rasters_vary = blocks.any(block => block.raster is not none)
  var occupied = Occupancy.new(), decided = List<Verdict>()
  for position, channel in plan {
    invariant decided.size == position

    // The occupied bands are those of the accepted channels, and no others.
    invariant every band: Band {
      occupied.has(band)
        == (band.position < position
          and decided[band.position] is :accepted
          and band == band_at(plan, band.position))
    }

    invariant every i in 0..position { rules.is_right(blocks, raster, cleared, plan, decided, i) }
    invariant every i in 0..position {
      rules.is_explained(blocks, raster, cleared, plan, decided, i)
    }

    invariant every i in 0..position {
      rules.is_complete(blocks, raster, cleared, plan, decided, i)
    }

    band = band_at(plan, position)
    is_excused = excused.has(Clearance { name: channel.name, center: channel.center })
    prove is_excused == rules.is_cleared(cleared, channel)
    var faults = own_faults(blocks, raster, rasters_vary, is_excused, channel)
    prove rules.is_in_order(plan, position, faults)

    clashes = occupied.clashes(band)
    prove every i in 0..position {
      if decided[i] is :accepted { occupied.has(band_at(plan, i)) }
    }

    prove clashes.is_empty() == rules.is_clear(plan, decided, position)
    faults.append(clashes.map(other => overlap_fault(plan, other.position)))
    prove rules.has_neighbor_faults(plan, decided, position, faults)
    prove rules.is_in_order(plan, position, faults)

    if faults.is_empty() {
      occupied.add(band)
      decided.push(:accepted)
    } else {
      decided.push(:rejected(faults))
    }
  }

  decided
}

fn band_at(plan: [Channel], position: Size) -> Band {
  require position < plan.size

  Band { position, center: plan[position].center, width: plan[position].bandwidth }
}

fn overlap_fault(plan: [Channel], position: Size) -> Fault {
  require position < plan.size

  :overlaps(Neighbor { position, name: plan[position].name })
}

// Returns a channel's faults, leaving aside its neighbors. `rasters_vary` only saves a search.
fn own_faults(
  blocks: [Block],
  raster: Raster,
  rasters_vary: Bool,
  is_excused: Bool,
  channel: Channel,
) -> List<Fault> {
  proved require rasters_vary == any block in blocks { block.raster is not none }

  claim result.is_empty() == rules.passes_alone(blocks, raster, is_excused, channel)
  claim every fault in result {
    rules.is_own_fault(blocks, raster, is_excused, channel, fault)
  }

  claim rules.has_own_faults(blocks, raster, is_excused, channel, result)
  claim rules.are_own_faults_in_order(result)

  if find_holder(blocks, channel) is some(first) {
    if is_excused or (rasters_vary and fits_on_a_raster(blocks[first..], raster, channel)) {
      return mask_faults(channel)
    }

    return raster_faults(blocks[first].raster else raster, channel) + mask_faults(channel)
  }

  blamed = best_block(blocks, channel)
  var faults = List<Fault>()
  if not is_excused {
    faults.append(raster_faults(blamed?.raster else raster, channel))
  }

  faults.append(mask_faults(channel))
  faults.append(if blamed is some(block) { edge_faults(block, channel) } else { [:no_blocks] })
  faults
}

fn raster_faults(raster: Raster, channel: Channel) -> List<Fault> {
  offset = rasters.offset(raster, channel.center)
  if offset == 0 { [] } else { [:off_raster(offset)] }
}

fn mask_faults(channel: Channel) -> List<Fault> {
  if mask_covers_bandwidth(channel) { [] } else { [:mask_too_narrow] }
}

fn edge_faults(block: Block, channel: Channel) -> List<Fault> {
  lower = Edge { block, side: :lower }
  upper = Edge { block, side: :upper }
  if channel.center < block.low { return [:outside_edge(lower)] }
  if channel.center > block.high { return [:outside_edge(upper)] }

  past_lower = reach(channel.mask.below) - (channel.center - block.low)
  past_upper = reach(channel.mask.above) - (block.high - channel.center)
  var faults = List<Fault>()
  if past_lower > 0 { faults.push(:crosses_edge(lower, past_lower)) }
  if past_upper > 0 { faults.push(:crosses_edge(upper, past_upper)) }
  faults
}
