// Checks a band plan's channels against the blocks that an operator is licensed for.

pub module

must be proved
must only panic explicitly
must terminate

import ./alone { own_faults }
import ./bands { Band, channel_band, overlap_fault }
import ./channels
import ./licenses
import ./mixed
import ./mixed_rules
import ./neighbors
import ./occupancy { Occupancy }
import ./on_air_bands { OnAirBands }
import ./pairs
import ./priority { judging_order }
import ./rasters
import ./rules
import ./verdicts

// `decide` can excuse any channel from the raster. With another way to reach it, a program could do
// that without using the opt-out, and a ban wouldn't stop it. grandfathered.stet has the same claim
// for `mixed.decide`.
claim never uses decide except [validate, validate_grandfathered]

pub type Hertz = channels.Hertz
pub type Width = channels.Width
pub type Step = channels.Step
pub type Mask = channels.Mask
pub type Channel = channels.Channel
pub type Direction = pairs.Direction
pub type Half = pairs.Half
pub type Pair = pairs.Pair
pub type Entry = pairs.Entry
pub type Block = licenses.Block
pub type Side = licenses.Side
pub type Edge = licenses.Edge
pub type Raster = rasters.Raster
pub type Clearance = rasters.Clearance
pub type Verdict = verdicts.Verdict
pub type Fault = verdicts.Fault
pub type Neighbor = verdicts.Neighbor
pub type EntryVerdict = verdicts.EntryVerdict
pub type Rejection = verdicts.Rejection
pub type PairFaults = verdicts.PairFaults

// Returns a verdict for each channel of the plan, in the same order. Of two channels that overlap,
// one that's on the air wins over a proposal, and otherwise the earlier wins. A proposal that's
// rejected keeps nobody out, but a channel that's on the air keeps proposals out even if it's
// rejected.
pub fn validate(blocks: [Block], raster: Raster, plan: [Channel]) -> List<Verdict> uses nothing {
  claim result.size == plan.size
  claim every i in 0..plan.size { rules.is_right(blocks, raster, [], plan, result, i) }
  claim every i in 0..plan.size { rules.is_explained(blocks, raster, [], plan, result, i) }
  claim every i in 0..plan.size { rules.is_complete(blocks, raster, [], plan, result, i) }

  decide(blocks, raster, [], plan)
}

// Like `validate`, but excuses from the raster each channel whose name and center are in `cleared`.
// Every other rule still applies to those channels.
pub restricted fn validate_grandfathered(
  blocks: [Block],
  raster: Raster,
  plan: [Channel],
  cleared: [Clearance],
) -> List<Verdict> uses nothing {
  weakens "A channel that the caller lists as cleared is accepted even if it's off the raster."

  claim result.size == plan.size
  claim every i in 0..plan.size { rules.is_right(blocks, raster, cleared, plan, result, i) }
  claim every i in 0..plan.size { rules.is_explained(blocks, raster, cleared, plan, result, i) }
  claim every i in 0..plan.size { rules.is_complete(blocks, raster, cleared, plan, result, i) }

  decide(blocks, raster, cleared, plan)
}

// Like `validate`, for a plan that mixes single channels and pairs. A pair is accepted whole or not
// at all, and only if the distance between its centers is one of `splits`.
pub fn validate_entries(
  blocks: [Block],
  raster: Raster,
  splits: [Width],
  plan: [Entry],
) -> List<EntryVerdict> uses nothing {
  claim result.size == plan.size
  claim every i in 0..plan.size {
    mixed_rules.is_right(blocks, raster, splits, [], plan, result, i)
  }

  mixed.decide(blocks, raster, splits, [], plan)
}

fn decide(blocks: [Block], raster: Raster, cleared: [Clearance], plan: [Channel]) -> List<Verdict> {
  claim result.size == plan.size
  claim every i in 0..plan.size { rules.is_right(blocks, raster, cleared, plan, result, i) }
  claim every i in 0..plan.size { rules.is_explained(blocks, raster, cleared, plan, result, i) }
  claim every i in 0..plan.size { rules.is_complete(blocks, raster, cleared, plan, result, i) }

  excused = Set.of(cleared)
  licensed = licenses.Licenses.new(blocks, raster)
  on_air = OnAirBands.of(bands_on_air(plan))
  var occupied = Occupancy.new()

  // Until its turn, a channel counts as rejected, and so occupies nothing.
  var decided = List.filled(plan.size, Verdict.rejected([]))
  order = judging_order(plan.map(channel => channel.on_air))
  for turn, position in order {
    invariant decided.size == plan.size

    // The occupied bands are those of the accepted channels, and no others.
    invariant every band: Band {
      occupied.has(band)
        == (band.position < plan.size
          and decided[band.position] is :accepted
          and band == channel_band(band.position, plan[band.position]))
    }

    invariant every i in order[turn..] { decided[i] is not :accepted }
    invariant every i in order[..turn] { rules.is_right(blocks, raster, cleared, plan, decided, i) }
    invariant every i in order[..turn] {
      rules.is_explained(blocks, raster, cleared, plan, decided, i)
    }

    invariant every i in order[..turn] {
      rules.is_complete(blocks, raster, cleared, plan, decided, i)
    }

    // All that's been accepted so far has priority over this channel.
    prove every i in order[..turn] { rules.outranks(plan, i, position) }
    prove every i in 0..plan.size {
      if decided[i] is :accepted { rules.outranks(plan, i, position) }
    }

    channel = plan[position]
    band = channel_band(position, channel)
    is_excused = excused.has(Clearance { name: channel.name, center: channel.center })
    prove is_excused == rules.is_cleared(cleared, channel)
    var faults = own_faults(licensed, is_excused, channel)
    prove rules.is_in_order(plan, position, faults)

    clashes = neighbors.clashes(on_air, occupied, channel.on_air, band)
    prove every i in 0..plan.size {
      if decided[i] is :accepted { occupied.has(channel_band(i, plan[i])) }
    }

    prove every i in 0..plan.size {
      if plan[i].on_air { on_air.has(channel_band(i, plan[i])) }
    }

    prove every i in 0..plan.size {
      if rules.keeps_out(plan, decided, i, position) {
        neighbors.keeps_out(on_air, occupied, channel.on_air, band, channel_band(i, plan[i]))
          and not clashes.is_empty()
      }
    }

    prove every other in clashes {
      rules.is_in_the_way(plan, decided, position, Neighbor {
        position: other.position,
        name: plan[other.position].name,
      })
    }

    prove clashes.is_empty() == rules.is_clear(plan, decided, position)
    faults.append(clashes.map(other => overlap_fault(other)))
    prove every other in clashes { faults.has(overlap_fault(other)) }
    prove every i in 0..plan.size {
      if rules.keeps_out(plan, decided, i, position) {
        any other in clashes {
          (plan[other.position].center > channel.center) == (plan[i].center > channel.center)
        }
      }
    }

    prove rules.has_neighbor_faults(plan, decided, position, faults)
    prove rules.is_in_order(plan, position, faults)

    if faults.is_empty() {
      occupied.add(band)
      decided[position] = :accepted
    } else {
      decided[position] = :rejected(faults)
    }

    // This verdict makes no difference to who keeps out the channels that were judged earlier.
    prove every i in order[..turn + 1] { not rules.outranks(plan, position, i) }
    prove rules.is_explained(blocks, raster, cleared, plan, decided, position)
  }

  decided
}

fn bands_on_air(plan: [Channel]) -> List<Band> {
  claim every band: Band {
    result.has(band)
      == (band.position < plan.size
        and plan[band.position].on_air
        and band == channel_band(band.position, plan[band.position]))
  }

  var bands = List<Band>()
  for position, channel in plan {
    if channel.on_air { bands.push(channel_band(position, channel)) }
  }

  bands
}
