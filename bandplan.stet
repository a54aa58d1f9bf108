// Checks a band plan's channels against the blocks that an operator is licensed for.

pub module

must be proved
must only panic explicitly
must terminate

import ./channels
import ./judging
import ./licenses
import ./pairs
import ./rasters
import ./rules { as_entries, as_entry_verdicts }
import ./verdicts

pub type Hertz = channels.Hertz
pub type Width = channels.Width
pub type Step = channels.Step
pub type Mask = channels.Mask
pub type Channel = channels.Channel
pub type Direction = pairs.Direction
pub type Half = pairs.Half
pub type Pair = pairs.Pair
pub type Entry = pairs.Entry
pub type Block = licenses.Block
pub type Side = licenses.Side
pub type Edge = licenses.Edge
pub type Raster = rasters.Raster
pub type Clearance = rasters.Clearance
pub type Verdict = verdicts.Verdict
pub type Fault = verdicts.Fault
pub type Neighbor = verdicts.Neighbor
pub type EntryVerdict = verdicts.EntryVerdict
pub type Rejection = verdicts.Rejection
pub type PairFaults = verdicts.PairFaults

// Returns a verdict for each channel of the plan, in the same order. Of two channels that overlap,
// one that's on the air wins over a proposal, and otherwise the earlier wins. A proposal that's
// rejected keeps nobody out, but a channel that's on the air keeps proposals out even if it's
// rejected.
pub fn validate(blocks: [Block], raster: Raster, plan: [Channel]) -> List<Verdict> uses nothing {
  claim result.size == plan.size
  claim every i in 0..plan.size {
    rules.is_right(blocks, raster, [], [], as_entries(plan), as_entry_verdicts(result), i)
  }

  judging.decide(blocks, raster, [], [], plan)
}

// Like `validate`, but excuses from the raster each channel whose name and center are in `cleared`.
// Every other rule still applies to those channels.
pub restricted fn validate_grandfathered(
  blocks: [Block],
  raster: Raster,
  plan: [Channel],
  cleared: [Clearance],
) -> List<Verdict> uses nothing {
  weakens "A channel that the caller lists as cleared is accepted even if it's off the raster."

  claim result.size == plan.size
  claim every i in 0..plan.size {
    rules.is_right(blocks, raster, [], cleared, as_entries(plan), as_entry_verdicts(result), i)
  }

  judging.decide(blocks, raster, [], cleared, plan)
}

// Like `validate`, for a plan that mixes single channels and pairs. A pair is accepted whole or not
// at all, and only if the distance between its centers is one of `splits`.
pub fn validate_entries(
  blocks: [Block],
  raster: Raster,
  splits: [Width],
  plan: [Entry],
) -> List<EntryVerdict> uses nothing {
  claim result.size == plan.size
  claim every i in 0..plan.size { rules.is_right(blocks, raster, splits, [], plan, result, i) }

  judging.decide(blocks, raster, splits, [], plan)
}
