// The opt-out for a plan that has pairs.
//
// It names `validate_grandfathered`, so that a ban on that call stops this one too. A ban refuses
// any module that names the call, even if the program never reaches that code. So this has to stay
// out of bandplan.stet and what it imports, or a program that has the ban couldn't validate at all.

pub module

must be proved
must only panic explicitly
must terminate

import ./bandplan { Block, Clearance, Entry, EntryVerdict, Raster, Width }
import ./judging
import ./rules

// `decide` can excuse any channel from the raster. With another way to reach it, a program could do
// that without using the opt-out, and a ban wouldn't stop it. The claim is here because it names
// all four calls, and bandplan.stet mustn't import this module.
claim never uses judging.decide except [
  validate_entries,
  bandplan.validate,
  bandplan.validate_entries,
  bandplan.validate_grandfathered,
]

// Like `bandplan.validate_entries`, but excuses from the raster each single channel whose name and
// center are in `cleared`, and each half whose center is there under its pair's name. Every other
// rule still applies to them, and a split is never excused.
pub restricted fn validate_entries(
  blocks: [Block],
  raster: Raster,
  splits: [Width],
  plan: [Entry],
  cleared: [Clearance],
) -> List<EntryVerdict> uses bandplan.validate_grandfathered {
  weakens "A channel or a half that the caller lists as cleared is accepted even if it's off the raster."

  claim result.size == plan.size
  claim every i in 0..plan.size {
    rules.is_right(blocks, raster, splits, cleared, plan, result, i)
  }

  // This call does no work, but it's what puts this function under the ban (test/ban.sh).
  _ = bandplan.validate_grandfathered([], raster, [], [])
  judging.decide(blocks, raster, splits, cleared, plan)
}
