// Gives the wording of a plan's verdicts in the repeater band of samples.tests, and checks that
// every call which can take the plan says the same.

import bandplan {
  Block, Channel, Clearance, Entry, Width, validate, validate_entries, validate_grandfathered,
}
import grandfathered
import ./samples { duplex_blocks, duplex_raster }

pub const overlap = "its necessary bandwidth overlaps that of"

pub fn printed(plan: [Channel], cleared: [Clearance] = []) -> List<Text> {
  printed_entries(plan.map(channel => Entry.single(channel)), cleared)
}

pub fn printed_entries(
  plan: [Entry],
  cleared: [Clearance] = [],
  splits: [Width] = [5_000_000],
  blocks: [Block] = duplex_blocks,
) -> List<Text> {
  verdicts = grandfathered.validate_entries(blocks, duplex_raster, splits, plan, cleared)
  if cleared.is_empty() {
    expect validate_entries(blocks, duplex_raster, splits, plan) == verdicts
  }

  texts = verdicts.map(verdict => "{verdict}")
  channels = plan.filter_map(entry => if entry is :single(channel) { some(channel) } else { none })
  if channels.size == plan.size {
    admitting = validate_grandfathered(blocks, duplex_raster, channels, cleared)
    if cleared.is_empty() {
      expect validate(blocks, duplex_raster, channels) == admitting
    }

    expect admitting.map(verdict => "{verdict}") == texts
  }

  texts
}
