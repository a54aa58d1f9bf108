// Compares the package with a slow model that visits the spectrum a sliver at a time. The numbers
// are small, so that generated blocks and channels often touch, tie and overlap.

import bandplan {
  Block, Channel, Clearance, Fault, Mask, Raster, Verdict, validate, validate_grandfathered,
}
import ./samples { steps }

type Frequency = Int where 0 <= it <= 40
type Reach = Int where 0 <= it <= 6
type Narrow = Int where 1 <= it <= 5

data Licensed { low: Frequency, extra_width: Frequency }

data Planned {
  center: Frequency,
  bandwidth: Narrow,
  below: (Reach, Reach),
  above: (Reach, Reach),
  is_cleared: Bool,
}

type Rule = raster | mask | edge | neighbor

fn rule_of(fault: Fault) -> Rule {
  match fault {
    :off_raster(_) => :raster
    :mask_too_narrow => :mask
    :crosses_edge(_, _) | :outside_edge(_) | :no_blocks => :edge
    :overlaps(_) => :neighbor
  }
}

fn rules_named(verdict: Verdict) -> Set<Rule> {
  match verdict {
    :accepted => Set()
    :rejected(faults) => Set.of(faults.map(rule_of))
  }
}

// The half hertz that a channel's necessary bandwidth takes up.
fn needed(channel: Channel) -> Set<Int> {
  Set.of(List.filled_by(2 * channel.bandwidth, i => 2 * channel.center - channel.bandwidth + i))
}

// The half hertz that are under some step of a channel's mask.
fn masked(channel: Channel) -> Set<Int> {
  var slivers = Set<Int>()
  for step in channel.mask.below {
    for i in 0..2 * step.reach { _ = slivers.add(2 * channel.center - 1 - i) }
  }

  for step in channel.mask.above {
    for i in 0..2 * step.reach { _ = slivers.add(2 * channel.center + i) }
  }

  slivers
}

// Returns the rules that each channel breaks.
fn model(
  blocks: [Block],
  raster: Raster,
  plan: [Channel],
  cleared: [Clearance],
) -> List<Set<Rule>> {
  points = List.filled_by(81, i => raster.origin + (i - 40) * raster.spacing)
  var taken = Set<Int>(), all_broken = List<Set<Rule>>()
  for channel in plan {
    is_cleared = cleared.any(each => each.name == channel.name and each.center == channel.center)
    is_licensed = blocks.any(block => {
      block.low <= channel.center <= block.high
        and masked(channel).all(sliver => 2 * block.low <= sliver < 2 * block.high)
    })

    var broken = Set<Rule>()
    if not points.has(channel.center) and not is_cleared { _ = broken.add(:raster) }
    if not masked(channel).has_all(needed(channel)) { _ = broken.add(:mask) }
    if not is_licensed { _ = broken.add(:edge) }
    if taken.has_any(needed(channel)) { _ = broken.add(:neighbor) }
    if broken.is_empty() { taken.add_all(needed(channel)) }
    all_broken.push(broken)
  }

  all_broken
}

test "each verdict names just the rules that the model finds broken" (
  licensed: List<Licensed>,
  origin: Frequency,
  spacing: Narrow,
  planned: List<Planned>,
) {
  blocks = licensed.map(b => Block { name: "", low: b.low, high: b.low + 1 + b.extra_width })
  raster = Raster { origin, spacing }
  var plan = List<Channel>(), cleared = List<Clearance>()
  for position, p in planned {
    name = "{position % 3}"
    mask = Mask { below: steps([p.below.0, p.below.1]), above: steps([p.above.0, p.above.1]) }
    plan.push(Channel { name, center: p.center, bandwidth: p.bandwidth, mask })
    if p.is_cleared { cleared.push(Clearance { name, center: p.center }) }
  }

  expect validate(blocks, raster, plan).map(rules_named) == model(blocks, raster, plan, [])
  expect validate_grandfathered(blocks, raster, plan, cleared).map(rules_named)
    == model(blocks, raster, plan, cleared)
}
