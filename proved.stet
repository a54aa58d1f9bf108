// The harms that a coordinator must be safe from. They're stated a sliver of spectrum at a time,
// and share no definitions with the code or with rules.stet, so that a slip there can't hide here.

must be proved

import ./bandplan {
  Block, Channel, Clearance, Edge, Mask, Raster, Step, Width, validate, validate_grandfathered,
}
import ./channels { reach }

pub proof fn admitting_nobody_changes_nothing(blocks: [Block], raster: Raster, plan: [Channel]) {
  claim validate(blocks, raster, plan) == validate_grandfathered(blocks, raster, plan, [])
}

pub proof fn nothing_is_sent_without_a_license(
  blocks: [Block],
  raster: Raster,
  plan: [Channel],
  cleared: [Clearance],
  i: Size,
  hertz: Int,
) {
  require i < plan.size,
    emits_in(plan[i], hertz) or needs(plan[i], 2 * hertz) or needs(plan[i], 2 * hertz + 1)

  claim if validate_grandfathered(blocks, raster, plan, cleared)[i] is :accepted {
    any block in blocks { block.low <= hertz < block.high }
  }
}

// This starts from the steps that the coordinator wrote down, and not from the mask made of them.
pub proof fn no_step_is_too_faint_to_count(
  blocks: [Block],
  raster: Raster,
  plan: [Channel],
  cleared: [Clearance],
  i: Size,
  steps: [Step],
  k: Size,
  hertz: Int,
) {
  require i < plan.size, identical(plan[i].mask, Mask.symmetric(steps))
  require k < steps.size, -steps[k].reach <= hertz - plan[i].center < steps[k].reach

  claim if validate_grandfathered(blocks, raster, plan, cleared)[i] is :accepted {
    any block in blocks { block.low <= hertz < block.high }
  }
}

pub proof fn no_spectrum_is_given_twice(
  blocks: [Block],
  raster: Raster,
  plan: [Channel],
  cleared: [Clearance],
  i: Size,
  j: Size,
  half_hertz: Int,
) {
  require i < j < plan.size, needs(plan[i], half_hertz), needs(plan[j], half_hertz)

  spec verdicts = validate_grandfathered(blocks, raster, plan, cleared)

  claim not (verdicts[i] is :accepted and verdicts[j] is :accepted)
}

pub proof fn nobody_slips_off_the_raster(
  blocks: [Block],
  raster: Raster,
  plan: [Channel],
  i: Size,
) {
  require i < plan.size

  claim if validate(blocks, raster, plan)[i] is :accepted {
    any block in blocks { is_at_home(plan[i], block, raster) }
  }
}

pub proof fn nobody_slips_in_on_anothers_clearance(
  blocks: [Block],
  raster: Raster,
  plan: [Channel],
  cleared: [Clearance],
  i: Size,
) {
  require i < plan.size
  require every clearance in cleared {
    clearance.name != plan[i].name or clearance.center != plan[i].center
  }

  claim if validate_grandfathered(blocks, raster, plan, cleared)[i] is :accepted {
    any block in blocks { is_at_home(plan[i], block, raster) }
  }
}

// Where blocks overlap, an edge isn't at fault if another block carries on past it, and has all of
// the mask that the edge's own block has.
pub proof fn no_edge_is_blamed_that_may_be_crossed(
  blocks: [Block],
  raster: Raster,
  plan: [Channel],
  cleared: [Clearance],
  i: Size,
  edge: Edge,
  excess: Width,
  other: Block,
) {
  require i < plan.size, blocks.has(other), other.low <= plan[i].center <= other.high
  require match edge.side {
    :lower => licenses(other, edge.block.low - 1)
    :upper => licenses(other, edge.block.high)
  }

  require every hertz: Int {
    if emits_in(plan[i], hertz) and licenses(edge.block, hertz) { licenses(other, hertz) }
  }

  claim if validate_grandfathered(blocks, raster, plan, cleared)[i] is :rejected(faults) {
    not faults.has(:crosses_edge(edge, excess))
  }

  // `other` has the two ends of what the edge's block has of the mask, so it has more in all.
  spec channel = plan[i]
  spec lowest = max(edge.block.low, channel.center - reach(channel.mask.below))
  spec highest = min(edge.block.high, channel.center + reach(channel.mask.above)) - 1
  prove if lowest < channel.center { emits_in(channel, lowest) }
  prove if highest >= channel.center { emits_in(channel, highest) }
}

// Whether a block has the spectrum from `hertz` to `hertz + 1`.
spec fn licenses(block: Block, hertz: Int) -> Bool { block.low <= hertz < block.high }

// Whether one block has both all of a channel's mask, and a raster point at its center.
spec fn is_at_home(channel: Channel, block: Block, plan_raster: Raster) -> Bool {
  raster = block.raster else plan_raster
  channel.center
      == raster.origin + (channel.center - raster.origin) / raster.spacing * raster.spacing
    and every hertz: Int {
      if emits_in(channel, hertz) { licenses(block, hertz) }
    }
}

// Whether some step of a channel's mask covers the spectrum from `hertz` to `hertz + 1`.
spec fn emits_in(channel: Channel, hertz: Int) -> Bool {
  (any step in channel.mask.below { channel.center - step.reach <= hertz < channel.center })
    or any step in channel.mask.above { channel.center <= hertz < channel.center + step.reach }
}

// Whether a channel's necessary bandwidth covers the half hertz that begins at `half_hertz / 2`.
spec fn needs(channel: Channel, half_hertz: Int) -> Bool {
  2 * channel.center - channel.bandwidth <= half_hertz < 2 * channel.center + channel.bandwidth
}
