// The harms that a coordinator must be safe from. They're stated a sliver of spectrum at a time,
// and share no definitions with the code or with rules.stet, so that a slip there can't hide here.

must be proved

import ./bandplan {
  Block, Channel, Clearance, Direction, Edge, Entry, EntryVerdict, Fault, Mask, Pair, Raster, Step,
  Width, validate, validate_entries, validate_grandfathered,
}
import ./channels { reach }
import ./grandfathered
import ./rules

pub proof fn admitting_nobody_changes_nothing(blocks: [Block], raster: Raster, plan: [Channel]) {
  claim validate(blocks, raster, plan) == validate_grandfathered(blocks, raster, plan, [])
}

pub proof fn nothing_is_sent_without_a_license(
  blocks: [Block],
  raster: Raster,
  plan: [Channel],
  cleared: [Clearance],
  i: Size,
  hertz: Int,
) {
  require i < plan.size,
    emits_in(plan[i], hertz) or needs(plan[i], 2 * hertz) or needs(plan[i], 2 * hertz + 1)

  claim if validate_grandfathered(blocks, raster, plan, cleared)[i] is :accepted {
    any block in blocks { block.low <= hertz < block.high }
  }
}

// This starts from the steps that the coordinator wrote down, and not from the mask made of them.
pub proof fn no_step_is_too_faint_to_count(
  blocks: [Block],
  raster: Raster,
  plan: [Channel],
  cleared: [Clearance],
  i: Size,
  steps: [Step],
  k: Size,
  hertz: Int,
) {
  require i < plan.size, identical(plan[i].mask, Mask.symmetric(steps))
  require k < steps.size, -steps[k].reach <= hertz - plan[i].center < steps[k].reach

  claim if validate_grandfathered(blocks, raster, plan, cleared)[i] is :accepted {
    any block in blocks { block.low <= hertz < block.high }
  }
}

pub proof fn no_spectrum_is_given_twice(
  blocks: [Block],
  raster: Raster,
  plan: [Channel],
  cleared: [Clearance],
  i: Size,
  j: Size,
  half_hertz: Int,
) {
  require i < j < plan.size, needs(plan[i], half_hertz), needs(plan[j], half_hertz)

  spec verdicts = validate_grandfathered(blocks, raster, plan, cleared)

  claim not (verdicts[i] is :accepted and verdicts[j] is :accepted)

  // Whichever is kept out, it's by the other's band.
  spec entries = rules.as_entries(plan)
  spec earlier = rules.as_entry_verdicts(verdicts)[..j]
  prove if verdicts[i] is :accepted {
    rules.band_at(entries, i, none) is some(band) and rules.is_taken(entries, earlier, band)
  }

  prove if plan[j].on_air {
    rules.band_at(entries, j, none) is some(band) and rules.is_band_on_air(entries, band)
  }
}

pub proof fn nobody_slips_off_the_raster(
  blocks: [Block],
  raster: Raster,
  plan: [Channel],
  i: Size,
) {
  require i < plan.size

  claim if validate(blocks, raster, plan)[i] is :accepted {
    any block in blocks { is_at_home(plan[i], block, raster) }
  }
}

pub proof fn nobody_slips_in_on_anothers_clearance(
  blocks: [Block],
  raster: Raster,
  plan: [Channel],
  cleared: [Clearance],
  i: Size,
) {
  require i < plan.size
  require every clearance in cleared {
    clearance.name != plan[i].name or clearance.center != plan[i].center
  }

  claim if validate_grandfathered(blocks, raster, plan, cleared)[i] is :accepted {
    any block in blocks { is_at_home(plan[i], block, raster) }
  }
}

// Where blocks overlap, an edge isn't at fault if another block carries on past it, and has all of
// the mask that the edge's own block has.
pub proof fn no_edge_is_blamed_that_may_be_crossed(
  blocks: [Block],
  raster: Raster,
  plan: [Channel],
  cleared: [Clearance],
  i: Size,
  edge: Edge,
  excess: Width,
  other: Block,
) {
  require i < plan.size, blocks.has(other), other.low <= plan[i].center <= other.high
  require match edge.side {
    :lower => licenses(other, edge.block.low - 1)
    :upper => licenses(other, edge.block.high)
  }

  require every hertz: Int {
    if emits_in(plan[i], hertz) and licenses(edge.block, hertz) { licenses(other, hertz) }
  }

  claim if validate_grandfathered(blocks, raster, plan, cleared)[i] is :rejected(faults) {
    not faults.has(:crosses_edge(edge, excess))
  }

  // `other` has the two ends of what the edge's block has of the mask, so it has more in all.
  spec channel = plan[i]
  spec lowest = max(edge.block.low, channel.center - reach(channel.mask.below))
  spec highest = min(edge.block.high, channel.center + reach(channel.mask.above)) - 1
  prove if lowest < channel.center { emits_in(channel, lowest) }
  prove if highest >= channel.center { emits_in(channel, highest) }
}

pub proof fn admitting_no_half_changes_nothing(
  blocks: [Block],
  raster: Raster,
  splits: [Width],
  plan: [Entry],
) {
  claim validate_entries(blocks, raster, splits, plan)
    == grandfathered.validate_entries(blocks, raster, splits, plan, [])
}

pub proof fn no_half_is_sent_without_a_license(
  blocks: [Block],
  raster: Raster,
  splits: [Width],
  plan: [Entry],
  cleared: [Clearance],
  i: Size,
  direction: Direction,
  hertz: Int,
) {
  require i < plan.size
  require emits_in(part(plan[i], direction), hertz)
    or needs(part(plan[i], direction), 2 * hertz)
    or needs(part(plan[i], direction), 2 * hertz + 1)

  claim if grandfathered.validate_entries(blocks, raster, splits, plan, cleared)[i] is :accepted {
    any block in blocks { licenses(block, hertz) }
  }
}

pub proof fn no_half_slips_off_its_blocks_raster(
  blocks: [Block],
  raster: Raster,
  splits: [Width],
  plan: [Entry],
  cleared: [Clearance],
  i: Size,
  direction: Direction,
) {
  require i < plan.size
  require every clearance in cleared {
    clearance.name != part(plan[i], direction).name
      or clearance.center != part(plan[i], direction).center
  }

  claim if grandfathered.validate_entries(blocks, raster, splits, plan, cleared)[i] is :accepted {
    any block in blocks { is_at_home(part(plan[i], direction), block, raster) }
  }
}

pub proof fn no_two_entries_share_spectrum(
  blocks: [Block],
  raster: Raster,
  splits: [Width],
  plan: [Entry],
  cleared: [Clearance],
  i: Size,
  first: Direction,
  j: Size,
  second: Direction,
  half_hertz: Int,
) {
  require i < j < plan.size,
    needs(part(plan[i], first), half_hertz),
    needs(part(plan[j], second), half_hertz)

  spec verdicts = grandfathered.validate_entries(blocks, raster, splits, plan, cleared)

  claim not (verdicts[i] is :accepted and verdicts[j] is :accepted)

  // Whichever is kept out, it's by the other's band.
  spec first_half: Direction? = if plan[i] is :pair(_) { some(first) } else { none }
  spec second_half: Direction? = if plan[j] is :pair(_) { some(second) } else { none }
  prove if verdicts[i] is :accepted {
    rules.band_at(plan, i, first_half) is some(band) and rules.is_taken(plan, verdicts[..j], band)
  }

  prove if is_on_air(plan[j]) {
    rules.band_at(plan, j, second_half) is some(band) and rules.is_band_on_air(plan, band)
  }
}

pub proof fn no_pair_jams_itself_or_has_a_bad_split(
  blocks: [Block],
  raster: Raster,
  splits: [Width],
  plan: [Entry],
  cleared: [Clearance],
  i: Size,
  half_hertz: Int,
) {
  require i < plan.size, plan[i] is :pair(_)

  spec transmit = part(plan[i], :transmit)
  spec receive = part(plan[i], :receive)

  claim if grandfathered.validate_entries(blocks, raster, splits, plan, cleared)[i] is :accepted {
    not (needs(transmit, half_hertz) and needs(receive, half_hertz)) and any split in splits {
      transmit.center + split == receive.center or receive.center + split == transmit.center
    }
  }
}

// An entry that would be accepted alone can only lose its place to an earlier one that's accepted,
// or to one that's on the air while it isn't. So a rejected proposal's good half keeps nobody out.
pub proof fn no_rejected_proposal_keeps_another_out(
  blocks: [Block],
  raster: Raster,
  splits: [Width],
  plan: [Entry],
  cleared: [Clearance],
  j: Size,
) {
  require j < plan.size

  spec verdicts = grandfathered.validate_entries(blocks, raster, splits, plan, cleared)
  spec alone = grandfathered.validate_entries(blocks, raster, splits, [plan[j]], cleared)

  claim if alone[0] is :accepted and verdicts[j] is not :accepted {
    any i in 0..plan.size {
      compete(plan[i], plan[j])
        and ((i < j and verdicts[i] is :accepted)
          or (is_on_air(plan[i]) and not is_on_air(plan[j])))
    }
  }
}

// A channel that's on the air, and would be accepted alone, can only lose its place to an earlier
// one that's on the air too.
pub proof fn no_proposal_costs_a_channel_on_air_its_place(
  blocks: [Block],
  raster: Raster,
  plan: [Channel],
  cleared: [Clearance],
  j: Size,
) {
  require j < plan.size, plan[j].on_air

  spec verdicts = validate_grandfathered(blocks, raster, plan, cleared)
  spec alone = validate_grandfathered(blocks, raster, [plan[j]], cleared)

  claim if alone[0] is :accepted and verdicts[j] is not :accepted {
    any i in 0..j {
      plan[i].on_air and verdicts[i] is :accepted and meet(plan[i], plan[j])
    }
  }
}

pub proof fn no_proposal_costs_an_entry_on_air_its_place(
  blocks: [Block],
  raster: Raster,
  splits: [Width],
  plan: [Entry],
  cleared: [Clearance],
  j: Size,
) {
  require j < plan.size, is_on_air(plan[j])

  spec verdicts = grandfathered.validate_entries(blocks, raster, splits, plan, cleared)
  spec alone = grandfathered.validate_entries(blocks, raster, splits, [plan[j]], cleared)

  claim if alone[0] is :accepted and verdicts[j] is not :accepted {
    any i in 0..j {
      is_on_air(plan[i]) and verdicts[i] is :accepted and compete(plan[i], plan[j])
    }
  }
}

// A channel that's on the air transmits whatever its verdict, so this doesn't look at that.
pub proof fn no_proposal_is_accepted_on_a_channel_on_air(
  blocks: [Block],
  raster: Raster,
  plan: [Channel],
  cleared: [Clearance],
  i: Size,
  j: Size,
  half_hertz: Int,
) {
  require i < plan.size, plan[i].on_air, needs(plan[i], half_hertz)
  require j < plan.size, not plan[j].on_air, needs(plan[j], half_hertz)

  claim validate_grandfathered(blocks, raster, plan, cleared)[j] is not :accepted

  // The band that's on the air is one that the proposal has to stay clear of.
  spec entries = rules.as_entries(plan)
  prove rules.band_at(entries, i, none) is some(band) and rules.is_band_on_air(entries, band)
}

pub proof fn no_proposal_is_accepted_on_an_entry_on_air(
  blocks: [Block],
  raster: Raster,
  splits: [Width],
  plan: [Entry],
  cleared: [Clearance],
  i: Size,
  first: Direction,
  j: Size,
  second: Direction,
  half_hertz: Int,
) {
  require i < plan.size, is_on_air(plan[i]), needs(part(plan[i], first), half_hertz)
  require j < plan.size, not is_on_air(plan[j]), needs(part(plan[j], second), half_hertz)

  claim grandfathered.validate_entries(blocks, raster, splits, plan, cleared)[j] is not :accepted

  // The band that's on the air is one that the proposal has to stay clear of.
  spec half: Direction? = if plan[i] is :pair(_) { some(first) } else { none }
  prove rules.band_at(plan, i, half) is some(band) and rules.is_band_on_air(plan, band)
}

// A proposal that overlaps a channel that's on the air is told of one on that side, so withdrawing
// other proposals never looks like a cure.
pub proof fn no_rejection_hides_a_channel_on_air(
  blocks: [Block],
  raster: Raster,
  plan: [Channel],
  cleared: [Clearance],
  i: Size,
  j: Size,
) {
  require i < plan.size, plan[i].on_air, j < plan.size, not plan[j].on_air, meet(plan[i], plan[j])

  claim validate_grandfathered(blocks, raster, plan, cleared)[j] is :rejected(faults)
    and any fault in faults {
      fault is :overlaps(named)
        and named.position < plan.size
        and plan[named.position].on_air
        and stands_for(plan[named.position], plan[i], plan[j])
    }

  // The band that's on the air keeps the proposal out, so the right neighbor is named on that side.
  spec entries = rules.as_entries(plan)
  spec verdicts = validate_grandfathered(blocks, raster, plan, cleared)
  spec earlier = rules.as_entry_verdicts(verdicts)[..j]
  prove rules.band_at(entries, i, none) is some(band)
    and rules.is_band_on_air(entries, band)
    and rules.keeps_out(entries, earlier, plan[j], band)

  prove verdicts[j] is :rejected(faults)
    and rules.has_neighbor_faults(entries, earlier, plan[j], faults)
    and every fault in faults {
      if fault is :overlaps(named) { rules.is_in_the_way(entries, earlier, plan[j], named) }
    }
}

pub proof fn no_rejection_hides_an_entry_on_air(
  blocks: [Block],
  raster: Raster,
  splits: [Width],
  plan: [Entry],
  cleared: [Clearance],
  i: Size,
  first: Direction,
  j: Size,
  second: Direction,
) {
  require i < plan.size, is_on_air(plan[i]), j < plan.size, not is_on_air(plan[j])
  require meet(part(plan[i], first), part(plan[j], second))

  spec verdicts = grandfathered.validate_entries(blocks, raster, splits, plan, cleared)
  spec faults = faults_of(verdicts[j], second)
  spec proposal = part(plan[j], second)

  claim any fault in faults {
    fault is :overlaps(named)
      and named.position < plan.size
      and is_on_air(plan[named.position])
      and stands_for(
        part(plan[named.position], named.half else :transmit),
        part(plan[i], first),
        proposal,
      )
  }

  // The band that's on the air keeps the proposal out, so the right neighbor is named on that side.
  spec half: Direction? = if plan[i] is :pair(_) { some(first) } else { none }
  spec earlier = verdicts[..j]
  prove rules.band_at(plan, i, half) is some(band)
    and rules.is_band_on_air(plan, band)
    and rules.keeps_out(plan, earlier, proposal, band)

  prove rules.has_neighbor_faults(plan, earlier, proposal, faults)
  prove every fault in faults {
    if fault is :overlaps(named) { rules.is_in_the_way(plan, earlier, proposal, named) }
  }
}

// Whether `named` needs some of a proposal's spectrum, and is on the same side of it as `hidden`.
spec fn stands_for(named: Channel, hidden: Channel, proposal: Channel) -> Bool {
  meet(named, proposal) and (named.center > proposal.center) == (hidden.center > proposal.center)
}

// The faults of one half of a pair, or of a single channel.
spec fn faults_of(verdict: EntryVerdict, direction: Direction) -> [Fault] {
  match verdict {
    :accepted => []
    :rejected(:single(faults)) => faults
    :rejected(:pair(faults)) => if direction is :transmit {
      faults.transmit
    } else {
      faults.receive
    }
  }
}

// One half of a pair. A single channel stands for both of its halves.
spec fn part(entry: Entry, direction: Direction) -> Channel {
  match entry {
    :single(channel) => channel
    :pair(Pair { name, transmit, receive, .. }) => {
      half = if direction is :transmit { transmit } else { receive }
      Channel { name, center: half.center, bandwidth: half.bandwidth, mask: half.mask }
    }
  }
}

spec fn is_on_air(entry: Entry) -> Bool {
  entry is :single(Channel { on_air: true, .. }) | :pair(Pair { on_air: true, .. })
}

// Whether two entries need some of the same spectrum.
spec fn compete(a: Entry, b: Entry) -> Bool {
  meet(part(a, :transmit), part(b, :transmit))
    or meet(part(a, :transmit), part(b, :receive))
    or meet(part(a, :receive), part(b, :transmit))
    or meet(part(a, :receive), part(b, :receive))
}

// Whether one channel needs the half hertz at which the other's necessary bandwidth begins.
spec fn meet(a: Channel, b: Channel) -> Bool {
  needs(a, 2 * b.center - b.bandwidth) or needs(b, 2 * a.center - a.bandwidth)
}

// Whether a block has the spectrum from `hertz` to `hertz + 1`.
spec fn licenses(block: Block, hertz: Int) -> Bool { block.low <= hertz < block.high }

// Whether one block has both all of a channel's mask, and a raster point at its center.
spec fn is_at_home(channel: Channel, block: Block, plan_raster: Raster) -> Bool {
  raster = block.raster else plan_raster
  channel.center
      == raster.origin + (channel.center - raster.origin) / raster.spacing * raster.spacing
    and every hertz: Int {
      if emits_in(channel, hertz) { licenses(block, hertz) }
    }
}

// Whether some step of a channel's mask covers the spectrum from `hertz` to `hertz + 1`.
spec fn emits_in(channel: Channel, hertz: Int) -> Bool {
  (any step in channel.mask.below { channel.center - step.reach <= hertz < channel.center })
    or any step in channel.mask.above { channel.center <= hertz < channel.center + step.reach }
}

// Whether a channel's necessary bandwidth covers the half hertz that begins at `half_hertz / 2`.
spec fn needs(channel: Channel, half_hertz: Int) -> Bool {
  2 * channel.center - channel.bandwidth <= half_hertz < 2 * channel.center + channel.bandwidth
}
