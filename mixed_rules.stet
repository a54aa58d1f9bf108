// The rules that verdicts on a plan with pairs are proved to follow. None of this runs. Each is
// about one entry. `ahead` has the verdicts on the entries that outrank it, each at its position in
// the plan, and counts every other entry as rejected.

import ./bands { Band }
import ./channels { Channel, Width }
import ./licenses { Block }
import ./pairs { Direction, Entry, Half, Pair }
import ./rasters { Clearance, Raster }
import ./rules
import ./verdicts { EntryVerdict, Fault, Neighbor }

// Whether an entry is accepted just if it breaks no rule, and a rejection gives just its faults.
pub spec fn is_right(
  blocks: [Block],
  raster: Raster,
  splits: [Width],
  cleared: [Clearance],
  plan: [Entry],
  decided: [EntryVerdict],
  position: Int,
) -> Bool {
  require 0 <= position < plan.size, decided.size == plan.size

  ahead = ahead_of(plan, decided, position)
  verdict = decided[position]
  match plan[position] {
    :single(channel) => is_right_for_single(blocks, raster, cleared, plan, ahead, channel, verdict)
    :pair(pair) => is_right_for_pair(blocks, raster, splits, cleared, plan, ahead, pair, verdict)
  }
}

pub spec fn ahead_of(plan: [Entry], decided: [EntryVerdict], position: Int) -> [EntryVerdict] {
  require 0 <= position < plan.size, decided.size == plan.size

  range_list(0, plan.size).map(other => if outranks(plan, other, position) {
    decided[other]
  } else {
    EntryVerdict.rejected(:single([]))
  })
}

// Whether the entry at `a` has priority over the one at `b`. One that's on the air has it over a
// proposal, and otherwise the earlier has it.
pub spec fn outranks(plan: [Entry], a: Int, b: Int) -> Bool {
  require 0 <= a < plan.size, 0 <= b < plan.size

  if is_on_air(plan[a]) == is_on_air(plan[b]) { a < b } else { is_on_air(plan[a]) }
}

spec fn is_on_air(entry: Entry) -> Bool {
  match entry {
    :single(channel) => channel.on_air
    :pair(pair) => pair.on_air
  }
}

pub spec fn is_right_for_single(
  blocks: [Block],
  raster: Raster,
  cleared: [Clearance],
  plan: [Entry],
  ahead: [EntryVerdict],
  channel: Channel,
  verdict: EntryVerdict,
) -> Bool {
  is_good = passes(blocks, raster, cleared, plan, ahead, channel)
  match verdict {
    :accepted => is_good
    :rejected(:single(faults)) =>
      not is_good and are_its_faults(blocks, raster, cleared, plan, ahead, channel, faults)
    :rejected(:pair(_)) => false
  }
}

pub spec fn is_right_for_pair(
  blocks: [Block],
  raster: Raster,
  splits: [Width],
  cleared: [Clearance],
  plan: [Entry],
  ahead: [EntryVerdict],
  pair: Pair,
  verdict: EntryVerdict,
) -> Bool {
  transmit = channel_of(pair, pair.transmit)
  receive = channel_of(pair, pair.receive)
  split = (transmit.center - receive.center).abs()
  is_allowed = any allowed in splits { allowed == split }
  halves_overlap = rules.bandwidths_overlap(transmit, receive)
  is_good = passes(blocks, raster, cleared, plan, ahead, transmit)
    and passes(blocks, raster, cleared, plan, ahead, receive)
    and is_allowed
    and not halves_overlap

  match verdict {
    :accepted => is_good
    :rejected(:single(_)) => false
    :rejected(:pair(faults)) => not is_good
      and are_its_faults(blocks, raster, cleared, plan, ahead, transmit, faults.transmit)
      and are_its_faults(blocks, raster, cleared, plan, ahead, receive, faults.receive)
      and (if faults.bad_split is some(given) {
        given == split and not is_allowed
      } else {
        is_allowed
      })
      and faults.halves_overlap == halves_overlap
  }
}

// Whether a single channel or a half breaks no rule.
pub spec fn passes(
  blocks: [Block],
  raster: Raster,
  cleared: [Clearance],
  plan: [Entry],
  ahead: [EntryVerdict],
  channel: Channel,
) -> Bool {
  rules.passes_alone(blocks, raster, rules.is_cleared(cleared, channel), channel)
    and every band: Band { not keeps_out(plan, ahead, channel, band) }
}

// Whether the faults of a single channel or a half are all true, leave out no rule that it breaks,
// and are in order.
pub spec fn are_its_faults(
  blocks: [Block],
  raster: Raster,
  cleared: [Clearance],
  plan: [Entry],
  ahead: [EntryVerdict],
  channel: Channel,
  faults: [Fault],
) -> Bool {
  is_excused = rules.is_cleared(cleared, channel)
  (every fault in faults {
    if fault is :overlaps(neighbor) {
      is_in_the_way(plan, ahead, channel, neighbor)
    } else {
      rules.is_own_fault(blocks, raster, is_excused, channel, fault)
    }
  })
    and faults.is_empty() == passes(blocks, raster, cleared, plan, ahead, channel)
    and rules.has_own_faults(blocks, raster, is_excused, channel, faults)
    and has_neighbor_faults(plan, ahead, channel, faults)
    and is_in_order(plan, channel, faults)
}

// Whether a band is the necessary bandwidth of an accepted channel, or of an accepted pair's half.
pub spec fn is_taken(plan: [Entry], ahead: [EntryVerdict], band: Band) -> Bool {
  band.position < ahead.size
    and ahead[band.position] is :accepted
    and band_at(plan, band.position, band.half) == band
}

// Whether a band is the necessary bandwidth of a channel or a half that's on the air. Its verdict
// makes no difference.
pub spec fn is_band_on_air(plan: [Entry], band: Band) -> Bool {
  band_at(plan, band.position, band.half) == band and is_on_air(plan[band.position])
}

// Whether a channel is a proposal, or half of one, that overlaps a band which is on the air.
spec fn is_on_top_of(plan: [Entry], channel: Channel, band: Band) -> Bool {
  not channel.on_air and is_band_on_air(plan, band) and overlaps(band, channel)
}

pub spec fn keeps_out(plan: [Entry], ahead: [EntryVerdict], channel: Channel, band: Band) -> Bool {
  is_on_top_of(plan, channel, band) or (is_taken(plan, ahead, band) and overlaps(band, channel))
}

// Whether a neighbor keeps a channel out, and is the one to name on its side. If the channel is on
// top of any bands there that are on the air, it's the one of those that comes first. Otherwise no
// other that's accepted is between them.
pub spec fn is_in_the_way(
  plan: [Entry],
  ahead: [EntryVerdict],
  channel: Channel,
  neighbor: Neighbor,
) -> Bool {
  named = band_at(plan, neighbor.position, neighbor.half) else return false
  keeps_out(plan, ahead, channel, named)
    and named.name == neighbor.name
    and (every other: Band {
      if is_on_top_of(plan, channel, other)
          and (other.center > channel.center) == (named.center > channel.center) {
        is_band_on_air(plan, named) and not comes_first(other, named, channel)
      }
    })
    and (is_on_top_of(plan, channel, named) or every other: Band {
      if is_taken(plan, ahead, other) {
        not (named.center < other.center <= channel.center
          or channel.center < other.center < named.center)
      }
    })
}

// Of two bands on the air on one side of a proposal, whether to name `a` rather than `b`.
spec fn comes_first(a: Band, b: Band, proposal: Channel) -> Bool {
  lead = if a.center > proposal.center {
    (2 * b.center - b.width) - (2 * a.center - a.width)
  } else {
    (2 * a.center + a.width) - (2 * b.center + b.width)
  }

  if lead != 0 { return lead > 0 }
  a.position < b.position
    or (a.position == b.position and a.half == :transmit and b.half == :receive)
}

// Whether a neighbor is named on each side where something keeps a channel out.
pub spec fn has_neighbor_faults(
  plan: [Entry],
  ahead: [EntryVerdict],
  channel: Channel,
  faults: [Fault],
) -> Bool {
  every band: Band {
    if keeps_out(plan, ahead, channel, band) {
      any fault in faults {
        fault is :overlaps(neighbor)
          and is_above(plan, neighbor, channel) == (band.center > channel.center)
      }
    }
  }
}

pub spec fn is_in_order(plan: [Entry], channel: Channel, faults: [Fault]) -> Bool {
  every i in 1..faults.size {
    rank(plan, channel, faults[i - 1]) < rank(plan, channel, faults[i])
  }
}

spec fn rank(plan: [Entry], channel: Channel, fault: Fault) -> Int {
  if fault is :overlaps(neighbor) and is_above(plan, neighbor, channel) {
    5
  } else {
    rules.own_rank(fault)
  }
}

spec fn is_above(plan: [Entry], neighbor: Neighbor, channel: Channel) -> Bool {
  band_at(plan, neighbor.position, neighbor.half) is some(band) and band.center > channel.center
}

// The necessary bandwidth of a single channel or a half, if the plan has one there.
pub spec fn band_at(plan: [Entry], position: Size, half: Direction?) -> Band? {
  if position >= plan.size { return none }
  match plan[position] {
    :single(channel) => if half is none {
      Band {
        position,
        name: channel.name,
        half,
        center: channel.center,
        width: channel.bandwidth,
        on_air: channel.on_air,
      }
    } else {
      none
    }
    :pair(pair) => {
      direction = half else return none
      chosen = if direction is :transmit { pair.transmit } else { pair.receive }
      Band {
        position,
        name: pair.name,
        half,
        center: chosen.center,
        width: chosen.bandwidth,
        on_air: pair.on_air,
      }
    }
  }
}

pub spec fn channel_of(pair: Pair, half: Half) -> Channel {
  Channel {
    name: pair.name,
    center: half.center,
    bandwidth: half.bandwidth,
    mask: half.mask,
    on_air: pair.on_air,
  }
}

spec fn overlaps(band: Band, channel: Channel) -> Bool {
  2 * (band.center - channel.center).abs() < band.width + channel.bandwidth
}
