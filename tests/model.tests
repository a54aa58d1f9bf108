// Compares the package with a slow model that visits the spectrum a sliver at a time. The numbers
// are small, so that generated blocks and channels often touch, tie and overlap. The package also
// gets each plan stretched to real frequencies, and its verdicts have to stretch to match.

import bandplan {
  Block, Channel, Clearance, Edge, Fault, Mask, Neighbor, Raster, Verdict, validate,
  validate_grandfathered,
}
import ./samples { lower, steps, upper }

type Frequency = Int where 0 <= it <= 40
type Reach = Int where 0 <= it <= 6
type Narrow = Int where 1 <= it <= 5

data Licensed { low: Frequency, extra_width: Frequency, raster: (Frequency, Narrow)? }

data Planned {
  center: Frequency,
  bandwidth: Narrow,
  below: (Reach, Reach),
  above: (Reach, Reach),
  is_cleared: Bool,
}

fn Licensed.block(self) -> Block {
  raster = @raster.map(((origin, spacing)) => Raster { origin, spacing })
  Block { name: "", low: @low, high: @low + 1 + @extra_width, raster }
}

// The half hertz that a channel's necessary bandwidth takes up.
fn needed(channel: Channel) -> Set<Int> {
  Set.of(List.filled_by(2 * channel.bandwidth, i => 2 * channel.center - channel.bandwidth + i))
}

// The half hertz that are under some step of a channel's mask.
fn masked(channel: Channel) -> Set<Int> {
  var slivers = Set<Int>()
  for step in channel.mask.below {
    for i in 0..2 * step.reach { _ = slivers.add(2 * channel.center - 1 - i) }
  }

  for step in channel.mask.above {
    for i in 0..2 * step.reach { _ = slivers.add(2 * channel.center + i) }
  }

  slivers
}

fn has_center(block: Block, center: Int) -> Bool { block.low <= center <= block.high }

fn has_sliver(block: Block, sliver: Int) -> Bool { 2 * block.low <= sliver < 2 * block.high }

fn edge_faults(blocks: [Block], channel: Channel) -> List<Fault> {
  slivers = masked(channel)
  around = blocks.filter(block => has_center(block, channel.center))
  best = around.min_by(block => slivers.count(sliver => not has_sliver(block, sliver)))
  if best is some(block) {
    under = slivers.count(sliver => sliver < 2 * block.low) / 2
    over = slivers.count(sliver => sliver >= 2 * block.high) / 2
    var faults = List<Fault>()
    if under > 0 { faults.push(:crosses_edge(lower(block), under)) }
    if over > 0 { faults.push(:crosses_edge(upper(block), over)) }
    return faults
  }

  // This walks outward from the center until it meets an edge.
  for away in 1..=40 {
    for block in blocks {
      if block.low == channel.center + away { return [:outside_edge(lower(block))] }
      if block.high == channel.center - away { return [:outside_edge(upper(block))] }
    }
  }

  [:no_blocks]
}

fn offset(raster: Raster, center: Int) -> Int {
  points = List.filled_by(81, i => raster.origin + (i - 40) * raster.spacing)
  center - (points.last_where(point => point <= center) else panic("too few points"))
}

fn raster_faults(blocks: [Block], raster: Raster, channel: Channel) -> List<Fault> {
  judges: List<Block> = match edge_faults(blocks, channel) {
    [:crosses_edge(edge, _), ..] | [:outside_edge(edge), ..] => [edge.block]
    else => blocks.filter(block => edge_faults([block], channel).is_empty())
  }

  var offsets = judges.map(block => offset(block.raster else raster, channel.center))
  if blocks.is_empty() { offsets.push(offset(raster, channel.center)) }
  if offsets.has(0) { [] } else { [:off_raster(offsets[0])] }
}

// `owners` has the position of the accepted channel that takes up each half hertz.
fn neighbor_faults(plan: [Channel], owners: Map<Int, Size>, channel: Channel) -> List<Fault> {
  met = needed(channel).keys().sorted().filter_map(sliver => owners.get(sliver))
  below = met.filter(position => plan[position].center <= channel.center)
  above = met.filter(position => plan[position].center > channel.center)
  (below.last_items(1) + above.first_items(1)).map(position => Fault.overlaps(Neighbor {
    position,
    name: plan[position].name,
  }))
}

fn model(blocks: [Block], raster: Raster, plan: [Channel], cleared: [Clearance]) -> List<Verdict> {
  var owners = Map<Int, Size>(), verdicts = List<Verdict>()
  for position, channel in plan {
    is_cleared = cleared.any(each => each.name == channel.name and each.center == channel.center)
    var faults = List<Fault>()
    if not is_cleared { faults.append(raster_faults(blocks, raster, channel)) }
    if not masked(channel).has_all(needed(channel)) { faults.push(:mask_too_narrow) }
    faults.append(edge_faults(blocks, channel) + neighbor_faults(plan, owners, channel))
    if faults.is_empty() {
      for sliver in needed(channel) { owners[sliver] = position }
      verdicts.push(:accepted)
    } else {
      verdicts.push(:rejected(faults))
    }
  }

  verdicts
}

// Moves the model's 0 Hz to `start`, and stretches each of its hertz to `unit`.
data Scale { start: Int, unit: Int }

const as_modeled = Scale { start: 0, unit: 1 }
const repeaters = Scale { start: 442_000_000, unit: 6_250 }
const microwave = Scale { start: 71_000_000_000, unit: 125_000_001 }

fn Scale.at(self, frequency: Int) -> Int { @start + frequency * @unit }

fn Scale.raster(self, raster: Raster) -> Raster {
  Raster { origin: @at(raster.origin), spacing: raster.spacing * @unit }
}

fn Scale.block(self, block: Block) -> Block {
  raster = block.raster.map(own => @raster(own))
  Block { ..block, low: @at(block.low), high: @at(block.high), raster }
}

fn Scale.edge(self, edge: Edge) -> Edge { Edge { ..edge, block: @block(edge.block) } }

fn Scale.channel(self, channel: Channel) -> Channel {
  mask = Mask {
    below: steps(channel.mask.below.map(step => step.reach * @unit)),
    above: steps(channel.mask.above.map(step => step.reach * @unit)),
  }

  Channel { ..channel, center: @at(channel.center), bandwidth: channel.bandwidth * @unit, mask }
}

fn Scale.fault(self, fault: Fault) -> Fault {
  match fault {
    :off_raster(offset) => :off_raster(offset * @unit)
    :crosses_edge(edge, excess) => :crosses_edge(@edge(edge), excess * @unit)
    :outside_edge(edge) => :outside_edge(@edge(edge))
    :mask_too_narrow | :no_blocks | :overlaps(_) => fault
  }
}

fn Scale.verdict(self, verdict: Verdict) -> Verdict {
  match verdict {
    :accepted => :accepted
    :rejected(faults) => :rejected(faults.map(fault => @fault(fault)))
  }
}

test "each verdict is exactly the model's, at any scale" (
  licensed: List<Licensed>,
  origin: Frequency,
  spacing: Narrow,
  planned: List<Planned>,
) {
  blocks = licensed.map(b => b.block())
  raster = Raster { origin, spacing }
  var plan = List<Channel>(), cleared = List<Clearance>()
  for position, p in planned {
    name = "{position % 3}"
    mask = Mask { below: steps([p.below.0, p.below.1]), above: steps([p.above.0, p.above.1]) }
    plan.push(Channel { name, center: p.center, bandwidth: p.bandwidth, mask })
    if p.is_cleared { cleared.push(Clearance { name, center: p.center }) }
  }

  strict = model(blocks, raster, plan, [])
  admitting = model(blocks, raster, plan, cleared)
  for scale in [as_modeled, repeaters, microwave] {
    real_blocks = blocks.map(block => scale.block(block))
    real_raster = scale.raster(raster)
    real_plan = plan.map(channel => scale.channel(channel))
    real_cleared = cleared.map(each => Clearance { ..each, center: scale.at(each.center) })
    expect validate(real_blocks, real_raster, real_plan)
      == strict.map(verdict => scale.verdict(verdict))

    expect validate_grandfathered(real_blocks, real_raster, real_plan, real_cleared)
      == admitting.map(verdict => scale.verdict(verdict))
  }
}
