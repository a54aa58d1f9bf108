// Compares the package with a slow model that visits the spectrum a sliver at a time. The numbers
// are small, so that generated blocks and channels often touch, tie and overlap. The package also
// gets each plan stretched to real frequencies, and its verdicts have to stretch to match.

import bandplan {
  Block, Channel, Clearance, Direction, Edge, Entry, EntryVerdict, Fault, Half, Mask, Neighbor,
  Pair, PairFaults, Raster, Verdict, Width, validate, validate_entries, validate_grandfathered,
}
import grandfathered
import ./samples { lower, steps, upper }

type Frequency = Int where 0 <= it <= 40
type Reach = Int where 0 <= it <= 6
type Narrow = Int where 1 <= it <= 5

data Licensed { low: Frequency, extra_width: Frequency, raster: (Frequency, Narrow)? }

data Planned {
  center: Frequency,
  bandwidth: Narrow,
  below: (Reach, Reach),
  above: (Reach, Reach),
  is_cleared: Bool,
  on_air: Bool,
}

fn Licensed.block(self) -> Block {
  raster = @raster.map(((origin, spacing)) => Raster { origin, spacing })
  Block { name: "", low: @low, high: @low + 1 + @extra_width, raster }
}

fn Planned.channel(self, name: Str, has_marks: Bool = false) -> Channel {
  mask = Mask { below: steps([@below.0, @below.1]), above: steps([@above.0, @above.1]) }
  Channel { name, center: @center, bandwidth: @bandwidth, mask, on_air: has_marks and @on_air }
}

fn half_of(channel: Channel) -> Half {
  Half { center: channel.center, bandwidth: channel.bandwidth, mask: channel.mask }
}

fn channel_of(name: Str, half: Half) -> Channel {
  Channel { name, center: half.center, bandwidth: half.bandwidth, mask: half.mask }
}

// The half hertz that a channel's necessary bandwidth takes up.
fn needed(channel: Channel) -> Set<Int> {
  Set.of(List.filled_by(2 * channel.bandwidth, i => 2 * channel.center - channel.bandwidth + i))
}

// The half hertz that are under some step of a channel's mask.
fn masked(channel: Channel) -> Set<Int> {
  var slivers = Set<Int>()
  for step in channel.mask.below {
    for i in 0..2 * step.reach { _ = slivers.add(2 * channel.center - 1 - i) }
  }

  for step in channel.mask.above {
    for i in 0..2 * step.reach { _ = slivers.add(2 * channel.center + i) }
  }

  slivers
}

fn has_center(block: Block, center: Int) -> Bool { block.low <= center <= block.high }

fn has_sliver(block: Block, sliver: Int) -> Bool { 2 * block.low <= sliver < 2 * block.high }

fn edge_faults(blocks: [Block], channel: Channel) -> List<Fault> {
  slivers = masked(channel)
  around = blocks.filter(block => has_center(block, channel.center))
  best = around.min_by(block => slivers.count(sliver => not has_sliver(block, sliver)))
  if best is some(block) {
    under = slivers.count(sliver => sliver < 2 * block.low) / 2
    over = slivers.count(sliver => sliver >= 2 * block.high) / 2
    var faults = List<Fault>()
    if under > 0 { faults.push(:crosses_edge(lower(block), under)) }
    if over > 0 { faults.push(:crosses_edge(upper(block), over)) }
    return faults
  }

  // This walks outward from the center until it meets an edge.
  for away in 1..=40 {
    for block in blocks {
      if block.low == channel.center + away { return [:outside_edge(lower(block))] }
      if block.high == channel.center - away { return [:outside_edge(upper(block))] }
    }
  }

  [:no_blocks]
}

fn offset(raster: Raster, center: Int) -> Int {
  points = List.filled_by(81, i => raster.origin + (i - 40) * raster.spacing)
  center - (points.last_where(point => point <= center) else panic("too few points"))
}

fn raster_faults(blocks: [Block], raster: Raster, channel: Channel) -> List<Fault> {
  judges: List<Block> = match edge_faults(blocks, channel) {
    [:crosses_edge(edge, _), ..] | [:outside_edge(edge), ..] => [edge.block]
    else => blocks.filter(block => edge_faults([block], channel).is_empty())
  }

  var offsets = judges.map(block => offset(block.raster else raster, channel.center))
  if blocks.is_empty() { offsets.push(offset(raster, channel.center)) }
  if offsets.has(0) { [] } else { [:off_raster(offsets[0])] }
}

data Owner { neighbor: Neighbor, center: Int }

fn owner_of(position: Size, half: Direction?, channel: Channel) -> Owner {
  Owner { neighbor: Neighbor { position, name: channel.name, half }, center: channel.center }
}

// A channel or half that's on the air, with all the half hertz that it needs, in order.
data OnAir { owner: Owner, slivers: List<Int> }

// `owners` has the accepted channel or half that takes up each half hertz. `on_air` has those on
// the air that keep this channel out, in the order that breaks a tie.
fn neighbor_faults(owners: Map<Int, Owner>, on_air: [OnAir], channel: Channel) -> List<Fault> {
  slivers = needed(channel)
  met = slivers.keys().sorted().filter_map(sliver => owners.get(sliver))
  below = met.last_where(owner => owner.center <= channel.center)
  above = met.first_where(owner => owner.center > channel.center)

  heard = on_air.filter(each => each.slivers.any(sliver => slivers.has(sliver)))
  heard_below = heard.filter(each => each.owner.center <= channel.center)
  heard_above = heard.filter(each => each.owner.center > channel.center)
  ends_highest = heard_below.max_by(each => each.slivers[each.slivers.size - 1])?.owner
  begins_lowest = heard_above.min_by(each => each.slivers[0])?.owner

  [ends_highest else below, begins_lowest else above].filter_map(
    named => named.map(owner => Fault.overlaps(owner.neighbor))
  )
}

fn channels_on_air(plan: [Entry]) -> List<OnAir> {
  var on_air = List<OnAir>()
  for position, entry in plan {
    if not is_on_air(entry) { continue }
    parts: List<(Direction?, Channel)> = match entry {
      :single(channel) => [(none, channel)]
      :pair(pair) => [
        (:transmit, channel_of(pair.name, pair.transmit)),
        (:receive, channel_of(pair.name, pair.receive)),
      ]
    }

    for (half, channel) in parts {
      slivers = needed(channel).keys().sorted()
      on_air.push(OnAir { owner: owner_of(position, half, channel), slivers })
    }
  }

  on_air
}

fn channel_faults(
  blocks: [Block],
  raster: Raster,
  cleared: [Clearance],
  owners: Map<Int, Owner>,
  on_air: [OnAir],
  channel: Channel,
) -> List<Fault> {
  is_cleared = cleared.any(each => each.name == channel.name and each.center == channel.center)
  var faults = List<Fault>()
  if not is_cleared { faults.append(raster_faults(blocks, raster, channel)) }
  if not masked(channel).has_all(needed(channel)) { faults.push(:mask_too_narrow) }
  faults + edge_faults(blocks, channel) + neighbor_faults(owners, on_air, channel)
}

fn occupy(edit owners: Map<Int, Owner>, position: Size, half: Direction?, channel: Channel) {
  for sliver in needed(channel) { owners[sliver] = owner_of(position, half, channel) }
}

fn model(blocks: [Block], raster: Raster, plan: [Channel], cleared: [Clearance]) -> List<Verdict> {
  entries_model(blocks, raster, [], plan.map(channel => Entry.single(channel)), cleared)
    .map(verdict => match verdict {
      :accepted => Verdict.accepted
      :rejected(:single(faults)) => Verdict.rejected(faults)
      :rejected(:pair(_)) => panic("there are no pairs")
    })
}

fn is_on_air(entry: Entry) -> Bool {
  entry is :single(Channel { on_air: true, .. }) | :pair(Pair { on_air: true, .. })
}

// Does what a coordinator had to do by hand: moves the entries that are on the air to the front,
// lets the earlier win, and puts the verdicts back in the plan's order. A proposal also has to
// stay clear of every entry that's on the air.
fn entries_model(
  blocks: [Block],
  raster: Raster,
  splits: [Width],
  plan: [Entry],
  cleared: [Clearance],
) -> List<EntryVerdict> {
  var owners = Map<Int, Owner>(), verdicts = Map<Int, EntryVerdict>()
  all_on_air = channels_on_air(plan)
  numbered = List.filled_by(plan.size, position => (position, plan[position]))
  for (position, entry) in numbered.sorted_by(((_, entry)) => not is_on_air(entry)) {
    on_air = if is_on_air(entry) { all_on_air[..0] } else { all_on_air[..] }
    match entry {
      :single(channel) => {
        faults = channel_faults(blocks, raster, cleared, owners, on_air, channel)
        if faults.is_empty() {
          occupy(edit owners, position, none, channel)
          verdicts[position] = :accepted
        } else {
          verdicts[position] = :rejected(:single(faults))
        }
      }
      :pair(pair) => {
        transmit = channel_of(pair.name, pair.transmit)
        receive = channel_of(pair.name, pair.receive)
        split = max(transmit.center, receive.center) - min(transmit.center, receive.center)
        faults = PairFaults {
          transmit: channel_faults(blocks, raster, cleared, owners, on_air, transmit),
          receive: channel_faults(blocks, raster, cleared, owners, on_air, receive),
          bad_split: if splits.any(allowed => allowed == split) { none } else { some(split) },
          halves_overlap: needed(transmit).has_any(needed(receive)),
        }

        if faults
            == PairFaults { transmit: [], receive: [], bad_split: none, halves_overlap: false } {
          occupy(edit owners, position, :transmit, transmit)
          occupy(edit owners, position, :receive, receive)
          verdicts[position] = :accepted
        } else {
          verdicts[position] = :rejected(:pair(faults))
        }
      }
    }
  }

  List.filled_by(plan.size, position => verdicts.get(position) else panic("an entry was skipped"))
}

// Moves the model's 0 Hz to `start`, and stretches each of its hertz to `unit`.
data Scale { start: Int, unit: Int }

const as_modeled = Scale { start: 0, unit: 1 }
const repeaters = Scale { start: 442_000_000, unit: 6_250 }
const microwave = Scale { start: 71_000_000_000, unit: 125_000_001 }

fn Scale.at(self, frequency: Int) -> Int { @start + frequency * @unit }

fn Scale.raster(self, raster: Raster) -> Raster {
  Raster { origin: @at(raster.origin), spacing: raster.spacing * @unit }
}

fn Scale.block(self, block: Block) -> Block {
  raster = block.raster.map(own => @raster(own))
  Block { ..block, low: @at(block.low), high: @at(block.high), raster }
}

fn Scale.edge(self, edge: Edge) -> Edge { Edge { ..edge, block: @block(edge.block) } }

fn Scale.channel(self, channel: Channel) -> Channel {
  mask = Mask {
    below: steps(channel.mask.below.map(step => step.reach * @unit)),
    above: steps(channel.mask.above.map(step => step.reach * @unit)),
  }

  Channel { ..channel, center: @at(channel.center), bandwidth: channel.bandwidth * @unit, mask }
}

fn Scale.fault(self, fault: Fault) -> Fault {
  match fault {
    :off_raster(offset) => :off_raster(offset * @unit)
    :crosses_edge(edge, excess) => :crosses_edge(@edge(edge), excess * @unit)
    :outside_edge(edge) => :outside_edge(@edge(edge))
    :mask_too_narrow | :no_blocks | :overlaps(_) => fault
  }
}

fn Scale.verdict(self, verdict: Verdict) -> Verdict {
  match verdict {
    :accepted => :accepted
    :rejected(faults) => :rejected(faults.map(fault => @fault(fault)))
  }
}

fn Scale.entry(self, entry: Entry) -> Entry {
  match entry {
    :single(channel) => :single(@channel(channel))
    :pair(pair) =>
      :pair(Pair { ..pair, transmit: @half(pair.transmit), receive: @half(pair.receive) })
  }
}

fn Scale.half(self, half: Half) -> Half { half_of(@channel(channel_of("", half))) }

fn Scale.entry_verdict(self, verdict: EntryVerdict) -> EntryVerdict {
  match verdict {
    :accepted => :accepted
    :rejected(:single(faults)) => :rejected(:single(faults.map(fault => @fault(fault))))
    :rejected(:pair(faults)) => :rejected(:pair(PairFaults {
      ..faults,
      transmit: faults.transmit.map(fault => @fault(fault)),
      receive: faults.receive.map(fault => @fault(fault)),
      bad_split: faults.bad_split.map(split => split * @unit),
    }))
  }
}

test "each verdict is exactly the model's, at any scale" (
  licensed: List<Licensed>,
  origin: Frequency,
  spacing: Narrow,
  planned: List<Planned>,
) {
  has_marks = each(false, true)
  blocks = licensed.map(b => b.block())
  raster = Raster { origin, spacing }
  var plan = List<Channel>(), cleared = List<Clearance>()
  for position, p in planned {
    name = "{position % 3}"
    plan.push(p.channel(name, has_marks))
    if p.is_cleared { cleared.push(Clearance { name, center: p.center }) }
  }

  strict = model(blocks, raster, plan, [])
  admitting = model(blocks, raster, plan, cleared)
  for scale in [as_modeled, repeaters, microwave] {
    real_blocks = blocks.map(block => scale.block(block))
    real_raster = scale.raster(raster)
    real_plan = plan.map(channel => scale.channel(channel))
    real_cleared = cleared.map(each => Clearance { ..each, center: scale.at(each.center) })
    expect validate(real_blocks, real_raster, real_plan)
      == strict.map(verdict => scale.verdict(verdict))

    expect validate_grandfathered(real_blocks, real_raster, real_plan, real_cleared)
      == admitting.map(verdict => scale.verdict(verdict))
  }
}

data PlannedEntry { first: Planned, receive: Planned?, is_split_allowed: Bool }

// Few generated pairs would be accepted by chance, so a roomy plan has a block that suits most.
const roomy = Block { name: "roomy", low: 0, high: 46, raster: Raster { origin: 0, spacing: 1 } }

test "each verdict on a plan with pairs is exactly the model's, at any scale" (
  licensed: List<Licensed>,
  is_roomy: Bool,
  origin: Frequency,
  spacing: Narrow,
  planned: List<PlannedEntry>,
) {
  has_marks = each(false, true)
  var blocks = licensed.map(b => b.block())
  if is_roomy { blocks.push(roomy) }
  raster = Raster { origin, spacing }
  var plan = List<Entry>(), cleared = List<Clearance>(), splits = List<Width>()
  for position, p in planned {
    name = "{position % 3}"
    if p.first.is_cleared { cleared.push(Clearance { name, center: p.first.center }) }
    if p.receive is some(receive) {
      transmit = half_of(p.first.channel(name))
      on_air = has_marks and p.first.on_air
      plan.push(:pair(Pair { name, transmit, receive: half_of(receive.channel(name)), on_air }))
      if receive.is_cleared { cleared.push(Clearance { name, center: receive.center }) }
      split = (p.first.center - receive.center).abs()
      if p.is_split_allowed and split > 0 { splits.push(split) }
    } else {
      plan.push(:single(p.first.channel(name, has_marks)))
    }
  }

  strict = entries_model(blocks, raster, splits, plan, [])
  admitting = entries_model(blocks, raster, splits, plan, cleared)
  for scale in [as_modeled, repeaters, microwave] {
    real_blocks = blocks.map(block => scale.block(block))
    real_raster = scale.raster(raster)
    real_splits: List<Width> = splits.map(split => split * scale.unit)
    real_plan = plan.map(entry => scale.entry(entry))
    real_cleared = cleared.map(each => Clearance { ..each, center: scale.at(each.center) })
    expect validate_entries(real_blocks, real_raster, real_splits, real_plan)
      == strict.map(verdict => scale.entry_verdict(verdict))

    expect grandfathered.validate_entries(
      real_blocks, real_raster, real_splits, real_plan, real_cleared,
    ) == admitting.map(verdict => scale.entry_verdict(verdict))
  }
}

// A plan whose entries are crowded together and seldom have faults of their own, so that most of
// its verdicts turn on who keeps whom out.
type Crowded = Int where 3 <= it <= 20

data Rival { center: Crowded, bandwidth: Narrow, receive: Crowded?, on_air: Bool }

const any_split: List<Width> = List.filled_by(20, i => i + 1)

fn Rival.channel(self, name: Str) -> Channel {
  mask = Mask.symmetric(steps([3]))
  Channel { name, center: @center, bandwidth: @bandwidth, mask, on_air: @on_air }
}

fn Rival.entry(self, name: Str) -> Entry {
  center = @receive else return :single(@channel(name))
  transmit = half_of(@channel(name))
  :pair(Pair { name, transmit, receive: Half { ..transmit, center }, on_air: @on_air })
}

test "in a crowded plan, each verdict is exactly the model's" (rivals: List<Rival>) {
  raster = Raster { origin: 0, spacing: 1 }
  channels = List.filled_by(rivals.size, i => rivals[i].channel("{i}"))
  expect validate([roomy], raster, channels) == model([roomy], raster, channels, [])

  plan = List.filled_by(rivals.size, i => rivals[i].entry("{i}"))
  expect validate_entries([roomy], raster, any_split, plan)
    == entries_model([roomy], raster, any_split, plan, [])
}

test "an entry that's on the air is told the same as if there were no proposals" (
  rivals: List<Rival>,
) {
  raster = Raster { origin: 0, spacing: 1 }
  plan = List.filled_by(rivals.size, i => rivals[i].entry("{i}"))
  verdicts = validate_entries([roomy], raster, any_split, plan)
  var told = List<Text>()
  for position, rival in rivals {
    if rival.on_air { told.push("{verdicts[position]}") }
  }

  without_proposals = validate_entries([roomy], raster, any_split, plan.filter(is_on_air))
  expect told == without_proposals.map(verdict => "{verdict}")
}
