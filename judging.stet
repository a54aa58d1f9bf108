// Judges a plan. All four public calls come here, and grandfathered.stet claims that nothing else
// does.

import ./alone { own_faults }
import ./bands { Band, channel_band, half_band, overlap_fault, overlaps }
import ./channels { Channel, Width }
import ./licenses { Block, Licenses }
import ./neighbors { Neighbors }
import ./pairs { Entry, Pair, as_channel }
import ./rasters { Clearance, Raster }
import ./rules { as_entry_verdict }
import ./verdicts { EntryVerdict, Fault, PairFaults, Verdict }

// What every entry of a plan is judged by.
type Terms {
  licensed: Licenses,
  allowed: Set<Width>,
  excused: Set<Clearance>,
  // The lists that the two sets were made from, which the rules are stated by.
  splits: ProofOnly<List<Width>>,
  cleared: ProofOnly<List<Clearance>>,
}
  claim every split: Width { @allowed.has(split) == @splits.has(split) }
  claim every clearance: Clearance { @excused.has(clearance) == @cleared.has(clearance) }

// The neighbors that the next entry has to stay clear of. Only the proofs need the plan, and the
// verdicts on the entries before that one.
type Progress {
  neighbors: Neighbors,
  plan: ProofOnly<List<Entry>>,
  earlier: ProofOnly<List<EntryVerdict>>,
}
  claim every band: Band {
    @neighbors.has_on_air(band) == rules.is_band_on_air(@plan, band)
  }

  // A rejected pair takes up nothing, even if one of its halves has no fault.
  claim every band: Band {
    @neighbors.has_accepted(band) == rules.is_taken(@plan, @earlier, band)
  }

// Judges the entries in the order of the list. That's enough to give priority to those that are on
// the air, since their bands are all known from the start, and their verdicts don't affect
// proposals.
pub fn decide<Item: Listed>(
  blocks: [Block],
  raster: Raster,
  splits: [Width],
  cleared: [Clearance],
  plan: [Item],
) -> List<Item.Verdict> {
  spec entries = plan.map(item => item.entry())

  claim result.size == plan.size
  claim every i in 0..plan.size {
    rules.is_right(
      blocks,
      raster,
      splits,
      cleared,
      entries,
      result.map(verdict => Item.entry_verdict(verdict)),
      i,
    )
  }

  terms = Terms {
    licensed: Licenses.new(blocks, raster),
    allowed: Set.of(splits),
    excused: Set.of(cleared),
    splits: proof_only(splits),
    cleared: proof_only(cleared),
  }

  var progress = Progress {
    neighbors: Neighbors.new(bands_on_air(plan)),
    plan: proof_only(entries),
    earlier: proof_only([]),
  }

  var decided = List<Item.Verdict>()
  decided.reserve(plan.size)
  for position, item in plan {
    invariant progress.earlier == decided.map(verdict => Item.entry_verdict(verdict))
    invariant every i in 0..position {
      rules.is_right(blocks, raster, splits, cleared, entries, progress.earlier, i)
    }

    spec before = progress.earlier
    decided.push(item.judge(terms, edit progress, position))

    // This verdict makes no difference to those before it.
    prove every i in 0..position {
      progress.earlier[..i] == before[..i] and progress.earlier[i] == before[i]
    }
  }

  decided
}

fn bands_on_air<Item: Listed>(plan: [Item]) -> List<Band> {
  claim every band: Band {
    result.has(band) == rules.is_band_on_air(plan.map(item => item.entry()), band)
  }

  var found = List<Band>()
  for position, item in plan { item.add_bands_on_air(position, edit found) }
  found
}

// What a plan can be a list of. A plan of channels isn't turned into a plan of entries first, since
// that would copy every name and mask.
trait Listed {
  type Verdict: Owned

  add_bands_on_air(self, position: Size, edit found: List<Band>)
    from self

  // Returns the verdict on the plan's next item. An accepted item's bands go into `progress`.
  judge(self, terms: Terms, edit progress: Progress, position: Size) -> Self.Verdict
    from self
    proved require progress.is_next(position, @entry())
    claim progress.has_added(old progress, Self.entry_verdict(result))
    claim progress.is_right(terms, position)

  // The rules are stated for entries, so these say what an item and its verdict stand for.
  spec entry(self) -> Entry
  spec entry_verdict(verdict: Self.Verdict) -> EntryVerdict
}

Channel is Listed {
  fn add_bands_on_air(self, position: Size, edit found: List<Band>) {
    from self

    if @on_air { found.push(channel_band(position, self)) }
  }

  fn judge(self, terms: Terms, edit progress: Progress, position: Size) -> Verdict {
    from self

    progress.judge_single(terms, position, self)
  }

  spec fn entry(self) -> Entry { :single(self) }
  spec fn entry_verdict(verdict: Verdict) -> EntryVerdict { as_entry_verdict(verdict) }
}

Entry is Listed {
  fn add_bands_on_air(self, position: Size, edit found: List<Band>) {
    from self

    match self {
      :single(channel) => channel.add_bands_on_air(position, edit found)
      :pair(pair) => if pair.on_air {
        found.push(half_band(position, pair, :transmit))
        found.push(half_band(position, pair, :receive))
      }
    }
  }

  fn judge(self, terms: Terms, edit progress: Progress, position: Size) -> EntryVerdict {
    from self

    match self {
      :single(channel) => match take progress.judge_single(terms, position, channel) {
        :accepted => :accepted
        :rejected(faults) => :rejected(:single(faults))
      }
      :pair(pair) => progress.judge_pair(terms, position, pair)
    }
  }

  spec fn entry(self) -> Entry { self }
  spec fn entry_verdict(verdict: EntryVerdict) -> EntryVerdict { verdict }
}

fn Progress.judge_single(edit self, terms: Terms, position: Size, channel: Channel) -> Verdict {
  from channel

  proved require @is_next(position, :single(channel))
  claim @has_added(old self, as_entry_verdict(result))
  claim @is_right(terms, position)

  faults = @channel_faults(terms, position, channel)
  if faults.is_empty() { @neighbors.accept(channel_band(position, channel)) }
  verdict: Verdict = if faults.is_empty() { :accepted } else { :rejected(faults) }
  @earlier = proof_only(@earlier + [as_entry_verdict(verdict)])
  verdict
}

fn Progress.judge_pair(edit self, terms: Terms, position: Size, pair: Pair) -> EntryVerdict {
  from pair

  proved require @is_next(position, :pair(pair))
  claim @has_added(old self, result)
  claim @is_right(terms, position)

  transmit = @channel_faults(terms, position, as_channel(pair, pair.transmit))
  receive = @channel_faults(terms, position, as_channel(pair, pair.receive))
  split = (pair.transmit.center - pair.receive.center).abs()
  is_allowed = split > 0 and terms.allowed.has(split)
  transmit_band = half_band(position, pair, :transmit)
  receive_band = half_band(position, pair, :receive)
  halves_overlap = overlaps(transmit_band, receive_band)
  verdict: EntryVerdict = if transmit.is_empty()
      and receive.is_empty()
      and is_allowed
      and not halves_overlap {
    @neighbors.accept(transmit_band)
    @neighbors.accept(receive_band)
    :accepted
  } else {
    bad_split = if is_allowed { none } else { some(split) }
    :rejected(:pair(PairFaults { transmit, receive, bad_split, halves_overlap }))
  }

  @earlier = proof_only(@earlier + [verdict])
  verdict
}

// Returns the faults of the next entry's single channel, or of one of its halves.
fn Progress.channel_faults(self, terms: Terms, position: Size, channel: Channel) -> List<Fault> {
  claim rules.are_its_faults(
    terms.licensed.blocks, terms.licensed.raster, terms.cleared, @plan, @earlier, channel, result,
  )

  is_excused = terms.excused.has(Clearance { name: channel.name, center: channel.center })
  prove is_excused == rules.is_cleared(terms.cleared, channel)
  var faults = own_faults(terms.licensed, is_excused, channel)
  band = channel_band(position, channel)
  clashes = @neighbors.clashes(band)

  // These steps restate what `clashes` claims in the rules' terms, which spares a long search.
  prove every other: Band {
    @neighbors.keeps_out(band, other) == rules.keeps_out(@plan, @earlier, channel, other)
  }

  prove every other in clashes {
    overlap_fault(other) is :overlaps(named)
      and rules.is_in_the_way(@plan, @earlier, channel, named)
  }

  faults.append(clashes.map(other => overlap_fault(other)))
  prove every other in clashes { faults.has(overlap_fault(other)) }
  faults
}

// Whether `entry` is the first in the plan that has no verdict yet, and `position` is where it is.
spec fn Progress.is_next(self, position: Size, entry: Entry) -> Bool {
  position == @earlier.size and position < @plan.size and identical(@plan[position], entry)
}

spec fn Progress.has_added(self, before: Progress, verdict: EntryVerdict) -> Bool {
  identical(@plan, before.plan) and @earlier == before.earlier + [verdict]
}

// Whether the entry at `position` has a verdict, and that follows the rules.
spec fn Progress.is_right(self, terms: Terms, position: Int) -> Bool {
  0 <= position < @earlier.size <= @plan.size
    and rules.is_right(
      terms.licensed.blocks, terms.licensed.raster, terms.splits, terms.cleared, @plan, @earlier,
      position,
    )
}
