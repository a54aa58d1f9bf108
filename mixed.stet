// Decides a plan that mixes single channels and pairs.

import ./alone { own_faults }
import ./bands { Band, channel_band, half_band, overlap_fault, overlaps, share_spectrum }
import ./channels { Channel, Width }
import ./licenses { Block, Licenses }
import ./mixed_rules
import ./neighbors
import ./occupancy { Occupancy }
import ./on_air_bands { OnAirBands }
import ./pairs { Entry, Pair, as_channel, is_on_air }
import ./priority { judging_order }
import ./rasters { Clearance, Raster }
import ./rules
import ./verdicts { EntryVerdict, Fault, PairFaults }

// What every entry of a plan is judged by.
type Terms {
  licensed: Licenses,
  allowed: Set<Width>,
  excused: Set<Clearance>,
  on_air: OnAirBands,
  // The lists that the two sets were made from, which the rules are stated by.
  splits: ProofOnly<List<Width>>,
  cleared: ProofOnly<List<Clearance>>,
}
  claim every split: Width { @allowed.has(split) == @splits.has(split) }
  claim every clearance: Clearance { @excused.has(clearance) == @cleared.has(clearance) }

// The verdicts so far, and the spectrum that the accepted entries take up. Until its turn, an entry
// counts as rejected, and so occupies nothing. `position` is that of the entry whose turn it is.
type Progress { decided: List<EntryVerdict>, occupied: Occupancy, position: Size = 0 }

pub fn decide(
  blocks: [Block],
  raster: Raster,
  splits: [Width],
  cleared: [Clearance],
  plan: [Entry],
) -> List<EntryVerdict> {
  claim result.size == plan.size
  claim every i in 0..plan.size {
    mixed_rules.is_right(blocks, raster, splits, cleared, plan, result, i)
  }

  terms = Terms {
    licensed: Licenses.new(blocks, raster),
    allowed: Set.of(splits),
    excused: Set.of(cleared),
    on_air: OnAirBands.of(bands_on_air(plan)),
    splits: proof_only(splits),
    cleared: proof_only(cleared),
  }

  var progress = Progress {
    decided: List.filled(plan.size, EntryVerdict.rejected(:single([]))),
    occupied: Occupancy.new(),
  }

  order = judging_order(plan.map(entry => is_on_air(entry)))
  for turn, position in order {
    invariant progress.decided.size == plan.size

    // A rejected pair leaves nothing occupied, even if one of its halves has no fault.
    invariant progress.follows(plan)
    invariant every i in order[turn..] { progress.decided[i] is :rejected(:single([])) }
    invariant every i in order[..turn] {
      mixed_rules.is_right(blocks, raster, splits, cleared, plan, progress.decided, i)
    }

    spec before = progress.decided
    prove every i in order[..turn] { mixed_rules.outranks(plan, i, position) }
    prove every i in 0..plan.size {
      mixed_rules.outranks(plan, i, position) or before[i] is :rejected(:single([]))
    }

    prove mixed_rules.ahead_of(plan, before, position) == before
    progress.position = position
    verdict = match plan[position] {
      :single(channel) => progress.judge_single(terms, plan, channel)
      :pair(pair) => progress.judge_pair(terms, plan, pair)
    }

    progress.record(plan, verdict)
    prove every i in order[..turn + 1] {
      mixed_rules.ahead_of(plan, progress.decided, i) == mixed_rules.ahead_of(plan, before, i)
    }

    prove mixed_rules.is_right(blocks, raster, splits, cleared, plan, progress.decided, position)
  }

  progress.decided
}

fn bands_on_air(plan: [Entry]) -> List<Band> {
  claim every band: Band { result.has(band) == mixed_rules.is_band_on_air(plan, band) }

  var bands = List<Band>()
  for position, entry in plan {
    if not is_on_air(entry) { continue }
    match entry {
      :single(channel) => bands.push(channel_band(position, channel))
      :pair(pair) => {
        bands.push(half_band(position, pair, :transmit))
        bands.push(half_band(position, pair, :receive))
      }
    }
  }

  bands
}

fn Progress.judge_single(self, terms: Terms, plan: [Entry], channel: Channel) -> EntryVerdict {
  proved require @follows(plan), terms.has_bands_on_air_of(plan)
  claim mixed_rules.is_right_for_single(
    terms.licensed.blocks, terms.licensed.raster, terms.cleared, plan, @decided, channel, result,
  )

  faults = @channel_faults(terms, plan, channel)
  if faults.is_empty() { :accepted } else { :rejected(:single(faults)) }
}

fn Progress.judge_pair(self, terms: Terms, plan: [Entry], pair: Pair) -> EntryVerdict {
  proved require @follows(plan), terms.has_bands_on_air_of(plan)
  claim mixed_rules.is_right_for_pair(
    terms.licensed.blocks, terms.licensed.raster, terms.splits, terms.cleared, plan, @decided, pair,
    result,
  )

  transmit = @channel_faults(terms, plan, as_channel(pair, pair.transmit))
  receive = @channel_faults(terms, plan, as_channel(pair, pair.receive))
  split = (pair.transmit.center - pair.receive.center).abs()
  is_allowed = split > 0 and terms.allowed.has(split)
  halves_overlap =
    overlaps(half_band(@position, pair, :transmit), half_band(@position, pair, :receive))
  if transmit.is_empty() and receive.is_empty() and is_allowed and not halves_overlap {
    return :accepted
  }

  bad_split = if is_allowed { none } else { some(split) }
  :rejected(:pair(PairFaults { transmit, receive, bad_split, halves_overlap }))
}

// Returns the faults of the next entry's single channel, or of one of its halves.
fn Progress.channel_faults(self, terms: Terms, plan: [Entry], channel: Channel) -> List<Fault> {
  proved require @follows(plan), terms.has_bands_on_air_of(plan)
  claim mixed_rules.are_its_faults(
    terms.licensed.blocks, terms.licensed.raster, terms.cleared, plan, @decided, channel, result,
  )

  is_excused = terms.excused.has(Clearance { name: channel.name, center: channel.center })
  prove is_excused == rules.is_cleared(terms.cleared, channel)
  var faults = own_faults(terms.licensed, is_excused, channel)
  band = channel_band(@position, channel)
  clashes = neighbors.clashes(terms.on_air, @occupied, channel.on_air, band)
  faults.append(clashes.map(other => overlap_fault(other)))
  faults
}

// Records the verdict on the next entry. Only an entry that's accepted whole occupies anything.
fn Progress.record(edit self, plan: [Entry], take verdict: EntryVerdict) {
  from plan
  require @position < plan.size, @decided.size == plan.size
  proved require @follows(plan)
  proved require @decided[@position] is not :accepted
  proved require if verdict is :accepted { @has_room_for(plan[@position]) }
  claim @decided == (old @decided).with_item_at(old @position, old verdict)
  claim @follows(plan)

  if verdict is :accepted {
    match plan[@position] {
      :single(channel) => @occupied.add(channel_band(@position, channel))
      :pair(pair) => {
        @occupied.add(half_band(@position, pair, :transmit))
        @occupied.add(half_band(@position, pair, :receive))
      }
    }
  }

  @decided[@position] = verdict
}

spec fn Terms.has_bands_on_air_of(self, plan: [Entry]) -> Bool {
  every band: Band { @on_air.has(band) == mixed_rules.is_band_on_air(plan, band) }
}

// Whether the occupied bands are those of the accepted entries, and no others.
spec fn Progress.follows(self, plan: [Entry]) -> Bool {
  every band: Band {
    @occupied.has(band) == mixed_rules.is_taken(plan, @decided, band)
  }
}

spec fn Progress.has_room_for(self, entry: Entry) -> Bool {
  match entry {
    :single(channel) => @is_free(channel_band(@position, channel))
    :pair(pair) => {
      transmit = half_band(@position, pair, :transmit)
      receive = half_band(@position, pair, :receive)
      @is_free(transmit) and @is_free(receive) and not share_spectrum(transmit, receive)
    }
  }
}

spec fn Progress.is_free(self, band: Band) -> Bool {
  every other: Band { not (@occupied.has(other) and share_spectrum(band, other)) }
}
