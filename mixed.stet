// Decides a plan that mixes single channels and pairs.

import ./alone { own_faults }
import ./channels { Channel, Width }
import ./licenses { Block }
import ./occupancy { Band, Occupancy, overlaps }
import ./pairs { Direction, Entry, Half, Pair, as_channel, name_of }
import ./rasters { Clearance, Raster }
import ./verdicts { EntryVerdict, Fault, Neighbor, PairFaults }

// What every entry of a plan is judged by.
type Terms {
  blocks: [Block],
  raster: Raster,
  rasters_vary: Bool,
  splits: Set<Width>,
  excused: Set<Clearance>,
}

// The verdicts so far, and the spectrum that the accepted entries take up.
type Progress { decided: List<EntryVerdict>, occupied: Occupancy }

pub fn decide(
  blocks: [Block],
  raster: Raster,
  splits: [Width],
  cleared: [Clearance],
  plan: [Entry],
) -> List<EntryVerdict> {
  rasters_vary = blocks.any(block => block.raster is not none)
  terms = Terms { blocks, raster, rasters_vary, splits: Set.of(splits), excused: Set.of(cleared) }
  var progress = Progress { decided: [], occupied: Occupancy.new() }
  for entry in plan {
    verdict = match entry {
      :single(channel) => progress.judge_single(terms, plan, channel)
      :pair(pair) => progress.judge_pair(terms, plan, pair)
    }

    progress.record(entry, verdict)
  }

  progress.decided
}

fn Progress.judge_single(self, terms: Terms, plan: [Entry], channel: Channel) -> EntryVerdict {
  faults = @channel_faults(terms, plan, channel)
  if faults.is_empty() { :accepted } else { :rejected(:single(faults)) }
}

fn Progress.judge_pair(self, terms: Terms, plan: [Entry], pair: Pair) -> EntryVerdict {
  transmit = @channel_faults(terms, plan, as_channel(pair, pair.transmit))
  receive = @channel_faults(terms, plan, as_channel(pair, pair.receive))
  split = (pair.transmit.center - pair.receive.center).abs()
  is_allowed = split > 0 and terms.splits.has(split)
  halves_overlap =
    overlaps(@half_band(pair.transmit, :transmit), @half_band(pair.receive, :receive))
  if transmit.is_empty() and receive.is_empty() and is_allowed and not halves_overlap {
    return :accepted
  }

  bad_split = if is_allowed { none } else { some(split) }
  :rejected(:pair(PairFaults { transmit, receive, bad_split, halves_overlap }))
}

// Returns the faults of the next entry's single channel, or of one of its halves.
fn Progress.channel_faults(self, terms: Terms, plan: [Entry], channel: Channel) -> List<Fault> {
  is_excused = terms.excused.has(Clearance { name: channel.name, center: channel.center })
  var faults = own_faults(terms.blocks, terms.raster, terms.rasters_vary, is_excused, channel)
  clashes = @occupied.clashes(@band(channel))
  faults.append(clashes.map(other => overlap_fault(plan, other)))
  faults
}

fn Progress.record(edit self, entry: Entry, take verdict: EntryVerdict) {
  if verdict is :accepted {
    match entry {
      :single(channel) => @occupied.add(@band(channel))
      :pair(pair) => {
        @occupied.add(@half_band(pair.transmit, :transmit))
        @occupied.add(@half_band(pair.receive, :receive))
      }
    }
  }

  @decided.push(verdict)
}

fn Progress.band(self, channel: Channel) -> Band {
  Band { position: @decided.size, center: channel.center, width: channel.bandwidth }
}

fn Progress.half_band(self, half: Half, direction: Direction) -> Band {
  Band { position: @decided.size, half: direction, center: half.center, width: half.bandwidth }
}

fn overlap_fault(plan: [Entry], band: Band) -> Fault {
  require band.position < plan.size

  :overlaps(Neighbor {
    position: band.position,
    name: name_of(plan[band.position]),
    half: band.half,
  })
}
