// The necessary bandwidths of the channels that have been accepted so far.

import sorted { SortedMap }
import ./channels { Channel, Hertz, Width }
import ./licenses { Side }
import ./pairs { Direction, Pair }
import ./verdicts { Fault, Neighbor }

// The necessary bandwidth of the channel that's at `position` in the plan, or of one half of the
// pair that's there. It has the entry's name, since looking that up in the plan would take a guard
// that only claims can prove (test/built_on.sh).
pub data Band { position: Size, name: Str, half: Direction? = none, center: Hertz, width: Width }

pub fn channel_band(position: Size, channel: Channel) -> Band {
  Band { position, name: channel.name, center: channel.center, width: channel.bandwidth }
}

pub fn half_band(position: Size, pair: Pair, direction: Direction) -> Band {
  half = if direction is :transmit { pair.transmit } else { pair.receive }
  Band { position, name: pair.name, half: direction, center: half.center, width: half.bandwidth }
}

pub fn overlap_fault(band: Band) -> Fault {
  :overlaps(Neighbor { position: band.position, name: band.name, half: band.half })
}

pub type Occupancy { by_center: SortedMap<Int, Band> }
  claim @by_center.is_valid()
  claim every entry in @by_center.entries() { entry.key == entry.value.center }
  claim every a in @by_center.entries() {
    every b in @by_center.entries() { a.key == b.key or not overlap(a.value, b.value) }
  }

pub fn Occupancy.new() -> Occupancy {
  claim every band: Band { not result.has(band) }

  Occupancy { by_center: SortedMap.new() }
}

pub fn Occupancy.add(edit self, band: Band) {
  from band

  proved require every other: Band { not (@has(other) and overlap(band, other)) }
  claim every other: Band { @has(other) == (other == band or (old self).has(other)) }

  _ = @by_center.put(band.center, band)
}

// Returns the nearest band on one side of this one, if it overlaps. The bands here are apart, so
// one that's farther away can only overlap it if the nearest on that side does too.
pub fn Occupancy.clash(self, side: Side, band: Band) -> Band? {
  claim if result is some(named) {
    @has(named) and overlap(band, named) and side_of(named, band) == side
  }

  claim every other: Band {
    if @has(other) and overlap(band, other) and side_of(other, band) == side { result is not none }
  }

  claim if result is some(named) {
    every other: Band {
      if @has(other) {
        not (named.center < other.center <= band.center
          or band.center < other.center < named.center)
      }
    }
  }

  nearest = try (if side is :lower { @at_or_below(band.center) } else { @above(band.center) })
  if overlaps(band, nearest) { nearest } else { none }
}

fn Occupancy.at_or_below(self, center: Hertz) -> Band? {
  claim if result is some(found) { @has(found) and found.center <= center }
  claim every other: Band {
    if @has(other) and other.center <= center {
      result is some(found) and other.center <= found.center
    }
  }

  @by_center.iter().at_most(center).descending().first()?.value
}

fn Occupancy.above(self, center: Hertz) -> Band? {
  claim if result is some(found) { @has(found) and found.center > center }
  claim every other: Band {
    if @has(other) and other.center > center {
      result is some(found) and other.center >= found.center
    }
  }

  @by_center.iter().greater_than(center).first()?.value
}

pub fn overlaps(a: Band, b: Band) -> Bool {
  claim result == overlap(a, b)

  2 * i128((a.center - b.center).abs()) < i128(a.width) + b.width
}

// Each end is doubled, since an odd width ends on half a hertz. Bands that only touch don't
// overlap.
pub spec fn overlap(a: Band, b: Band) -> Bool {
  2 * a.center - a.width < 2 * b.center + b.width
    and 2 * b.center - b.width < 2 * a.center + a.width
}

// A neighbor that has the same center counts as being below.
pub spec fn side_of(neighbor: Band, band: Band) -> Side {
  if neighbor.center <= band.center { :lower } else { :upper }
}

pub spec fn Occupancy.has(self, band: Band) -> Bool { @by_center.get(band.center) == band }
