// The necessary bandwidths of the channels that have been accepted so far.

import sorted { SortedMap }
import ./bands { Band, overlaps, share_spectrum, side_of }
import ./channels { Hertz }
import ./licenses { Side }

pub type Occupancy { by_center: SortedMap<Int, Band> }
  claim @by_center.is_valid()
  claim every entry in @by_center.entries() { entry.key == entry.value.center }
  claim every a in @by_center.entries() {
    every b in @by_center.entries() { a.key == b.key or not share_spectrum(a.value, b.value) }
  }

pub fn Occupancy.new() -> Occupancy {
  claim every band: Band { not result.has(band) }

  Occupancy { by_center: SortedMap.new() }
}

pub fn Occupancy.add(edit self, band: Band) {
  from band

  proved require every other: Band { not (@has(other) and share_spectrum(band, other)) }
  claim every other: Band { @has(other) == (other == band or (old self).has(other)) }

  _ = @by_center.put(band.center, band)
}

// Returns the nearest band on one side of this one, if it overlaps. The bands here are apart, so
// one that's farther away can only overlap it if the nearest on that side does too.
pub fn Occupancy.clash(self, side: Side, band: Band) -> Band? {
  claim if result is some(named) {
    @has(named) and share_spectrum(band, named) and side_of(named, band) == side
  }

  claim every other: Band {
    if @has(other) and share_spectrum(band, other) and side_of(other, band) == side {
      result is not none
    }
  }

  claim if result is some(named) {
    every other: Band {
      if @has(other) {
        not (named.center < other.center <= band.center
          or band.center < other.center < named.center)
      }
    }
  }

  nearest = try (if side is :lower { @at_or_below(band.center) } else { @above(band.center) })
  if overlaps(band, nearest) { nearest } else { none }
}

fn Occupancy.at_or_below(self, center: Hertz) -> Band? {
  claim if result is some(found) { @has(found) and found.center <= center }
  claim every other: Band {
    if @has(other) and other.center <= center {
      result is some(found) and other.center <= found.center
    }
  }

  @by_center.iter().at_most(center).descending().first()?.value
}

fn Occupancy.above(self, center: Hertz) -> Band? {
  claim if result is some(found) { @has(found) and found.center > center }
  claim every other: Band {
    if @has(other) and other.center > center {
      result is some(found) and other.center >= found.center
    }
  }

  @by_center.iter().greater_than(center).first()?.value
}

pub spec fn Occupancy.has(self, band: Band) -> Bool { @by_center.get(band.center) == band }
