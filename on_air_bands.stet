// The necessary bandwidths of the entries that are on the air, whatever their verdicts.
// Unlike accepted ones they may overlap each other, so the nearest needn't be the one in the way.

import ./bands { Band, overlaps, share_spectrum, side_of }
import ./channels { Hertz }
import ./licenses { Side }

// `centers` has each band's center, in order. `lower[i]` is the band that reaches highest of those
// up to `i`, and `upper[i]` is the one that reaches lowest of those from `i` on. The centers are
// kept apart since that makes a search of a large plan faster.
pub type OnAirBands {
  centers: List<Hertz>,
  lower: List<Band>,
  upper: List<Band>,
  bands: ProofOnly<List<Band>>,
}
  claim @centers.size == @bands.size and @lower.size == @bands.size and @upper.size == @bands.size
  claim every i in 0..@bands.size { @centers[i] == @bands[i].center }
  claim every i in 0..@bands.size {
    every k in 0..i { @centers[k] <= @centers[i] }
  }
  claim every i in 0..@bands.size { leads(:lower, @bands, 0, i + 1, @lower[i]) }
  claim every i in 0..@bands.size { leads(:upper, @bands, i, @bands.size, @upper[i]) }

pub fn OnAirBands.of(take bands: List<Band>) -> OnAirBands {
  claim every band: Band { result.has(band) == (old bands).has(band) }

  bands.sort_by_int(band => band.center)
  centers = bands.map(band => band.center)
  var lower = copy bands, upper = copy bands
  for i in 1..bands.size {
    // This is the type's claim, for the part that's done. The next loop has its mirror image.
    invariant every k in 0..min(i, bands.size) { leads(:lower, bands, 0, k + 1, lower[k]) }
    invariant every k in i..bands.size { lower[k] == bands[k] }

    if beats(:lower, lower[i - 1], bands[i]) { lower[i] = lower[i - 1] }
  }

  for i in reverse 1..bands.size {
    invariant every k in max(i - 1, 0)..bands.size { leads(:upper, bands, k, bands.size, upper[k]) }
    invariant every k in 0..min(i - 1, bands.size) { upper[k] == bands[k] }

    if beats(:upper, upper[i], bands[i - 1]) { upper[i - 1] = upper[i] }
  }

  OnAirBands { centers, lower, upper, bands: proof_only(bands) }
}

// Of the bands on one side of `band` that overlap it, returns the one that reaches farthest in.
// If that one doesn't overlap it, no other on its side does.
pub fn OnAirBands.clash(self, side: Side, band: Band) -> Band? {
  claim if result is some(named) {
    @has(named) and share_spectrum(band, named) and side_of(named, band) == side
  }

  claim every other: Band {
    if @has(other) and share_spectrum(band, other) and side_of(other, band) == side {
      result is some(named) and not beats(side, other, named)
    }
  }

  below = @centers.partition_point(center => center <= band.center)
  leader = try (if side is :lower { @lower.get(below - 1) } else { @upper.get(below) })
  if overlaps(band, leader) { leader } else { none }
}

// Whether `a` reaches farther than `b`. A tie goes to the earlier in the plan, and then to a
// transmit half.
pub fn beats(side: Side, a: Band, b: Band) -> Bool {
  if extent(side, a) != extent(side, b) { return extent(side, a) > extent(side, b) }
  if a.position != b.position { return a.position < b.position }
  a.half != :receive and b.half == :receive
}

// How far a band reaches away from one side, in half hertz: up from below, or down from above.
fn extent(side: Side, band: Band) -> i128 {
  center = 2 * i128(band.center)
  if side is :lower { band.width + center } else { band.width - center }
}

pub spec fn OnAirBands.has(self, band: Band) -> Bool { @bands.has(band) }

// Whether `leader` is one of the bands from `start` up to `end`, and none of those beats it.
spec fn leads(side: Side, bands: [Band], start: Int, end: Int, leader: Band) -> Bool {
  require 0 <= start <= end <= bands.size

  (any k in start..end { bands[k] == leader })
    and every k in start..end { not beats(side, bands[k], leader) }
}
