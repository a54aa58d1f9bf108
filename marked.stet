// The necessary bandwidths of the entries that are marked as on the air, whatever their verdicts.
// Unlike accepted ones they may overlap each other, so the nearest needn't be the one in the way.

import ./channels { Hertz }
import ./licenses { Side }
import ./occupancy { Band, overlaps }

// `centers` has each band's center, in order. `lower[i]` is the band that reaches highest of those
// up to `i`, and `upper[i]` is the one that reaches lowest of those from `i` on. The centers are
// kept apart since that makes a search of a large plan faster.
pub type Marked { centers: List<Hertz>, lower: List<Band>, upper: List<Band> }

pub fn Marked.of(take bands: List<Band>) -> Marked {
  bands.sort_by_int(band => band.center)
  centers = bands.map(band => band.center)
  lower = leaders(:lower, bands)
  bands.reverse()
  var upper = leaders(:upper, bands)
  upper.reverse()
  Marked { centers, lower, upper }
}

// Of the bands on one side of `band` that overlap it, returns the one that reaches farthest in.
// If that one doesn't overlap it, no other on its side does.
pub fn Marked.clash(self, side: Side, band: Band) -> Band? {
  below = @centers.partition_point(center => center <= band.center)
  leader = try (if side is :lower { @lower.get(below - 1) } else { @upper.get(below) })
  if overlaps(band, leader) { leader } else { none }
}

// Returns, for each band, the one that beats all the others up to there.
fn leaders(side: Side, take bands: List<Band>) -> List<Band> {
  for i in 1..bands.size {
    if not beats(side, bands[i], bands[i - 1]) { bands[i] = bands[i - 1] }
  }

  bands
}

// Whether `a` reaches farther than `b`. A tie goes to the earlier in the plan, and then to a
// transmit half.
fn beats(side: Side, a: Band, b: Band) -> Bool {
  if extent(side, a) != extent(side, b) { return extent(side, a) > extent(side, b) }
  if a.position != b.position { return a.position < b.position }
  a.half != :receive and b.half == :receive
}

// How far a band reaches away from one side, in half hertz: up from below, or down from above.
fn extent(side: Side, band: Band) -> i128 {
  center = 2 * i128(band.center)
  if side is :lower { band.width + center } else { band.width - center }
}
