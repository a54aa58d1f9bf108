// The necessary bandwidths of the entries that are marked as on the air, whatever their verdicts.
// Unlike accepted ones they may overlap each other, so the nearest needn't be the one in the way.

import ./licenses { Side }
import ./occupancy { Band, overlaps, side_of }

// Each list goes toward a proposal from its own side, and has just the bands that reach farther
// than all before them. So the last one on the proposal's side is the only one to look at.
pub type Marked { lower: List<Band>, upper: List<Band> }

pub fn Marked.of(take bands: List<Band>) -> Marked {
  bands.sort_by_int(band => band.center)
  lower = leaders(:lower, bands)
  bands.reverse()
  Marked { lower, upper: leaders(:upper, bands) }
}

// Of the bands on one side of `band` that overlap it, returns the one that reaches farthest in.
pub fn Marked.clash(self, side: Side, band: Band) -> Band? {
  row = if side is :lower { @lower[..] } else { @upper[..] }
  found = try row[..row.partition_point(other => side_of(other, band) == side)].last()
  if overlaps(band, found) { found } else { none }
}

fn leaders(side: Side, bands: [Band]) -> List<Band> {
  var row = List<Band>()
  for band in bands {
    if row.last() is some(leader) and not beats(side, band, leader) { continue }
    row.push(band)
  }

  row
}

// Whether `a` reaches farther than `b`. A tie goes to the earlier in the plan, and then to a
// transmit half.
fn beats(side: Side, a: Band, b: Band) -> Bool {
  if extent(side, a) != extent(side, b) { return extent(side, a) > extent(side, b) }
  if a.position != b.position { return a.position < b.position }
  a.half != :receive and b.half == :receive
}

// How far a band reaches away from one side, in half hertz: up from below, or down from above.
fn extent(side: Side, band: Band) -> i128 {
  center = 2 * i128(band.center)
  if side is :lower { band.width + center } else { band.width - center }
}
