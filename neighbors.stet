// Which neighbors keep a channel or a half out.

import ./licenses { Side }
import ./marked { Marked }
import ./occupancy { Band, Occupancy }

// Returns at most one band on each side that keeps `band` out, the lower first. `on_air` is the
// mark of the entry that it belongs to.
pub fn clashes(marked: Marked, occupied: Occupancy, on_air: Bool, band: Band) -> List<Band> {
  var found = List<Band>()
  if clash(marked, occupied, on_air, :lower, band) is some(lower) { found.push(lower) }
  if clash(marked, occupied, on_air, :upper, band) is some(upper) { found.push(upper) }
  found
}

// A marked entry keeps proposals out even if it's rejected, but only an accepted one keeps out
// another that's marked. It's named ahead of any proposal, since withdrawing that would be no cure.
fn clash(marked: Marked, occupied: Occupancy, on_air: Bool, side: Side, band: Band) -> Band? {
  if on_air { return occupied.clash(side, band) }
  marked.clash(side, band) else occupied.clash(side, band)
}
