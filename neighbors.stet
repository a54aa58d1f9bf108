// Which neighbors keep a channel or a half out.

import ./bands { Band, share_spectrum, side_of }
import ./licenses { Side }
import ./marked { Marked, beats }
import ./occupancy { Occupancy }

// Returns at most one band on each side that keeps `band` out, the lower first. `on_air` is the
// mark of the entry that it belongs to.
pub fn clashes(marked: Marked, occupied: Occupancy, on_air: Bool, band: Band) -> List<Band> {
  claim every named in result { is_to_name(marked, occupied, on_air, band, named) }
  claim every other: Band {
    if keeps_out(marked, occupied, on_air, band, other) {
      any named in result { side_of(named, band) == side_of(other, band) }
    }
  }

  claim result.size <= 1
    or (result.size == 2 and result[0].center <= band.center < result[1].center)

  var found = List<Band>()
  if clash(marked, occupied, on_air, :lower, band) is some(lower) { found.push(lower) }
  if clash(marked, occupied, on_air, :upper, band) is some(upper) { found.push(upper) }
  found
}

// A marked entry keeps proposals out even if it's rejected, but only an accepted one keeps out
// another that's marked. It's named ahead of any proposal, since withdrawing that would be no cure.
fn clash(marked: Marked, occupied: Occupancy, on_air: Bool, side: Side, band: Band) -> Band? {
  if on_air { return occupied.clash(side, band) }
  marked.clash(side, band) else occupied.clash(side, band)
}

pub spec fn keeps_out(
  marked: Marked,
  occupied: Occupancy,
  on_air: Bool,
  band: Band,
  other: Band,
) -> Bool {
  share_spectrum(band, other) and (occupied.has(other) or (not on_air and marked.has(other)))
}

spec fn is_to_name(
  marked: Marked,
  occupied: Occupancy,
  on_air: Bool,
  band: Band,
  named: Band,
) -> Bool {
  side = side_of(named, band)
  is_marked = not on_air and marked.has(named)
  keeps_out(marked, occupied, on_air, band, named)
    and (every other: Band {
      if not on_air
          and marked.has(other)
          and share_spectrum(band, other)
          and side_of(other, band) == side {
        is_marked and not beats(side, other, named)
      }
    })
    and (is_marked or every other: Band {
      if occupied.has(other) {
        not (named.center < other.center <= band.center
          or band.center < other.center < named.center)
      }
    })
}
