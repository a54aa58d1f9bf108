// Which neighbors keep a channel or a half out.

import ./bands { Band, share_spectrum, side_of }
import ./licenses { Side }
import ./occupancy { Occupancy }
import ./on_air_bands { OnAirBands, beats }

// Returns at most one band on each side that keeps `band` out, the lower first. `is_on_air` is
// about the entry that it belongs to.
pub fn clashes(on_air: OnAirBands, occupied: Occupancy, is_on_air: Bool, band: Band) -> List<Band> {
  claim every named in result { is_to_name(on_air, occupied, is_on_air, band, named) }
  claim every other: Band {
    if keeps_out(on_air, occupied, is_on_air, band, other) {
      any named in result { side_of(named, band) == side_of(other, band) }
    }
  }

  claim result.size <= 1
    or (result.size == 2 and result[0].center <= band.center < result[1].center)

  var found = List<Band>()
  if clash(on_air, occupied, is_on_air, :lower, band) is some(lower) { found.push(lower) }
  if clash(on_air, occupied, is_on_air, :upper, band) is some(upper) { found.push(upper) }
  found
}

// An entry that's on the air keeps proposals out even if it's rejected, but only an accepted one
// keeps out another that's on the air. It's named ahead of any proposal, since withdrawing that
// would be no cure.
fn clash(
  on_air: OnAirBands,
  occupied: Occupancy,
  is_on_air: Bool,
  side: Side,
  band: Band,
) -> Band? {
  if is_on_air { return occupied.clash(side, band) }
  on_air.clash(side, band) else occupied.clash(side, band)
}

pub spec fn keeps_out(
  on_air: OnAirBands,
  occupied: Occupancy,
  is_on_air: Bool,
  band: Band,
  other: Band,
) -> Bool {
  share_spectrum(band, other) and (occupied.has(other) or (not is_on_air and on_air.has(other)))
}

spec fn is_to_name(
  on_air: OnAirBands,
  occupied: Occupancy,
  is_on_air: Bool,
  band: Band,
  named: Band,
) -> Bool {
  side = side_of(named, band)
  is_on_top_of_named = not is_on_air and on_air.has(named)
  keeps_out(on_air, occupied, is_on_air, band, named)
    and (every other: Band {
      if not is_on_air
          and on_air.has(other)
          and share_spectrum(band, other)
          and side_of(other, band) == side {
        is_on_top_of_named and not beats(side, other, named)
      }
    })
    and (is_on_top_of_named or every other: Band {
      if occupied.has(other) {
        not (named.center < other.center <= band.center
          or band.center < other.center < named.center)
      }
    })
}
