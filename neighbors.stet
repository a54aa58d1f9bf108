// Which neighbors keep a channel or a half out.

import ./bands { Band, share_spectrum, side_of }
import ./licenses { Side }
import ./occupancy { Occupancy }
import ./on_air_bands { OnAirBands, beats }

// All of a plan's bands that are on the air, and those that have been accepted so far. Accepted
// proposals are kept apart, since they never keep out an entry that's on the air.
pub type Neighbors { on_air: OnAirBands, accepted_on_air: Occupancy, accepted_proposals: Occupancy }
  claim every band: Band {
    if @on_air.has(band) or @accepted_on_air.has(band) { band.on_air }
  }
  claim every band: Band {
    if @accepted_proposals.has(band) { not band.on_air }
  }
  claim every proposal: Band {
    every other: Band {
      not (@accepted_proposals.has(proposal)
        and @on_air.has(other)
        and share_spectrum(proposal, other))
    }
  }

pub fn Neighbors.new(take on_air: List<Band>) -> Neighbors {
  proved require every band in on_air { band.on_air }
  claim every band: Band { result.has_on_air(band) == (old on_air).has(band) }
  claim every band: Band { not result.has_accepted(band) }

  Neighbors {
    on_air: OnAirBands.of(on_air),
    accepted_on_air: Occupancy.new(),
    accepted_proposals: Occupancy.new(),
  }
}

pub fn Neighbors.accept(edit self, band: Band) {
  from band

  proved require every other: Band { not @keeps_out(band, other) }
  claim every other: Band { @has_on_air(other) == (old self).has_on_air(other) }
  claim every other: Band {
    @has_accepted(other) == (other == band or (old self).has_accepted(other))
  }

  if band.on_air { @accepted_on_air.add(band) } else { @accepted_proposals.add(band) }
}

// Returns at most one band on each side that keeps `band` out, the lower first.
pub fn Neighbors.clashes(self, band: Band) -> List<Band> {
  claim every named in result { @is_to_name(band, named) }
  claim every other: Band {
    if @keeps_out(band, other) {
      any named in result { side_of(named, band) == side_of(other, band) }
    }
  }

  claim result.size <= 1
    or (result.size == 2 and result[0].center <= band.center < result[1].center)

  var found = List<Band>()
  if @clash(:lower, band) is some(lower) { found.push(lower) }
  if @clash(:upper, band) is some(upper) { found.push(upper) }
  found
}

// An entry that's on the air keeps proposals out even if it's rejected, but only an accepted one
// keeps out another that's on the air. It's named ahead of any proposal, since withdrawing that
// would be no cure.
fn Neighbors.clash(self, side: Side, band: Band) -> Band? {
  if band.on_air { return @accepted_on_air.clash(side, band) }
  @on_air.clash(side, band) else @accepted_proposals.clash(side, band)
}

pub spec fn Neighbors.has_on_air(self, band: Band) -> Bool { @on_air.has(band) }

pub spec fn Neighbors.has_accepted(self, band: Band) -> Bool {
  @accepted_on_air.has(band) or @accepted_proposals.has(band)
}

// Whether `band` has to stay clear of `other`.
spec fn Neighbors.is_neighbor(self, band: Band, other: Band) -> Bool {
  if band.on_air {
    @accepted_on_air.has(other)
  } else {
    @on_air.has(other) or @accepted_proposals.has(other)
  }
}

pub spec fn Neighbors.keeps_out(self, band: Band, other: Band) -> Bool {
  @is_neighbor(band, other) and share_spectrum(band, other)
}

// Whether `band` is a proposal's, and overlaps `other`, which is on the air.
spec fn Neighbors.is_on_top_of(self, band: Band, other: Band) -> Bool {
  not band.on_air and @on_air.has(other) and share_spectrum(band, other)
}

spec fn Neighbors.is_to_name(self, band: Band, named: Band) -> Bool {
  side = side_of(named, band)
  @keeps_out(band, named)
    and (every other: Band {
      if @is_on_top_of(band, other) and side_of(other, band) == side {
        @is_on_top_of(band, named) and not beats(side, other, named)
      }
    })
    and (@is_on_top_of(band, named) or every other: Band {
      if @is_neighbor(band, other) {
        not (named.center < other.center <= band.center
          or band.center < other.center < named.center)
      }
    })
}
