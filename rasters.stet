// The grid of frequencies that channels are centered on.

import ./channels { Hertz, Width }

// Has a point at `origin`, and at every multiple of `spacing` above and below it.
pub data Raster { origin: Hertz, spacing: Width }

// An old channel's permission to be off the raster. It names the center too, so that it lapses if
// the channel is retuned.
pub data Clearance { name: Text, center: Hertz }

// Returns how far a frequency is above the raster point at or below it.
pub fn offset(raster: Raster, frequency: Hertz) -> Hertz {
  claim result < raster.spacing and is_on(raster, frequency - result)
  claim (result == 0) == is_on(raster, frequency)

  (frequency - raster.origin).floor_mod(raster.spacing)
}

pub spec fn is_on(raster: Raster, frequency: Int) -> Bool {
  (frequency - raster.origin) % raster.spacing == 0
}
