// The proofs take these ranges for granted, so a caller mustn't be able to get past them.

import bandplan { Block, Channel, Hertz, Raster, Step, Width }
import sim
import tasks
import ./samples { channel, hundreds, west }

// Whether the program is stopped as it makes a value.
fn is_refused<T: Copy + Owned>(make: concurrent fn() -> T) -> Bool {
  sim.allow_panics(1)
  _ = tasks.isolated(() => make()) catch _ { return true }
  false
}

test "a caller can test a number before using it" (n: Int) {
  expect (Hertz.of(n) is none) == (n < 0)
  expect (Width.of(n) is none) == (n <= 0)
}

test "a frequency or a reach can be zero, but not negative" {
  n = each(-1, 0)
  expect is_refused(() => Channel { ..channel(1500), center: n }) == (n < 0)
  expect is_refused(() => Step { reach: n, attenuation_db: 0.0 }) == (n < 0)
  expect is_refused(() => Block { ..west, low: n }) == (n < 0)
  expect is_refused(() => Raster { ..hundreds, origin: n }) == (n < 0)
}

test "a bandwidth or a spacing has to be positive" {
  n = each(-1, 0, 1)
  expect is_refused(() => Channel { ..channel(1500), bandwidth: n }) == (n <= 0)
  expect is_refused(() => Raster { ..hundreds, spacing: n }) == (n <= 0)
}

test "a block can't be empty or upside down" {
  width = each(-1, 0, 1)
  expect is_refused(() => Block { ..west, high: west.low + width }) == (width <= 0)
}
