import bandplan { Fault, Neighbor, Verdict }
import ./samples { east, lower, upper, west }

test "each fault says what's wrong, and where" {
  expect "{Fault.off_raster(2500)}" == "its center is 2,500 Hz above a raster point"
  expect "{Fault.mask_too_narrow}" == "its mask doesn't cover its necessary bandwidth"
  expect "{Fault.no_blocks}" == "there are no licensed blocks"
  expect "{Fault.crosses_edge(upper(west), 1250)}"
    == "its mask goes 1,250 Hz past the upper edge of block west (2,000 Hz)"

  expect "{Fault.outside_edge(lower(east))}"
    == "its center is in unlicensed spectrum, beyond the lower edge of block east (2,100 Hz)"

  expect "{Fault.overlaps(Neighbor { position: 3, name: "Ridge" })}"
    == "its necessary bandwidth overlaps that of Ridge"
}

test "a verdict lists all of its faults" {
  expect "{Verdict.accepted}" == "accepted"
  expect "{Verdict.rejected([:off_raster(1), :no_blocks])}"
    == "rejected: its center is 1 Hz above a raster point; there are no licensed blocks"
}
