import bandplan { Block, Fault, Neighbor, Verdict }
import ./samples { east, lower, upper, west }

test "each fault says what's wrong, and where" {
  expect "{Fault.off_raster(2500)}" == "its center is 2,500 Hz above a raster point"
  expect "{Fault.mask_too_narrow}" == "its mask doesn't cover its necessary bandwidth"
  expect "{Fault.no_blocks}" == "there are no licensed blocks"
  expect "{Fault.crosses_edge(upper(west), 1250)}"
    == "its mask goes 1,250 Hz past the upper edge of block west (2,000 Hz)"

  expect "{Fault.outside_edge(lower(east))}"
    == "its center is in unlicensed spectrum, beyond the lower edge of block east (2,100 Hz)"

  expect "{Fault.overlaps(Neighbor { position: 3, name: "Ridge" })}"
    == "its necessary bandwidth overlaps that of Ridge"
}

test "a verdict lists all of its faults" {
  expect "{Verdict.accepted}" == "accepted"
  expect "{Verdict.rejected([:off_raster(1), :no_blocks])}"
    == "rejected: its center is 1 Hz above a raster point; there are no licensed blocks"
}

test "the longest verdict loses no fault, and no digit of a microwave frequency" {
  link = Block { name: "E-band", low: 71_000_000_001, high: 76_000_000_003 }
  verdict = Verdict.rejected([
    :off_raster(4_999_999_999),
    :mask_too_narrow,
    :crosses_edge(lower(link), 5_000_000_005),
    :crosses_edge(upper(link), 7),
    :overlaps(Neighbor { position: 0, name: "Ridge" }),
    :overlaps(Neighbor { position: 1, name: "Ridge" }),
  ])

  expect "{verdict}"
    == [
      "rejected: its center is 4,999,999,999 Hz above a raster point",
      "its mask doesn't cover its necessary bandwidth",
      "its mask goes 5,000,000,005 Hz past the lower edge of block E-band (71,000,000,001 Hz)",
      "its mask goes 7 Hz past the upper edge of block E-band (76,000,000,003 Hz)",
      "its necessary bandwidth overlaps that of Ridge",
      "its necessary bandwidth overlaps that of Ridge",
    ].join("; ")
}
