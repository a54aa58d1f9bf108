import bandplan { Block, Channel, Mask, Step, Verdict, validate }
import ./printed { printed }
import ./samples { channel, east, every_hertz, lower, named, steps, upper, west }

fn verdict(blocks: [Block], only: Channel) -> Verdict { validate(blocks, every_hertz, [only])[0] }

test "a mask may end on an edge, but not a hertz past it" {
  expect verdict([west], channel(1050)) == :accepted
  expect verdict([west], channel(1950)) == :accepted
  expect verdict([west], channel(1049)) == :rejected([:crosses_edge(lower(west), 1)])
  expect verdict([west], channel(1951)) == :rejected([:crosses_edge(upper(west), 1)])
}

test "a mask that's wider than its block crosses both edges" {
  expect verdict([west], channel(1400, reach: 700))
    == :rejected([:crosses_edge(lower(west), 300), :crosses_edge(upper(west), 100)])
}

test "a mask can't bridge a gap, even with both of its ends in blocks" {
  expect verdict([east, west], channel(1950, reach: 200))
    == :rejected([:crosses_edge(upper(west), 150)])
}

test "a mask can't cross the shared edge of blocks that touch" {
  next = Block { name: "next", low: 2000, high: 2100 }
  expect verdict([west, next], channel(2010)) == :rejected([:crosses_edge(lower(next), 40)])
}

test "where blocks overlap, any one of them may hold the mask" {
  wide = Block { name: "wide", low: 1900, high: 2500 }
  expect verdict([west, wide], channel(1990)) == :accepted
}

test "a block that's inside another isn't blamed for edges that the mask may cross" {
  inner = Block { name: "inner", low: 1920, high: 1980 }
  blocks = each([inner, west], [west, inner])
  expect verdict(blocks, channel(1950)) == :accepted
  expect verdict(blocks, channel(1951)) == :rejected([:crosses_edge(upper(west), 1)])
}

test "where blocks partly overlap, the edge that leads out of them both is blamed" {
  wide = Block { name: "wide", low: 1900, high: 2500 }
  blocks = each([west, wide], [wide, west])
  mask = Mask { below: steps([50]), above: steps([510]) }
  expect verdict(blocks, Channel { ..channel(1990), mask }) == :accepted
  expect verdict(blocks, Channel { ..channel(1991), mask })
    == :rejected([:crosses_edge(upper(wide), 1)])
}

test "a center that's in no block is blamed on the nearest edge" {
  expect verdict([west, east], channel(10)) == :rejected([:outside_edge(lower(west))])
  expect verdict([west, east], channel(2040)) == :rejected([:outside_edge(upper(west))])
  expect verdict([west, east], channel(2060)) == :rejected([:outside_edge(lower(east))])
  expect verdict([], channel(1500)) == :rejected([:no_blocks])
}

test "a center that's in no block is blamed on an edge, even if its mask is empty" {
  bare = Channel { ..named("Bare", 442_137_500), mask: Mask.symmetric([]) }
  expect printed([bare]) == [
    "rejected: its mask doesn't cover its necessary bandwidth; "
      + "its center is in unlicensed spectrum, beyond the upper edge of block Out (442,100,000 Hz)",
  ]
}

test "the nearest edge is found to the hertz, across a gap of any size" {
  half_gap = each(100_001, 147_000_000, 40_000_000_000)
  vhf = Block { name: "VHF", low: 144_000_000, high: 148_000_000 }
  middle = vhf.high + half_gap
  far = Block { name: "far", low: middle + half_gap, high: middle + half_gap + 8_000_000 }
  blocks = each([vhf, far], [far, vhf])
  expect verdict(blocks, channel(middle - 1)) == :rejected([:outside_edge(upper(vhf))])
  expect verdict(blocks, channel(middle + 1)) == :rejected([:outside_edge(lower(far))])
}

test "of two blocks that are equally to blame, the one that's listed first is named" {
  expect verdict([west, east], channel(2050)) == :rejected([:outside_edge(upper(west))])
  expect verdict([east, west], channel(2050)) == :rejected([:outside_edge(lower(east))])

  wide = Block { name: "wide", low: 1980, high: 2500 }
  expect verdict([west, wide], channel(1990)) == :rejected([:crosses_edge(upper(west), 40)])
  expect verdict([wide, west], channel(1990)) == :rejected([:crosses_edge(lower(wide), 40)])
}

test "each side of a mask ends at its own farthest step, wherever that's listed" {
  mask = Mask { below: steps([10, 20]), above: steps([10, 90, 40]) }
  expect verdict([west], Channel { ..channel(1020), mask }) == :accepted
  expect verdict([west], Channel { ..channel(1920), mask })
    == :rejected([:crosses_edge(upper(west), 10)])
}

test "an outer step counts on both sides, however faint it is" {
  attenuation_db = each(-3.0, 0.0, 80.0, 200.0, F64.infinity(), 0.0 / 0.0)
  mask =
    Mask.symmetric([Step { reach: 10, attenuation_db: 0.0 }, Step { reach: 70, attenuation_db }])
  expect verdict([west], Channel { ..channel(1070), mask }) == :accepted
  expect verdict([west], Channel { ..channel(1069), mask })
    == :rejected([:crosses_edge(lower(west), 1)])

  expect verdict([west], Channel { ..channel(1931), mask })
    == :rejected([:crosses_edge(upper(west), 1)])
}

test "a mask has to cover the necessary bandwidth on both sides" {
  expect verdict([west], channel(1500, bandwidth: 100)) == :accepted
  expect verdict([west], channel(1500, bandwidth: 101)) == :rejected([:mask_too_narrow])

  mask = each(Mask { below: [], above: steps([50]) }, Mask { below: steps([50]), above: [] })
  expect verdict([west], Channel { ..channel(1500), mask }) == :rejected([:mask_too_narrow])
}

test "a mask may reach below zero or past the largest number" {
  top = Int.max_value()
  all = Block { name: "all", low: 0, high: top }
  expect verdict([all], channel(0, reach: top)) == :rejected([:crosses_edge(lower(all), top)])
  expect verdict([all], channel(top, reach: top)) == :rejected([:crosses_edge(upper(all), top)])
}
