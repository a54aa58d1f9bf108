import bandplan { Block, Clearance, Neighbor, Raster, validate, validate_grandfathered }
import ./samples { channel, east, hundreds, lower, upper, west }

test "the raster extends both ways from its origin" {
  expect validate([west], hundreds, [channel(each(1100, 1500, 1900))]) == [:accepted]
}

test "a center that's one hertz off the raster is rejected" {
  point = each(1100, 1500, 1900)
  expect validate([west], hundreds, [channel(point + 1)]) == [:rejected([:off_raster(1)])]
  expect validate([west], hundreds, [channel(point - 1)]) == [:rejected([:off_raster(99)])]
}

test "being off the raster doesn't hide a channel's other faults" {
  expect validate([west], hundreds, [channel(1975)])
    == [:rejected([:off_raster(75), :crosses_edge(upper(west), 25)])]
}

test "a microwave link that breaks every rule is told of them all" {
  band = Block { name: "6 GHz", low: 5_925_000_000, high: 6_025_000_000 }
  raster = Raster { origin: 5_945_200_000, spacing: 29_650_000 }
  earlier = channel(6_004_500_000, bandwidth: 28_000_000, reach: 15_000_000)
  later = channel(6_020_000_000, bandwidth: 28_000_000, reach: 13_000_000)
  expect validate([band], raster, [earlier, later]) == [
    :accepted,
    :rejected([
      :off_raster(15_500_000),
      :mask_too_narrow,
      :crosses_edge(upper(band), 8_000_000),
      :overlaps(Neighbor { position: 0, name: earlier.name }),
    ]),
  ]
}

const coarse = Block { name: "Coarse", low: 1000, high: 2000 }

const fine = Block {
  name: "Fine",
  low: 1400,
  high: 1600,
  raster: Raster { origin: 0, spacing: 25 },
}

test "a block's own raster takes the place of the plan's" {
  raster = Raster { origin: 17_700_000_000, spacing: 27_500_000 }
  low = Block { name: "Low", low: 17_700_000_000, high: 18_700_000_000 }
  high = Block {
    name: "High",
    low: 18_700_000_000,
    high: 19_700_000_000,
    raster: Raster { ..raster, origin: 18_710_000_000 },
  }

  plan = [17_727_500_000, 18_745_000_000, 18_737_500_000].map(
    center => channel(center, 27_000_000, 20_000_000)
  )
  expect validate([low, high], raster, plan).map(verdict => "{verdict}")
    == ["accepted", "rejected: its center is 7,500,000 Hz above a raster point", "accepted"]
}

test "a channel may be on the raster of any block that holds its mask, and of no other" {
  blocks = each([coarse, fine], [fine, coarse])
  expect validate(blocks, hundreds, [channel(1525)]) == [:accepted]
  expect validate(blocks, hundreds, [channel(1575)]) == [:rejected([:off_raster(75)])]

  odd = Block { ..fine, raster: Raster { origin: 1, spacing: 2 } }
  expect validate([odd, coarse], hundreds, [channel(1500)]) == [:accepted]
}

test "an offset is measured on the first block that holds the mask" {
  expect validate([coarse, fine], hundreds, [channel(1530)]) == [:rejected([:off_raster(30)])]
  expect validate([fine, coarse], hundreds, [channel(1530)]) == [:rejected([:off_raster(5)])]
}

test "a mask that no block holds is judged by the raster of the block that's blamed" {
  expect validate([east, fine], hundreds, [channel(1575), channel(1630), channel(2075)]) == [
    :rejected([:crosses_edge(upper(fine), 25)]),
    :rejected([:off_raster(5), :outside_edge(upper(fine))]),
    :rejected([:off_raster(75), :outside_edge(lower(east))]),
  ]

  expect validate([], hundreds, [channel(1575)]) == [:rejected([:off_raster(75), :no_blocks])]
}

test "a clearance excuses a channel from a block's own raster too" {
  cleared = [Clearance { name: "at 1530", center: 1530 }]
  expect validate_grandfathered([fine], hundreds, [channel(1530)], cleared) == [:accepted]
}
