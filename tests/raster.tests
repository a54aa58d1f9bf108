import bandplan { Block, Neighbor, Raster, validate }
import ./samples { channel, hundreds, upper, west }

test "the raster extends both ways from its origin" {
  expect validate([west], hundreds, [channel(each(1100, 1500, 1900))]) == [:accepted]
}

test "a center that's one hertz off the raster is rejected" {
  point = each(1100, 1500, 1900)
  expect validate([west], hundreds, [channel(point + 1)]) == [:rejected([:off_raster(1)])]
  expect validate([west], hundreds, [channel(point - 1)]) == [:rejected([:off_raster(99)])]
}

test "being off the raster doesn't hide a channel's other faults" {
  expect validate([west], hundreds, [channel(1975)])
    == [:rejected([:off_raster(75), :crosses_edge(upper(west), 25)])]
}

test "a microwave link that breaks every rule is told of them all" {
  band = Block { name: "6 GHz", low: 5_925_000_000, high: 6_025_000_000 }
  raster = Raster { origin: 5_945_200_000, spacing: 29_650_000 }
  on_air = channel(6_004_500_000, bandwidth: 28_000_000, reach: 15_000_000)
  proposed = channel(6_020_000_000, bandwidth: 28_000_000, reach: 13_000_000)
  expect validate([band], raster, [on_air, proposed]) == [
    :accepted,
    :rejected([
      :off_raster(15_500_000),
      :mask_too_narrow,
      :crosses_edge(upper(band), 8_000_000),
      :overlaps(Neighbor { position: 0, name: on_air.name }),
    ]),
  ]
}
