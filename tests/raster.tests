import bandplan { validate }
import ./samples { channel, hundreds, upper, west }

test "the raster extends both ways from its origin" {
  expect validate([west], hundreds, [channel(each(1100, 1500, 1900))]) == [:accepted]
}

test "a center that's one hertz off the raster is rejected" {
  point = each(1100, 1500, 1900)
  expect validate([west], hundreds, [channel(point + 1)]) == [:rejected([:off_raster(1)])]
  expect validate([west], hundreds, [channel(point - 1)]) == [:rejected([:off_raster(99)])]
}

test "being off the raster doesn't hide a channel's other faults" {
  expect validate([west], hundreds, [channel(1975)])
    == [:rejected([:off_raster(75), :crosses_edge(upper(west), 25)])]
}
