import bandplan { Channel, Clearance, Entry, Neighbor, Verdict, validate, validate_grandfathered }
import ./printed { printed, printed_entries }
import ./samples { channel, east, hundreds, lower, named, pair, single, upper, west }

// Validates a plan in which one channel has been cleared.
fn admitting(legacy: Channel, plan: [Channel]) -> List<Verdict> {
  cleared = Clearance { name: legacy.name, center: legacy.center }
  validate_grandfathered([west, east], hundreds, plan, [cleared])
}

test "an old channel is accepted off the raster only if it's admitted" {
  legacy = channel(1525)
  expect validate([west], hundreds, [legacy]) == [:rejected([:off_raster(25)])]
  expect admitting(legacy, [legacy]) == [:accepted]
}

test "admitting one channel excuses no other" {
  legacy = channel(1525)
  retuned = Channel { ..legacy, center: 1625 }
  renamed = Channel { ..legacy, name: "newcomer" }
  recased = Channel { ..legacy, name: legacy.name.upper_ascii() }
  expect admitting(legacy, [each(retuned, renamed, recased)]) == [:rejected([:off_raster(25)])]
}

test "a clearance lasts if its channel is widened, and one that matches nothing is ignored" {
  cleared = [
    Clearance { name: "Mill", center: 442_055_000 },
    Clearance { name: "Gone", center: 442_030_000 },
  ]

  expect printed([named("Mill", 442_055_000, bandwidth: 20_000)], cleared) == ["accepted"]
}

test "an admitted channel's mask is still checked" {
  over_edge = channel(1951)
  expect admitting(over_edge, [over_edge]) == [:rejected([:crosses_edge(upper(west), 1)])]

  in_gap = channel(2075)
  expect admitting(in_gap, [in_gap]) == [:rejected([:outside_edge(lower(east))])]

  unmasked = channel(1525, reach: 0)
  expect admitting(unmasked, [unmasked]) == [:rejected([:mask_too_narrow])]
}

test "an admitted channel is a neighbor like any other" {
  legacy = channel(1510)
  modern = channel(1500)
  expect admitting(legacy, [legacy, modern])
    == [:accepted, :rejected([:overlaps(Neighbor { position: 0, name: legacy.name })])]

  expect admitting(legacy, [modern, legacy])
    == [:accepted, :rejected([:overlaps(Neighbor { position: 0, name: modern.name })])]
}

// Prints the verdict on a plan's last entry, when Old Mill has been cleared at each of `centers`.
fn with_old_mill_cleared(centers: [Int], plan: [Entry]) -> Text {
  cleared = centers.map(center => Clearance { name: "Old Mill", center })
  printed_entries(plan, cleared)[plan.size - 1]
}

test "each half needs a clearance of its own" {
  plan = [pair("Old Mill", 442_055_000, 447_055_000)]
  expect with_old_mill_cleared([442_055_000, 447_055_000], plan) == "accepted"
  expect with_old_mill_cleared([442_055_000], plan)
    == "rejected: receive half: its center is 5,000 Hz above a raster point"

  expect with_old_mill_cleared([447_055_000], plan)
    == "rejected: transmit half: its center is 5,000 Hz above a raster point"
}

test "a split is never excused" {
  plan = [pair("Old Mill", 442_055_000, 447_056_000)]
  expect with_old_mill_cleared([442_055_000, 447_056_000], plan)
    == "rejected: its split of 5,001,000 Hz isn't allowed"
}

test "in a plan with pairs, a clearance excuses only its own name" {
  centers = [442_055_000, 447_055_000]
  expect with_old_mill_cleared(centers, [single("Old Mill", 442_055_000)]) == "accepted"
  expect with_old_mill_cleared(centers, [pair("New Mill", 442_055_000, 447_055_000)])
    == "rejected: transmit half: its center is 5,000 Hz above a raster point; "
      + "receive half: its center is 5,000 Hz above a raster point"
}

test "an admitted half's mask and neighbors are still checked" {
  plan = [single("Link", 442_075_000), pair("Old Mill", 442_080_000, 447_090_000)]
  expect with_old_mill_cleared([442_080_000, 447_090_000], plan)
    == [
      "rejected: transmit half: its necessary bandwidth overlaps that of Link",
      "receive half: its mask goes 5,000 Hz past the upper edge of block In (447,100,000 Hz)",
      "its split of 5,010,000 Hz isn't allowed",
    ].join("; ")
}
