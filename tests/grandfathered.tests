import bandplan { Channel, Clearance, Neighbor, Verdict, validate, validate_grandfathered }
import ./samples { channel, east, hundreds, lower, upper, west }

// Validates a plan in which one channel has been cleared.
fn admitting(legacy: Channel, plan: [Channel]) -> List<Verdict> {
  cleared = Clearance { name: legacy.name, center: legacy.center }
  validate_grandfathered([west, east], hundreds, plan, [cleared])
}

test "an old channel is accepted off the raster only if it's admitted" {
  legacy = channel(1525)
  expect validate([west], hundreds, [legacy]) == [:rejected([:off_raster(25)])]
  expect admitting(legacy, [legacy]) == [:accepted]
}

test "admitting one channel excuses no other" {
  legacy = channel(1525)
  retuned = Channel { ..legacy, center: 1625 }
  renamed = Channel { ..legacy, name: "newcomer" }
  recased = Channel { ..legacy, name: legacy.name.upper_ascii() }
  expect admitting(legacy, [each(retuned, renamed, recased)]) == [:rejected([:off_raster(25)])]
}

test "an admitted channel's mask is still checked" {
  over_edge = channel(1951)
  expect admitting(over_edge, [over_edge]) == [:rejected([:crosses_edge(upper(west), 1)])]

  in_gap = channel(2075)
  expect admitting(in_gap, [in_gap]) == [:rejected([:outside_edge(lower(east))])]

  unmasked = channel(1525, reach: 0)
  expect admitting(unmasked, [unmasked]) == [:rejected([:mask_too_narrow])]
}

test "an admitted channel is a neighbor like any other" {
  legacy = channel(1510)
  modern = channel(1500)
  expect admitting(legacy, [legacy, modern])
    == [:accepted, :rejected([:overlaps(Neighbor { position: 0, name: legacy.name })])]

  expect admitting(legacy, [modern, legacy])
    == [:accepted, :rejected([:overlaps(Neighbor { position: 0, name: modern.name })])]
}
