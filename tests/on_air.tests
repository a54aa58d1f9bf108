import bandplan { Channel, Clearance, Entry, Neighbor, Pair, validate, validate_entries }
import ./printed { overlap, printed, printed_entries }
import ./samples { duplex_blocks, duplex_raster, named, pair, single }

const ridge = named("Ridge", 442_025_000, on_air: true)
const wide = named("Wide", 442_037_500, bandwidth: 16_000)

test "a channel that's on the air keeps its place from a proposal that's listed first" {
  new = named("New", 442_025_000)
  expect printed([new, ridge]) == ["rejected: {overlap} Ridge", "accepted"]
  expect validate(duplex_blocks, duplex_raster, [new, ridge])[0]
    == :rejected([:overlaps(Neighbor { position: 1, name: "Ridge" })])
  expect printed([new, Channel { ..ridge, on_air: false }])
    == ["accepted", "rejected: {overlap} New"]
}

test "between two proposals, the earlier still wins" {
  plan = [
    named("First", 442_025_000),
    wide,
    named("Ridge", 442_050_000, on_air: true),
    named("Second", 442_025_000),
  ]

  expect printed(plan) == [
    "accepted",
    "rejected: {overlap} First; {overlap} Ridge",
    "accepted",
    "rejected: {overlap} First",
  ]
}

test "a proposal isn't told of a later proposal" {
  expect printed([wide, ridge, named("Later", 442_050_000)])
    == ["rejected: {overlap} Ridge", "accepted", "accepted"]
}

test "of two channels that are on the air the earlier wins, and no proposal is blamed" {
  plan = [named("New", 442_050_000), ridge, Channel { ..wide, on_air: true }]
  expect printed(plan) == ["rejected: {overlap} Wide", "accepted", "rejected: {overlap} Ridge"]
}

test "a clearance isn't a mark" {
  plan = [named("Mill", 442_055_000), named("Ridge", 442_050_000, on_air: true)]
  cleared = [Clearance { name: "Mill", center: 442_055_000 }]
  expect printed(plan, cleared) == ["rejected: {overlap} Ridge", "accepted"]
}

test "a mark isn't a clearance" {
  expect validate(duplex_blocks, duplex_raster, [named("Mill", 442_055_000, on_air: true)])
    == [:rejected([:off_raster(5_000)])]
}

test "a proposed pair that loses one half to a later entry keeps nobody out with the other" {
  plan = [
    pair("Quarry", 442_025_000, 447_025_000),
    single("Link", 447_025_000, on_air: true),
    single("Talk", 442_025_000),
  ]

  expect printed_entries(plan) == ["rejected: receive half: {overlap} Link", "accepted", "accepted"]
}

test "a proposal is told of later pairs by their positions in the list, the lower first" {
  plan = [
    Entry.single(wide),
    pair("Harbor", 442_050_000, 447_050_000, on_air: true),
    pair("Ridge", 442_025_000, 447_025_000, on_air: true),
  ]

  expect printed_entries(plan) == [
    "rejected: {overlap} Ridge's transmit half; {overlap} Harbor's transmit half",
    "accepted",
    "accepted",
  ]

  expect validate_entries(duplex_blocks, duplex_raster, [5_000_000], plan)[0] == :rejected(:single([
    :overlaps(Neighbor { position: 2, name: "Ridge", half: :transmit }),
    :overlaps(Neighbor { position: 1, name: "Harbor", half: :transmit }),
  ]))
}

test "a pair that's cleared and on the air keeps its place" {
  plan = [single("New", 442_050_000), pair("Mill", 442_055_000, 447_055_000, on_air: true)]
  cleared = [442_055_000, 447_055_000].map(center => Clearance { name: "Mill", center })
  expect printed_entries(plan, cleared) == ["rejected: {overlap} Mill's transmit half", "accepted"]
}

test "a mark excuses no split, and a marked pair that's rejected for one keeps a proposal out" {
  plan = [single("New", 442_025_000), pair("Odd", 442_025_000, 447_050_000, on_air: true)]
  expect printed_entries(plan) == [
    "rejected: {overlap} Odd's transmit half",
    "rejected: its split of 5,025,000 Hz isn't allowed",
  ]
}

test "a marked pair that loses to an earlier marked entry keeps out a proposal that's listed first" {
  plan = [
    single("Talk", 442_025_000),
    single("Link", 447_025_000, on_air: true),
    pair("Quarry", 442_025_000, 447_025_000, on_air: true),
  ]

  expect printed_entries(plan) == [
    "rejected: {overlap} Quarry's transmit half",
    "accepted",
    "rejected: receive half: {overlap} Link",
  ]
}

test "a pattern that lists the older fields still builds if it ends with `..`" {
  Channel { name, center, bandwidth, mask: _, .. } = ridge
  expect (name, center, bandwidth) == ("Ridge", 442_025_000, 11_250)
  expect pair("Hill", 442_050_000, 447_050_000) is :pair(Pair { name: _, transmit, receive, .. })
    and receive.center - transmit.center == 5_000_000
}
