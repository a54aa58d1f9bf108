// Entries that are on the air: who keeps whom out, and which neighbor is named.

import bandplan { Channel, Clearance, Entry, Neighbor, Pair, validate, validate_entries }
import ./printed { overlap, printed, printed_entries }
import ./samples { channel, duplex_blocks, duplex_raster, half, named, pair, single }

const off_raster = "rejected: its center is 5,000 Hz above a raster point"

const ridge = named("Ridge", 442_025_000, on_air: true)
const mill = named("Mill", 442_055_000, on_air: true)

const new = named("New", 442_050_000)
const near = named("Near", 442_037_500)
const wide = named("Wide", 442_037_500, bandwidth: 16_000)
const sprawling = Channel { ..channel(442_050_000, 45_000, 22_500), name: "Wide" }

// Who has priority.

test "a channel that's on the air keeps its place from a proposal that's listed first" {
  proposal = named("New", 442_025_000)
  expect printed([proposal, ridge]) == ["rejected: {overlap} Ridge", "accepted"]
  expect validate(duplex_blocks, duplex_raster, [proposal, ridge])[0]
    == :rejected([:overlaps(Neighbor { position: 1, name: "Ridge" })])
  expect printed([proposal, Channel { ..ridge, on_air: false }])
    == ["accepted", "rejected: {overlap} New"]
}

test "between two proposals, the earlier still wins" {
  plan = [
    named("First", 442_025_000),
    wide,
    named("Ridge", 442_050_000, on_air: true),
    named("Second", 442_025_000),
  ]

  expect printed(plan) == [
    "accepted",
    "rejected: {overlap} First; {overlap} Ridge",
    "accepted",
    "rejected: {overlap} First",
  ]
}

test "of two channels that are on the air the earlier wins, and no proposal is blamed" {
  plan = [named("New", 442_050_000), ridge, Channel { ..wide, on_air: true }]
  expect printed(plan) == ["rejected: {overlap} Wide", "accepted", "rejected: {overlap} Ridge"]
}

test "a proposed pair that loses one half to a later entry keeps nobody out with the other" {
  plan = [
    pair("Quarry", 442_025_000, 447_025_000),
    single("Link", 447_025_000, on_air: true),
    single("Talk", 442_025_000),
  ]

  expect printed_entries(plan) == ["rejected: receive half: {overlap} Link", "accepted", "accepted"]
}

test "a clearance doesn't put a channel on the air" {
  plan = [named("Mill", 442_055_000), named("Ridge", 442_050_000, on_air: true)]
  cleared = [Clearance { name: "Mill", center: 442_055_000 }]
  expect printed(plan, cleared) == ["rejected: {overlap} Ridge", "accepted"]
}

test "a pair that's cleared and on the air keeps its place" {
  plan = [single("New", 442_050_000), pair("Mill", 442_055_000, 447_055_000, on_air: true)]
  cleared = [442_055_000, 447_055_000].map(center => Clearance { name: "Mill", center })
  expect printed_entries(plan, cleared) == ["rejected: {overlap} Mill's transmit half", "accepted"]
}

// An entry that's on the air is excused nothing, but it keeps proposals out even if it's rejected.

test "being on the air isn't a clearance" {
  expect validate(duplex_blocks, duplex_raster, [named("Mill", 442_055_000, on_air: true)])
    == [:rejected([:off_raster(5_000)])]
}

test "a channel on the air that's rejected for the raster keeps a proposal out" {
  expect printed([new, mill]) == ["rejected: {overlap} Mill", off_raster]
  expect validate(duplex_blocks, duplex_raster, [new, mill])[0]
    == :rejected([:overlaps(Neighbor { position: 1, name: "Mill" })])
}

test "a pair on the air is rejected for a bad split, and still keeps a proposal out" {
  plan = [single("New", 442_025_000), pair("Odd", 442_025_000, 447_050_000, on_air: true)]
  expect printed_entries(plan) == [
    "rejected: {overlap} Odd's transmit half",
    "rejected: its split of 5,025,000 Hz isn't allowed",
  ]
}

test "a channel that's on the air outside every block keeps a proposal out" {
  plan = [
    Channel { ..channel(442_105_000, 40_000, 20_000), name: "Stray", on_air: true },
    Channel { ..channel(442_087_500, 11_250, 12_500), name: "New" },
  ]

  expect printed(plan) == [
    "{off_raster}; "
      + "its center is in unlicensed spectrum, beyond the upper edge of block Out (442,100,000 Hz)",
    "rejected: {overlap} Stray",
  ]
}

test "a rejected pair on the air keeps out a proposal, but not another entry on the air" {
  link = single("Link", 447_025_000, on_air: true)
  quarry = pair("Quarry", 442_025_000, 447_025_000, on_air: true)
  talk = single("Talk", 442_025_000)
  lost = "rejected: receive half: {overlap} Link"
  expect printed_entries([link, quarry, talk])
    == ["accepted", lost, "rejected: {overlap} Quarry's transmit half"]

  expect printed_entries([link, quarry, single("Talk", 442_025_000, on_air: true)])
    == ["accepted", lost, "accepted"]

  expect printed_entries([link, pair("Quarry", 442_025_000, 447_025_000), talk])
    == ["accepted", lost, "accepted"]
}

test "a pair on the air that loses to an earlier entry keeps out a proposal that's listed first" {
  plan = [
    single("Talk", 442_025_000),
    single("Link", 447_025_000, on_air: true),
    pair("Quarry", 442_025_000, 447_025_000, on_air: true),
  ]

  expect printed_entries(plan) == [
    "rejected: {overlap} Quarry's transmit half",
    "accepted",
    "rejected: receive half: {overlap} Link",
  ]
}

test "a channel on the air that loses to a cleared one keeps a proposal out" {
  plan = [mill, named("Ridge", 442_050_000, on_air: true), named("New", 442_037_500, 16_000)]
  expect printed(plan, [Clearance { name: "Mill", center: 442_055_000 }])
    == ["accepted", "rejected: {overlap} Mill", "rejected: {overlap} Ridge"]
}

test "a proposal may touch a rejected channel on the air, but not overlap it by half a hertz" {
  center = each(442_062_500, 442_037_500)
  unmasked = Channel { ..channel(center, 11_250, 5_000), name: "Mill", on_air: true }
  too_narrow = "rejected: its mask doesn't cover its necessary bandwidth"
  expect printed([unmasked, Channel { ..new, bandwidth: 13_750 }]) == [too_narrow, "accepted"]
  expect printed([unmasked, Channel { ..new, bandwidth: 13_751 }])
    == [too_narrow, "rejected: {overlap} Mill"]
}

test "a proposed pair that loses a half to a rejected channel on the air keeps nobody out" {
  plan = [
    pair("Hill", 442_050_000, 447_050_000),
    single("Mill", 447_055_000, on_air: true),
    single("Talk", 442_050_000),
  ]

  expect printed_entries(plan) == ["rejected: receive half: {overlap} Mill", off_raster, "accepted"]
}

// Which neighbor is named.

test "a proposal isn't told of a later proposal" {
  expect printed([wide, ridge, named("Later", 442_050_000)])
    == ["rejected: {overlap} Ridge", "accepted", "accepted"]
}

test "a proposal is told of later pairs by their positions in the list, the lower first" {
  plan = [
    Entry.single(wide),
    pair("Harbor", 442_050_000, 447_050_000, on_air: true),
    pair("Ridge", 442_025_000, 447_025_000, on_air: true),
  ]

  expect printed_entries(plan) == [
    "rejected: {overlap} Ridge's transmit half; {overlap} Harbor's transmit half",
    "accepted",
    "accepted",
  ]

  expect validate_entries(duplex_blocks, duplex_raster, [5_000_000], plan)[0] == :rejected(:single([
    :overlaps(Neighbor { position: 2, name: "Ridge", half: :transmit }),
    :overlaps(Neighbor { position: 1, name: "Harbor", half: :transmit }),
  ]))
}

test "a proposal is told of a channel on the air, and not of a nearer proposal" {
  expect printed([near, ridge, sprawling]) == ["accepted", "accepted", "rejected: {overlap} Ridge"]
}

test "a side that no channel on the air overlaps names the nearest earlier proposal" {
  plan = [near, ridge, named("Far", 442_075_000), sprawling, named("Later", 442_062_500)]
  expect printed(plan)[3..] == ["rejected: {overlap} Ridge; {overlap} Far", "accepted"]
}

test "below, the channel on the air that ends highest is named, and a tie goes to the earlier" {
  plan = [
    named("Narrow", each(442_045_000, 442_043_000), 2_000, on_air: true),
    named("Broad", 442_036_000, 24_000, on_air: true),
    named("Twin", 442_042_000, 12_000, on_air: true),
    new,
  ]

  expect printed(plan)[3] == "rejected: {overlap} Broad"
}

test "above, the channel on the air that begins lowest is named, even over an accepted one" {
  plan = [
    named("Good", 442_062_500, 14_000, on_air: true),
    named("Broad", 442_064_000, 24_000, on_air: true),
    named("Twin", 442_058_000, 12_000, on_air: true),
    new,
  ]

  expect printed(plan)[0] == "accepted"
  expect printed(plan)[3] == "rejected: {overlap} Broad"
}

test "a channel on the air that has the same center counts as below" {
  plan = [new, mill, named("Same", 442_050_000, 2_000, on_air: true)]
  expect printed(plan)[0] == "rejected: {overlap} Same; {overlap} Mill"
}

test "of two halves on the air that tie, the transmit half is named" {
  center = each(442_045_000, 442_055_000)
  expect printed_entries([Entry.single(new), pair("Loop", center, center, on_air: true)])[0]
    == "rejected: {overlap} Loop's transmit half"
}

test "a tie between a pair's halves is broken by half a hertz" {
  (bandwidth, expected) = each((12_000, "transmit"), (12_001, "receive"))
  transmit = half(442_046_000, 8_000)
  looped = Pair { name: "Loop", transmit, receive: half(442_044_000, bandwidth), on_air: true }
  verdicts = printed_entries([Entry.pair(looped), Entry.single(new)])
  expect verdicts[0].starts_with("rejected: ")
  expect verdicts[1] == "rejected: {overlap} Loop's {expected} half"
}

test "each half of a pair that's on the air is told of a neighbor on each side" {
  plan = [
    pair("Ridge", 442_025_000, 447_025_000, on_air: true),
    pair("Harbor", 442_050_000, 447_050_000, on_air: true),
    pair("Wide", 442_037_500, 447_037_500, bandwidth: 16_000, on_air: true),
  ]

  expect printed_entries(plan) == [
    "accepted",
    "accepted",
    [
      "rejected: transmit half: {overlap} Ridge's transmit half",
      "transmit half: {overlap} Harbor's transmit half",
      "receive half: {overlap} Ridge's receive half",
      "receive half: {overlap} Harbor's receive half",
    ].join("; "),
  ]
}

test "one half may be told of a proposal, and the other of an entry that's on the air" {
  plan = [
    single("Near", 442_062_500),
    pair("Hill", 442_050_000, 447_050_000, bandwidth: 16_000),
    single("Mill", 447_045_000, on_air: true),
  ]

  expect printed_entries(plan) == [
    "accepted",
    "rejected: transmit half: {overlap} Near; receive half: {overlap} Mill",
    "rejected: its center is 7,500 Hz above a raster point",
  ]
}
