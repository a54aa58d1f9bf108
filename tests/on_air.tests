import bandplan { Channel, Clearance, Neighbor, Verdict, validate, validate_grandfathered }
import ./samples { duplex_blocks, duplex_raster, named }

fn verdicts(plan: [Channel]) -> List<Verdict> { validate(duplex_blocks, duplex_raster, plan) }

fn printed(plan: [Channel]) -> List<Text> { verdicts(plan).map(verdict => "{verdict}") }

const overlap = "its necessary bandwidth overlaps that of"
const ridge = named("Ridge", 442_025_000, on_air: true)
const wide = named("Wide", 442_037_500, bandwidth: 16_000)

test "a channel that's on the air keeps its place from a proposal that's listed first" {
  new = named("New", 442_025_000)
  expect printed([new, ridge]) == ["rejected: {overlap} Ridge", "accepted"]
  expect verdicts([new, ridge])[0]
    == :rejected([:overlaps(Neighbor { position: 1, name: "Ridge" })])
  expect printed([new, Channel { ..ridge, on_air: false }])
    == ["accepted", "rejected: {overlap} New"]
}

test "between two proposals, the earlier still wins" {
  plan = [
    named("First", 442_025_000),
    wide,
    named("Ridge", 442_050_000, on_air: true),
    named("Second", 442_025_000),
  ]

  expect printed(plan) == [
    "accepted",
    "rejected: {overlap} First; {overlap} Ridge",
    "accepted",
    "rejected: {overlap} First",
  ]
}

test "a proposal isn't told of a later proposal" {
  expect printed([wide, ridge, named("Later", 442_050_000)])
    == ["rejected: {overlap} Ridge", "accepted", "accepted"]
}

test "of two channels that are on the air the earlier wins, and no proposal is blamed" {
  plan = [named("New", 442_050_000), ridge, Channel { ..wide, on_air: true }]
  expect printed(plan) == ["accepted", "accepted", "rejected: {overlap} Ridge"]
}

test "a clearance isn't a mark" {
  plan = [named("Mill", 442_055_000), named("Ridge", 442_050_000, on_air: true)]
  cleared = [Clearance { name: "Mill", center: 442_055_000 }]
  expect validate_grandfathered(duplex_blocks, duplex_raster, plan, cleared).map(each => "{each}")
    == ["rejected: {overlap} Ridge", "accepted"]
}

test "a mark isn't a clearance, and a marked channel that's rejected keeps nobody out" {
  plan = [named("New", 442_050_000), named("Mill", 442_055_000, on_air: true)]
  expect verdicts(plan) == [:accepted, :rejected([:off_raster(5_000)])]
}
