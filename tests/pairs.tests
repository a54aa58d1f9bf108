import bandplan {
  Block, Channel, Entry, EntryVerdict, Neighbor, Pair, PairFaults, Raster, Width, validate_entries,
}
import ./printed { overlap, printed_entries }
import ./samples { channel, duplex_blocks, duplex_raster, every_hertz, half, pair, single, upper }

fn verdicts(plan: [Entry], splits: [Width] = [5_000_000]) -> List<EntryVerdict> {
  validate_entries(duplex_blocks, duplex_raster, splits, plan)
}

const ridge = pair("Ridge", 442_025_000, 447_025_000)

test "either half may be the higher, if the split is allowed" {
  plan = [ridge, pair("Quarry", 447_050_000, 442_050_000)]
  expect printed_entries(plan) == ["accepted", "accepted"]

  refusal = "rejected: its split of 5,000,000 Hz isn't allowed"
  expect printed_entries(plan, splits: []) == [refusal, refusal]
  expect printed_entries(plan, splits: [4_999_999, 5_000_001]) == [refusal, refusal]
}

test "a proposed pair that's rejected keeps nobody out with its good half" {
  expect printed_entries([single("Link", 447_025_000), ridge, single("Talk", 442_025_000)]) == [
    "accepted",
    "rejected: receive half: its necessary bandwidth overlaps that of Link",
    "accepted",
  ]
}

test "a proposed pair that's rejected only for its split keeps nobody out" {
  plan = [ridge, single("Link", 447_025_000), single("Talk", 442_025_000)]
  expect verdicts(plan, [])[1..] == [:accepted, :accepted]
}

test "each half of an accepted pair is a neighbor" {
  wide = pair("Wide", 442_037_500, 447_037_500, bandwidth: 16_000)
  expect printed_entries([ridge, wide, single("Late", 447_025_000)]) == [
    "accepted",
    "rejected: transmit half: its necessary bandwidth overlaps that of Ridge's transmit half; "
      + "receive half: its necessary bandwidth overlaps that of Ridge's receive half",
    "rejected: its necessary bandwidth overlaps that of Ridge's receive half",
  ]
}

test "a channel between a pair's halves is told of both" {
  wide = Channel { ..channel(442_050_000, 45_000, 22_500), name: "Wide" }
  plan = [pair("Inside", 442_025_000, 442_075_000), Entry.single(wide)]
  expect printed_entries(plan, splits: [5_000_000, 50_000])
    == ["accepted", "rejected: {overlap} Inside's transmit half; {overlap} Inside's receive half"]
}

test "with no blocks, each half is told so" {
  expect printed_entries([pair("Hill", 442_025_000, 447_025_000)], blocks: []) == [
    "rejected: transmit half: there are no licensed blocks; "
      + "receive half: there are no licensed blocks",
  ]
}

test "a rejection gives the transmit half's faults, then the receive half's, then the pair's" {
  expect printed_entries([pair("Harbor", 442_090_000, 447_055_000)]) == [
    [
      "rejected: transmit half: its center is 2,500 Hz above a raster point",
      "transmit half: its mask goes 5,000 Hz past the upper edge of block Out (442,100,000 Hz)",
      "receive half: its center is 5,000 Hz above a raster point",
      "its split of 4,965,000 Hz isn't allowed",
    ].join("; "),
  ]

  expect printed_entries([pair("Simplex", 442_025_000, 442_025_000)])
    == ["rejected: its split of 0 Hz isn't allowed; its halves overlap each other"]
}

test "halves may touch, but not overlap by half a hertz" {
  splits: List<Width> = [5_000_000, 12_500]
  tight = Pair {
    name: "Tight",
    transmit: half(442_025_000, 12_500),
    receive: half(442_037_500, 12_500),
  }

  expect printed_entries([:pair(tight)], splits: splits) == ["accepted"]
  expect printed_entries(
    [:pair(Pair { ..tight, receive: half(442_037_500, 12_501) })],
    splits: splits,
  ) == ["rejected: its halves overlap each other"]
}

test "a program can tell which half has a fault, and which entry and half a neighbor is" {
  plan = [single("Link", 442_050_000), ridge, pair("Back", 447_025_000, 442_087_500)]
  neighbor = Neighbor { position: 1, name: "Ridge", half: :receive }
  expect verdicts(plan)[2] == :rejected(:pair(PairFaults {
    transmit: [:overlaps(neighbor)],
    receive: [:crosses_edge(upper(duplex_blocks[0]), 2_500)],
    bad_split: 4_937_500,
    halves_overlap: false,
  }))

  expect verdicts([plan[0], plan[0]])[1]
    == :rejected(:single([:overlaps(Neighbor { position: 0, name: "Link", half: none })]))
}

test "each half is on its own block's raster" {
  raster = Raster { origin: 17_700_000_000, spacing: 27_500_000 }
  low = Block { name: "Low", low: 17_700_000_000, high: 18_700_000_000 }
  high = Block {
    name: "High",
    low: 18_700_000_000,
    high: 19_700_000_000,
    raster: Raster { ..raster, origin: 18_710_000_000 },
  }

  hop = pair("Hop", 17_727_500_000, 18_737_500_000, bandwidth: 27_000_000, reach: 20_000_000)
  expect validate_entries([low, high], raster, [1_010_000_000], [hop]) == [:accepted]
}

test "the largest split is measured exactly" {
  top = Int.max_value()
  all = Block { name: "all", low: 0, high: top }
  widest = pair("Widest", top - 1, 1, bandwidth: 2, reach: 1)
  expect validate_entries([all], every_hertz, [top - 2], [widest]) == [:accepted]
}
