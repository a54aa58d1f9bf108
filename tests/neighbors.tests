import bandplan { Block, Channel, Fault, Hertz, Neighbor, Verdict, validate }
import ./samples { channel, every_hertz, upper, west }

fn verdicts(plan: [Channel]) -> List<Verdict> { validate([west], every_hertz, plan) }

fn overlaps(position: Size, center: Hertz) -> Fault {
  :overlaps(Neighbor { position, name: "at {center}" })
}

test "an empty plan has no verdicts" { expect verdicts([]).is_empty() }

test "bandwidths may touch, and masks may overlap" {
  expect verdicts([channel(1500), channel(each(1480, 1520))]) == [:accepted, :accepted]
}

test "the later of two channels that overlap is rejected" {
  expect verdicts([channel(1500), channel(each(1481, 1500, 1519))])
    == [:accepted, :rejected([overlaps(0, 1500)])]
}

test "half a hertz is an overlap" {
  odd = channel(1500, bandwidth: 21)
  expect verdicts([odd, channel(each(1480, 1520))])[1] == :rejected([overlaps(0, 1500)])
  expect verdicts([odd, channel(each(1479, 1521), bandwidth: 21)])[1] == :accepted
}

test "a wide channel is told of the nearest neighbor on each side" {
  plan = [channel(1540), channel(1520), channel(1480), channel(1460), channel(1500, bandwidth: 100)]
  expect verdicts(plan)[4] == :rejected([overlaps(2, 1480), overlaps(1, 1520)])
}

test "a neighbor with the same center counts as the one below" {
  plan = [channel(1520), channel(1480), channel(1500), channel(1500, bandwidth: 100)]
  expect verdicts(plan)[3] == :rejected([overlaps(2, 1500), overlaps(0, 1520)])
}

test "a rejected proposal keeps nobody out" {
  expect verdicts([channel(1955), channel(1950)])
    == [:rejected([:crosses_edge(upper(west), 5)]), :accepted]

  expect verdicts([channel(1500), channel(1515), channel(1530)])
    == [:accepted, :rejected([overlaps(0, 1500)]), :accepted]
}

test "the widest channels are compared exactly" {
  top = Int.max_value()
  all = Block { name: "all", low: 0, high: top }
  widest = channel(top / 2, bandwidth: top - 1, reach: top / 2)
  expect validate([all], every_hertz, [widest, widest])
    == [:accepted, :rejected([overlaps(0, top / 2)])]
}
