import bandplan { Channel, Pair }
import ./samples { named, pair }

test "a pattern that lists only some fields builds if it ends with `..`" {
  Channel { name, center, bandwidth, mask: _, .. } = named("Ridge", 442_025_000, on_air: true)
  expect (name, center, bandwidth) == ("Ridge", 442_025_000, 11_250)
  expect pair("Hill", 442_050_000, 447_050_000) is :pair(Pair { name: _, transmit, receive, .. })
    and receive.center - transmit.center == 5_000_000
}
