// The necessary bandwidth of a channel or a half, whatever its verdict, and how two of them meet.

import ./channels { Channel, Hertz, Width }
import ./licenses { Side }
import ./pairs { Direction, Pair }
import ./verdicts { Fault, Neighbor }

// The necessary bandwidth of the channel that's at `position` in the plan, or of one half of the
// pair that's there. It has the entry's name, since looking that up in the plan would take a guard
// that only claims can prove (test/built_on.sh).
pub data Band {
  position: Size,
  name: Str,
  half: Direction? = none,
  center: Hertz,
  width: Width,
  on_air: Bool = false,
}

pub fn channel_band(position: Size, channel: Channel) -> Band {
  Band {
    position,
    name: channel.name,
    center: channel.center,
    width: channel.bandwidth,
    on_air: channel.on_air,
  }
}

pub fn half_band(position: Size, pair: Pair, direction: Direction) -> Band {
  half = if direction is :transmit { pair.transmit } else { pair.receive }
  Band {
    position,
    name: pair.name,
    half: direction,
    center: half.center,
    width: half.bandwidth,
    on_air: pair.on_air,
  }
}

pub fn overlap_fault(band: Band) -> Fault {
  :overlaps(Neighbor { position: band.position, name: band.name, half: band.half })
}

pub fn overlaps(a: Band, b: Band) -> Bool {
  claim result == share_spectrum(a, b)

  2 * i128((a.center - b.center).abs()) < i128(a.width) + b.width
}

// What `overlaps` is proved to mean. Each end is doubled, since an odd width ends on half a hertz.
// Bands that only touch share nothing.
pub spec fn share_spectrum(a: Band, b: Band) -> Bool {
  2 * a.center - a.width < 2 * b.center + b.width
    and 2 * b.center - b.width < 2 * a.center + a.width
}

// A neighbor that has the same center counts as being below.
pub spec fn side_of(neighbor: Band, band: Band) -> Side {
  if neighbor.center <= band.center { :lower } else { :upper }
}
