// Duplex pairs, and the entries of a plan that mixes them with single channels.

import ./channels { Channel, Hertz, Mask, Width }

pub type Direction = transmit | receive

pub data Half { center: Hertz, bandwidth: Width, mask: Mask }

// Either half may be the higher, and they needn't share a block. A pair that isn't on the air is a
// proposal.
pub data Pair { name: Text, transmit: Half, receive: Half, on_air: Bool = false }

pub type Entry = single(Channel) | pair(Pair)

// A half is judged, and cleared, as a channel that has its pair's name and mark.
pub fn as_channel(pair: Pair, half: Half) -> Channel {
  Channel {
    name: pair.name,
    center: half.center,
    bandwidth: half.bandwidth,
    mask: half.mask,
    on_air: pair.on_air,
  }
}
