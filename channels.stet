// A channel, and the spectrum that it takes up.

// A frequency, or the distance between two.
pub type Hertz = Int where it >= 0

// The width of something that can't be empty, in hertz.
pub type Width = Int where it > 0

// One level of an emission mask, which holds out to `reach` hertz from the channel's center. No
// rule looks at the attenuation, since even the faintest step has to be in licensed spectrum.
pub data Step { reach: Hertz, attenuation_db: F64 }

// The steps below and above a channel's center, in any order. A side ends at its farthest step.
pub data Mask { below: List<Step>, above: List<Step> }

// The necessary bandwidth lies half below the center and half above it. A channel that isn't on the
// air is a proposal.
pub data Channel { name: Text, center: Hertz, bandwidth: Width, mask: Mask, on_air: Bool = false }

// Makes a mask that has the same steps on both sides.
pub fn Mask.symmetric(steps: [Step]) -> Mask {
  claim identical(result.below, steps) and identical(result.above, steps)

  Mask { below: steps, above: steps }
}

// Returns how far one side of a mask extends from the center.
pub fn reach(steps: [Step]) -> Hertz {
  claim every step in steps { step.reach <= result }
  claim if steps.is_empty() {
    result == 0
  } else {
    any step in steps { step.reach == result }
  }

  var farthest: Hertz = 0
  for step in steps { farthest = max(farthest, step.reach) }
  farthest
}

pub fn mask_covers_bandwidth(channel: Channel) -> Bool {
  claim result
    == (2 * reach(channel.mask.below) >= channel.bandwidth
      and 2 * reach(channel.mask.above) >= channel.bandwidth)

  min(reach(channel.mask.below), reach(channel.mask.above)) >= channel.bandwidth.ceil_div(2)
}
