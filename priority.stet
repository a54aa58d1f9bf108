// The order in which a plan's entries get to take up spectrum.

// Returns the positions of the entries that are on the air, and then those of the proposals, each
// in the order of the list. `on_air` has each entry's mark.
pub fn judging_order(on_air: [Bool]) -> List<Size> {
  claim every position in result { position < on_air.size }
  claim every position in 0..on_air.size { result.has(position) }
  claim is_ranked(on_air, result)

  var order = List<Size>()
  order.reserve(on_air.size)
  for position, is_on_air in on_air {
    invariant is_ranked(on_air, order)

    if is_on_air { order.push(position) }
  }

  for position, is_on_air in on_air {
    invariant every i in order { i < on_air.size and (on_air[i] or i < position) }
    invariant every i in 0..on_air.size {
      if on_air[i] or i < position { order.has(i) }
    }

    if not is_on_air { order.push(position) }
  }

  order
}

// Whether each entry in `order` has priority over all that follow it.
pub spec fn is_ranked(on_air: [Bool], order: [Size]) -> Bool {
  require every position in order { position < on_air.size }

  every a in 0..order.size {
    every b in a + 1..order.size {
      if on_air[order[a]] == on_air[order[b]] { order[a] < order[b] } else { on_air[order[a]] }
    }
  }
}
