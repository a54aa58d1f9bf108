// The order in which a plan's entries get to take up spectrum.

// Returns the positions of the entries that are on the air, and then those of the proposals, each
// in the order of the list. `on_air` has each entry's mark.
pub fn judging_order(on_air: [Bool]) -> List<Size> {
  var order = List<Size>()
  for position, is_marked in on_air {
    if is_marked { order.push(position) }
  }

  for position, is_marked in on_air {
    if not is_marked { order.push(position) }
  }

  order
}
