// What the package says about a channel.

import ./channels { Width }
import ./licenses { Edge }

// A rejected channel has at least one fault.
pub type Verdict = accepted | rejected(List<Fault>)

pub type Fault =
  // The center is this many hertz above a raster point, and short of the next.
  | off_raster(Width)
  // The mask ends inside the necessary bandwidth, so it doesn't show where the signal ends.
  | mask_too_narrow
  // The center is in a block, but the mask goes this many hertz past that block's edge.
  | crosses_edge(Edge, Width)
  // The center is in no block, and this is the nearest edge.
  | outside_edge(Edge)
  // The list of licensed blocks is empty, so there's no edge to name.
  | no_blocks
  // The necessary bandwidth overlaps that of an accepted channel. Only the nearest is named on each
  // side.
  | overlaps(Neighbor)

// Names needn't be unique, so this has the channel's index in the plan too.
pub data Neighbor { position: Size, name: Text }

Verdict is Shown {
  fn text(self) -> Text {
    match self {
      :accepted => "accepted"
      :rejected(faults) => "rejected: {faults.map(fault => "{fault}").join("; ")}"
    }
  }
}

Fault is Shown {
  fn text(self) -> Text {
    match self {
      :off_raster(offset) => "its center is {offset.with_commas()} Hz above a raster point"
      :mask_too_narrow => "its mask doesn't cover its necessary bandwidth"
      :crosses_edge(edge, excess) => "its mask goes {excess.with_commas()} Hz past {edge}"
      :outside_edge(edge) => "its center is in unlicensed spectrum, beyond {edge}"
      :no_blocks => "there are no licensed blocks"
      :overlaps(neighbor) => "its necessary bandwidth overlaps that of {neighbor.name}"
    }
  }
}
