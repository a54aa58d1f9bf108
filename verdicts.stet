// What the package says about a channel or a pair.

import ./channels { Hertz, Width }
import ./licenses { Edge }
import ./pairs { Direction }

// A rejected channel has at least one fault.
pub type Verdict = accepted | rejected(List<Fault>)

pub type Fault =
  // The center is this many hertz above a raster point, and short of the next.
  | off_raster(Width)
  // The mask ends inside the necessary bandwidth, so it doesn't show where the signal ends.
  | mask_too_narrow
  // The center is in a block, but the mask goes this many hertz past that block's edge.
  | crosses_edge(Edge, Width)
  // The center is in no block, and this is the nearest edge.
  | outside_edge(Edge)
  // The list of licensed blocks is empty, so there's no edge to name.
  | no_blocks
  // The necessary bandwidth overlaps that of an accepted channel, or a proposal's overlaps that of
  // any that's on the air. Only one is named on each side.
  | overlaps(Neighbor)

// Names needn't be unique, so this has the entry's index in the plan too. A single channel has no
// `half`.
pub data Neighbor { position: Size, name: Text, half: Direction? = none }

// The verdict on an entry of a plan that may have pairs. A rejected entry has at least one fault.
pub type EntryVerdict = accepted | rejected(Rejection)

pub type Rejection = single(List<Fault>) | pair(PairFaults)

pub data PairFaults {
  transmit: List<Fault>,
  receive: List<Fault>,
  // The distance between the centers, if it isn't one of the allowed splits.
  bad_split: Hertz?,
  halves_overlap: Bool,
}

Verdict is Shown {
  fn text(self) -> Text {
    match self {
      :accepted => "accepted"
      :rejected(faults) => "rejected: {faults.map(fault => "{fault}").join("; ")}"
    }
  }
}

EntryVerdict is Shown {
  fn text(self) -> Text {
    match self {
      :accepted => "accepted"
      :rejected(:single(faults)) => "{Verdict.rejected(faults)}"
      :rejected(:pair(faults)) => "rejected: {faults}"
    }
  }
}

PairFaults is Shown {
  fn text(self) -> Text {
    var parts = @transmit.map(fault => "transmit half: {fault}")
    parts.append(@receive.map(fault => "receive half: {fault}"))
    if @bad_split is some(split) {
      parts.push("its split of {split.with_commas()} Hz isn't allowed")
    }

    if @halves_overlap { parts.push("its halves overlap each other") }
    parts.join("; ")
  }
}

Neighbor is Shown {
  fn text(self) -> Text {
    if @half is some(half) { "{@name}'s {half.name} half" } else { @name }
  }
}

Fault is Shown {
  fn text(self) -> Text {
    match self {
      :off_raster(offset) => "its center is {offset.with_commas()} Hz above a raster point"
      :mask_too_narrow => "its mask doesn't cover its necessary bandwidth"
      :crosses_edge(edge, excess) => "its mask goes {excess.with_commas()} Hz past {edge}"
      :outside_edge(edge) => "its center is in unlicensed spectrum, beyond {edge}"
      :no_blocks => "there are no licensed blocks"
      :overlaps(neighbor) => "its necessary bandwidth overlaps that of {neighbor}"
    }
  }
}
