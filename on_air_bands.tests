import ./pairs { Direction }

type Small = Int where 1 <= it <= 12
type Position = Int where 0 <= it <= 3

data Drawn { position: Position, half: Direction, center: Small, width: Small }

fn Drawn.band(self) -> Band {
  from constants

  Band { position: @position, name: "", half: @half, center: @center, width: @width }
}

test "on each side, the band that's found is the one that a search of them all finds" (
  drawn: List<Drawn>,
  proposed: Drawn,
) {
  // A plan has only one band for each position and half.
  bands =
    Map.of(drawn, each => ((each.position, each.half), each)).values().map(each => each.band())
  band = proposed.band()
  met = bands.filter(other => 2 * (other.center - band.center).abs() < other.width + band.width)
  below = met.filter(other => other.center <= band.center)
  above = met.filter(other => other.center > band.center)
  on_air = OnAirBands.of(bands)
  expect on_air.clash(:lower, band)
    == below.min_by(b => (-(2 * b.center + b.width), b.position, b.half == :receive))

  expect on_air.clash(:upper, band)
    == above.min_by(b => (2 * b.center - b.width, b.position, b.half == :receive))
}

test "the highest and widest bands are compared exactly" {
  top = Int.max_value()
  narrower = Band { position: 0, name: "", center: top, width: top - 1 }
  widest = Band { ..narrower, position: 1, width: top }
  on_air = OnAirBands.of([narrower, widest])
  expect on_air.clash(:lower, Band { ..narrower, width: 1 }) == widest
  expect on_air.clash(:upper, Band { ..narrower, center: 1, width: top }) == widest
  expect on_air.clash(:upper, Band { ..narrower, center: 0, width: top }) is none
}
