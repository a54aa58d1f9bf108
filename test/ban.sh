#!/bin/sh
set -e

# A coordinator's program can ban grandfathering, and still use the rest of the package.

package=$PWD
project=$(mktemp -d)
trap 'rm -rf "$project"' EXIT
cd "$project"
mkdir src

# Writes a program that prints whether the given call accepts an off-raster channel or pair.
write_program() {
  case $1 in
    grandfathered.*) import='import radio/bandplan/grandfathered' ;;
    *) import= ;;
  esac

  case $1 in
    *.validate_entries*) entry='Entry.pair(Pair { name: "old", transmit: half, receive: Half { ..half, center: 1725 } })' ;;
    *) entry='Channel { name: "old", center: half.center, bandwidth: half.bandwidth, mask }' ;;
  esac

  cat > src/main.stet <<END
import radio/bandplan { Block, Channel, Clearance, Entry, Half, Mask, Pair, Raster, Step }
$import

fn main() {
  blocks = [Block { name: "A", low: 1000, high: 2000 }]
  raster = Raster { origin: 0, spacing: 100 }
  mask = Mask.symmetric([Step { reach: 50, attenuation_db: 30.0 }])
  half = Half { center: 1525, bandwidth: 20, mask }
  plan = [$entry]
  verdicts = $1
  Console.print("{verdicts[0] is :accepted}")
}
END
}

cleared='[Clearance { name: "old", center: 1525 }, Clearance { name: "old", center: 1725 }]'
strict='bandplan.validate(blocks, raster, plan)'
strict_pairs='bandplan.validate_entries(blocks, raster, [200], plan)'
admitting="bandplan.validate_grandfathered(blocks, raster, plan, $cleared)"
admitting_pairs="grandfathered.validate_entries(blocks, raster, [200], plan, $cleared)"

cp "$package/package.stet" .
write_program "$admitting"
stet add "$package" radio/bandplan
stet build
[ "$(tmp/main)" = true ]

cp package.stet no-grant
{ cat no-grant; echo '  may use bandplan.validate_grandfathered'; } > granted
cp granted package.stet
write_program "$admitting_pairs"
stet build
[ "$(tmp/main)" = true ]

# The ban is no use if a program can pass clearances to some other function.
stet doc radio/bandplan --quiet > interface.txt
ways_in=$(sed -n 's/.*fn \([A-Za-z_.]*\)(.*Clearance.*/\1/p' interface.txt | tr '\n' ' ')
if [ "$ways_in" != 'validate_grandfathered validate_entries ' ]; then
  echo "only the opt-outs should take clearances, but these do: $ways_in"
  exit 1
fi

# Checks that the given call doesn't build, and that the error matches the given pattern.
expect_refused() {
  write_program "$1"
  if stet build > build.log 2>&1; then
    echo "a ban on $banned didn't stop $1"
    exit 1
  fi
  grep "$2" build.log
}

# Writes a program that prints the verdicts on some plans whose entries are marked as on the air.
write_marking_program() {
  cat > src/main.stet <<'END'
import radio/bandplan { Block, Channel, Entry, Half, Mask, Pair, Raster, Step }

const mask = Mask.symmetric([Step { reach: 15_000, attenuation_db: 60.0 }])

fn channel(name: Str, center: Int, on_air: Bool = false) -> Channel {
  Channel { name, center, bandwidth: 11_250, mask, on_air }
}

fn pair(name: Str, center: Int, on_air: Bool = false) -> Entry {
  transmit = Half { center, bandwidth: 11_250, mask }
  :pair(Pair { name, transmit, receive: Half { ..transmit, center: center + 5_000_000 }, on_air })
}

fn main() {
  blocks = [
    Block { name: "Out", low: 442_000_000, high: 442_100_000 },
    Block { name: "In", low: 447_000_000, high: 447_100_000 },
  ]

  raster = Raster { origin: 442_000_000, spacing: 12_500 }
  wide = Channel { ..channel("Wide", 442_037_500), bandwidth: 16_000 }
  without_pairs: List<List<Channel>> = [
    [channel("New", 442_025_000), channel("Ridge", 442_025_000, on_air: true)],
    [channel("New", 442_025_000), channel("Ridge", 442_025_000)],
    [channel("New", 442_050_000), channel("Mill", 442_055_000, on_air: true)],
    [
      channel("First", 442_025_000),
      wide,
      channel("Ridge", 442_050_000, on_air: true),
      channel("Second", 442_025_000),
    ],
  ]

  with_pairs: List<List<Entry>> = [
    [
      pair("Quarry", 442_025_000),
      :single(channel("Link", 447_025_000, on_air: true)),
      :single(channel("Talk", 442_025_000)),
    ],
    [
      :single(wide),
      pair("Harbor", 442_050_000, on_air: true),
      pair("Ridge", 442_025_000, on_air: true),
    ],
  ]

  for plan in without_pairs {
    Console.print(bandplan.validate(blocks, raster, plan).map(each => "{each}").join(" | "))
  }

  for plan in with_pairs {
    verdicts = bandplan.validate_entries(blocks, raster, [5_000_000], plan)
    Console.print(verdicts.map(each => "{each}").join(" | "))
  }
}
END
}

overlap='its necessary bandwidth overlaps that of'
cat > marked.txt <<END
rejected: $overlap Ridge | accepted
accepted | rejected: $overlap New
rejected: $overlap Mill | rejected: its center is 5,000 Hz above a raster point
accepted | rejected: $overlap First; $overlap Ridge | accepted | rejected: $overlap First
rejected: receive half: $overlap Link | accepted | accepted
rejected: $overlap Ridge's transmit half; $overlap Harbor's transmit half | accepted | accepted
END

for banned in 'radio/bandplan.validate_grandfathered' 'other opt-outs'; do
  printf '\nlimits src/main.stet\n  nobody may use %s\n' "$banned" > ban

  # The grant is there so that only the ban can be what refuses the program.
  cat granted ban > package.stet
  expect_refused "$admitting_pairs" 'over-limits.*radio/bandplan/grandfathered'

  cat no-grant ban > package.stet
  expect_refused "$admitting" 'src/main.stet.*over-limits.*validate_grandfathered'
  expect_refused "$admitting_pairs" 'package-not-granted.*validate_grandfathered'
  for call in "$strict" "$strict_pairs"; do
    write_program "$call"
    stet build
    [ "$(tmp/main)" = false ]
  done

  # The mark isn't a clearance, so it needs no grant, and the ban doesn't stop it.
  write_marking_program
  stet build
  tmp/main | diff marked.txt -
done
