#!/bin/sh
set -e

# A coordinator's program can ban grandfathering, and still use the rest of the package.

package=$PWD
project=$(mktemp -d)
trap 'rm -rf "$project"' EXIT
cd "$project"
mkdir src

# Writes a program that prints whether the given call accepts an off-raster channel or pair.
write_program() {
  case $1 in
    grandfathered.*) import='import radio/bandplan/grandfathered' ;;
    *) import= ;;
  esac

  case $1 in
    *.validate_entries*) entry='Entry.pair(Pair { name: "old", transmit: half, receive: Half { ..half, center: 1725 } })' ;;
    *) entry='Channel { name: "old", center: half.center, bandwidth: half.bandwidth, mask }' ;;
  esac

  cat > src/main.stet <<END
import radio/bandplan { Block, Channel, Clearance, Entry, Half, Mask, Pair, Raster, Step }
$import

fn main() {
  blocks = [Block { name: "A", low: 1000, high: 2000 }]
  raster = Raster { origin: 0, spacing: 100 }
  mask = Mask.symmetric([Step { reach: 50, attenuation_db: 30.0 }])
  half = Half { center: 1525, bandwidth: 20, mask }
  plan = [$entry]
  verdicts = $1
  Console.print("{verdicts[0] is :accepted}")
}
END
}

cleared='[Clearance { name: "old", center: 1525 }, Clearance { name: "old", center: 1725 }]'
strict='bandplan.validate(blocks, raster, plan)'
strict_pairs='bandplan.validate_entries(blocks, raster, [200], plan)'
admitting="bandplan.validate_grandfathered(blocks, raster, plan, $cleared)"
admitting_pairs="grandfathered.validate_entries(blocks, raster, [200], plan, $cleared)"

cp "$package/package.stet" .
write_program "$admitting"
stet add "$package" radio/bandplan
stet build
[ "$(tmp/main)" = true ]

cp package.stet no-grant
{ cat no-grant; echo '  may use bandplan.validate_grandfathered'; } > granted
cp granted package.stet
write_program "$admitting_pairs"
stet build
[ "$(tmp/main)" = true ]

# The ban is no use if a program can pass clearances to some other function.
stet doc radio/bandplan --quiet > interface.txt
ways_in=$(sed -n 's/.*fn \([A-Za-z_.]*\)(.*Clearance.*/\1/p' interface.txt | tr '\n' ' ')
if [ "$ways_in" != 'validate_grandfathered validate_entries ' ]; then
  echo "only the opt-outs should take clearances, but these do: $ways_in"
  exit 1
fi

# Checks that the given call doesn't build, and that the error matches the given pattern.
expect_refused() {
  write_program "$1"
  if stet build > build.log 2>&1; then
    echo "a ban on $banned didn't stop $1"
    exit 1
  fi
  grep "$2" build.log
}

# Writes a program that prints whether a channel and a pair that are on the air are accepted, each
# in place of a proposal that's listed first.
write_on_air_program() {
  cat > src/main.stet <<'END'
import radio/bandplan { Block, Channel, Entry, Half, Mask, Pair, Raster, Step }

fn main() {
  blocks = [Block { name: "A", low: 1000, high: 2000 }]
  raster = Raster { origin: 0, spacing: 100 }
  mask = Mask.symmetric([Step { reach: 50, attenuation_db: 30.0 }])
  half = Half { center: 1500, bandwidth: 20, mask }
  new = Channel { name: "new", center: half.center, bandwidth: half.bandwidth, mask }
  channel = Channel { ..new, name: "old", on_air: true }
  pair = Pair { name: "old", transmit: half, receive: Half { ..half, center: 1700 }, on_air: true }
  channels = bandplan.validate(blocks, raster, [new, channel])
  entries = bandplan.validate_entries(blocks, raster, [200], [Entry.single(new), Entry.pair(pair)])
  Console.print("{channels.map(each => each is :accepted)} {entries.map(each => each is :accepted)}")
}
END
}

for banned in 'radio/bandplan.validate_grandfathered' 'other opt-outs'; do
  printf '\nlimits src/main.stet\n  nobody may use %s\n' "$banned" > ban

  # The grant is there so that only the ban can be what refuses the program.
  cat granted ban > package.stet
  expect_refused "$admitting_pairs" 'over-limits.*radio/bandplan/grandfathered'

  cat no-grant ban > package.stet
  expect_refused "$admitting" 'src/main.stet.*over-limits.*validate_grandfathered'
  expect_refused "$admitting_pairs" 'package-not-granted.*validate_grandfathered'
  for call in "$strict" "$strict_pairs"; do
    write_program "$call"
    stet build
    [ "$(tmp/main)" = false ]
  done

  # The mark isn't a clearance, so it needs no grant, and the ban doesn't stop it.
  write_on_air_program
  stet build
  [ "$(tmp/main)" = '[false, true] [false, true]' ]
done
