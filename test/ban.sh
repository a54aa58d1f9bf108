#!/bin/sh
set -e

# A coordinator's program can ban grandfathering, and still use the rest of the package.

package=$PWD
project=$(mktemp -d)
trap 'rm -rf "$project"' EXIT
cd "$project"
mkdir src

# Writes a program that prints whether the given call accepts an off-raster channel.
write_program() {
  cat > src/main.stet <<END
import radio/bandplan { Block, Channel, Mask, Raster, Step }

fn main() {
  blocks = [Block { name: "A", low: 1000, high: 2000 }]
  raster = Raster { origin: 0, spacing: 100 }
  mask = Mask.symmetric([Step { reach: 50, attenuation_db: 30.0 }])
  plan = [Channel { name: "old", center: 1525, bandwidth: 20, mask }]
  verdicts = bandplan.$1
  Console.print("{verdicts[0] is :accepted}")
}
END
}

strict='validate(blocks, raster, plan)'
admitting='validate_grandfathered(blocks, raster, plan, [bandplan.Clearance { name: "old", center: 1525 }])'

cp "$package/package.stet" .
write_program "$admitting"
stet add "$package" radio/bandplan
stet build
[ "$(tmp/main)" = true ]

# The ban is no use if a program can pass clearances to some other function.
stet doc radio/bandplan --quiet > interface.txt
ways_in=$(sed -n 's/.*fn \([A-Za-z_.]*\)(.*Clearance.*/\1/p' interface.txt)
if [ "$ways_in" != validate_grandfathered ]; then
  echo "only the opt-out should take clearances, but these do: $ways_in"
  exit 1
fi

cp package.stet no-ban
for banned in 'radio/bandplan.validate_grandfathered' 'other opt-outs'; do
  { cat no-ban; printf '\nlimits\n  nobody may use %s\n' "$banned"; } > package.stet

  write_program "$admitting"
  if stet build > build.log 2>&1; then
    echo "a ban on $banned didn't stop the build"
    exit 1
  fi
  grep 'src/main.stet.*over-limits.*validate_grandfathered' build.log

  write_program "$strict"
  stet build
  [ "$(tmp/main)" = false ]
done
