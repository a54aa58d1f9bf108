#!/bin/sh
set -e

# A package that's built on this one can be added to a new program, with no complaint.

package=$PWD
work=$(mktemp -d)
trap 'rm -rf "$work"' EXIT
mkdir -p "$work/checker" "$work/program/src"

# When such a package is added, Stet doesn't use our claims to show that our guards can't fail. So
# no guard may need them, whichever call reaches it. `stet check -v` lists one that does as counted.
stet check -v > "$work/check.log" 2>&1
if grep ': counted: ' "$work/check.log"; then
  echo "these guards need the prover of claims, so a package that reaches one is called unproved"
  exit 1
fi

cd "$work/checker"
cp "$package/package.stet" .
cat > checker.stet <<'END'
pub module

import radio/bandplan { Block, Channel, Entry, EntryVerdict, Raster, Verdict }

pub fn check(blocks: [Block], raster: Raster, plan: [Channel]) -> List<Verdict> {
  bandplan.validate(blocks, raster, plan)
}

pub fn check_pairs(blocks: [Block], raster: Raster, plan: [Entry]) -> List<EntryVerdict> {
  bandplan.validate_entries(blocks, raster, [5_000_000], plan)
}
END
stet add "$package" radio/bandplan

cd "$work/program"
cp "$package/package.stet" .
echo 'fn main() {}' > src/main.stet
stet add "$work/checker" radio/checker
