#!/bin/sh
# Runs the built benchmark on small fleets, and checks what it prints for README.md's smaller load.
# full_fleet.stet checks the larger one.
set -eu

work=$(mktemp -d)
trap 'rm -rf "$work"' EXIT
stet build bench/fleet.stet -o "$work/fleet"

for trucks in $(seq 150); do
  "$work/fleet" "$trucks" 100000 >"$work/printed"
  grep -Eqx '[0-9]+ requests, checksum [0-9]+' "$work/printed"
done

"$work/fleet" 1000 6000 100 >"$work/printed"
echo '17930722 requests, checksum 15087776658996082643' | diff - "$work/printed"
