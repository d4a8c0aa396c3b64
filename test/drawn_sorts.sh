#!/bin/sh
# Times drawn sorts against their coin tosses, in an optimized build, as a user would have.
set -eu
scratch=$(mktemp -d)
trap 'rm -rf "$scratch"' EXIT

stet build tests/sorting/drawn.stet -o "$scratch/sorts"
"$scratch/sorts"
