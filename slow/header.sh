#!/bin/sh
set -eu

# Makes a release, and checks that its header calls every claim proved. A `claim every method` on Day
# would be listed as not proved even if it was. Run this in the package's folder.
stet release --lib c cranes.stet -o dist/release
grep -q 'Claims proved' dist/release/cranes.h
if grep -A3 'and not proved' dist/release/cranes.h; then exit 1; fi
