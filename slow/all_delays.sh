#!/bin/sh
set -eu

# Lists all 50 million delays of a queue of 10,000 trucks. That takes about 4 GB, so the gate lists
# only the first million. Run this in the package's folder.
test/hosts.sh
dist/long_queue --all-delays
