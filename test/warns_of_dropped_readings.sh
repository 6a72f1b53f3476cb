#!/bin/sh
# Checks that the built program, $PROGRAM, says how many readings it drops when a file with one disk
# replaces the last night of a made-up shop with 500.
set -eu

python3 "$(dirname "$0")/make_shop.py" . 500 730
"$PROGRAM" --history history add nights/*.csv

head -n 2 nights/2025-12-31.csv > one.csv
"$PROGRAM" --history history add one.csv 2> warnings
echo 'diskwear: one.csv replaces 2025-12-31, and drops the readings of disks: 499' | diff - warnings
