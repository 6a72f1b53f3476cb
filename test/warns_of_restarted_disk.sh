#!/bin/sh
# Checks that the built program, $PROGRAM, names the most worn disk in README.md's shop when a row
# of zeros takes it off the list, and names none of the disks that were really replaced.
set -eu

python3 "$(dirname "$0")/make_shop.py" . 200 365
"$PROGRAM" --history history add nights/*.csv

# Prints predict's warnings, but for the collector's, which depends on today's date.
warnings() {
  "$PROGRAM" --history history predict --failures failures.csv --threshold 0.8 > listed 2> errors
  grep -v 'check the collector' errors
}

warnings > warned
echo 'diskwear: disks still waiting for 7 days of readings: 2' | diff - warned

sed -e 's/^2025-12-31/2026-01-01/' -e 's|\(,host4/bay4\),.*|\1,0,0,0,0|' nights/2025-12-31.csv \
  > zeros.csv
"$PROGRAM" --history history add zeros.csv
warnings > warned
diff - warned <<END
diskwear: host4/bay4 started again on 2026-01-01, with no failure listed: check its readings
diskwear: disks still waiting for 7 days of readings: 3
END
