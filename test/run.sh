#!/bin/sh
# Runs the built program, $PROGRAM, on real files in an empty folder.
set -eu

echo 'date,disk,reallocated_sectors,pending_sectors,power_on_hours,temperature
2020-01-01,a,0,0,24,30' > first.csv
"$PROGRAM" --history history add first.csv
"$PROGRAM" --history history add first.csv
"$PROGRAM" --history history disks | grep -qx 'a        1  2020-01-01  2020-01-01'
