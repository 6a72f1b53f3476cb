#!/bin/sh
# Checks that the built program, $PROGRAM, saves a real history file, and that adding the same
# counter file to it twice leaves one reading.
set -eu

echo 'date,disk,reallocated_sectors,pending_sectors,power_on_hours,temperature
2020-01-01,a,0,0,24,30' > first.csv
"$PROGRAM" --history history add first.csv
"$PROGRAM" --history history add first.csv
"$PROGRAM" --history history disks | grep -qx 'a        1  2020-01-01  2020-01-01'
