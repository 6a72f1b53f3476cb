#!/bin/sh
# Checks that the built program, $PROGRAM, lists most of the disks that are really going to fail,
# and no sound one, on two years of a made-up shop with 500 disks.
set -eu

python3 "$(dirname "$0")/make_shop.py" . 500 730
"$PROGRAM" --history history add nights/*.csv
"$PROGRAM" --history history predict --failures failures.csv --threshold 0 > all
"$PROGRAM" --history history disks > disks

# Exactly the disks with a week of readings have a probability.
awk 'NR > 1 { print $1 }' all | sort > predicted
awk 'NR > 1 && $2 >= 7 { print $1 }' disks | sort | diff - predicted

awk 'NR > 1 && $2 >= 0.5 { print $1 }' all | sort > listed
sort doomed.txt > doomed
found=$(comm -12 listed doomed | wc -l)
false_alarms=$(sort wearing.txt | comm -23 listed - | wc -l)
doomed=$(wc -l < doomed)
echo "found $found of $doomed failures, with $false_alarms false alarms"

# A doomed disk may show nothing until 20 days before it fails, so some can't be found yet.
test "$found" -gt 0
test $((found * 3)) -ge $((doomed * 2))
test "$false_alarms" -eq 0
