#!/bin/sh
# Checks that the built program, $PROGRAM, quickly replays six months of README.md's shop at 1,001
# thresholds, changes no file, and gives totals that agree with the failures and with --by-disk.
set -eu

python3 "$(dirname "$0")/make_shop.py" . 200 365
"$PROGRAM" --history history add nights/*.csv
replay() {
  "$PROGRAM" --history history replay --failures failures.csv --from 2025-07-01 "$@"
}

# It takes about a second. Training or scoring again for each threshold would take many minutes.
cksum history failures.csv > before
started=$(date +%s)
replay $(seq -f '--threshold %.3f' 0 0.001 1) > all
test $(($(date +%s) - started)) -lt 60
cksum history failures.csv | diff before -
test "$(wc -l < all)" -eq 1002

# Every later failure is caught or missed, and a higher threshold never catches more.
failed=$(awk -F, 'NR > 1 && $1 > "2025-07-01"' failures.csv | wc -l)
awk -v failed="$failed" '
  NR > 1 && $2 + $3 != failed || NR > 2 && $2 > caught { print; exit 1 }
  { caught = $2 }
' all

# A threshold's row doesn't depend on the others, and counts the disks that --by-disk shows.
replay --threshold 0.1 | tail -n 1 > one
grep '^ *0.1000 ' all | diff one -
replay --threshold 0.1 --by-disk > disks
counts=$(for outcome in caught missed 'false alarm' undecided; do
  awk "/  $outcome  / { count++ } END { printf \" %d\", count }" disks
done)
test "$counts" = "$(awk '{ print "", $2, $3, $4, $5 }' one)"
