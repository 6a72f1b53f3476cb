#!/bin/sh
# Checks that the built program, $PROGRAM, gives the same answers for README.md's shop with a third
# of its pending sectors and temperatures left blank as it does with their values written in, and
# that its warnings count every blank.
set -eu

python3 "$(dirname "$0")/make_shop.py" . 200 365
mkdir blank written
awk -F, -v OFS=, '
  BEGIN { srand(1) }
  FNR == 1 {
    close(blank); close(written)
    blank = "blank" substr(FILENAME, 7); written = "written" substr(FILENAME, 7)
    print > blank; print > written
    next
  }
  !($2 in hours) || $3 < sectors[$2] || $5 < hours[$2] { pending[$2] = 0; temperature[$2] = 35 }
  {
    sectors[$2] = $3; hours[$2] = $5
    if (rand() < 1 / 3) { $4 = ""; count++ } else { pending[$2] = $4 }
    if (rand() < 1 / 3) { $6 = ""; count++ } else { temperature[$2] = $6 }
    print > blank
    $4 = pending[$2]; $6 = temperature[$2]
    print > written
  }
  END { print count > "count" }
' nights/*.csv

"$PROGRAM" --history written/history add written/*.csv
"$PROGRAM" --history blank/history add $(ls -r blank/*.csv) 2> warnings
test "$(wc -l < warnings)" -eq 365
awk '/ has blank cells: / { count += $NF } END { print count }' warnings | diff count -

for shop in blank written; do
  "$PROGRAM" --history $shop/history disks > $shop/answers
  "$PROGRAM" --history $shop/history predict --failures failures.csv --threshold 0 >> $shop/answers
  "$PROGRAM" --history $shop/history replay --failures failures.csv --from 2025-07-01 \
    $(seq -f '--threshold %.2f' 0 0.01 1) >> $shop/answers
done

diff written/answers blank/answers
