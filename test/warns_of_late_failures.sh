#!/bin/sh
# Checks that the built program, $PROGRAM, questions the failures in README.md's shop when each
# replacement has a name of its own, and each failure is dated 14 days late.
set -eu

python3 "$(dirname "$0")/make_shop.py" . 200 365
python3 "$(dirname "$0")/make_failures_late.py" . 14
python3 "$(dirname "$0")/expect_late_warnings.py" . > expected

"$PROGRAM" --history history add nights/*.csv
"$PROGRAM" --history history predict --failures failures.csv --threshold 0.8 > listed 2> warnings
grep 'check the date' warnings > warned
diff expected warned
