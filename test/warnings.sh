#!/bin/sh
# Runs the built program, $PROGRAM, on README.md's shop, with mistakes that hide its most worn disk.
set -eu

python3 "$(dirname "$0")/make_shop.py" . 200 365
"$PROGRAM" --history history add nights/*.csv

# Prints predict's warnings, but for the collector's, which depends on today's date.
warnings() {
  "$PROGRAM" --history "$1" predict --failures "$2" --threshold 0.8 > listed 2> errors
  grep -v 'check the collector' errors
}

# Every replacement follows a listed failure, until one disk has a row of zeros.
warnings history failures.csv > warned
echo 'diskwear: disks still waiting for 7 days of readings: 2' | diff - warned
sed -e 's/^2025-12-31/2026-01-01/' -e 's|\(,host4/bay4\),.*|\1,0,0,0,0|' nights/2025-12-31.csv \
  > zeros.csv
"$PROGRAM" --history history add zeros.csv
warnings history failures.csv > warned
diff - warned <<END
diskwear: host4/bay4 started again on 2026-01-01, with no failure listed: check its readings
diskwear: disks still waiting for 7 days of readings: 3
END

# Give each replacement a name of its own, and date each failure 14 days late.
python3 - <<'END'
import collections, datetime, pathlib

def plus(date, days):
    return str(datetime.date.fromisoformat(date) + datetime.timedelta(days))

failed = [row.split(",") for row in pathlib.Path("failures.csv").read_text().splitlines()[1:]]
replacements = collections.Counter()
with open("late.csv", "w") as late, open("expected", "w") as expected:
    print("date,disk", file=late)
    for night in sorted(pathlib.Path("nights").iterdir()):
        for date, bay in failed:
            if date != night.stem:
                continue
            name = f"{bay}#{replacements[bay]}"
            replacements[bay] += 1
            print(f"{plus(date, 14)},{name}", file=late)
            if plus(date, 2) <= "2025-12-31":
                print(f'diskwear: "{name}" is listed as failing on {plus(date, 14)}, but was last',
                      f"read on {plus(date, -1)}: check the date", file=expected)
        heading, *rows = [row.split(",") for row in night.read_text().splitlines()]
        for row in rows:
            row[1] += f"#{replacements[row[1]]}"
        night.write_text("".join(",".join(row) + "\n" for row in [heading] + rows))
END

"$PROGRAM" --history serials add nights/*.csv
warnings serials late.csv > warned
grep 'check the date' warned | diff expected -
