"""Spoils a made-up shop's list of failures: python3 make_failures_late.py FOLDER DAYS

Rewrites the nights/*.csv and failures.csv that make_shop.py wrote in FOLDER. Each failure is dated
DAYS late, and each disk gets a name of its own, as a serial number would give it: the first in
host0/bay1 becomes host0/bay1#0, and its replacement host0/bay1#1.
"""
import collections
import datetime
import pathlib
import sys


def read_rows(path):
    return [line.split(",") for line in path.read_text().splitlines()]


def write_rows(path, rows):
    path.write_text("".join(",".join(row) + "\n" for row in rows))


def main(folder, days):
    failures = read_rows(folder / "failures.csv")
    replacements = collections.Counter()
    for night in sorted((folder / "nights").iterdir()):
        # On the day of a failure, the bay's reading is already that of the replacement.
        for failure in failures[1:]:
            date, bay = failure
            if date == night.stem:
                failure[1] += f"#{replacements[bay]}"
                replacements[bay] += 1

        readings = read_rows(night)
        for reading in readings[1:]:
            reading[1] += f"#{replacements[reading[1]]}"
        write_rows(night, readings)

    for failure in failures[1:]:
        failure[0] = str(datetime.date.fromisoformat(failure[0]) + datetime.timedelta(days))
    write_rows(folder / "failures.csv", failures)


main(pathlib.Path(sys.argv[1]), int(sys.argv[2]))
