"""Prints a shop's warnings of late failures: python3 expect_late_warnings.py FOLDER

A failure gets one if three or more nights' files came between its disk's last reading and its date.
"""
import csv
import pathlib
import sys


def read_records(path):
    return csv.DictReader(path.read_text().splitlines())


def main(folder):
    nights = {
        night.stem: {row["disk"] for row in read_records(night)}
        for night in (folder / "nights").iterdir()
    }
    for failure in read_records(folder / "failures.csv"):
        date, disk = failure["date"], failure["disk"]
        last_read = max(day for day, disks in nights.items() if day < date and disk in disks)
        if sum(last_read < day < date for day in nights) >= 3:
            print(f'diskwear: "{disk}" is listed as failing on {date}, but was last read on',
                  f"{last_read}: check the date")


main(pathlib.Path(sys.argv[1]))
