"""Makes up a shop's records: python3 make_shop.py FOLDER DISKS DAYS

Writes nights/*.csv and failures.csv in FOLDER. A disk wears out over its last 20 to 45 days, and is
then replaced under the same name. As of the last night, wearing.txt lists the disks that have begun
to wear out, and doomed.txt those that are going to fail within 30 days.
"""
import datetime
import pathlib
import random
import sys

HEADER = "date,disk,reallocated_sectors,pending_sectors,power_on_hours,temperature\n"
LAST_NIGHT = datetime.date(2025, 12, 31)


class Disk:
    def __init__(self, rng, hours):
        self.rng = rng
        self.hours = hours
        self.reallocated = 0
        self.days_left = 1 + int(rng.expovariate(1 / 2000))
        self.days_of_warning = rng.randint(20, 45)

    def is_wearing(self):
        return self.days_left < self.days_of_warning

    def read(self):
        self.hours += 24
        self.days_left -= 1
        pending = 0
        if self.is_wearing():
            self.reallocated += self.rng.randint(0, 12)
            pending = self.rng.randint(0, 8)
        elif self.rng.random() < 0.002:
            self.reallocated += self.rng.randint(1, 8)
        return f"{self.reallocated},{pending},{self.hours},{self.rng.randint(30, 42)}"


def main(folder, disk_count, days):
    rng = random.Random(1)
    disks = {
        f"host{i // 8}/bay{i % 8}": Disk(rng, rng.randint(0, 30000)) for i in range(disk_count)
    }
    failures = ["date,disk\n"]
    (folder / "nights").mkdir(parents=True)
    for days_ago in reversed(range(days)):
        date = LAST_NIGHT - datetime.timedelta(days_ago)
        rows = [HEADER]
        for name, disk in disks.items():
            if disk.days_left == 0:
                failures.append(f"{date},{name}\n")
                disks[name] = Disk(rng, hours=0)
            rows.append(f"{date},{name},{disks[name].read()}\n")
        (folder / "nights" / f"{date}.csv").write_text("".join(rows))

    (folder / "failures.csv").write_text("".join(failures))
    wearing = [f"{name}\n" for name, disk in disks.items() if disk.is_wearing()]
    (folder / "wearing.txt").write_text("".join(wearing))
    doomed = [f"{name}\n" for name, disk in disks.items() if disk.days_left < 30]
    (folder / "doomed.txt").write_text("".join(doomed))


main(pathlib.Path(sys.argv[1]), int(sys.argv[2]), int(sys.argv[3]))
