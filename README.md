# Disk Wear Predictor
`diskwear` warns a small hosting shop before its disks fail. Each night, you give it a file of every
disk's health counters. It learns from the disks that have failed before, with a small logistic
model in Python, and lists the ones that are likely to fail soon.

## Try it
Building needs Python 3.11 or later and a C compiler. Ship the whole of out/, which includes Python.
These commands build it, make up a year of records for 200 disks, add those to a history, and list
the disks that have at least an 80% chance of failing within 30 days:

    stet release -o out/diskwear
    python3 test/make_shop.py data 200 365
    out/diskwear --history data/history add data/nights/*.csv
    out/diskwear --history data/history predict --failures data/failures.csv --threshold 0.8

The last one prints:

    diskwear: no readings since 2025-12-31: check the collector
    diskwear: disks still waiting for 7 days of readings: 2
    DISK         PROBABILITY  LAST READ
    host4/bay4        0.9302  2025-12-31
    host15/bay1       0.9224  2025-12-31
    host22/bay1       0.8873  2025-12-31

The first two lines are [warnings](#warnings). One is there because the made-up records end in 2025.
The other counts two disks that were just replaced, since a disk gets no prediction until it has
readings from seven separate days. A disk is taken to have been replaced when its reallocated
sectors or power-on hours fall.

In a real shop, add the collector's old files once, so that the model has failures to learn from.
Then run `add` and `predict` each night.

## Commands
| Command | What it does |
|-|-|
| `add FILE...` | It adds counter files, in any order of days. A later file for a day replaces that whole day, so **a night's disks all belong in one file.** If any file is bad, none is added. |
| `disks` | It shows how many days of readings each disk has since it was last replaced. |
| `predict --failures FILE --threshold P` | It trains the model, and lists the disks whose probability of failing soon is P or more, likeliest first and then by name. If there are none, it prints no table. |
| `replay --failures FILE --from DATE --threshold P...` | It shows what each threshold would have caught on past nights. |

Each command needs `--history FILE`. Soon means within 30 days of a disk's last reading, unless you
give `--within DAYS`. An option that takes a value may only be given once, except for `replay`'s
`--threshold`. Errors go to standard error, with exit code 1, or 2 for a wrong command line.

## Files
Both kinds are CSV with a heading. Columns may be in any order, and other columns are ignored. No
date may be later than tomorrow in UTC.

A **counter file** has one day's readings, with one row for each disk, and ends with a line break.
The numbers are whole, and the temperature is in °C. A disk's name can be anything that stays the
same, such as its bay.

    date,disk,reallocated_sectors,pending_sectors,power_on_hours,temperature
    2025-12-31,host4/bay4,112,3,20544,38

Only `pending_sectors` and `temperature` may be blank. A blank stands for the disk's latest value on
an earlier day since it was replaced. If there's none, it stands for 0 pending sectors or 35 °C.

The **list of failures** is yours to keep. Give the day that each disk failed. A date that's late,
or after the first reading of the disk's replacement, spoils the model.

    date,disk
    2025-11-18,host9/bay7

## Choosing a threshold
Give `replay` a date that has some failures before it, to learn from, and some after it:

    out/diskwear --history data/history replay --failures data/failures.csv --from 2025-07-01 \
      --threshold 0.005 --threshold 0.1 --threshold 0.8 --threshold 0.98

It prints:

    THRESHOLD  CAUGHT  MISSED  FALSE ALARMS  UNDECIDED  DAYS OF WARNING
       0.0050      17       0            85          5               30
       0.1000      17       0             1          4               30
       0.8000      17       0             0          5               30
       0.9800      11       6             0          0               12

Here 0.8 is best, since 0.005 would have pulled 85 good disks, and 0.98 missed six failures. The
last column is the median for the caught disks. To see the disks behind a row, give that one
threshold and `--by-disk`.

| Outcome | What it means, with the usual `--within 30` |
|-|-|
| caught | The disk failed, and was listed 1 to 30 days before. Its warning runs from the first such night. |
| missed | It failed, and wasn't caught, even if it never had its week of readings. |
| false alarm | It didn't fail, and was read again at least 30 days after its first listing. |
| undecided | It was listed and didn't fail, but wasn't read that long after. You may have pulled it. |

`replay` trains once, on what was known on the `--from` date, and then lists each night's disks by
`predict`'s rules. `predict` trains again each night, so its probabilities will differ.

## Warnings
Warnings go to standard error, in this order, and don't change the exit code. `add` gives two:
- `one.csv replaces 2025-12-31, and drops the readings of disks: 199` means that the file lacks
  disks which that day had.
- `night.csv has blank cells: 3` counts a file's blanks.

`predict` gives the rest, even if it can't train. `replay` only gives the three about failures.
- `no readings since 2025-12-31: check the collector` means that the history's newest day is three
  or more days before today in UTC.
- `host3/bay1 has not been read since 2025-12-20` names a disk that's 3 to 30 days behind the newest
  day, and isn't listed as having failed. **After 30 days it's taken to be retired, and this stops.**
- A failure gets the first of these that applies, and is still believed:
  - `"sn7" has no readings before its failure on 2025-12-23` may mean that the name is mistyped.
  - `… but the disk that was first read on 2025-12-01 has a week of readings after that: check the
    date` means that the failure is probably being blamed on the replacement.
  - `… but was last read on 2025-12-08: check the date` means that the name is missing from the last
    three files before the day of the failure.
- `host4/bay4 started again on 2026-01-01, with no failure listed: check its readings` names a
  waiting disk that isn't retired. One bad reading, such as a row of zeros, looks like a replacement
  and hides a disk for a week. Add a corrected file for that day, or list the failure.
- `disks still waiting for 7 days of readings: 2` counts the disks that are too new to predict.

## Limits
Nothing warns of these, unless it says so here.
- **A failure listed for the wrong disk** is believed. It misleads the model, and hides that disk
  until it's read after that date. There's only a warning if the date doesn't fit its readings.
- **Frozen counters** look healthy. If a collector repeats old numbers under new dates, a disk
  that's wearing out keeps a low probability.
- **With too few failures to learn from,** a worn disk can rank below sound ones. One is enough for
  `predict` to train, and it doesn't say how many it had.
- **A retired disk stays listed,** by its last readings, until another takes its name. Listing it as
  failed removes it, but teaches the model a failure that never happened.
- **A disk that's lost in an outage of over 30 days** is taken to be retired by the time that the
  collector is back, so it's never named as unread.
- **A day can't be removed,** only replaced by another file for it. To take out one that was added
  by mistake, restore the history, or build it again from the counter files.
- **A stray quote can swallow rows,** in either kind of file. If a cell opens with one, all up to
  the next quote is part of that cell, as happens with ditto marks in a column of notes.
- **A counter file that's cut between rows** looks like a night with fewer disks.
- **A used spare** whose reallocated sectors and hours are both at least the old disk's is taken for
  that disk, even if its failure is listed. So it doesn't wait a week, and its first predictions and
  its blanks draw on the old disk's readings.
- **Training is slow.** `predict` takes about 3 seconds for a year of 200 disks, but about 70
  seconds and 1.4 GB for five years of 1,000. `replay` takes under two minutes on those.

## What's proved, and what's only tested
These are **proved**, from the point where a file has been read as CSV, for runs that don't panic or
run out of memory:
- Each row of an accepted counter file becomes its own disk's reading, and each blank stands for the
  value that's given above.
- `add` leaves each day with exactly the readings of the last file for it, and changes no other day.
  It never saves over a file that doesn't read as a history, and no other command writes a file.
- A disk's history starts again exactly when its reallocated sectors or power-on hours fall.
- Unless `predict` fails, a disk gets a prediction exactly when it has seven days of readings since
  then, and isn't listed as failing on or after the last of them. Its probability is Python's
  answer, rounded, for its own last seven readings.
- `predict` only fails over a file, printing or Python, or if it has too little to learn from.
- The model is trained on exactly those weeks of readings whose outcome is known, and a failure is
  only put down to the disk of that name that was last read before it.
- A disk is listed exactly when its probability is at or above the threshold, likeliest first.
- No night of a replay uses a later reading or failure. Each disk gets one outcome at most, as in
  the table above, and the totals count those outcomes.
- Each warning is given when it's due, by an `add` that succeeds or by a command that has read its
  files, with the exceptions below.

That Python's answer is between 0 and 1 is **checked on every call.** If it isn't, the program stops
with exit code 101, and lists nothing.

The rest is **only tested:**
- Reading the command line, today's date and CSV is only tested, including which cells are blank and
  that no row of failures is lost. So are the output of `disks` and the printing of the tables.
- Tests check that the history is saved whole or not at all, through crashes, power cuts and runs at
  the same time. They also check that damage is noticed, that an earlier release's history opens,
  and that the order of adding files changes no answer.
- The warnings' words, numbers and order are only tested. So is that none is a false alarm, that a
  failure gets the right one of its three, and that the count of dropped readings gets from the save
  to its warning. The warning of a week of readings after a failure and the count of waiting disks
  have no proof at all.
- The Python is tested against a plain fit that's written in Stet. The model has only been tried on
  made-up disks, and its probabilities are only as good as the failures that it has seen.

`stet prove --list-claims` prints every claim, and `stet test --scripts` runs the tests.
[NOTES.md](NOTES.md) has the finer rules.
