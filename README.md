# Disk Wear Predictor
`diskwear` keeps a daily history of each disk's health counters. It trains a small logistic model in
Python on the disks that have failed before, and lists the disks that are likely to fail soon.

## Try it
Building needs Python 3.11 or later and a C compiler. Ship the whole of out/, which includes Python.

    stet release -o out/diskwear

This makes up a year of records for 200 disks, adds them to a history, and asks what's at risk:

    python3 test/make_shop.py data 200 365
    out/diskwear --history data/history add data/nights/*.csv
    out/diskwear --history data/history predict --failures data/failures.csv --threshold 0.8

It prints:

    diskwear: no readings since 2025-12-31: check the collector
    diskwear: disks still waiting for 7 days of readings: 2
    DISK         PROBABILITY  LAST READ
    host4/bay4        0.9302  2025-12-31
    host15/bay1       0.9224  2025-12-31
    host22/bay1       0.8873  2025-12-31

In a real shop, add the collector's old files once, so that the model has failures to learn from.
Then run `add` and `predict` each night.

## Choosing a threshold
`replay` shows what each threshold would have done. Pick a date that has some failures before it, to
learn from, and some after it, to try the model on:

    out/diskwear --history data/history replay --failures data/failures.csv --from 2025-07-01 \
      --threshold 0.005 --threshold 0.1 --threshold 0.8 --threshold 0.98

It prints:

    THRESHOLD  CAUGHT  MISSED  FALSE ALARMS  UNDECIDED  DAYS OF WARNING
       0.0050      17       0            85          5               30
       0.1000      17       0             1          4               30
       0.8000      17       0             0          5               30
       0.9800      11       6             0          0               12

Choose one that misses few disks and gives you time to act, with no more false alarms than you can
afford. Here that's 0.8, since 0.005 would have pulled 85 good disks, and 0.98 missed six failures.
To see which disks are behind a row, give that one threshold and `--by-disk`. For 0.1, it begins:

    DISK         FIRST READ  OUTCOME      LISTED      FAILED
    host10/bay4  2025-01-01  false alarm  2025-11-30  -
    host11/bay4  2025-01-01  caught       2025-11-09  2025-12-09

The model is trained once, on the readings and failures dated on or before `--from`. Each of the
history's days from then on gets its list by `predict`'s rules, from what was known that night.

| Outcome | The disk |
|-|-|
| caught | failed, and was listed from one day to the horizon (`--within`) before that. Its warning runs from the first such night, which is LISTED. |
| missed | failed, and wasn't caught, even if it never had its week of readings. |
| false alarm | didn't fail, and was read again at least the horizon after its first listing, which is LISTED. |
| undecided | didn't fail, and was listed, but wasn't read that long after. |

A disk and its replacement count as two. A disk is left out if it failed on or before `--from`, or
if it neither failed nor was listed. Failures after the history's newest day are ignored. DAYS OF
WARNING is the median for the caught disks, or the lower of the two middle values.

- **A disk that you pulled on a warning may be undecided,** since it didn't stay long enough to fail
  or to prove sound. So may one that was first listed near the end of the history.
- **The nightly `predict` learns from more than the replay does.** It trains again each night, on
  all that's known by then, so its probabilities will differ from the replay's.

## Commands
| Command | What it does |
|-|-|
| `add FILE...` | Adds counter files, in any order of days. A file for a day that's already there replaces that whole day. If any file is bad, none is added. |
| `disks` | Shows how many days of readings each disk has since it was last replaced. |
| `predict --failures FILE --threshold P` | Trains the model, and lists the disks whose probability of failing within 30 days is P or more, likeliest first. `--within DAYS` changes the 30, and `--threshold 0` shows every probability. |
| `replay --failures FILE --from DATE --threshold P...` | Replays the nights from DATE on, as above. Repeat `--threshold` for each one to try, from 0 to 1 with at most four decimal places. It takes `--within DAYS` too, and `--by-disk` with one threshold. It fails if DATE is after the newest day, or if it can't train on what was known then. |

Each needs `--history FILE`. The exit code is 0 whether or not disks are listed, 1 for a failure and
2 for a wrong command line. That includes giving an option that takes a value twice, even with the
same value, except for `replay`'s `--threshold`. Warnings and errors go to standard error.

**A night's disks all belong in one file,** since a second file replaces the whole day. For each file
that lacks disks which its day had just before, from the history or from an earlier argument, `add`
warns `one.csv replaces 2025-12-31, and drops the readings of disks: 199`. It still exits with 0.

After those warnings comes one for each file that has blank cells (see Files), in the order of the
arguments, as in `night.csv has blank cells: 3`. That exits with 0 too.

`predict` warns when readings stop coming, at any threshold, and even if it can't train:
- `no readings since 2025-12-31: check the collector`, if the history's newest day is three or more
  days before today in UTC.
- `host3/bay1 has not been read since 2025-12-20`, for each disk whose last reading is 3 to 30 days
  before the history's newest day, in order of name. That leaves out a disk that gets no prediction
  because it's listed as having failed. **After 30 days a disk is taken to be retired, and the
  warning stops.**

One bad reading, such as a row of zeros, makes a disk start again and leave the list for a week. So
`predict` names each waiting disk that replaced one with no listed failure, unless it's retired:
`host4/bay4 started again on 2026-01-01, with no failure listed: check its readings`. These come in
order of name, just before the count of waiting disks, and even if it can't train. Add a corrected
file for that day, or list the failure.

## Files
Both are CSV with a heading. Columns may be in any order, and other columns are ignored, even if
they share a name. A repeat of a column that's used makes the file bad.

A **counter file** has one day's readings, a row for each disk. The numbers are whole, and the
temperature is in °C. A disk's name can be anything that stays the same, such as its bay.

    date,disk,reallocated_sectors,pending_sectors,power_on_hours,temperature
    2025-12-31,host4/bay4,112,3,20544,38

It has to end with a line break, LF or CRLF, or it's refused as one that may have been cut short.
**A cut between rows can't be seen,** since it looks like a night with fewer disks.

`pending_sectors` and `temperature` may be **blank**, which means empty or only spaces. The row still
counts as a reading. A blank in the other four columns, a missing cell or text such as `n/a` makes
the file bad. So does a row with every cell blank, though an empty line is skipped.
- A blank stands for the disk's latest value in that column on an earlier day, however long ago.
- If there's none, blank pending sectors stand for 0, and a blank temperature for 35.
- **Nothing is carried across a replacement,** so a new disk never takes on the old one's values.
- That goes by the days, and not by when the files were added. Adding or correcting an earlier day
  changes what the later blanks stand for.

The **list of failures** is yours to keep. It needn't end with a line break, and a row of empty
cells is skipped. Give the day that the disk failed, which mustn't be after its replacement's first
reading. A later date blames the replacement, and spoils the model. `predict` warns of that once the
replacement has a week of readings after the date.

    date,disk
    2025-11-18,host9/bay7

A late date spoils the model even if the replacement has a name of its own. So `predict` and
`replay` warn if the history has files for three or more days between a failure and that name's last
reading before it, as in `"sn7" is listed as failing on 2025-12-23, but was last read on 2025-12-08:
check the date`. The date is still taken at its word.

## Limits
Nothing warns of these, unless it says so here.
- **A failure listed for the wrong disk** is believed. It misleads the model, and hides that disk
  until it's read after that date. There's only a warning if the date doesn't fit its readings.
- **Frozen counters** look healthy. If a collector repeats old numbers under new dates, a disk
  that's wearing out keeps a low probability.
- **With too few failures to learn from,** a worn disk can rank below sound ones. One is enough for
  `predict` to train, and it doesn't say how many it had.
- **A retired disk stays listed,** by its last readings, until another takes its name. Listing it as
  failed removes it, but teaches the model a failure that never happened.
- **A disk that's lost in an outage of over 30 days** is taken to be retired by the time that the
  collector is back, so it's never named as unread.
- **A day can't be removed,** only replaced by another file for it. To take out one that was added
  by mistake, restore the history, or build it again from the counter files.
- **A stray quote can swallow rows,** in either kind of file. If a cell opens with one, all up to
  the next quote is part of that cell, as happens with ditto marks in a column of notes.

## What's proved, and what isn't
### Proved
**Adding files**
- A counter file that doesn't end with a line break is refused.
- Otherwise, if its cells are all valid, it's accepted exactly when it has a row, one date, no disk
  twice, and no date after tomorrow. Each row becomes its own disk's reading.
- An accepted counter file gives as many readings as it has rows below its heading.
- `add` saves nothing until it has read every file, and then saves them all in one update. Each day
  is left with exactly the readings of the last file for it, and no other day changes.
- When a file replaces a day, every disk that loses its reading is counted.
- An `add` that succeeds warns of each file that has a blank, and of each that's counted as dropping
  readings. One that fails gives no warning.
- A saved history reads back as it was. `add` won't save over a file that doesn't read as a history,
  and no other command writes any file.

**Blanks**
- Each row in the history is a reading, with the numbers that it gave. A blank has the disk's latest
  value on an earlier day since it was replaced, or else 0 or 35. No later day comes into it.
- A new disk's readings are just what they'd be if no disk had had its name before it.
- Writing in what any of the blanks stand for changes no reading. That the commands then print the
  same, in whatever order the files were added, is only tested.

**Who gets a prediction**
- A disk's history starts again exactly where its reallocated sectors or power-on hours fall from
  one reading to the next.
- A disk gets no prediction until it has readings from seven separate days since then. From then on
  it gets exactly one, unless it's listed as having failed on or after the day of its last reading.
- Its probability is Python's answer, give or take rounding, for a summary of its own last seven
  readings. None of those is from before its history started again.
- `predict` only fails if a file is bad or can't be read, if it can't print, if Python fails, or if
  a disk is due a prediction and there's no failure or no survivor to learn from.

**What the model learns from**
- A list of failures whose cells are all valid is accepted, whole, exactly when it has no date after
  tomorrow.
- A failure is put down to the disk of that name that was last read before that day, and no other.
- The model is trained once, on one example for each reading, from a disk's seventh on, whose
  outcome is known. It *failed soon* if the disk's first failure came after that day and within the
  horizon (`--within`). It *survived* if that failure came later, or if there's none and the disk
  was read again at least the horizon later. There are no other examples.

**The list**
- A disk is listed exactly when its probability is at or above the threshold, and only once. The
  likeliest come first, and those that tie are in order of name.
- When `predict` succeeds, that list is all that it prints on standard output. Each row has its own
  disk's name, probability and last day.

**Readings that stop or start again**
- Once `predict` has read its files, and before it trains, it warns if the newest day is three or
  more days old, and of each disk that's 3 to 30 days behind that day and not listed as failed.
- It also names each waiting disk that replaced one to which no listed failure belongs, unless it's
  over 30 days behind. So a name that has seven readings, isn't retired and isn't on the list of
  failures always gets a prediction or that warning, if `predict` succeeds.

**Late failures**
- Before they train, `predict` and `replay` warn of each failure whose name has no reading before
  its day, or is missing from the last three files before it.

**Replays**
- The model is trained once, as for `predict`, on the readings and failures dated on or before
  `--from`. `replay` fails if there's no night from then on, or no failure or no survivor to learn
  from. Otherwise it only fails as `predict` does, over a file, printing or Python.
- On each night, the rules under "Who gets a prediction" decide which disks get a probability, and
  from which readings. No reading or failure that's dated after that night comes into it.
- Each disk is judged once, unless it had failed by `--from`, and by its own earliest failure up to
  the newest day. None is judged by a night on which another disk had its name.
- Its outcome, the night that it's listed from and its days of warning are as the table above says.
  A lower threshold never loses a catch or shortens that disk's warning.
- Each distinct threshold gets one set of totals, lowest first, which count those outcomes and give
  their median warning. Putting the totals, or the disks of `--by-disk`, into rows is only tested.

### Where the proofs stop
- Apart from that count of a counter file's rows, they begin once a file has been read as CSV. If a
  heading repeats a name, its ignored columns are renamed before the count, and that this changes no
  row is only tested. So is that no failure is lost in reading the list, and that a cut just after a
  line break in a quoted cell is refused.
- They only know of a replacement by its counters. A used disk whose reallocated sectors and hours
  are both at least those of the old one is taken for the same disk, even if the old one's failure
  is listed. So it doesn't wait a week, it's judged at first by the old one's readings, and its
  blanks may stand for the old one's values.
- They take both kinds of file at their word, even if a date is wrong, a failure names the wrong
  disk, or a counter file was cut between rows.
- They end at the call that saves the history. That it's saved whole or not at all, through crashes,
  power cuts and runs at the same time, is only tested. So is that its checksum catches damage, and
  that the counts of dropped readings get from the save to the warnings unchanged. An `add` that's
  killed or fails in the last instant of its save may have dropped readings without the warning.
- They're about runs that don't panic or run out of memory.

### Checked on every call
Each probability that Python returns is between 0 and 1. If one isn't, the program stops with exit
code 101, and lists nothing.

### Only tested
The command line, today's date, reading CSV and which of its cells are blank, opening an earlier
release's history, the output of `disks`, the table's layout, and that a probability prints as the
very number that was compared with the threshold.

Of the warnings above, it's only proved that they're given. Their order and what they say, including
their names, dates and numbers, are only tested, as is that none is repeated or a false alarm. So
are the warning of a disk that lasts a week after its failure, the count of waiting disks, and that
`replay` gives no warnings but those about failures.

All of the Python is only tested too, against a plain fit that's written in Stet. The model has only
been tried on made-up disks, and its probabilities are only as good as the failures that it has seen.

## Speed
A year of 200 disks takes about 3 seconds to predict from. Five years of 1,000 disks takes about 70
seconds and 1.4 GB, Python included, with nearly all of that time in training.

Replaying the last six months of those 200 disks takes about a second, and trying all 10,001
thresholds adds less than another. For the 1,000 disks, the last six months take under two minutes,
most of it in training, and the last four and a half years about 40 seconds.
