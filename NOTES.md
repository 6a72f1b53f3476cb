# Notes

## Open questions about the spec
None.

## Rules that must always hold
1. A disk gets no prediction until it has readings from seven separate days.
2. A disk has one reading per day. A second file for a day replaces the first, and leaves the other
   days alone.
3. When a disk's reallocated sectors or power-on hours fall, its history starts again, and at no
   other time: not for a listed failure, nor for a fall in temperature or pending sectors. A new
   disk is never judged by the readings of the one that it replaced.
4. Every prediction is a probability between 0 and 1.
5. A disk is listed exactly when its probability is at or above the threshold.
6. A bad file, a crash or a second run at the same time never damages the history.
7. `predict` warns whenever the collector, or a disk that isn't failed or retired, has fallen three
   days behind.
8. A counter file that's cut in the middle of a row never changes the history.
9. No `add` that exits with 0 takes a disk's reading for a day away without a new one or a warning.
10. In a replay, no night's list depends on a reading or a failure dated after that night.
11. In a replay, a disk has one outcome at most, and is never caught by a listing of another disk
    with its name.
12. `replay` writes no file.
13. A blank gives the same probabilities as the value that it stands for would, written in its
    place.
14. Files for different days give the same answers in whatever order they're added.
15. A history that an earlier release saved still opens, and gives the same answers.
16. `predict` names every disk that's waiting because it started again with no failure listed,
    unless it's retired, even when it can't train.
17. No option's value is silently ignored.
18. Every row of an accepted counter file becomes a reading.

## Other rules
- The seven days needn't be in a row. The model sees a disk's last seven readings.
- A file that drops readings gets its warning even if a later argument brings those disks back.
- `add` warns of dropped readings and blank cells after it saves, so one that fails or is killed
  gives no warning.
- A blank `pending_sectors` or `temperature` stands for the disk's latest value in that column on an
  earlier day since it was replaced, or else for 0 or 35. It's never taken from a file that has
  since been replaced, even one for the blank's own day.
- Each argument that has blanks gets its warning, even if a later one replaces its day or names the
  same file. The count is of cells, so a row may have two.
- Only spaces make a cell blank, in quotes or not. One with a tab and no number is refused.
- Of two files for one day in the same `add`, the later argument wins.
- Replacements are found in the order of the days, not of the files' arrival, so a corrected file
  undoes a replacement that a bad one suggested.
- A used spare whose reallocated sectors and hours are both at least the old disk's is taken for
  that disk, so rule 3 can't protect its first six days, or its blanks until it has values of its
  own. The model learns nothing from that spare, even if it fails, and from its seventh reading
  `predict` warns of it on every run.
- A counter file is bad if it has no rows, two dates, the same disk twice, an invalid cell, or a
  blank date, disk, `reallocated_sectors` or `power_on_hours`, even in a row that's all blank. One
  with no final line break, even an empty one, is refused for that, whatever else is wrong.
- A date in either kind of file may be at most one day after today in UTC.
- Past failures come only from the operator's list. There's no built-in model, so without a failure
  and a survivor to learn from, `predict` fails and says so, even for a disk that has its week.
- Soon is within 30 days of a disk's latest reading, unless the operator chooses another number.
- A failure's date is taken at its word. One that looks late gets a warning, and is never refused.
- A disk that stops reporting keeps the prediction from its last readings, until it's on the list of
  failures, even once it's taken to be retired. A failed disk that's read again after that day gets
  predictions again, and so is warned of if it stops.
- A probability is rounded to four places before it's compared with the threshold, so the number
  that's printed is the one that decides.
- Disks with the same probability are listed in order of name.
- When no disk is listed, standard output is empty.
- `predict` warns of how many disks are waiting for their week. In the list's order, it warns of
  each failure that has no readings before it, or else whose disk has seven or more readings after
  it, or else whose name is missing from the last three files before its day. A reading on the day
  of the failure doesn't close that gap.
- The collector's warning comes first, then those of disks that haven't been read, of failures and
  of disks that started again, and last the count of waiting disks. If `predict` can't read the
  history or the list of failures, it gives that error and no warnings.
- Only a failure of the disk just before it explains why a disk started again. One of an earlier
  disk with that name doesn't, and nor does one that's dated after the new disk's first reading.
- A failure belongs to the disk of that name that was last read before that day. If a disk has
  several, the earliest counts, and the model learns nothing from its readings from that day on.
- The model learns that a disk survived only from a day that's at least the horizon before its last
  reading or more than that before its failure. Recent failures count at once, so a short history
  errs toward higher probabilities.
- A damaged history is refused by every command, and has to be restored or added again from the
  counter files. One from a release without checksums is taken on trust, and gains one at the next
  `add`. Those releases then refuse it.
- A release from before blanks were accepted refuses a history that has one, as damaged.
- Nothing is ever dropped from the history, since replaced disks are what the model learns from.
- `replay` trains once, on the readings and failures dated on or before `--from`, which needn't have
  readings. It fails if it can't train, even when no disk is due a prediction.
- Its nights are the history's days from then on. Each gets its list by all of `predict`'s rules, so
  a disk that stops reporting keeps its probability until it fails or its replacement is read.
- Its outcomes treat a disk and its replacement as two disks, give each its earliest failure as
  training does, and ignore failures dated after the history's newest day.
- A listing on the day of a failure, or more than the horizon before it, neither catches the disk
  nor is a false alarm. A disk that fails before it has had its week is missed.
- A listed disk that didn't fail is a false alarm if it was read at least the horizon after its
  first listing. Its replacement's readings don't count.
- `replay` reads a threshold as `predict` does, so 0.3, 0.30000 and 3e-1 are the same, and get one
  row. With `--by-disk`, a second `--threshold` is refused even if it's the same as the first.
- `replay` gives `predict`'s warnings about the list of failures, and none of the others. They're
  judged on the whole history and the whole list, and come before an error about `--from` or
  training.
