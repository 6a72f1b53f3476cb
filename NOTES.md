# Notes

## Rules that must always hold
1. A disk gets no prediction until it has readings from seven separate days.
2. A disk has one reading per day. A second file for a day replaces the first, and leaves the other
   days alone.
3. When a disk's reallocated sectors or power-on hours fall, its history starts again, and at no
   other time: not for a listed failure, nor for a fall in temperature or pending sectors. A new
   disk is never judged by the readings of the one that it replaced.
4. Every prediction is a probability between 0 and 1.
5. A disk is listed exactly when its probability is at or above the threshold.
6. A bad file, a crash or a second run at the same time never damages the history.
7. `predict` warns whenever the collector, or a disk that isn't failed or retired, has fallen three
   days behind.
8. A counter file that's cut in the middle of a row never changes the history.
9. No `add` that exits with 0 takes a disk's reading for a day away without a new one or a warning.
10. In a replay, no night's list depends on a reading or a failure dated after that night.
11. In a replay, a disk has one outcome at most, and is never caught by a listing of another disk
    with its name.
12. `replay` writes no file.
13. A blank gives the same probabilities as the value that it stands for would, written in its
    place.
14. Files for different days give the same answers in whatever order they're added.
15. A history that an earlier release saved still opens, and gives the same answers.
16. `predict` names every disk that's waiting because it started again with no failure listed,
    unless it's retired, even when it can't train.
17. No option's value is silently ignored.
18. Every row of an accepted counter file becomes a reading.

## Other rules
### Reading files
- Ignored columns may share a name, but a repeat of one that's used makes either kind of file bad.
- A counter file is also bad if it has no rows, a missing cell or a row that's all blank, though an
  empty line is skipped. One with no final LF or CRLF is refused for that, whatever else is wrong.
  The list of failures needs no final line break, and skips a row of empty cells.
- Only spaces make a cell blank, in quotes or not. A tab with no number is refused, even in an
  ignored column that's named `pending_sectors` or `temperature` with a line break or form feed
  around it, unless the heading repeats a name.

### The history
- A file that has been replaced counts for nothing. No blank is taken from it, and a replacement
  that it suggested is undone. Nothing else is ever dropped, since the model learns from old disks.
- A damaged history is refused by every command, and has to be restored or built again. One from a
  release without checksums is taken on trust, and gains one at the next `add`. An earlier release
  refuses a history that has a checksum or a blank, if it's from before those.

### Predicting
- A failure belongs to the disk of that name that was last read before that day. If a disk has
  several, the earliest counts, and the model learns nothing from its readings from that day on. So
  it learns nothing from a used spare that's taken for a failed disk, which `predict` warns of from
  the spare's seventh reading.
- From a disk's seventh reading on, a day counts as failing soon if its failure is at most
  `--within` days later. It counts as surviving if the failure is later than that, or if there's
  none and the disk was read at least that long after. Other days teach nothing, so a short history
  errs toward higher probabilities.
- There's no built-in model. Without a failure and a survivor to learn from, `replay` fails, and so
  does `predict` if any disk is due a prediction.
- A failed disk that's read again gets predictions again, and so is warned of if it stops.
- A probability is rounded to four places before it's compared with the threshold, so the number
  that's printed is the one that decides.

### Replaying
- The nights are the history's days from `--from` on. That date needn't have readings, but one after
  the newest day is an error. Failures after the newest day are ignored.
- A disk and its replacement count as two, each with its own readings. A disk is left out if it
  failed on or before `--from`, or if it neither failed nor was listed.
- Each distinct threshold gets one row, lowest first, so 0.3, 0.30000 and 3e-1 share one. One with
  more than four decimal places is refused, and so is any second one with `--by-disk`.
- The median of an even number of warnings is the lower of the middle two. `--by-disk` shows the
  night that a caught disk's warning runs from, and the first listing of any other that didn't fail.

### Warnings
- `add` warns after it saves, so one that fails or is killed gives no warning, even if it has saved.
  Each argument gets its own, in order, even if a later one replaces its day or names the same file.
- Disks are warned of in order of name, and failures in the list's order. If the history or the list
  can't be read, there's only that error.
- Only a failure of the disk just before it explains why a disk started again. One of an earlier
  disk with that name doesn't, and nor does one that's dated after the new disk's first reading.
- `replay` judges its warnings on the whole history and the whole list, and gives them before an
  error about `--from` or training.
