# Reviews

## 2027-01-07, at ab0e5e0
One small bug. No wrong probability, lost history or damaged history was seen.

### Bug: a row with every cell blank is dropped without a word
Give `add` this file:

    date,disk,reallocated_sectors,pending_sectors,power_on_hours,temperature
    2025-01-01,a,0,0,24,30
    ,,,,,

- **Right answer:** refuse it, with exit code 1. README.md and NOTES.md both say that a blank date,
  disk, `reallocated_sectors` or `power_on_hours` makes a file bad. A collector that writes this row
  for a disk that it couldn't read is broken, and the ticket on blanks wants that noticed.
- **What it did:** exited with 0, saved `a`, and printed nothing, not even the warning of blank
  cells. `"","","","","",""` is dropped too, while the same row with a space in each cell is
  refused. The release before blanks (7660e0c) does the same. No reading that the file holds is lost.

### For the owner to decide
Each of these follows the written rules, but could hurt. They were seen on README.md's made-up shop,
where `host4/bay4` leads the list at 0.9302.

1. **A mistake in the list of failures hides a worn disk.** Add `2025-12-31,host4/bay4`, as a slip
   for another bay, and the disk leaves the list with no warning until it's read again. Give the
   newest counter file as `--failures` by mistake, and every disk is taken to have failed: `predict`
   lists nothing, even at `--threshold 0`, and exits with 0. Should it name a disk that it leaves
   out as failed, if that disk was read on the newest day?
2. **A used spare is judged by the dead disk, even though the failure is listed.** `host20/bay4`
   (about 500 hours) shows 50 pending sectors and is listed as failing the next day. A sound spare
   with 20,000 hours and blank pending sectors is read the day after. It gets 0.9499 on its first
   night, with no warning. Should a listed failure start the history again, or get a warning at once?
3. **One bad reading takes a worn disk off the list for a week.** After one row of zeros for
   `host4/bay4`, the only sign is that the count of waiting disks goes from 2 to 3. With its
   reallocated sectors at 0 on every sixth night, it still had no prediction 40 nights later. Should
   `predict` name the waiting disks, or those that start again with no listed failure?
4. **A file with a stale date replaces that day in silence.** The readings of 2025-12-31, dated
   2025-12-28, are added with no warning, since no disk is dropped. All 200 disks then look
   replaced, so the list is empty and `predict` says that 200 are waiting. Should `add` warn when it
   changes a day's numbers, or when most disks start again at once?
5. **A disk that's lost during a long outage is never reported.** If the collector stops for 32 days
   and comes back without `host0/bay0`, that disk is already taken to be retired, so no run ever
   says that it hasn't been read.
6. **A disk that's pulled on a warning stays listed for good,** unless another takes its name.
   `host4/bay4` was still listed 59 days after its last reading. Listing it as failed removes it,
   but teaches the model a failure that never happened. Should retired disks leave the list?
7. **A counter file that's cut between rows is accepted.** A new day with 20 of the 200 disks gets
   no warning from `add`, or from that night's `predict`. Should `add` warn of a day that has far
   fewer disks than the one before?

### What was tried, and was right
- 400 random shops against a separate model of the rules, with a fit of its own. They had gaps,
  blanks, replacements, early and late failures, 64-bit extremes and shuffled files. `predict`
  agreed on the 264 that could be trained on, and `replay --by-disk` on the 202 that could be
  replayed.
- About 80 odd counter files (a byte-order mark, quotes, tabs, repeated headings, odd numbers, dates
  and names), odd lists of failures, and the edges of `--threshold` and `--within`.
- A history that's reached by a link, empty, zeroed, replaced during `predict`, or saved by either
  of two earlier releases. Counter files from pipes, 59 `add`s at once, 36 kills timed across an
  `add`, and a save that's too large to write.
- Killing Python during training ends `predict` with a panic and exit code 101, and lists nothing.
- Time grows about in step with size. With other runs beside it, `predict` took 89 seconds for five
  years of 1,000 disks and 200 for ten, and `replay` from the sixth month took 23 and 45.
