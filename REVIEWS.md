# Reviews

## 2027-01-07, at ab0e5e0
One small bug. No wrong probability, lost history or damaged history was seen.

### Bug: a row with every cell blank is dropped without a word
Give `add` this file:

    date,disk,reallocated_sectors,pending_sectors,power_on_hours,temperature
    2025-01-01,a,0,0,24,30
    ,,,,,

- **Right answer:** refuse it, with exit code 1. README.md and NOTES.md both say that a blank date,
  disk, `reallocated_sectors` or `power_on_hours` makes a file bad. A collector that writes this row
  for a disk that it couldn't read is broken, and the ticket on blanks wants that noticed.
- **What it did:** exited with 0, saved `a`, and printed nothing, not even the warning of blank
  cells. `"","","","","",""` is dropped too, while the same row with a space in each cell is
  refused. The release before blanks (7660e0c) does the same. No reading that the file holds is lost.

### For the owner to decide
Each of these follows the written rules, but could hurt. They were seen on README.md's made-up shop,
where `host4/bay4` leads the list at 0.9302.

1. **A mistake in the list of failures hides a worn disk.** Add `2025-12-31,host4/bay4`, as a slip
   for another bay, and the disk leaves the list with no warning until it's read again. Give the
   newest counter file as `--failures` by mistake, and every disk is taken to have failed: `predict`
   lists nothing, even at `--threshold 0`, and exits with 0. Should it name a disk that it leaves
   out as failed, if that disk was read on the newest day?
2. **A used spare is judged by the dead disk, even though the failure is listed.** `host20/bay4`
   (about 500 hours) shows 50 pending sectors and is listed as failing the next day. A sound spare
   with 20,000 hours and blank pending sectors is read the day after. It gets 0.9499 on its first
   night, with no warning. Should a listed failure start the history again, or get a warning at once?
3. **One bad reading takes a worn disk off the list for a week.** After one row of zeros for
   `host4/bay4`, the only sign is that the count of waiting disks goes from 2 to 3. With its
   reallocated sectors at 0 on every sixth night, it still had no prediction 40 nights later. Should
   `predict` name the waiting disks, or those that start again with no listed failure?
4. **A file with a stale date replaces that day in silence.** The readings of 2025-12-31, dated
   2025-12-28, are added with no warning, since no disk is dropped. All 200 disks then look
   replaced, so the list is empty and `predict` says that 200 are waiting. Should `add` warn when it
   changes a day's numbers, or when most disks start again at once?
5. **A disk that's lost during a long outage is never reported.** If the collector stops for 32 days
   and comes back without `host0/bay0`, that disk is already taken to be retired, so no run ever
   says that it hasn't been read.
6. **A disk that's pulled on a warning stays listed for good,** unless another takes its name.
   `host4/bay4` was still listed 59 days after its last reading. Listing it as failed removes it,
   but teaches the model a failure that never happened. Should retired disks leave the list?
7. **A counter file that's cut between rows is accepted.** A new day with 20 of the 200 disks gets
   no warning from `add`, or from that night's `predict`. Should `add` warn of a day that has far
   fewer disks than the one before?

### What was tried, and was right
- 400 random shops against a separate model of the rules, with a fit of its own. They had gaps,
  blanks, replacements, early and late failures, 64-bit extremes and shuffled files. `predict`
  agreed on the 264 that could be trained on, and `replay --by-disk` on the 202 that could be
  replayed.
- About 80 odd counter files (a byte-order mark, quotes, tabs, repeated headings, odd numbers, dates
  and names), odd lists of failures, and the edges of `--threshold` and `--within`.
- A history that's reached by a link, empty, zeroed, replaced during `predict`, or saved by either
  of two earlier releases. Counter files from pipes, 59 `add`s at once, 36 kills timed across an
  `add`, and a save that's too large to write.
- Killing Python during training ends `predict` with a panic and exit code 101, and lists nothing.
- Time grows about in step with size. With other runs beside it, `predict` took 89 seconds for five
  years of 1,000 disks and 200 for ten, and `replay` from the sixth month took 23 and 45.

## 2027-01-07, at c348c98
A second look at the same code, where the review above didn't go. One small bug. No lost history,
panic or answer against the rules was seen.

### Bug: a file is refused for two columns that should be ignored
Give `add` this file:

    date,disk,reallocated_sectors,pending_sectors,power_on_hours,temperature,Unknown_Attribute,Unknown_Attribute
    2025-01-01,a,0,0,24,30,1,2

- **Right answer:** accept it. README.md says that other columns are ignored, and this isn't among
  the things that NOTES.md says make a file bad. A collector that writes a column for each SMART
  attribute could do this, since smartctl gives that name to every one that it doesn't know.
- **What it did:** exited with 1 and `two columns have the same name, on line 1`, so every disk
  loses that night until someone edits the heading. A list of failures that's headed
  `date,disk,note,note` stops `predict` in the same way. Two columns with no name are accepted.

### For the owner to decide
Each of these follows the written rules, but could hurt, and none gets a warning. They were seen on
README.md's made-up shop, which has 37 failures. At a threshold of 0.8 it lists three disks, led by
`host4/bay4` at 0.9302.

1. **Late failure dates empty the list, if disks are named by serial number.** Give each replacement
   a name of its own, and the list is the same. Then date each failure 14 days late, as when the
   disk was sent back, and nothing is listed. At 28 days, `host4/bay4` gets 0.0533. The warning of a
   late date never comes, since nothing is read under that name afterward. Nor does it for a failure
   that's dated a year late. Should `predict` warn of one that's long after its disk's last reading?
2. **A host whose counters freeze looks healthy.** From 2025-11-01, repeat that night's numbers for
   `host4` under each new date, as a collector with a stale cache would. After 60 nights with the
   same power-on hours, `host4/bay4` gets 0.0027. Should `predict` warn when a disk's hours stop?
3. **A second `--failures` replaces the first.** Split the list into two files, with the last
   failure in the second, and give both. `predict` learns from that one failure, and `host4/bay4`
   leaves the list. So too `predict --threshold 0.8 --threshold 0.99` lists nothing, though `replay`
   would use both. Should a repeated option be refused?
4. **One bad reading just before a failure wastes that failure.** Let `host11/bay4` show 0
   reallocated and pending sectors on 2025-12-08, the day before it fails. The failure goes to a
   "new disk" with one reading, so the model learns of no failure there. `replay` calls it missed
   and undecided, as two disks, though it was listed 29 days ahead. With such a row before 36 of
   the 37 failures, all three disks leave the list. Should a failure that teaches nothing be named?
5. **With little to learn from, a worn disk can rank below sound ones.** List only one failure, of a
   disk that died with clean counters. `host4/bay4`, with 123 reallocated sectors, then gets 0.0000,
   and 171 of the 197 disks come before it. README.md says that the model is only as good as its
   failures, but a new shop can't tell from the output. Should `predict` say how few it had?
6. **A day that was added by mistake can't be taken out.** With no file for 2025-12-28, add the
   readings of 2025-12-31 under that date. All 200 disks start again, as in case 4 of the review
   above, but now there's no right file to add in its place, and one with no rows is refused. Short
   of making up a row, the history has to be restored or built again. Should a command remove a day?
7. **Ditto marks in the list of failures swallow a row.** Add a `note` column, with `"` as the note
   of the last two failures. CSV reads the second row as part of the first one's note, so `replay`
   shows 16 caught and a false alarm, in place of 17 and none. Two such marks in a counter file drop
   disks in the same way. Should a cell with a line break get a warning?

### What was tried, and was right
- The build from `stet release`: README.md's examples, a copy in another folder, a link on the PATH,
  an empty environment, stray Python settings and modules, and the date limits at UTC+14 and UTC-12.
- Options in other orders, odd paths for the history (a pipe, a dangling link, a 255-byte name, a
  counter file), its permissions after a save, and about 75 odd headings, cells and names.
- Full and closed outputs, 30,000 warnings into a slow pipe, and four signals during training, none
  of which left Python running.
- The Python fit alone, on 781 lopsided sets of examples with extreme counters. It always settled,
  in at most 35 of its 100 steps.
- 80,000 disks in a night, and names that seem to be replaced every other night for ten years.
  Three years of 5,000 disks took under five minutes to predict from, and all 62 listed were worn.
- Time grows with the square of the history when names keep changing. With 300 disks that each get
  a new name every two months, `replay` took 64 seconds for five years and 242 for ten. That's far
  more turnover than a shop has, so it isn't counted as a bug.
