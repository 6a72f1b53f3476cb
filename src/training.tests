import ./samples { counters_of, day, history_of }

// Reads the disk "a" on each day up to `last`, and replaces it on day 21. Returns each example as
// the disk's age in days and whether it failed within three.
fn labels(last: Size, failed: [Int], failed_disk: Str = "a") -> List<(Int, Bool)> {
  history = history_of(List.filled_by(last, i => (i + 1, counters_of(i % 20 + 1))))
  past = failed.map(number => DiskFailure { date: day(number), disk: failed_disk })
  examples(history, past, 3)
    .map(example => (Int(example.summary.power_on_hours), example.failed_soon))
}

test "a disk survived only if it was read again at least the horizon later" {
  expect labels(9, failed: []) == []
  expect labels(11, failed: []) == [(7, false), (8, false)]
}

test "the days within the horizon before a failure are the ones that failed soon" {
  expect labels(11, failed: [12]) == [(7, false), (8, false), (9, true), (10, true), (11, true)]
}

test "readings from the day of a failure on aren't learned from" {
  expect labels(20, failed: [15, 9]) == [(7, true), (8, true)]
}

test "a failure on the day of a replacement is the old disk's" {
  found = labels(30, failed: [21])
  expect found.filter(label => label.1) == [(18, true), (19, true), (20, true)]
  expect found.last_items(2) == [(20, true), (7, false)]
}

test "a failure after a replacement is the new disk's" {
  expect labels(28, failed: [29]).last_items(3) == [(17, false), (7, true), (8, true)]
}

test "another disk's failure, or one from before the history, changes nothing" {
  expect labels(11, failed: [12], failed_disk: "b") == labels(11, failed: [])
  expect labels(11, failed: [1]) == labels(11, failed: [])
}
