import ./samples { counters_of, day, history_of }

// Returns the pending sectors and the temperature of each reading, oldest first.
fn filled(files: [(Int, Counters)]) -> List<(Int, Int)> {
  history_of(files)
    .readings_of("a")
    .map(reading => (Int(reading.counters.pending_sectors), reading.counters.temperature))
}

fn blank(hours: Count, reallocated: Count = 0) -> Counters {
  counters_of(hours, reallocated, pending: none, temperature: none)
}

test "a blank stands for the latest earlier value in its own column, however long ago" {
  expect filled([
    (1, counters_of(24, pending: 8, temperature: 50)),
    (2, counters_of(48, pending: 0, temperature: none)),
    (3, counters_of(72, pending: none, temperature: -4)),
    (4, blank(96)),
    (2000, blank(96)),
  ]) == [(8, 50), (0, 50), (0, -4), (0, -4), (0, -4)]
}

test "with no earlier value, a blank stands for 0 or 35, and never for a later one" {
  expect filled([(2, counters_of(48, pending: 8, temperature: 50)), (1, blank(24))])
    == [(0, 35), (8, 50)]
}

test "adding or correcting an earlier day changes what a later blank stands for" {
  files = [
    (3, blank(72)),
    (1, counters_of(24, pending: 8, temperature: 50)),
    (2, counters_of(48, pending: 3, temperature: 41)),
    (2, blank(48)),
  ]

  expect filled(files[..2]).last() == (8, 50)
  expect filled(files[..3]).last() == (3, 41)
  expect filled(files) == [(8, 50), (8, 50), (8, 50)]
}

test "a replacement's blanks never stand for the old disk's values" {
  worn = (1, counters_of(900, reallocated: 5, pending: 80, temperature: 55))
  new = each(blank(24, reallocated: 5), blank(924, reallocated: 4))
  expect filled([worn, (2, new), (3, blank(948, 5))]) == [(80, 55), (0, 35), (0, 35)]

  // A corrected file shows that it was the same disk after all.
  expect filled([worn, (2, new), (2, blank(924, 5))]) == [(80, 55), (80, 55)]
}
