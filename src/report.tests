import ./counters { CounterFile, DiskName }
import ./samples { counters_of, day }

// Each disk is read on every day from its first to its last.
fn shop(spans: [(DiskName, Int, Int)]) -> History {
  var history = History()
  for number in 1..=10 {
    present = spans.filter(((_, first, last)) => first <= number <= last)
    disks = Map.of(present, span => (span.0, counters_of(0)))
    history.record(CounterFile { day: day(number), disks })
  }

  history
}

fn warned(history: History, failed: [(DiskName, Int)]) -> List<Text> {
  past = failed.map(((disk, number)) => DiskFailure { date: day(number), disk })
  warnings(history, past).map(line => Text("{line}"))
}

test "every disk that's short of its week is counted, unless it has failed" {
  history = shop([("ready", 4, 10), ("six", 5, 10), ("one", 10, 10), ("dead", 1, 3)])
  expect warned(history, []) == ["disks still waiting for 7 days of readings: 3"]
  expect warned(history, [("dead", 4)]) == ["disks still waiting for 7 days of readings: 2"]
  expect warned(shop([("ready", 4, 10)]), []) == []
}

test "each failure that has no reading before its day gets a warning" {
  expect warned(shop([("a", 3, 10)]), [("a", 4), ("a", 3), ("b", 9)]) == [
    `"a" has no readings before its failure on 2020-01-03`,
    `"b" has no readings before its failure on 2020-01-09`,
  ]
}
