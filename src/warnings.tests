// Each warning is tested among the others, so that these also see its place and any false alarm.
import ./counters { CounterFile, Counters, DiskName }
import ./samples { Shop, counters_of, day, history_from, history_of }
import ./training

// Each disk is read on every day from its first to its last.
fn shop(spans: [(DiskName, Int, Int)]) -> History {
  var history = History()
  for number in 1..=10 {
    present = spans.filter(((_, first, last)) => first <= number <= last)
    disks = Map.of(present, span => (span.0, counters_of(0)))
    history.record(CounterFile { day: day(number), disks })
  }

  history
}

fn warned(history: History, failed: [(DiskName, Int)]) -> List<Text> {
  past = failed.map(((disk, number)) => DiskFailure { date: day(number), disk })
  for_predict(history, past, day(10)).map(line => Text("{line}"))
}

test "every disk that's short of its week is counted, unless it has failed" {
  history = shop([("ready", 4, 10), ("six", 5, 10), ("one", 10, 10), ("dead", 1, 3)])
  expect warned(history, [])
    == ["dead has not been read since 2020-01-03", "disks still waiting for 7 days of readings: 3"]
  expect warned(history, [("dead", 4)]) == ["disks still waiting for 7 days of readings: 2"]
  expect warned(shop([("ready", 4, 10)]), []) == []
}

test "each failure that has no reading before its day gets a warning" {
  expect warned(shop([("a", 3, 10)]), [("a", 4), ("a", 3), ("b", 9)]) == [
    `"a" has no readings before its failure on 2020-01-03`,
    `"b" has no readings before its failure on 2020-01-09`,
  ]
}

test "the collector is overdue from the third day, unless there are no readings at all" {
  history = shop([("a", 1, 10)])
  expect for_predict(history, [], day(each(9, 10, 12))).is_empty()
  expect for_predict(history, [], day(each(13, 9999)))
    == ["no readings since 2020-01-10: check the collector"]
  expect for_predict(History(), [], day(13)).is_empty()
}

test "a disk is overdue from 3 to 30 days before the newest day, both included" {
  (newest, count) = each((12, 0), (13, 1), (40, 1), (41, 0))
  var history = shop([("a", 1, 10)])
  history.record(CounterFile { day: day(newest), disks: Map.of_pairs([("b", counters_of(0))]) })
  expect warned(history, []).count(line => line == "a has not been read since 2020-01-10") == count
}

test "a disk that was read after its failure, or that replaced a failed one, can be overdue" {
  var history = history_of([(1, counters_of(900)), (2, counters_of(924)), (3, counters_of(0))])
  history.record(CounterFile { day: day(10), disks: Map.of_pairs([("b", counters_of(0))]) })
  expect warned(history, [("a", 3)])[0] == "a has not been read since 2020-01-03"
  expect warned(shop([("a", 1, 7), ("b", 1, 10)]), [("a", 6)])
    == ["a has not been read since 2020-01-07"]
}

test "a disk that started again is named until it has its week, or is retired" {
  (last, newest, count) = each((7, 10, 1), (8, 10, 0), (2, 32, 1), (2, 33, 0))
  var history =
    history_of([(1, counters_of(900))] + List.filled_by(last - 1, i => (i + 2, counters_of(i))))
  history.record(CounterFile { day: day(newest), disks: Map.of_pairs([("b", counters_of(0))]) })
  expect warned(history, []).count(line => line.starts_with("a started again on 2020-01-02,"))
    == count
}

test "a line break in a disk's name can't start a warning of its own" {
  expect warned(shop([("a\nb", 1, 7), ("c", 1, 10)]), [])
    == [`a\x0ab has not been read since 2020-01-07`]
}

test "a failed disk may be read on six more days without a warning" {
  history = shop([("a", 1, 10)])
  expect warned(history, [("a", 4)]) == []
  expect warned(history, [("a", 3)]).size == 1
}

test "a failure gets one warning at most, in the list's order" {
  var history = shop([("a", 1, 2), ("b", 1, 1)])
  for number in 11..=17 {
    history.record(CounterFile { day: day(number), disks: Map.of_pairs([("a", counters_of(0))]) })
  }

  // A reading on the day of a failure, or after it, doesn't close the gap before it.
  doubts = warned(history, [("a", 11), ("c", 9), ("a", 10), ("b", 4), ("b", 5)])
  expect doubts == [
    `"a" is listed as failing on 2020-01-11, but was last read on 2020-01-02: check the date`,
    `"c" has no readings before its failure on 2020-01-09`,
    `"a" is listed as failing on 2020-01-10, but the disk that was first read on 2020-01-01 has `
      + "a week of readings after that: check the date",
    `"b" is listed as failing on 2020-01-05, but was last read on 2020-01-01: check the date`,
  ]
}

type Days = Int where 0 <= it <= 40

// A disk at 50 degrees fails after its last reading. Its replacement runs at 30, and may be a used
// spare whose counters are higher. The history ends when that has a week past the listed date.
test "a failure is pinned on the disk that failed, or else there's a warning" (
  age: Days,
  gap: Days,
  lateness: Days,
  is_spare_used: Bool,
) {
  last_read = 8 + age
  replaced = last_read + 1 + gap
  listed = last_read + lateness
  last_day = max(replaced, listed + 1) + 6
  spare_hours = if is_spare_used { 1000 } else { 0 }

  var files = List<(Int, Counters)>()
  for number in 1..=last_read {
    files.push((number, counters_of(500 + number, temperature: 50)))
  }

  for number in replaced..=last_day {
    files.push((number, counters_of(spare_hours + number, temperature: 30)))
  }

  history = history_of(files)
  past = [DiskFailure { date: day(listed), disk: "a" }]
  blamed = training.examples(history, past, 100).filter(example => example.failed_soon)
  is_right = blamed.size > 0
    and blamed.all(example => example.summary.median_temperature == 50)
    and history.disks()[0].life.first().day == day(replaced)

  expect for_predict(history, past, day(last_day)).size == if is_right { 0 } else { 1 }
}

// Works out from the files the day on which a waiting disk started again, if that needs a warning.
fn plain_restart(files: [CounterFile], name: DiskName, past: [DiskFailure]) -> Date? {
  read = files.filter(file => file.disks.has(name))
  var starts: List<Date> = [read[0].day]
  for at in 1..read.size {
    (was, now) = (read[at - 1].disks[name], read[at].disks[name])
    if now.power_on_hours < was.power_on_hours
        or now.reallocated_sectors < was.reallocated_sectors {
      starts.push(read[at].day)
    }
  }

  [earlier, start] = starts.last_items(2) else return none
  last = read[read.size - 1].day
  failed = past.filter(failure => failure.disk == name).map(failure => failure.date)
  if read.count(file => file.day >= start) >= 7 { return none }
  if failed.any(date => earlier < date <= start or (date > start and date >= last)) { return none }
  if time.days_between(last, files[files.size - 1].day) > 30 { none } else { start }
}

test "exactly the waiting disks that no failure explains are named, just before the count" (
  drawn: Shop,
  idle: Days,
) {
  newest = CounterFile { day: day(35 + idle), disks: Map.of_pairs([("new", counters_of(0))]) }
  files = drawn.files() + [newest]
  names: List<DiskName> = ["a", "b"]
  expected = names.filter_map(name => {
    start = try plain_restart(files, name, drawn.past())
    Text("{name} started again on {start}, with no failure listed: check its readings")
  })

  lines = for_predict(history_from(files), drawn.past(), newest.day).map(line => Text("{line}"))
  expect lines.count(line => line.contains("started again")) == expected.size
  expect lines[..lines.size - 1].last_items(expected.size) == expected
}

// "a" is read until `last_read`, and never again. The collector misses the nights that are marked.
test "a failure is questioned exactly when three files came after its name's last reading" (
  last_read: Days,
  lateness: Days,
  is_missed: [Bool; 12],
) {
  var history = History()
  for number in 0..=last_read + 12 {
    if is_missed.get(number - last_read - 1) == true { continue }
    name: DiskName = if number <= last_read { "a" } else { "spare" }
    history.record(CounterFile { day: day(number), disks: Map.of_pairs([(name, counters_of(0))]) })
  }

  failed = day(last_read + 1 + lateness)
  late =
    "\"a\" is listed as failing on {failed}, but was last read on {day(last_read)}: check the date"
  files_between = is_missed.first_items(lateness).count(missed => not missed)
  expected: List<Text> = if files_between >= 3 { [late] } else { [] }
  doubts = for_replay(history, [DiskFailure { date: failed, disk: "a" }])
  expect doubts.map(line => Text("{line}")) == expected
}
