import ../counters { CounterFile, DiskName }
import ../samples { counters_of, day }

type Days = Int where 0 <= it <= 40

// "a" is read until `last_read`, and never again. The collector misses the nights that are marked.
test "a failure is questioned exactly when three files came after its name's last reading" (
  last_read: Days,
  lateness: Days,
  is_missed: [Bool; 12],
) {
  var history = History()
  for number in 0..=last_read + 12 {
    if is_missed.get(number - last_read - 1) == true { continue }
    name: DiskName = if number <= last_read { "a" } else { "spare" }
    history.record(CounterFile { day: day(number), disks: Map.of_pairs([(name, counters_of(0))]) })
  }

  failed = day(last_read + 1 + lateness)
  late =
    "\"a\" is listed as failing on {failed}, but was last read on {day(last_read)}: check the date"
  files_between = is_missed.first_items(lateness).count(missed => not missed)
  expected: List<Text> = if files_between >= 3 { [late] } else { [] }
  doubts = warnings(history, [DiskFailure { date: failed, disk: "a" }])
  expect doubts.map(line => Text("{line}")) == expected
}
