// Tests what `predict` lists, when it fails and what it warns of.
import time { Date }
import server/scenarios { CommandResult, write_file }
import ../samples { day, header }
import ./shops { add_shop, with_five_disks }
import ./tool { command_error, diskwear, predict_at, replay_from, rows_of, set_today, with_tool }

test "a worn disk is listed on its seventh day, and a warning covers the days before"
    with scenarios {
  with_tool(() => {
    add_shop(13)
    expect predict_at("0.5")
      == CommandResult { stderr: "diskwear: disks still waiting for 7 days of readings: 1\n" }

    // Plain gradient descent on the same eight examples gives this probability too.
    add_shop(14)
    expected = """
      DISK  PROBABILITY  LAST READ
      worn       0.9623  2020-01-14

      """
    expect predict_at("0.5") == CommandResult { stdout: expected }
  })
}

test "a disk is listed at the probability that's printed for it, and not above" with scenarios {
  with_tool(() => {
    add_shop(14)
    all = rows_of(predict_at("0"))
    expect all.map(row => row[0]) == ["worn", "sound"]
    for at, row in all {
      probability = row[1]
      expect rows_of(predict_at(probability)) == all[..at + 1]
      expect rows_of(predict_at("{probability}00001")) == all[..at]
    }
  })
}

test "soon is 30 days unless the operator says otherwise" with scenarios {
  with_tool(() => {
    add_shop(14)
    expect diskwear("predict --failures failures.csv --threshold 0") == command_error(
      "can't train: no disk is known to have lasted 30 days after its first week of readings"
    )
  })
}

test "predict says why it can't train, and points out a failure that matches no disk"
    with scenarios {
  with_tool(() => {
    add_shop(14)
    write_file("failures.csv", "date,disk\n2020-01-10,daed\n")
    expect predict_at("0.5") == command_error(
      "dead has not been read since 2020-01-09\n"
        + "diskwear: \"daed\" has no readings before its failure on 2020-01-10\n"
        + "diskwear: can't train: no listed failure came within 3 days of a week of readings"
    )
  })
}

test "a list of failures that can't be read isn't taken for an empty one" with scenarios {
  with_tool(() => {
    expect diskwear("add first.csv") == CommandResult {}
    expect predict_at("0") == command_error(`"failures.csv": no such file or folder`)

    write_file("failures.csv", "date,disk\n2020-01-02,a\n2020-02-30,b\n")
    expect predict_at("0")
      == command_error(`"failures.csv": "date: must be a date, such as 2026-01-02, on line 3"`)
  })
}

test "by the clock, both kinds of file may be dated tomorrow but no later" with scenarios {
  with_tool(() => {
    tomorrow = time.date(Clock.now() + 24h)
    too_late = time.date(Clock.now() + 48h)
    write_file("night.csv", "{header}{too_late},a,0,0,24,30\n")
    expect diskwear("add night.csv")
      == command_error("\"night.csv\": the date {too_late} is in the future")
    write_file("night.csv", "{header}{tomorrow},a,0,0,24,30\n")
    expect diskwear("add first.csv night.csv") == CommandResult {}

    write_file("failures.csv", "date,disk\n{too_late},a\n")
    expect predict_at("0")
      == command_error("\"failures.csv\": the date {too_late} is in the future")
    write_file("failures.csv", "date,disk\n{tomorrow},a\n")
    expect predict_at("0")
      == CommandResult { stderr: "diskwear: disks still waiting for 7 days of readings: 1\n" }
  })
}

test "predict says that the readings are old, and which disks have stopped reporting"
    with scenarios {
  with_tool(() => {
    set_today(Date { year: 2026, month: 12, day: 31 })
    write_file(
      "1.csv",
      header
        + "2025-03-01,month,0,0,100,30\n2025-03-01,failed,9,4,100,30\n"
        + "2025-03-01,live,0,0,100,30\n",
    )
    write_file("2.csv", "{header}2025-03-28,recent,0,0,100,30\n2025-03-28,live,0,0,748,30\n")
    write_file("3.csv", "{header}2025-03-31,live,0,0,820,30\n")
    expect diskwear("add 1.csv 2.csv 3.csv") == CommandResult {}

    write_file("failures.csv", "date,disk\n2025-03-02,failed")
    expected = """
      diskwear: no readings since 2025-03-31: check the collector
      diskwear: month has not been read since 2025-03-01
      diskwear: recent has not been read since 2025-03-28
      diskwear: disks still waiting for 7 days of readings: 3

      """
    expect predict_at("0.9") == CommandResult { stderr: expected }
  })
}

// A generated disk. It was last read `behind` days before the history's newest day, and may be
// listed as failing some days after that last reading, or before it.
data Straggler { behind: DaysBehind, readings: ReadingCount, failure: Offset? }
type DaysBehind = Int where 0 <= it <= 33
type ReadingCount = Int where 1 <= it <= 8
type Offset = Int where -2 <= it <= 2
type CollectorLag = Int where -1 <= it <= 5

test "whatever has fallen three days behind gets a warning, unless it's failed or retired" (
  stragglers: [Straggler; 3],
  lag: CollectorLag,
  is_late_at_night: Bool,
  can_train: Bool,
  lists_all: Bool,
) with scenarios {
  newest = 100
  var nights = Map.of_pairs([(newest, "{day(newest)},sound,0,0,9000,35\n")])
  var past = "date,disk\n{day(10)},dead\n"
  var expected = List<Text>()
  if lag >= 3 {
    expected.push("diskwear: no readings since {day(newest)}: check the collector")
  }

  for at, disk in stragglers {
    last = newest - disk.behind
    first = last - disk.readings + 1

    // The names are in order here, but not in the files.
    name = "host {at}/bay1"
    for number in first..=last {
      nights[number] = "{day(number)},{name},0,0,{number},35\n" + (nights.get(number) else "")
    }

    // A failure on or before a disk's first day was its predecessor's.
    var has_failed = false
    if disk.failure is some(offset) and last + offset <= newest + lag {
      past.add("{day(last + offset)},{name}\n")
      has_failed = offset >= 0 and last + offset > first
    }

    if 3 <= disk.behind <= 30 and not has_failed {
      expected.push("diskwear: {name} has not been read since {day(last)}")
    }
  }

  with_tool(() => {
    add_shop(10)
    set_today(day(newest + lag), if is_late_at_night { 23h + 59m } else { 1s })
    for number, rows in nights { write_file("{number}.csv", "{header}{rows}") }
    expect diskwear("add " + nights.map((number, _) => "{number}.csv").join(" "))
      == CommandResult {}
    write_file("failures.csv", past)

    // No disk has been watched for 999 days, so none is known to have survived them.
    within = if can_train { 3 } else { 999 }
    threshold = if lists_all { 0 } else { 1 }
    result = diskwear("predict --failures failures.csv --within {within} --threshold {threshold}")
    expect result.exit_code == if can_train { 0 } else { 1 }
    warned = result.stderr.lines().filter(line => line.contains(" since "))
    expect warned.map(line => Text(line)) == expected
  })
}

const worn_is_waiting =
  "diskwear: worn started again on 2025-03-16, with no failure listed: check its readings\n"
    + "diskwear: disks still waiting for 7 days of readings: 2\n"

test "a disk that a bad reading takes off the list is named, even if there's no model"
    with scenarios {
  with_five_disks(() => {
    stdout = """
      DISK   PROBABILITY  LAST READ
      aging       0.1474  2025-03-16
      sound       0.0001  2025-03-16

      """
    expect diskwear("predict --failures failures.csv --threshold 0 --within 5")
      == CommandResult { stdout, stderr: worn_is_waiting }

    untrained = diskwear("predict --failures failures.csv --threshold 0")
    expect untrained.exit_code == 1 and untrained.stderr.starts_with(worn_is_waiting)

    replayed = replay_from("2025-03-13", "--threshold 0.1")
    expect replayed.exit_code == 0 and replayed.stderr == ""
  })
}

test "a failure that's dated after the disk was replaced gets a warning" with scenarios {
  with_tool(() => {
    // "dead" is replaced on day 15, and its replacement is sound.
    add_shop(14)
    set_today(day(30))
    for number in 15..=30 {
      write_file("night.csv", "{header}{day(number)},dead,0,0,{24 * (number - 14)},35\n")
      expect diskwear("add night.csv") == CommandResult {}
    }

    unread = "diskwear: sound has not been read since 2020-01-14\n"
      + "diskwear: worn has not been read since 2020-01-14\n"
    expect predict_at("0.5").stderr == unread

    write_file("failures.csv", "date,disk\n{day(23)},dead\n")
    expect predict_at("0.5").stderr
      == unread
        + "diskwear: \"dead\" is listed as failing on 2020-01-23, but the disk that was first read "
        + "on 2020-01-15 has a week of readings after that: check the date\n"
  })
}

test "a failure that's dated days after its name's last reading is questioned, and still believed"
    with scenarios {
  late = `diskwear: "sn7" is listed as failing on 2025-03-14, but was last read on 2025-03-10: `
    + "check the date\n"

  with_five_disks(() => {
    write_file("failures.csv", "date,disk\n2025-03-14,sn7\n2025-03-13,bay\n")
    stdout = """
      DISK   PROBABILITY  LAST READ
      aging       0.1759  2025-03-16
      sound       0.0004  2025-03-16

      """
    expect diskwear("predict --failures failures.csv --threshold 0 --within 5")
      == CommandResult { stdout, stderr: late + worn_is_waiting }

    tallies = """
      THRESHOLD  CAUGHT  MISSED  FALSE ALARMS  UNDECIDED  DAYS OF WARNING
         0.1000       1       0             0          2                1
         0.9000       0       1             0          0                -

      """
    expect replay_from("2025-03-13", "--threshold 0.1 --threshold 0.9")
      == CommandResult { stdout: tallies, stderr: late }
  })
}
