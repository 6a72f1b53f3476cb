// These tests run the real main on a simulated machine.
import random
import server/scenarios {
  CommandResult, check_all_or_nothing, check_concurrent, move_clock, read_file, read_file_bytes,
  run_command, set_disk_fault, write_file,
}
import sim
import time { Date }
import ./commands/shops { add_shop, march, shop_night, with_five_disks }
import ./commands/tool {
  add_nights, blank_warning, command_error, diskwear, drop_warning, predict_at, replay_from,
  rows_of, saved_history, set_today, text_of, with_nights, with_tool, write_failures,
}
import ./counters { Count, CounterFile, Counters, DiskName }
import ./history_file
import ./samples { Shop, counters_of, day, dead_and_sound, dead_failure, header, history_from }

test "a worn disk is listed on its seventh day, and a warning covers the days before"
    with scenarios {
  with_tool(() => {
    add_shop(13)
    expect predict_at("0.5")
      == CommandResult { stderr: "diskwear: disks still waiting for 7 days of readings: 1\n" }

    // Plain gradient descent on the same eight examples gives this probability too.
    add_shop(14)
    expected = """
      DISK  PROBABILITY  LAST READ
      worn       0.9623  2020-01-14

      """
    expect predict_at("0.5") == CommandResult { stdout: expected }
  })
}

test "a disk is listed at the probability that's printed for it, and not above" with scenarios {
  with_tool(() => {
    add_shop(14)
    all = rows_of(predict_at("0"))
    expect all.map(row => row[0]) == ["worn", "sound"]
    for at, row in all {
      probability = row[1]
      expect rows_of(predict_at(probability)) == all[..at + 1]
      expect rows_of(predict_at("{probability}00001")) == all[..at]
    }
  })
}

test "predict says why it can't train, and points out a failure that matches no disk"
    with scenarios {
  with_tool(() => {
    add_shop(14)
    write_file("failures.csv", "date,disk\n2020-01-10,daed\n")
    expect predict_at("0.5") == command_error(
      "dead has not been read since 2020-01-09\n"
        + "diskwear: \"daed\" has no readings before its failure on 2020-01-10\n"
        + "diskwear: can't train: no listed failure came within 3 days of a week of readings"
    )
  })
}

test "a failure that's dated after the disk was replaced gets a warning" with scenarios {
  with_tool(() => {
    // "dead" is replaced on day 15, and its replacement is sound.
    add_shop(14)
    set_today(day(30))
    for number in 15..=30 {
      write_file("night.csv", "{header}{day(number)},dead,0,0,{24 * (number - 14)},35\n")
      expect diskwear("add night.csv") == CommandResult {}
    }

    unread = "diskwear: sound has not been read since 2020-01-14\n"
      + "diskwear: worn has not been read since 2020-01-14\n"
    expect predict_at("0.5").stderr == unread

    write_file("failures.csv", "date,disk\n{day(23)},dead\n")
    expect predict_at("0.5").stderr
      == unread
        + "diskwear: \"dead\" is listed as failing on 2020-01-23, but the disk that was first read "
        + "on 2020-01-15 has a week of readings after that: check the date\n"
  })
}

test "soon is 30 days unless the operator says otherwise" with scenarios {
  with_tool(() => {
    add_shop(14)
    expect diskwear("predict --failures failures.csv --threshold 0") == command_error(
      "can't train: no disk is known to have lasted 30 days after its first week of readings"
    )
  })
}

test "a list of failures that can't be read isn't taken for an empty one" with scenarios {
  with_tool(() => {
    expect diskwear("add first.csv") == CommandResult {}
    expect predict_at("0") == command_error(`"failures.csv": no such file or folder`)

    write_file("failures.csv", "date,disk\n2020-01-02,a\n2020-02-30,b\n")
    expect predict_at("0")
      == command_error(`"failures.csv": "date: must be a date, such as 2026-01-02, on line 3"`)
  })
}

test "by the clock, both kinds of file may be dated tomorrow but no later" with scenarios {
  with_tool(() => {
    tomorrow = time.date(Clock.now() + 24h)
    too_late = time.date(Clock.now() + 48h)
    write_file("night.csv", "{header}{too_late},a,0,0,24,30\n")
    expect diskwear("add night.csv")
      == command_error("\"night.csv\": the date {too_late} is in the future")
    write_file("night.csv", "{header}{tomorrow},a,0,0,24,30\n")
    expect diskwear("add first.csv night.csv") == CommandResult {}

    write_file("failures.csv", "date,disk\n{too_late},a\n")
    expect predict_at("0")
      == command_error("\"failures.csv\": the date {too_late} is in the future")
    write_file("failures.csv", "date,disk\n{tomorrow},a\n")
    expect predict_at("0")
      == CommandResult { stderr: "diskwear: disks still waiting for 7 days of readings: 1\n" }
  })
}

test "predict says that the readings are old, and which disks have stopped reporting"
    with scenarios {
  with_tool(() => {
    set_today(Date { year: 2026, month: 12, day: 31 })
    write_file(
      "1.csv",
      header
        + "2025-03-01,month,0,0,100,30\n2025-03-01,failed,9,4,100,30\n"
        + "2025-03-01,live,0,0,100,30\n",
    )
    write_file("2.csv", "{header}2025-03-28,recent,0,0,100,30\n2025-03-28,live,0,0,748,30\n")
    write_file("3.csv", "{header}2025-03-31,live,0,0,820,30\n")
    expect diskwear("add 1.csv 2.csv 3.csv") == CommandResult {}

    write_file("failures.csv", "date,disk\n2025-03-02,failed")
    expected = """
      diskwear: no readings since 2025-03-31: check the collector
      diskwear: month has not been read since 2025-03-01
      diskwear: recent has not been read since 2025-03-28
      diskwear: disks still waiting for 7 days of readings: 3

      """
    expect predict_at("0.9") == CommandResult { stderr: expected }
  })
}

// A generated disk. It was last read `behind` days before the history's newest day, and may be
// listed as failing some days after that last reading, or before it.
data Straggler { behind: DaysBehind, readings: ReadingCount, failure: Offset? }
type DaysBehind = Int where 0 <= it <= 33
type ReadingCount = Int where 1 <= it <= 8
type Offset = Int where -2 <= it <= 2
type CollectorLag = Int where -1 <= it <= 5

test "whatever has fallen three days behind gets a warning, unless it's failed or retired" (
  stragglers: [Straggler; 3],
  lag: CollectorLag,
  is_late_at_night: Bool,
  can_train: Bool,
  lists_all: Bool,
) with scenarios {
  newest = 100
  var nights = Map.of_pairs([(newest, "{day(newest)},sound,0,0,9000,35\n")])
  var past = "date,disk\n{day(10)},dead\n"
  var expected = List<Text>()
  if lag >= 3 {
    expected.push("diskwear: no readings since {day(newest)}: check the collector")
  }

  for at, disk in stragglers {
    last = newest - disk.behind
    first = last - disk.readings + 1

    // The names are in order here, but not in the files.
    name = "host {at}/bay1"
    for number in first..=last {
      nights[number] = "{day(number)},{name},0,0,{number},35\n" + (nights.get(number) else "")
    }

    // A failure on or before a disk's first day was its predecessor's.
    var has_failed = false
    if disk.failure is some(offset) and last + offset <= newest + lag {
      past.add("{day(last + offset)},{name}\n")
      has_failed = offset >= 0 and last + offset > first
    }

    if 3 <= disk.behind <= 30 and not has_failed {
      expected.push("diskwear: {name} has not been read since {day(last)}")
    }
  }

  with_tool(() => {
    add_shop(10)
    set_today(day(newest + lag), if is_late_at_night { 23h + 59m } else { 1s })
    for number, rows in nights { write_file("{number}.csv", "{header}{rows}") }
    expect diskwear("add " + nights.map((number, _) => "{number}.csv").join(" "))
      == CommandResult {}
    write_file("failures.csv", past)

    // No disk has been watched for 999 days, so none is known to have survived them.
    within = if can_train { 3 } else { 999 }
    threshold = if lists_all { 0 } else { 1 }
    result = diskwear("predict --failures failures.csv --within {within} --threshold {threshold}")
    expect result.exit_code == if can_train { 0 } else { 1 }
    warned = result.stderr.lines().filter(line => line.contains(" since "))
    expect warned.map(line => Text(line)) == expected
  })
}

test "a threshold has to be a probability" with scenarios {
  threshold = each("-0.1", "1.01", "nan", "50%")
  with_tool(() => {
    result = predict_at(threshold)
    expect result.exit_code == 2 and result.stdout == "" and result.stderr.contains("--threshold")
  })
}

// One of the first twelve nights of March 2025. "gap" has blanks where its "twin" has the last
// values that "gap" gave, and "ssd" has them where "plain" has the defaults.
fn night_with_blanks(date: Size) -> CounterFile {
  hours = 9000 + 24 * date
  var disks = Map<DiskName, Counters>()
  disks["calm"] = counters_of(hours, temperature: 30)
  if date <= 10 {
    disks["bad"] = counters_of(hours, 2 * date, pending: 5 * date, temperature: 50)
    if date == 8 { disks["bad"].temperature = none }
    if date == 9 { disks["bad"].pending_sectors = none }
  }

  disks["gap"] = counters_of(hours, 1, pending: 40, temperature: 48)
  if date > 2 { disks["gap"].pending_sectors = none }
  if date > 3 { disks["gap"].temperature = none }

  disks["twin"] = counters_of(hours, 1, pending: 40, temperature: 48)
  disks["ssd"] = counters_of(hours, pending: none, temperature: none)
  disks["plain"] = counters_of(hours, pending: 0, temperature: 35)
  CounterFile { day: march(date), disks }
}

// Adds those twelve nights, newest first.
fn add_nights_with_blanks() -> CommandResult {
  set_today(march(14))
  write_file("failures.csv", "date,disk\n2025-03-11,bad\n")
  add_nights(List.filled_by(12, i => night_with_blanks(12 - i)))
}

test "a blank stands for the last value, and follows a correction to its day" with scenarios {
  with_tool(() => {
    counts = [4, 4, 4, 5, 5, 4, 4, 4, 4, 3, 2, 2]
    warnings = List.filled_by(12, i => blank_warning("{march(12 - i)}.csv", counts[i]))
    expect add_nights_with_blanks() == CommandResult { stderr: warnings.join("") }
    expected = """
      DISK   PROBABILITY  LAST READ
      gap         0.0414  2025-03-12
      twin        0.0414  2025-03-12
      plain       0.0060  2025-03-12
      ssd         0.0060  2025-03-12
      calm        0.0057  2025-03-12

      """
    expect predict_at("0") == CommandResult { stdout: expected }

    fixed = text_of(night_with_blanks(2))
      .replace("gap,1,40,", "gap,1,3,")
      .replace("ssd,0,,9048,", "ssd,0,  ,9048,55")
    write_file("fixed.csv", fixed)
    expect diskwear("add fixed.csv") == CommandResult { stderr: blank_warning("fixed.csv", 1) }
    corrected = """
      DISK   PROBABILITY  LAST READ
      twin        0.0493  2025-03-12
      gap         0.0190  2025-03-12
      ssd         0.0062  2025-03-12
      plain       0.0056  2025-03-12
      calm        0.0054  2025-03-12

      """
    expect predict_at("0") == CommandResult { stdout: corrected }
  })
}

test "a row with blanks is a reading, but a file with any other gap is refused" with scenarios {
  (row, problem) = each(
    ("calm,0,0,,30", "power_on_hours: is empty, but must be a whole number"),
    ("calm,0,0,9312", "a row has a different number of cells than the header"),
    ("calm,0,n/a,9312,30", "pending_sectors: must be a whole number"),
  )

  with_tool(() => {
    expect add_nights_with_blanks().exit_code == 0
    write_file("good.csv", "{header}2025-03-13,calm,0,,9312,30\n")
    write_file("bad.csv", "{header}2025-03-14,{row}\n")
    expect diskwear("add good.csv bad.csv")
      == command_error("\"bad.csv\": \"{problem}, on line 2\"")

    expected = """
      DISK   DAYS  FIRST READ  LAST READ
      bad      10  2025-03-01  2025-03-10
      calm     12  2025-03-01  2025-03-12
      gap      12  2025-03-01  2025-03-12
      plain    12  2025-03-01  2025-03-12
      ssd      12  2025-03-01  2025-03-12
      twin     12  2025-03-01  2025-03-12

      """
    expect diskwear("disks") == CommandResult { stdout: expected }
  })
}

const march_failures = "date,disk\n2025-03-14,old\n2025-03-25,worn\n2025-03-27,quick\n"
  + "2025-03-22,sudden\n2025-03-22,swap\n"

// Returns a disk's reallocated sectors, pending sectors and age in days, if it was read that day.
fn march_reading(name: Str, date: Int) -> (Int, Int, Int)? {
  match name {
    "old" if date >= 14 => (0, 0, date - 13)
    "worn" if date >= 25 => (0, 0, date - 24)
    "swap" if 19 <= date <= 21 => (0, 0, date - 18)
    "swap" | "sudden" if date >= 22 => none
    "quick" if date >= 27 => none
    else => {
      (sectors, pending) = match name {
        "old" if date >= 8 => (10 * (date - 7), 10)
        "worn" if date >= 20 => (3 * (date - 19), 3)
        "quick" if date >= 25 => (30 * (date - 24), 30)
        "noisy" if date >= 18 => (6, if date == 18 { 2 } else { 0 })
        "late" if date >= 29 => (20 * (date - 28), 20)
        "swap" if date >= 17 => (20 * (date - 16), 20)
        else => (0, 0)
      }

      (sectors, pending, date)
    }
  }
}

fn march_night(date: Size) -> CounterFile {
  var disks = Map<DiskName, Counters>()
  for name in ["calm", "old", "worn", "quick", "sudden", "noisy", "late", "swap"] {
    (sectors, pending, age) = march_reading(name, date) else continue
    hours = 24 * age + if age == date { 1000 } else { 0 }
    disks[name] = counters_of(hours, sectors, pending)
  }

  CounterFile { day: march(date), disks }
}

// Runs the scene on eight bays that were read through March 2025, which is long past.
fn with_march(scene: fn()) {
  nights = List.filled_by(31, i => march_night(i + 1))
  with_nights(nights, march_failures, Date { year: 2026, month: 12, day: 31 }, scene)
}

const tally_heading = "THRESHOLD  CAUGHT  MISSED  FALSE ALARMS  UNDECIDED  DAYS OF WARNING\n"

test "replay has a row for each distinct threshold, and doesn't warn of old readings"
    with scenarios {
  with_march(() => {
    thresholds = ["0.85", "0", "0.3", "1", "0.15", "0.30", "-0", "0.30000", "3e-1"]
    expected = """
      THRESHOLD  CAUGHT  MISSED  FALSE ALARMS  UNDECIDED  DAYS OF WARNING
         0.0000       3       1             4          2                5
         0.1500       2       2             1          2                2
         0.3000       2       2             0          2                2
         0.8500       1       3             0          2                2
         1.0000       0       4             0          0                -

      """
    expect replay_from("2025-03-16", thresholds.map(p => "--threshold {p}").join(" "))
      == CommandResult { stdout: expected }
  })
}

test "replay by disk tells a disk from its replacement" with scenarios {
  with_march(() => {
    expected = """
      DISK    FIRST READ  OUTCOME      LISTED      FAILED
      late    2025-03-01  undecided    2025-03-29  -
      noisy   2025-03-01  false alarm  2025-03-18  -
      quick   2025-03-01  caught       2025-03-25  2025-03-27
      sudden  2025-03-01  missed       -           2025-03-22
      swap    2025-03-01  undecided    2025-03-17  -
      swap    2025-03-19  missed       -           2025-03-22
      worn    2025-03-01  caught       2025-03-21  2025-03-25

      """
    expect replay_from("2025-03-16", "--threshold 0.15 --by-disk")
      == CommandResult { stdout: expected }
  })
}

test "replay by disk leaves out what had failed, and has a heading even with no rows"
    with scenarios {
  with_march(() => {
    expected = """
      DISK   FIRST READ  OUTCOME      LISTED      FAILED
      calm   2025-03-01  false alarm  2025-03-25  -
      late   2025-03-01  false alarm  2025-03-25  -
      noisy  2025-03-01  false alarm  2025-03-25  -
      old    2025-03-14  false alarm  2025-03-25  -
      quick  2025-03-01  caught       2025-03-25  2025-03-27
      worn   2025-03-25  undecided    2025-03-31  -

      """
    expect replay_from("2025-03-25", "--threshold 0 --by-disk")
      == CommandResult { stdout: expected }
    expect replay_from("2025-03-27", "--threshold 1 --by-disk")
      == CommandResult { stdout: "DISK  FIRST READ  OUTCOME  LISTED  FAILED\n" }
  })
}

test "replay ignores a failure after the newest day, and warns of the whole list" with scenarios {
  with_march(() => {
    write_file("failures.csv", "{march_failures}2025-04-02,late\n2025-03-20,ghost\n")
    stdout = tally_heading + "   0.3000       2       2             0          2                2\n"
    ghost = "diskwear: \"ghost\" has no readings before its failure on"
    expect replay_from("2025-03-16", "--threshold 0.3")
      == CommandResult { stdout, stderr: "{ghost} 2025-03-20\n" }

    // On the first date, "calm" hadn't yet had its week of readings after this failure.
    write_file("failures.csv", "{march_failures}2025-04-02,ghost\n2025-03-20,calm\n")
    expect replay_from("2025-03-16", "--threshold 0.3").stderr
      == "{ghost} 2025-04-02\n"
        + "diskwear: \"calm\" is listed as failing on 2025-03-20, but the disk that was first read "
        + "on 2025-03-01 has a week of readings after that: check the date\n"
  })
}

test "replay says why it has no nights or no model" with scenarios {
  with_march(() => {
    expect replay_from("2025-04-01", "--threshold 0.3")
      == command_error("no readings on or after 2025-04-01")
    expect replay_from("2025-03-31", "--threshold 0.3").exit_code == 0
    for date in ["2025-03-13", "2025-03-02", "2024-01-01"] {
      expect replay_from(date, "--threshold 0.3")
        == command_error("can't train: no listed failure came within 5 days of a week of readings")
    }

    expect diskwear("replay --failures failures.csv --from 2025-03-16 --threshold 0.3")
      == command_error(
        "can't train: no disk is known to have lasted 30 days after its first week of readings"
      )
  })
}

test "replay refuses bad files as predict does" with scenarios {
  (file, contents) = each(
    ("history", "damaged"),
    ("failures.csv", "date,disk\n2020-02-30,a\n"),
    ("failures.csv", "date,disk\n2999-01-01,a\n"),
  )

  with_tool(() => {
    expect replay_from("2020-01-01", "--threshold 0")
      == command_error(`"history": no such file or folder`)
    expect diskwear("add first.csv") == CommandResult {}
    expect replay_from("2020-01-01", "--threshold 0") == predict_at("0")

    write_file(file, contents)
    result = replay_from("2020-01-01", "--threshold 0")
    expect result == predict_at("0") and result.stderr.starts_with("diskwear: \"{file}\": ")
  })
}

test "a threshold to replay is a probability of four places, and --by-disk takes one"
    with scenarios {
  options = each(
    "",
    "--threshold -0.1",
    "--threshold 1.0001",
    "--threshold nan",
    "--threshold 0.00005",
    "--threshold 0.5 --threshold 0.12345",
    "--by-disk",
    "--by-disk --threshold 0.3 --threshold 0.85",
    "--by-disk --threshold 0.3 --threshold 0.3",
  )

  with_tool(() => {
    result = replay_from("2020-01-01", options)
    expect result.exit_code == 2 and result.stdout == "" and result.stderr.contains("--threshold")
  })
}

test "every probability of four places is a threshold, and prints as itself" {
  for step in 0..=10_000 {
    text = "{step / 10_000}.{(step % 10_000).zero_pad(4)}"
    expect Threshold.of(text.to_float() else panic("it's a number"))?.to_fixed(4) == text
  }
}

// What a plain replay knows of one disk. It lives through the history a day at a time.
data Watched { last_read: Date, listed: List<Date> = [], failed: List<Date> = [] }

// Each disk is known by its name and its first reading.
fn watch(shop: Shop, from: Date, threshold: F64) -> Map<(Text, Date), Watched> {
  files = shop.files()
  model = forecast.train(
    history_from(files.filter(file => file.day <= from)),
    shop.past().filter(row => row.date <= from),
    4,
  )

  var watched = Map<(Text, Date), Watched>()
  for today in day(1).through(files[files.size - 1].day) {
    past = shop.past().filter(row => row.date <= today)
    for disk in history_from(files.filter(file => file.day < today)).disks() {
      if past.any(row => row.disk == disk.name and row.date == today) {
        watched[(disk.name, disk.life.first().day)].failed.push(today)
      }
    }

    if not files.any(file => file.day == today) { continue }
    for disk in history_from(files.filter(file => file.day <= today)).disks() {
      edit seen =
        watched.get_or_insert((disk.name, disk.life.first().day), Watched { last_read: today })
      seen.last_read = disk.life.latest().day
      if today >= from and forecast.standing(disk, past) is :ready {
        if forecast.probability_of(model, disk.life) >= threshold { seen.listed.push(today) }
      }
    }
  }

  watched
}

// Returns the rest of a disk's row, by README.md's table of outcomes, with a horizon of four days.
fn plain_outcome(disk: Watched, from: Date) -> Text? {
  if disk.failed.first() is some(failed) {
    if failed <= from { return none }
    for days in [4, 3, 2, 1] {
      night = try failed.plus_days(-days)
      if disk.listed.has(night) { return "caught {night} {failed}" }
    }

    return "missed - {failed}"
  }

  night = try disk.listed.first()
  if disk.last_read >= try night.plus_days(4) {
    "false alarm {night} -"
  } else {
    "undecided {night} -"
  }
}

type FirstNight = Int where 11 <= it <= 20
type Tenths = Int where 0 <= it <= 10

test "replay matches a plain one that lives through each day" (
  shop: Shop,
  first: FirstNight,
  tenths: Tenths,
) with scenarios {
  from = day(first)
  threshold = F64(tenths) / 10.0
  command = "replay --failures failures.csv --from {from} --within 4 --threshold {threshold}"
  with_tool(() => {
    set_today(day(40))
    write_file("history", history_file.encode(history_from(shop.files())))
    write_failures(shop.past())
    result = diskwear(command)
    if shop.files().all(file => file.day < from) {
      expect result.exit_code == 1 and result.stderr.ends_with(": no readings on or after {from}\n")
      return
    }

    watched = watch(shop, from, threshold) catch forecast.Untrainable(reason) {
      expect result.exit_code == 1 and result.stderr.ends_with(": {reason}\n")
      return
    }

    rows = watched.keys()
      .sorted()
      .filter_map(key => Text("{key.0} {key.1} {try plain_outcome(watched[key], from)}"))
    by_disk = diskwear("{command} --by-disk")
    expect by_disk.stdout.starts_with("DISK ")
    expect rows_of(by_disk).map(row => row.join(" ")) == rows

    counts = [" caught ", " missed ", " false alarm ", " undecided "].map(
      outcome => "{rows.count(row => row.contains(outcome))}"
    )
    expect rows_of(result).map(row => row[..row.size - 1].join(" "))
      == ["{threshold.to_fixed(4)} {counts.join(" ")}"]
  })
}

data Gauges { pending: Gauge?, temperature: Gauge? }
type Gauge = Int where 0 <= it <= 60

// Returns the shop's files, with the pending sectors and temperatures taken from `gauges` in turn.
fn files_with(shop: Shop, gauges: [Gauges]) -> List<CounterFile> {
  var files = shop.files(), used = 0
  for edit file in files {
    for name in file.disks.keys() {
      drawn = gauges[used % gauges.size]
      file.disks[name].pending_sectors = drawn.pending.map(count => Count(count))
      file.disks[name].temperature = drawn.temperature.map(degrees => Int(degrees))
      used += 1
    }
  }

  files
}

// Looks back from the last of `files` for each blank, as far as the disk's first reading.
fn written_in(files: [CounterFile], name: DiskName) -> Counters {
  var found = files[files.size - 1].disks[name], later = found
  for file in reverse files {
    earlier = file.disks.get(name) else continue
    if earlier.power_on_hours > later.power_on_hours { break }
    if earlier.reallocated_sectors > later.reallocated_sectors { break }
    if found.pending_sectors is none { found.pending_sectors = earlier.pending_sectors }
    if found.temperature is none { found.temperature = earlier.temperature }
    later = earlier
  }

  if found.pending_sectors is none { found.pending_sectors = 0 }
  if found.temperature is none { found.temperature = 35 }
  found
}

// Adds the files to a new history, in two runs, and returns what the other commands then say.
fn answers_from(history: Str, files: [CounterFile]) -> List<CommandResult> {
  for batch in files.chunks(files.size / 2 + 1) { expect add_nights(batch, history).exit_code == 0 }

  thresholds = List.filled_by(100, i => "--threshold 0.{i.zero_pad(2)}").join(" ")
  commands: List<Text> = [
    "disks",
    "predict --failures failures.csv --within 3 --threshold 0",
    "replay --failures failures.csv --within 3 --from {day(14)} {thresholds}",
  ]

  commands.map(command => run_command("--history {history} {command}"))
}

test "blanks that are added in any order give the answers of their values, written in" (
  shop: Shop,
  gauges: [Gauges; 23],
  seed: u64,
) with scenarios {
  files = files_with(shop, gauges)
  written = List.filled_by(files.size, at => CounterFile {
    day: files[at].day,
    disks: Map.of(files[at].disks.keys(), name => (name, written_in(files[..at + 1], name))),
  })

  var shuffled = copy files, rng = random.new(seed)
  rng.shuffle(edit shuffled)
  with_tool(() => {
    set_today(day(40))
    write_failures(shop.past())
    expected = answers_from("written", written)
    expect expected[1].exit_code == 0
    expect answers_from("blank", shuffled) == expected
  })
}

const worn_is_waiting =
  "diskwear: worn started again on 2025-03-16, with no failure listed: check its readings\n"
    + "diskwear: disks still waiting for 7 days of readings: 2\n"

test "a disk that a bad reading takes off the list is named, even if there's no model"
    with scenarios {
  with_five_disks(() => {
    stdout = """
      DISK   PROBABILITY  LAST READ
      aging       0.1474  2025-03-16
      sound       0.0001  2025-03-16

      """
    expect diskwear("predict --failures failures.csv --threshold 0 --within 5")
      == CommandResult { stdout, stderr: worn_is_waiting }

    untrained = diskwear("predict --failures failures.csv --threshold 0")
    expect untrained.exit_code == 1 and untrained.stderr.starts_with(worn_is_waiting)

    replayed = replay_from("2025-03-13", "--threshold 0.1")
    expect replayed.exit_code == 0 and replayed.stderr == ""
  })
}

test "a failure that's dated days after its name's last reading is questioned, and still believed"
    with scenarios {
  late = `diskwear: "sn7" is listed as failing on 2025-03-14, but was last read on 2025-03-10: `
    + "check the date\n"

  with_five_disks(() => {
    write_file("failures.csv", "date,disk\n2025-03-14,sn7\n2025-03-13,bay\n")
    stdout = """
      DISK   PROBABILITY  LAST READ
      aging       0.1759  2025-03-16
      sound       0.0004  2025-03-16

      """
    expect diskwear("predict --failures failures.csv --threshold 0 --within 5")
      == CommandResult { stdout, stderr: late + worn_is_waiting }

    tallies = """
      THRESHOLD  CAUGHT  MISSED  FALSE ALARMS  UNDECIDED  DAYS OF WARNING
         0.1000       1       0             0          2                1
         0.9000       0       1             0          0                -

      """
    expect replay_from("2025-03-13", "--threshold 0.1 --threshold 0.9")
      == CommandResult { stdout: tallies, stderr: late }
  })
}

test "a second list of failures or threshold doesn't replace predict's first" with scenarios {
  (option, value) = each(("--failures", "late.csv"), ("--threshold", "0.99"))
  with_five_disks(() => {
    write_file("late.csv", "date,disk\n2025-03-14,sn7\n2025-03-13,bay\n")
    result = diskwear("predict --failures failures.csv --threshold 0 --within 5 {option} {value}")
    expect result.exit_code == 2 and result.stdout == ""
    expect result.stderr.contains("{option} was given twice")
  })
}

// The options come from the help, so that one that's added later is tried too.
test "no option that takes a value may be given twice, but for replay's thresholds" with scenarios {
  command = each(
    "add first.csv",
    "disks",
    "predict --failures failures.csv --threshold 0 --within 5",
    "replay --failures failures.csv --from 2025-03-13 --threshold 0 --within 5",
  )

  with_five_disks(() => {
    words = "--history history {command}".words().map(word => Text(word))
    for line in run_command("{words[2]} --help").stdout.lines() {
      [option, placeholder, ..] = line.words().list() else continue
      if not option.starts_with("--") or placeholder != placeholder.upper_ascii() { continue }

      value = words[(words.find(option) else panic("add {option} to the command")) + 1]
      for again in [Text("{option} {value}"), "{option}={value}"] {
        result = diskwear("{command} {again}")
        if words[2] == "replay" and option == "--threshold" {
          expect result == diskwear(command) and result.exit_code == 0
        } else {
          expect result.exit_code == 2 and result.stdout == ""
          expect result.stderr.contains("{option} was given twice")
        }
      }
    }
  })
}

test "a flag may be given twice, since it has no value to lose" with scenarios {
  with_five_disks(() => {
    once = replay_from("2025-03-13", "--threshold 0.1 --by-disk")
    expect once.exit_code == 0 and once.stdout.starts_with("DISK ")
    expect replay_from("2025-03-13", "--by-disk --threshold 0.1 --by-disk") == once
  })
}

test "a list of failures may repeat a column that's ignored, and have an empty row" with scenarios {
  with_five_disks(() => {
    write_file("failures.csv", "date,disk\n2025-03-14,sn7\n2025-03-13,bay\n")
    plain = replay_from("2025-03-13", "--threshold 0.1 --threshold 0.9")
    expect plain.exit_code == 0

    write_file(
      "failures.csv",
      "date,disk,note,note\n2025-03-14,sn7,sent back,paid\n2025-03-13,bay,sent back,paid\n,,,\n",
    )
    expect replay_from("2025-03-13", "--threshold 0.1 --threshold 0.9") == plain
  })
}
