// Tests what `replay` prints, on one shop that's worked by hand and on generated ones.
import time { Date }
import server/scenarios { CommandResult, write_file }
import ../counters { CounterFile, Counters, DiskName }
import ../forecast
import ../history_file
import ../samples { Shop, counters_of, day, history_from }
import ./shops { march, with_five_disks }
import ./tool {
  command_error, diskwear, predict_at, replay_from, rows_of, set_today, with_nights, with_tool,
  write_failures,
}

const march_failures = "date,disk\n2025-03-14,old\n2025-03-25,worn\n2025-03-27,quick\n"
  + "2025-03-22,sudden\n2025-03-22,swap\n"

// Returns a disk's reallocated sectors, pending sectors and age in days, if it was read that day.
fn march_reading(name: Str, date: Int) -> (Int, Int, Int)? {
  match name {
    "old" if date >= 14 => (0, 0, date - 13)
    "worn" if date >= 25 => (0, 0, date - 24)
    "swap" if 19 <= date <= 21 => (0, 0, date - 18)
    "swap" | "sudden" if date >= 22 => none
    "quick" if date >= 27 => none
    else => {
      (sectors, pending) = match name {
        "old" if date >= 8 => (10 * (date - 7), 10)
        "worn" if date >= 20 => (3 * (date - 19), 3)
        "quick" if date >= 25 => (30 * (date - 24), 30)
        "noisy" if date >= 18 => (6, if date == 18 { 2 } else { 0 })
        "late" if date >= 29 => (20 * (date - 28), 20)
        "swap" if date >= 17 => (20 * (date - 16), 20)
        else => (0, 0)
      }

      (sectors, pending, date)
    }
  }
}

fn march_night(date: Size) -> CounterFile {
  var disks = Map<DiskName, Counters>()
  for name in ["calm", "old", "worn", "quick", "sudden", "noisy", "late", "swap"] {
    (sectors, pending, age) = march_reading(name, date) else continue
    hours = 24 * age + if age == date { 1000 } else { 0 }
    disks[name] = counters_of(hours, sectors, pending)
  }

  CounterFile { day: march(date), disks }
}

// Runs the scene on eight bays that were read through March 2025, which is long past.
fn with_march(scene: fn()) {
  nights = List.filled_by(31, i => march_night(i + 1))
  with_nights(nights, march_failures, Date { year: 2026, month: 12, day: 31 }, scene)
}

const tally_heading = "THRESHOLD  CAUGHT  MISSED  FALSE ALARMS  UNDECIDED  DAYS OF WARNING\n"

test "replay has a row for each distinct threshold, and doesn't warn of old readings"
    with scenarios {
  with_march(() => {
    thresholds = ["0.85", "0", "0.3", "1", "0.15", "0.30", "-0", "0.30000", "3e-1"]
    expected = """
      THRESHOLD  CAUGHT  MISSED  FALSE ALARMS  UNDECIDED  DAYS OF WARNING
         0.0000       3       1             4          2                5
         0.1500       2       2             1          2                2
         0.3000       2       2             0          2                2
         0.8500       1       3             0          2                2
         1.0000       0       4             0          0                -

      """
    expect replay_from("2025-03-16", thresholds.map(p => "--threshold {p}").join(" "))
      == CommandResult { stdout: expected }
  })
}

test "replay by disk tells a disk from its replacement" with scenarios {
  with_march(() => {
    expected = """
      DISK    FIRST READ  OUTCOME      LISTED      FAILED
      late    2025-03-01  undecided    2025-03-29  -
      noisy   2025-03-01  false alarm  2025-03-18  -
      quick   2025-03-01  caught       2025-03-25  2025-03-27
      sudden  2025-03-01  missed       -           2025-03-22
      swap    2025-03-01  undecided    2025-03-17  -
      swap    2025-03-19  missed       -           2025-03-22
      worn    2025-03-01  caught       2025-03-21  2025-03-25

      """
    expect replay_from("2025-03-16", "--threshold 0.15 --by-disk")
      == CommandResult { stdout: expected }
  })
}

test "replay by disk leaves out what had failed, and has a heading even with no rows"
    with scenarios {
  with_march(() => {
    expected = """
      DISK   FIRST READ  OUTCOME      LISTED      FAILED
      calm   2025-03-01  false alarm  2025-03-25  -
      late   2025-03-01  false alarm  2025-03-25  -
      noisy  2025-03-01  false alarm  2025-03-25  -
      old    2025-03-14  false alarm  2025-03-25  -
      quick  2025-03-01  caught       2025-03-25  2025-03-27
      worn   2025-03-25  undecided    2025-03-31  -

      """
    expect replay_from("2025-03-25", "--threshold 0 --by-disk")
      == CommandResult { stdout: expected }
    expect replay_from("2025-03-27", "--threshold 1 --by-disk")
      == CommandResult { stdout: "DISK  FIRST READ  OUTCOME  LISTED  FAILED\n" }
  })
}

test "replay ignores a failure after the newest day, and warns of the whole list" with scenarios {
  with_march(() => {
    write_file("failures.csv", "{march_failures}2025-04-02,late\n2025-03-20,ghost\n")
    stdout = tally_heading + "   0.3000       2       2             0          2                2\n"
    ghost = "diskwear: \"ghost\" has no readings before its failure on"
    expect replay_from("2025-03-16", "--threshold 0.3")
      == CommandResult { stdout, stderr: "{ghost} 2025-03-20\n" }

    // On the first date, "calm" hadn't yet had its week of readings after this failure.
    write_file("failures.csv", "{march_failures}2025-04-02,ghost\n2025-03-20,calm\n")
    expect replay_from("2025-03-16", "--threshold 0.3").stderr
      == "{ghost} 2025-04-02\n"
        + "diskwear: \"calm\" is listed as failing on 2025-03-20, but the disk that was first read "
        + "on 2025-03-01 has a week of readings after that: check the date\n"
  })
}

test "replay says why it has no nights or no model" with scenarios {
  with_march(() => {
    expect replay_from("2025-04-01", "--threshold 0.3")
      == command_error("no readings on or after 2025-04-01")
    expect replay_from("2025-03-31", "--threshold 0.3").exit_code == 0
    for date in ["2025-03-13", "2025-03-02", "2024-01-01"] {
      expect replay_from(date, "--threshold 0.3")
        == command_error("can't train: no listed failure came within 5 days of a week of readings")
    }

    expect diskwear("replay --failures failures.csv --from 2025-03-16 --threshold 0.3")
      == command_error(
        "can't train: no disk is known to have lasted 30 days after its first week of readings"
      )
  })
}

test "replay refuses bad files as predict does" with scenarios {
  (file, contents) = each(
    ("history", "damaged"),
    ("failures.csv", "date,disk\n2020-02-30,a\n"),
    ("failures.csv", "date,disk\n2999-01-01,a\n"),
  )

  with_tool(() => {
    expect replay_from("2020-01-01", "--threshold 0")
      == command_error(`"history": no such file or folder`)
    expect diskwear("add first.csv") == CommandResult {}
    expect replay_from("2020-01-01", "--threshold 0") == predict_at("0")

    write_file(file, contents)
    result = replay_from("2020-01-01", "--threshold 0")
    expect result == predict_at("0") and result.stderr.starts_with("diskwear: \"{file}\": ")
  })
}

test "a list of failures may repeat a column that's ignored, and have an empty row" with scenarios {
  with_five_disks(() => {
    write_file("failures.csv", "date,disk\n2025-03-14,sn7\n2025-03-13,bay\n")
    plain = replay_from("2025-03-13", "--threshold 0.1 --threshold 0.9")
    expect plain.exit_code == 0

    write_file(
      "failures.csv",
      "date,disk,note,note\n2025-03-14,sn7,sent back,paid\n2025-03-13,bay,sent back,paid\n,,,\n",
    )
    expect replay_from("2025-03-13", "--threshold 0.1 --threshold 0.9") == plain
  })
}

// What a plain replay knows of one disk. It lives through the history a day at a time.
data Watched { last_read: Date, listed: List<Date> = [], failed: List<Date> = [] }

// Each disk is known by its name and its first reading.
fn watch(shop: Shop, from: Date, threshold: F64) -> Map<(Text, Date), Watched> {
  files = shop.files()
  model = forecast.train(
    history_from(files.filter(file => file.day <= from)),
    shop.past().filter(row => row.date <= from),
    4,
  )

  var watched = Map<(Text, Date), Watched>()
  for today in day(1).through(files[files.size - 1].day) {
    past = shop.past().filter(row => row.date <= today)
    for disk in history_from(files.filter(file => file.day < today)).disks() {
      if past.any(row => row.disk == disk.name and row.date == today) {
        watched[(disk.name, disk.life.first().day)].failed.push(today)
      }
    }

    if not files.any(file => file.day == today) { continue }
    for disk in history_from(files.filter(file => file.day <= today)).disks() {
      edit seen =
        watched.get_or_insert((disk.name, disk.life.first().day), Watched { last_read: today })
      seen.last_read = disk.life.latest().day
      if today >= from and forecast.standing(disk, past) is :ready {
        if forecast.probability_of(model, disk.life) >= threshold { seen.listed.push(today) }
      }
    }
  }

  watched
}

// Returns the rest of a disk's row, by README.md's table of outcomes, with a horizon of four days.
fn plain_outcome(disk: Watched, from: Date) -> Text? {
  if disk.failed.first() is some(failed) {
    if failed <= from { return none }
    for days in [4, 3, 2, 1] {
      night = try failed.plus_days(-days)
      if disk.listed.has(night) { return "caught {night} {failed}" }
    }

    return "missed - {failed}"
  }

  night = try disk.listed.first()
  if disk.last_read >= try night.plus_days(4) {
    "false alarm {night} -"
  } else {
    "undecided {night} -"
  }
}

type FirstNight = Int where 11 <= it <= 20
type Tenths = Int where 0 <= it <= 10

test "replay matches a plain one that lives through each day" (
  shop: Shop,
  first: FirstNight,
  tenths: Tenths,
) with scenarios {
  from = day(first)
  threshold = F64(tenths) / 10.0
  command = "replay --failures failures.csv --from {from} --within 4 --threshold {threshold}"
  with_tool(() => {
    set_today(day(40))
    write_file("history", history_file.encode(history_from(shop.files())))
    write_failures(shop.past())
    result = diskwear(command)
    if shop.files().all(file => file.day < from) {
      expect result.exit_code == 1 and result.stderr.ends_with(": no readings on or after {from}\n")
      return
    }

    watched = watch(shop, from, threshold) catch forecast.Untrainable(reason) {
      expect result.exit_code == 1 and result.stderr.ends_with(": {reason}\n")
      return
    }

    rows = watched.keys()
      .sorted()
      .filter_map(key => Text("{key.0} {key.1} {try plain_outcome(watched[key], from)}"))
    by_disk = diskwear("{command} --by-disk")
    expect by_disk.stdout.starts_with("DISK ")
    expect rows_of(by_disk).map(row => row.join(" ")) == rows

    counts = [" caught ", " missed ", " false alarm ", " undecided "].map(
      outcome => "{rows.count(row => row.contains(outcome))}"
    )
    expect rows_of(result).map(row => row[..row.size - 1].join(" "))
      == ["{threshold.to_fixed(4)} {counts.join(" ")}"]
  })
}
