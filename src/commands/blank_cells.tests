// Tests that every command treats a blank cell as the value that it stands for.
import random
import server/scenarios { CommandResult, run_command, write_file }
import ../counters { Count, CounterFile, Counters, DiskName }
import ../samples { Shop, counters_of, day, header }
import ./shops { march }
import ./tool {
  add_nights, blank_warning, command_error, diskwear, predict_at, set_today, text_of, with_tool,
  write_failures,
}

// One of the first twelve nights of March 2025. "gap" has blanks where its "twin" has the last
// values that "gap" gave, and "ssd" has them where "plain" has the defaults.
fn night_with_blanks(date: Size) -> CounterFile {
  hours = 9000 + 24 * date
  var disks = Map<DiskName, Counters>()
  disks["calm"] = counters_of(hours, temperature: 30)
  if date <= 10 {
    disks["bad"] = counters_of(hours, 2 * date, pending: 5 * date, temperature: 50)
    if date == 8 { disks["bad"].temperature = none }
    if date == 9 { disks["bad"].pending_sectors = none }
  }

  disks["gap"] = counters_of(hours, 1, pending: 40, temperature: 48)
  if date > 2 { disks["gap"].pending_sectors = none }
  if date > 3 { disks["gap"].temperature = none }

  disks["twin"] = counters_of(hours, 1, pending: 40, temperature: 48)
  disks["ssd"] = counters_of(hours, pending: none, temperature: none)
  disks["plain"] = counters_of(hours, pending: 0, temperature: 35)
  CounterFile { day: march(date), disks }
}

// Adds those twelve nights, newest first.
fn add_nights_with_blanks() -> CommandResult {
  set_today(march(14))
  write_file("failures.csv", "date,disk\n2025-03-11,bad\n")
  add_nights(List.filled_by(12, i => night_with_blanks(12 - i)))
}

test "a blank stands for the last value, and follows a correction to its day" with scenarios {
  with_tool(() => {
    counts = [4, 4, 4, 5, 5, 4, 4, 4, 4, 3, 2, 2]
    warnings = List.filled_by(12, i => blank_warning("{march(12 - i)}.csv", counts[i]))
    expect add_nights_with_blanks() == CommandResult { stderr: warnings.join("") }
    expected = """
      DISK   PROBABILITY  LAST READ
      gap         0.0414  2025-03-12
      twin        0.0414  2025-03-12
      plain       0.0060  2025-03-12
      ssd         0.0060  2025-03-12
      calm        0.0057  2025-03-12

      """
    expect predict_at("0") == CommandResult { stdout: expected }

    fixed = text_of(night_with_blanks(2))
      .replace("gap,1,40,", "gap,1,3,")
      .replace("ssd,0,,9048,", "ssd,0,  ,9048,55")
    write_file("fixed.csv", fixed)
    expect diskwear("add fixed.csv") == CommandResult { stderr: blank_warning("fixed.csv", 1) }
    corrected = """
      DISK   PROBABILITY  LAST READ
      twin        0.0493  2025-03-12
      gap         0.0190  2025-03-12
      ssd         0.0062  2025-03-12
      plain       0.0056  2025-03-12
      calm        0.0054  2025-03-12

      """
    expect predict_at("0") == CommandResult { stdout: corrected }
  })
}

test "a row with blanks is a reading, but a file with any other gap is refused" with scenarios {
  (row, problem) = each(
    ("calm,0,0,,30", "power_on_hours: is empty, but must be a whole number"),
    ("calm,0,0,9312", "a row has a different number of cells than the header"),
    ("calm,0,n/a,9312,30", "pending_sectors: must be a whole number"),
  )

  with_tool(() => {
    expect add_nights_with_blanks().exit_code == 0
    write_file("good.csv", "{header}2025-03-13,calm,0,,9312,30\n")
    write_file("bad.csv", "{header}2025-03-14,{row}\n")
    expect diskwear("add good.csv bad.csv")
      == command_error("\"bad.csv\": \"{problem}, on line 2\"")

    expected = """
      DISK   DAYS  FIRST READ  LAST READ
      bad      10  2025-03-01  2025-03-10
      calm     12  2025-03-01  2025-03-12
      gap      12  2025-03-01  2025-03-12
      plain    12  2025-03-01  2025-03-12
      ssd      12  2025-03-01  2025-03-12
      twin     12  2025-03-01  2025-03-12

      """
    expect diskwear("disks") == CommandResult { stdout: expected }
  })
}

data Gauges { pending: Gauge?, temperature: Gauge? }
type Gauge = Int where 0 <= it <= 60

// Returns the shop's files, with the pending sectors and temperatures taken from `gauges` in turn.
fn files_with(shop: Shop, gauges: [Gauges]) -> List<CounterFile> {
  var files = shop.files(), used = 0
  for edit file in files {
    for name in file.disks.keys() {
      drawn = gauges[used % gauges.size]
      file.disks[name].pending_sectors = drawn.pending.map(count => Count(count))
      file.disks[name].temperature = drawn.temperature.map(degrees => Int(degrees))
      used += 1
    }
  }

  files
}

// Looks back from the last of `files` for each blank, as far as the disk's first reading.
fn written_in(files: [CounterFile], name: DiskName) -> Counters {
  var found = files[files.size - 1].disks[name], later = found
  for file in reverse files {
    earlier = file.disks.get(name) else continue
    if earlier.power_on_hours > later.power_on_hours { break }
    if earlier.reallocated_sectors > later.reallocated_sectors { break }
    if found.pending_sectors is none { found.pending_sectors = earlier.pending_sectors }
    if found.temperature is none { found.temperature = earlier.temperature }
    later = earlier
  }

  if found.pending_sectors is none { found.pending_sectors = 0 }
  if found.temperature is none { found.temperature = 35 }
  found
}

// Adds the files to a new history, in two runs, and returns what the other commands then say.
fn answers_from(history: Str, files: [CounterFile]) -> List<CommandResult> {
  for batch in files.chunks(files.size / 2 + 1) { expect add_nights(batch, history).exit_code == 0 }

  thresholds = List.filled_by(100, i => "--threshold 0.{i.zero_pad(2)}").join(" ")
  commands: List<Text> = [
    "disks",
    "predict --failures failures.csv --within 3 --threshold 0",
    "replay --failures failures.csv --within 3 --from {day(14)} {thresholds}",
  ]

  commands.map(command => run_command("--history {history} {command}"))
}

test "blanks that are added in any order give the answers of their values, written in" (
  shop: Shop,
  gauges: [Gauges; 23],
  seed: u64,
) with scenarios {
  files = files_with(shop, gauges)
  written = List.filled_by(files.size, at => CounterFile {
    day: files[at].day,
    disks: Map.of(files[at].disks.keys(), name => (name, written_in(files[..at + 1], name))),
  })

  var shuffled = copy files, rng = random.new(seed)
  rng.shuffle(edit shuffled)
  with_tool(() => {
    set_today(day(40))
    write_failures(shop.past())
    expected = answers_from("written", written)
    expect expected[1].exit_code == 0
    expect answers_from("blank", shuffled) == expected
  })
}
