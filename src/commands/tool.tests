// Runs the real main on a simulated machine, for the tests in this folder.
import time { Date }
import server/scenarios { CommandResult, move_clock, read_file_bytes, run_command, write_file }
import ../counters { CounterFile, Counters }
import ../failures { DiskFailure }
import ../history { History }
import ../history_file
import ../main
import ../samples { header }

// Runs the scene on a machine that has three small counter files, and no history yet.
pub fn with_tool(scene: fn()) {
  scenarios.run(main.main, autostart: false, () => {
    write_file("first.csv", "{header}2020-01-01,a,0,0,24,30\n2020-01-01,b,0,0,24,30\n")
    write_file("corrected.csv", "{header}2020-01-01,a,5,0,24,30\n")
    write_file("second.csv", "{header}2020-01-02,a,5,0,48,30\n")
    scene()
  })
}

// Sets the program's clock to this time of day in UTC, give or take a millisecond.
pub fn set_today(today: Date, time_of_day: Duration = 12h) {
  move_clock(today.start_of_day() + time_of_day - Clock.now())
}

pub fn diskwear(arguments: Str) -> CommandResult { run_command("--history history {arguments}") }

pub fn predict_at(threshold: Str) -> CommandResult {
  diskwear("predict --failures failures.csv --within 3 --threshold {threshold}")
}

pub fn replay_from(date: Str, options: Str) -> CommandResult {
  diskwear("replay --failures failures.csv --from {date} --within 5 {options}")
}

// What a command gives when it stops with this error.
pub fn command_error(message: Str) -> CommandResult {
  CommandResult { exit_code: 1, stderr: "diskwear: {message}\n" }
}

pub fn drop_warning(file: Str, date: Str, count: Int) -> Text {
  "diskwear: {file} replaces {date}, and drops the readings of disks: {count}\n"
}

pub fn blank_warning(file: Str, count: Int) -> Text {
  "diskwear: {file} has blank cells: {count}\n"
}

// Returns the words of each row below a table's heading.
pub fn rows_of(result: CommandResult) -> List<List<Text>> {
  expect result.exit_code == 0
  lines = result.stdout.lines()
  lines[min(1, lines.size)..].map(line => line.words().map(word => Text(word)))
}

pub fn saved_history() -> History {
  saved = read_file_bytes("history") else panic("there's no history")
  history_file.decode(saved) else panic("the history is damaged")
}

pub fn write_failures(past: [DiskFailure]) {
  rows = past.map(failure => "{failure.date},{failure.disk}\n")
  write_file("failures.csv", "date,disk\n" + rows.join(""))
}

pub fn text_of(file: CounterFile) -> Text {
  rows = file.disks.map((name, counters) => {
    Counters { reallocated_sectors, pending_sectors, power_on_hours, temperature } = counters
    Text("{file.day},{name},{reallocated_sectors},{cell_of(pending_sectors)},")
      + "{power_on_hours},{cell_of(temperature)}\n"
  })

  header + rows.join("")
}

fn cell_of(value: Int?) -> Text {
  if value is some(number) { "{number}" } else { "" }
}

// Writes each night's file under its date, as in 2020-01-01.csv, and returns them as arguments.
pub fn write_nights(nights: [CounterFile]) -> Text {
  for night in nights { write_file("{night.day}.csv", text_of(night)) }
  nights.map(night => "{night.day}.csv").join(" ")
}

pub fn add_nights(nights: [CounterFile], history: Str = "history") -> CommandResult {
  run_command("--history {history} add {write_nights(nights)}")
}

// Adds the nights, runs the scene, and checks that the scene saves nothing.
pub fn with_nights(nights: [CounterFile], failure_list: Str, today: Date, scene: fn()) {
  with_tool(() => {
    set_today(today)
    expect add_nights(nights) == CommandResult {}
    write_file("failures.csv", failure_list)
    saved = read_file_bytes("history")
    scene()
    expect read_file_bytes("history") == saved
  })
}
