// The command line of diskwear.
import cli
import io
import time
import ./files
import ./report

// Keeps a daily history of each disk's health, and lists the disks that are likely to fail soon.
data Options {
  history: cli.File,  // the file that holds the history
  command: Command,
}

type Command =
  | add(files: CounterPaths)  // add counter files to the history
  | disks                     // show how many days of readings each disk has

type CounterPaths = List<cli.File> where it.size > 0

Options is cli.Cli { history as "--history FILE", command as "COMMAND" }

fn add(history_path: Path, counter_paths: [cli.File]) {
  today = time.date(Clock.now())
  added = counter_paths.map(file => files.read_counters(file.path(), today))
  files.add_to_history(history_path, added)
}

fn run(options: Options) {
  match options.command {
    :add(counter_paths) => add(options.history.path(), counter_paths)
    :disks => io.write_stdout(report.disks(files.read_history(options.history.path())))
  }
}

fn main() -> u8 {
  options = cli.read<Options>("diskwear") catch e { return cli.report(e) }
  run(options) catch e { return io.report(1, "diskwear: {e}") }
  0
}
