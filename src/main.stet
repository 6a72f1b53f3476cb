// The command line of diskwear.
import cli
import io
import time { Date }
import ./files
import ./forecast { Probability }
import ./nights
import ./outcomes
import ./report
import ./training { Horizon }
import ./warnings

// The only write is the one that `add` makes.
claim never uses files except [files.read, files.Files.add_to_history]
claim never uses files.Files.add_to_history except [add]

// Keeps a daily history of each disk's health, and lists the disks that are likely to fail soon.
data Options {
  history: cli.File,  // the file that holds the history
  command: Command,
}

type Command =
  | add(files: CounterPaths)  // add counter files to the history
  | disks                     // show how many days of readings each disk has
  | predict(Predict)          // list the disks that are likely to fail soon
  | replay(Replay)            // show what each threshold would have caught on past nights

data Predict {
  failures: cli.File,      // the list of past failures to learn from
  threshold: Probability,  // list the disks with at least this probability
  within: Horizon = 30,    // how many days ahead counts as soon
}

data Replay {
  failures: cli.File,      // the list of past failures
  from: Date,              // train on what was known on this date, and replay the nights from it on
  thresholds: Thresholds,  // a threshold to try
  within: Horizon = 30,    // how many days ahead counts as soon
  by_disk: Bool,           // show each disk's outcome in place of the totals
} where not by_disk or thresholds.size == 1, "--by-disk takes only one --threshold"

type Thresholds = List<Threshold> where it.size > 0

// One with more places would be shown in its row as a different number.
type Threshold = Probability
  where forecast.to_four_places(it) == it, "can't have more than four decimal places"

type CounterPaths = List<cli.File> where it.size > 0

Options is cli.Cli { history as "--history FILE", command as "COMMAND" }

Predict is cli.Cli {
  failures as "--failures FILE", threshold as "--threshold P", within as "--within DAYS"
}

Replay is cli.Cli {
  failures as "--failures FILE",
  from as "--from DATE",
  thresholds as "--threshold P",
  within as "--within DAYS"
}

fn warn(lines: [LogLine]) {
  claim Log.line.calls.size == lines.size
  claim every i, call in Log.line.calls { call.args.s == "diskwear: {lines[i]}" }

  for line in lines { Log.line("diskwear: {line}") }
}

fn add(history_path: Path, counter_paths: [cli.File]) {
  // Nothing is saved until every file has been read, and then they all are, in the order given.
  claim files.Files.add_to_history.calls.size <= 1
  claim before files.Files.add_to_history(path, added) {
    path == history_path
      and added.size == counter_paths.size
      and files.Files.read_counters.calls.size == counter_paths.size
      and every i, call in files.Files.read_counters.calls {
        call.args.file == counter_paths[i].path()
          and call.result is some(:ok(read))
          and identical(read, added[i])
      }
  }

  claim succeeds == files.Files.add_to_history returned :ok(_)
  claim files.read_counters failed _ or files.Files.add_to_history called

  // It warns of what that save dropped and then of blanks, and of nothing if it fails.
  claim if succeeds {
    any files.Files.add_to_history(_, added) returned :ok(dropped) {
      any warn(given) returned _ { given == warnings.for_add(counter_paths, added, dropped) }
    }
  } else {
    warn never called
  }

  today = time.date(Clock.now())
  added = counter_paths.map(file => files.read_counters(file.path(), today))
  dropped = files.add_to_history(history_path, added)
  warn(warnings.for_add(counter_paths, added, dropped))
}

fn predict(history_path: Path, options: Predict) {
  // It predicts once, from the files and the horizon that it was given.
  claim forecast.predict.calls.size <= 1
  claim before forecast.predict(history, past, horizon) {
    horizon == options.within
      and any files.Files.read_history(path) returned :ok(saved) {
        path == history_path and identical(saved, history)
      }
      and any files.Files.read_failures(path, _) returned :ok(rows) {
        path == options.failures.path() and rows == past
      }
  }

  // All that it prints is the table of the predictions that reach the operator's threshold.
  claim if succeeds {
    any forecast.predict returned all {
      io.printed() == report.predictions(forecast.listed(all, options.threshold)).bytes
    }
  }

  // Every warning is given before it tries to train, so neither that nor the threshold can hide
  // one.
  claim before forecast.predict(history, past, _) {
    any Clock.now returned now {
      any warn(given) returned _ { given == warnings.for_predict(history, past, time.date(now)) }
    }
  }

  // It has no reason of its own to fail.
  claim if fails {
    files.read_history failed _
      or files.read_failures failed _
      or forecast.predict failed _
      or io.write_stdout failed _
  }

  history = files.read_history(history_path)
  today = time.date(Clock.now())
  past = files.read_failures(options.failures.path(), today)
  warn(warnings.for_predict(history, past, today))

  predictions = forecast.predict(history, past, options.within)
  io.write_stdout(report.predictions(forecast.listed(predictions, options.threshold)))
}

fn replay(history_path: Path, options: Replay) {
  // It replays once, from the files, the date and the horizon that it was given.
  claim nights.replay.calls.size <= 1
  claim before nights.replay(history, past, from, horizon) {
    from == options.from
      and horizon == options.within
      and any files.Files.read_history(path) returned :ok(saved) {
        path == history_path and identical(saved, history)
      }
      and any files.Files.read_failures(path, _) returned :ok(rows) {
        path == options.failures.path() and rows == past
      }
  }

  // It warns about the list of failures before it tries to train.
  claim before nights.replay(history, past, _, _) {
    any warn(given) returned _ { given == warnings.for_replay(history, past) }
  }

  // All that it prints is the one table, for the operator's thresholds.
  claim if succeeds {
    any nights.replay returned tracks {
      if options.by_disk {
        io.printed() == report.by_disk(tracks, options.thresholds[0], options.within).bytes
      } else {
        io.printed()
          == report.tallies(outcomes.tallies(tracks, options.thresholds, options.within)).bytes
      }
    }
  }

  // It has no reason of its own to fail.
  claim if fails {
    files.read_history failed _
      or files.read_failures failed _
      or nights.replay failed _
      or io.write_stdout failed _
  }

  history = files.read_history(history_path)
  past = files.read_failures(options.failures.path(), time.date(Clock.now()))
  warn(warnings.for_replay(history, past))

  tracks = nights.replay(history, past, options.from, options.within)
  if options.by_disk {
    io.write_stdout(report.by_disk(tracks, options.thresholds[0], options.within))
  } else {
    io.write_stdout(report.tallies(outcomes.tallies(tracks, options.thresholds, options.within)))
  }
}

fn run(options: Options) {
  match options.command {
    :add(counter_paths) => add(options.history.path(), counter_paths)
    :disks => io.write_stdout(report.disks(files.read_history(options.history.path())))
    :predict(choices) => predict(options.history.path(), choices)
    :replay(choices) => replay(options.history.path(), choices)
  }
}

fn main() -> u8 {
  options = cli.read<Options>("diskwear", reject_repeats: true) catch e { return cli.report(e) }
  run(options) catch e { return io.report(1, "diskwear: {e}") }
  0
}
