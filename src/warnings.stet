// Says which warnings each command gives, and in what order. Each warning has its rule, its claims
// and its words in a file in warnings/. The claims here only say that none is left out, which links
// those claims to the ones in main.stet.
import cli
import time { Date }
import ./counters { CounterFile }
import ./failures { DiskFailure }
import ./history { History }
import ./warnings/blank_cells
import ./warnings/doubted_failures
import ./warnings/dropped_readings
import ./warnings/restarted_disks
import ./warnings/stopped_collector
import ./warnings/unread_disks
import ./warnings/waiting_disks

// `dropped` has, for each of the files, how many disks lost their reading to it.
pub fn for_add(paths: [cli.File], added: [CounterFile], dropped: [Size]) -> List<LogLine> {
  require paths.size == added.size == dropped.size

  claim result
    == dropped_readings.warnings(paths, added, dropped) + blank_cells.warnings(paths, added)

  dropped_readings.warnings(paths, added, dropped) + blank_cells.warnings(paths, added)
}

// Says what the predictions leave out, so that silence isn't taken for good health.
pub fn for_predict(history: History, past: [DiskFailure], today_in_utc: Date) -> List<LogLine> {
  claim if history.newest_day() is some(newest) {
    result
      == stopped_collector.warnings(newest, today_in_utc)
        + unread_disks.warnings(history.disks(), past, newest)
        + doubted_failures.warnings(history, past)
        + restarted_disks.warnings(history.disks(), history, past, newest)
        + waiting_disks.warnings(history.disks(), past)
  } else {
    result == doubted_failures.warnings(history, past)
  }

  newest = history.newest_day() else return doubted_failures.warnings(history, past)
  disks = history.disks()
  stopped_collector.warnings(newest, today_in_utc)
    + unread_disks.warnings(disks, past, newest)
    + doubted_failures.warnings(history, past)
    + restarted_disks.warnings(disks, history, past, newest)
    + waiting_disks.warnings(disks, past)
}

pub fn for_replay(history: History, past: [DiskFailure]) -> List<LogLine> {
  claim result == doubted_failures.warnings(history, past)

  doubted_failures.warnings(history, past)
}
