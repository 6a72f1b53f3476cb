// Says which warnings each command gives, and in what order. Each warning has its rule, its claims
// and its words in a file in warnings/.
import cli
import ./counters { CounterFile }
import ./failures { DiskFailure }
import ./history { History }
import ./warnings/blank_cells
import ./warnings/doubted_failures
import ./warnings/dropped_readings

// `dropped` has, for each of the files, how many disks lost their reading to it.
pub fn for_add(paths: [cli.File], added: [CounterFile], dropped: [Size]) -> List<LogLine> {
  require paths.size == added.size == dropped.size

  claim result
    == dropped_readings.warnings(paths, added, dropped) + blank_cells.warnings(paths, added)

  dropped_readings.warnings(paths, added, dropped) + blank_cells.warnings(paths, added)
}

pub fn for_replay(history: History, past: [DiskFailure]) -> List<LogLine> {
  claim result == doubted_failures.warnings(history, past)

  doubted_failures.warnings(history, past)
}
