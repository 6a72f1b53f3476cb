// Warns of each counter file that replaced a day, and lacked disks which that day had.
import cli
import system
import time { Date }
import ../counters { CounterFile }

// `dropped` has, for each of the files, how many disks lost their reading to it.
pub fn warnings(paths: [cli.File], added: [CounterFile], dropped: [Size]) -> List<LogLine> {
  require paths.size == added.size == dropped.size

  claim result.size == dropped.count(count => count > 0)
  claim every i, count in dropped {
    if count > 0 { result.has(warning(paths[i], added[i].day, count)) }
  }

  var lines = List<LogLine>()
  for at, count in dropped {
    if count > 0 { lines.push(warning(paths[at], added[at].day, count)) }
  }

  lines
}

fn warning(file: cli.File, day: Date, count: Size) -> LogLine {
  "{system.unquoted_line(file.text())} replaces {day}, and drops the readings of disks: {count}"
}
