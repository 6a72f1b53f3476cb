// Warns of each counter file that has blank cells.
import cli
import system
import ../counters { CounterFile }

pub fn warnings(paths: [cli.File], added: [CounterFile]) -> List<LogLine> {
  require paths.size == added.size

  claim result.size == added.count(file => file.count_blanks() > 0)
  claim every i, file in added {
    if file.count_blanks() > 0 { result.has(warning(paths[i], file.count_blanks())) }
  }

  var lines = List<LogLine>()
  for at, file in added {
    count = file.count_blanks()
    if count > 0 { lines.push(warning(paths[at], count)) }
  }

  lines
}

fn warning(file: cli.File, count: Int) -> LogLine {
  "{system.unquoted_line(file.text())} has blank cells: {count}"
}
