// Warns of how many disks get no prediction because they don't have their week of readings yet.
import ../failures { DiskFailure }
import ../forecast
import ../history { Disk }
import ../week

pub fn warnings(disks: [Disk], past: [DiskFailure]) -> List<LogLine> {
  count = disks.count(disk => forecast.standing(disk, past) is :waiting)
  if count > 0 { [warning(count)] } else { [] }
}

fn warning(count: Int) -> LogLine {
  "disks still waiting for {week.days} days of readings: {count}"
}
