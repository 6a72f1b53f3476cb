// Warns of each disk that has stopped reporting.
import system
import time { Date }
import ../failures { DiskFailure }
import ../forecast
import ../history { Disk }
import ./overdue { is_overdue, is_retired }

pub fn warnings(disks: [Disk], past: [DiskFailure], newest: Date) -> List<LogLine> {
  // No disk falls three days behind in silence, unless it has failed or is retired.
  claim every disk in disks {
    if 3 <= time.days_between(disk.life.latest().day, newest) <= 30 {
      forecast.standing(disk, past) is :gone or result.has(warning(disk))
    }
  }

  disks.filter(disk => is_unread(disk, past, newest)).map(disk => warning(disk))
}

// A disk is measured against the history's newest day and not today, so that a collector that stops
// doesn't make every disk overdue, and then retire them all.
fn is_unread(disk: Disk, past: [DiskFailure], newest: Date) -> Bool {
  is_overdue(disk.life.latest().day, newest)
    and not is_retired(disk, newest)
    and forecast.standing(disk, past) is not :gone
}

fn warning(disk: Disk) -> LogLine {
  "{system.unquoted_line(disk.name)} has not been read since {disk.life.latest().day}"
}
