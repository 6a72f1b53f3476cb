// Warns of each waiting disk whose history started again with no failure listed.
import system
import time { Date }
import ../counters { DiskName }
import ../failures { DiskFailure }
import ../forecast
import ../history { Disk, History, one_life_has_all }
import ../lives { Life }
import ./overdue { is_retired }

// `disks` are those of `history`. They're passed in because they're slow to work out.
pub fn warnings(
  disks: [Disk],
  history: History,
  past: [DiskFailure],
  newest: Date,
) -> List<LogLine> {
  // No disk starts again unnamed, unless it's retired or the one before it has failed.
  claim every disk in disks {
    if forecast.standing(disk, past) is :waiting
        and time.days_between(disk.life.latest().day, newest) <= 30
        and follows_no_failure(disk.name, history.lives_of(disk.name), past) {
      result.has(warning(disk))
    }
  }

  restarted = disks.filter(
    disk => forecast.standing(disk, past) is :waiting
      and not is_retired(disk, newest)
      and is_unexplained(disk.name, history, past)
  )

  restarted.map(disk => warning(disk))
}

// So a name with a week of readings, the last of them recent, never goes without both a prediction
// and a warning, unless it's on the list of failures.
pub proof fn no_disk_vanishes(history: History, past: [DiskFailure], newest: Date) {
  claim every disk in history.disks() {
    if history.readings_of(disk.name).size >= 7
        and time.days_between(disk.life.latest().day, newest) <= 30
        and past.all(failure => failure.disk != disk.name) {
      forecast.is_due(disk, past)
        or warnings(history.disks(), history, past, newest).has(warning(disk))
    }
  }

  prove every disk in history.disks() {
    disk.life.readings.size == history.readings_of(disk.name).size
      or history.lives_of(disk.name).size >= 2
  } by {
    one_life_has_all(disk.life, history.readings_of(disk.name), history.lives_of(disk.name))
  }
}

// Whether the disk that has this name now replaced one that isn't listed as having failed. That may
// only be a bad reading, which would keep a worn disk off the list for a week.
fn is_unexplained(name: DiskName, history: History, past: [DiskFailure]) -> Bool {
  claim result == follows_no_failure(name, history.lives_of(name), past)

  lives = history.lives_of(name)
  lives.size >= 2 and failures.day_of(past, name, lives, lives.size - 2) is none
}

// The last of `lives` replaced a disk to which no listed failure belongs.
spec fn follows_no_failure(name: DiskName, lives: [Life], past: [DiskFailure]) -> Bool {
  lives.size >= 2 and every failure in past {
    not failures.belongs_to(failure, name, lives, lives[lives.size - 2])
  }
}

fn warning(disk: Disk) -> LogLine {
  started: LogLine = "{system.unquoted_line(disk.name)} started again on {disk.life.first().day}"
  "{started}, with no failure listed: check its readings"
}
