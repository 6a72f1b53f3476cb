// Lays out what the commands print.
import system
import time { Date }
import unicode
import ./counters { DiskName }
import ./failures { DiskFailure }
import ./forecast { Prediction, Probability }
import ./history { Disk, History, is_current }
import ./lives { Life, Reading }
import ./outcomes { Outcome, Tally }
import ./tracks { Track }
import ./training { Horizon }
import ./warnings/doubted_failures
import ./week

const days_until_overdue = 3

// A disk that hasn't been read for longer than this is taken to be retired.
const days_until_retired = 30

// Shows how much history each disk has, since it was last replaced.
pub fn disks(history: History) -> Text {
  var rows: List<List<Text>> = [["DISK", "DAYS", "FIRST READ", "LAST READ"]]
  for disk in history.disks() {
    life = disk.life
    rows.push([disk.name, "{life.readings.size}", "{life.first().day}", "{life.latest().day}"])
  }

  unicode.format_table(rows, [:left, :right])
}

spec fn is_row_of(row: [Text], prediction: Prediction) -> Bool {
  row.size == 3
    and row[0] == prediction.disk
    and row[1] == prediction.probability.to_fixed(4)
    and row[2] == "{prediction.last_read}"
}

// An empty list has no heading, so that cron only sends mail when there's something to say.
pub fn predictions(listed: [Prediction]) -> Text {
  claim if listed.is_empty() {
    result == ""
  } else {
    last unicode.format_table returned table_text and result == table_text
  }

  // Below the heading, each prediction has one row, with its own name, probability and date.
  claim before unicode.format_table(rows, _) {
    rows.size == listed.size + 1
      and every i, prediction in listed { is_row_of(rows[i + 1], prediction) }
  }

  if listed.is_empty() { return "" }

  var rows: List<List<Text>> = [["DISK", "PROBABILITY", "LAST READ"]]
  for prediction in listed {
    rows.push([prediction.disk, prediction.probability.to_fixed(4), "{prediction.last_read}"])
  }

  unicode.format_table(rows, [:left, :right])
}

pub fn tallies(counted: [Tally]) -> Text {
  var rows: List<List<Text>> = [
    ["THRESHOLD", "CAUGHT", "MISSED", "FALSE ALARMS", "UNDECIDED", "DAYS OF WARNING"],
  ]

  for tally in counted {
    rows.push([
      tally.threshold.to_fixed(4),
      "{tally.caught}",
      "{tally.missed}",
      "{tally.false_alarms}",
      "{tally.undecided}",
      if tally.days_of_warning is some(days) { "{days}" } else { "-" },
    ])
  }

  unicode.format_table(rows, [:right, :right, :right, :right, :right, :right])
}

pub fn by_disk(tracks: [Track], threshold: Probability, horizon: Horizon) -> Text {
  var rows: List<List<Text>> = [["DISK", "FIRST READ", "OUTCOME", "LISTED", "FAILED"]]
  rows.append(
    tracks.filter_map(track => disk_row(track, try outcomes.outcome_of(track, threshold, horizon)))
  )

  unicode.format_table(rows, [])
}

fn disk_row(track: Track, outcome: Outcome) -> List<Text> {
  (name, listed): (Text, Text) = match outcome {
    :caught(night, _) => ("caught", "{night}")
    :missed => ("missed", "-")
    :false_alarm(night) => ("false alarm", "{night}")
    :undecided(night) => ("undecided", "{night}")
  }

  failed: Text = if track.failed_on is some(day) { "{day}" } else { "-" }
  [track.disk, "{track.first_read}", name, listed, failed]
}

// Says what the predictions leave out, so that silence isn't taken for good health.
pub fn warnings(history: History, past: [DiskFailure], today_in_utc: Date) -> List<LogLine> {
  // Nothing falls three days behind in silence, unless it's a disk that has failed or is retired.
  claim if history.newest_day() is some(newest) and time.days_between(newest, today_in_utc) >= 3 {
    result.has(collector_warning(newest))
  }

  claim if history.newest_day() is some(newest) {
    every disk in history.disks() {
      if 3 <= time.days_between(disk.life.latest().day, newest) <= 30 {
        forecast.standing(disk, past) is :gone or result.has(unread_warning(disk))
      }
    }
  }

  claim every line in doubted_failures.warnings(history, past) { result.has(line) }

  // No disk starts again unnamed, unless it's retired or the one before it has failed.
  claim if history.newest_day() is some(newest) {
    every disk in history.disks() {
      if forecast.standing(disk, past) is :waiting
          and time.days_between(disk.life.latest().day, newest) <= 30
          and follows_no_failure(disk.name, history.lives_of(disk.name), past) {
        result.has(restart_warning(disk))
      }
    }
  }

  // So a name with a week of readings, the last of them recent, never goes without both a
  // prediction and a warning, unless it's on the list of failures.
  claim if history.newest_day() is some(newest) {
    every disk in history.disks() {
      if history.readings_of(disk.name).size >= 7
          and time.days_between(disk.life.latest().day, newest) <= 30
          and past.all(failure => failure.disk != disk.name) {
        forecast.is_due(disk, past) or result.has(restart_warning(disk))
      }
    }
  }

  newest = history.newest_day() else return doubted_failures.warnings(history, past)
  var lines = List<LogLine>()
  if time.days_between(newest, today_in_utc) >= days_until_overdue {
    lines.push(collector_warning(newest))
  }

  current = history.disks()
  prove every disk in current {
    disk.life.readings.size == history.readings_of(disk.name).size
      or history.lives_of(disk.name).size >= 2
  } by {
    one_life_has_all(disk.life, history.readings_of(disk.name), history.lives_of(disk.name))
  }

  overdue = current.filter(disk => is_overdue(disk, past, newest))
  lines.append(overdue.map(disk => unread_warning(disk)))
  lines.append(doubted_failures.warnings(history, past))

  waiting = current.filter(disk => forecast.standing(disk, past) is :waiting)
  restarted = waiting.filter(
    disk => not is_retired(disk, newest) and is_unexplained(disk.name, history, past)
  )
  lines.append(restarted.map(disk => restart_warning(disk)))
  if waiting.size > 0 {
    lines.push("disks still waiting for {week.days} days of readings: {waiting.size}")
  }

  lines
}

// Whether the disk that has this name now replaced one that isn't listed as having failed. That may
// only be a bad reading, which would keep a worn disk off the list for a week.
fn is_unexplained(name: DiskName, history: History, past: [DiskFailure]) -> Bool {
  claim result == follows_no_failure(name, history.lives_of(name), past)

  lives = history.lives_of(name)
  lives.size >= 2 and failures.day_of(past, name, lives, lives.size - 2) is none
}

// The last of `lives` replaced a disk to which no listed failure belongs.
spec fn follows_no_failure(name: DiskName, lives: [Life], past: [DiskFailure]) -> Bool {
  lives.size >= 2 and every failure in past {
    not failures.belongs_to(failure, name, lives, lives[lives.size - 2])
  }
}

// A disk has all of its name's readings, unless another disk had that name before it.
proof fn one_life_has_all(life: Life, readings: [Reading], lives: [Life]) {
  require is_current(life, readings), lives.flat_map(one => one.readings) == readings

  claim life.readings.size == readings.size or lives.size >= 2
}

// A disk is measured against the history's newest day and not today, so that a collector that stops
// doesn't make every disk overdue, and then retire them all.
fn is_overdue(disk: Disk, past: [DiskFailure], newest: Date) -> Bool {
  time.days_between(disk.life.latest().day, newest) >= days_until_overdue
    and not is_retired(disk, newest)
    and forecast.standing(disk, past) is not :gone
}

fn is_retired(disk: Disk, newest: Date) -> Bool {
  time.days_between(disk.life.latest().day, newest) > days_until_retired
}

fn collector_warning(newest: Date) -> LogLine { "no readings since {newest}: check the collector" }

fn unread_warning(disk: Disk) -> LogLine {
  "{system.unquoted_line(disk.name)} has not been read since {disk.life.latest().day}"
}

fn restart_warning(disk: Disk) -> LogLine {
  started: LogLine = "{system.unquoted_line(disk.name)} started again on {disk.life.first().day}"
  "{started}, with no failure listed: check its readings"
}
