// Lays out what the commands print.
import unicode
import ./failures { DiskFailure }
import ./forecast { Prediction }
import ./history { History }
import ./week

// Shows how much history each disk has, since it was last replaced.
pub fn disks(history: History) -> Text {
  var rows: List<List<Text>> = [["DISK", "DAYS", "FIRST READ", "LAST READ"]]
  for disk in history.disks() {
    life = disk.life
    rows.push([disk.name, "{life.readings.size}", "{life.first().day}", "{life.latest().day}"])
  }

  unicode.format_table(rows, [:left, :right])
}

spec fn is_row_of(row: [Text], prediction: Prediction) -> Bool {
  row.size == 3
    and row[0] == prediction.disk
    and row[1] == prediction.probability.to_fixed(4)
    and row[2] == "{prediction.last_read}"
}

// An empty list has no heading, so that cron only sends mail when there's something to say.
pub fn predictions(listed: [Prediction]) -> Text {
  claim if listed.is_empty() {
    result == ""
  } else {
    last unicode.format_table returned table_text and result == table_text
  }

  // Below the heading, each prediction has one row, with its own name, probability and date.
  claim before unicode.format_table(rows, _) {
    rows.size == listed.size + 1
      and every i, prediction in listed { is_row_of(rows[i + 1], prediction) }
  }

  if listed.is_empty() { return "" }

  var rows: List<List<Text>> = [["DISK", "PROBABILITY", "LAST READ"]]
  for prediction in listed {
    rows.push([prediction.disk, prediction.probability.to_fixed(4), "{prediction.last_read}"])
  }

  unicode.format_table(rows, [:left, :right])
}

// Says what the predictions leave out, so that silence isn't taken for good health.
pub fn warnings(history: History, past: [DiskFailure]) -> List<LogLine> {
  var lines = past.filter_map(failure => doubt_about(failure, history))

  waiting = history.disks().count(disk => forecast.standing(disk, past) is :waiting)
  if waiting > 0 {
    lines.push("disks still waiting for {week.days} days of readings: {waiting}")
  }

  lines
}

fn doubt_about(failure: DiskFailure, history: History) -> LogLine? {
  lives = history.lives_of(failure.disk)
  owner = failures.find_owner(failure, lives)
    else return "{failure.disk} has no readings before its failure on {failure.date}"

  // A failed disk may stay in its bay for a few days. If it seems to last a week, the date is
  // probably late, and this is its replacement. Or else a used spare has been taken for it.
  life = lives[owner]
  if life.readings.count(reading => reading.day > failure.date) < week.days { return none }

  listed: LogLine = "{failure.disk} is listed as failing on {failure.date}"
  blamed: LogLine = "the disk that was first read on {life.first().day}"
  "{listed}, but {blamed} has a week of readings after that: check the date"
}
