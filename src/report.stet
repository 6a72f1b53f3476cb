// Lays out the tables that the commands print.
import unicode
import ./forecast { Prediction, Probability }
import ./history { History }
import ./outcomes { Outcome, Tally }
import ./tracks { Track }
import ./training { Horizon }

// Shows how much history each disk has, since it was last replaced.
pub fn disks(history: History) -> Text {
  var rows: List<List<Text>> = [["DISK", "DAYS", "FIRST READ", "LAST READ"]]
  for disk in history.disks() {
    life = disk.life
    rows.push([disk.name, "{life.readings.size}", "{life.first().day}", "{life.latest().day}"])
  }

  unicode.format_table(rows, [:left, :right])
}

spec fn is_row_of(row: [Text], prediction: Prediction) -> Bool {
  row.size == 3
    and row[0] == prediction.disk
    and row[1] == prediction.probability.to_fixed(4)
    and row[2] == "{prediction.last_read}"
}

// An empty list has no heading, so that cron only sends mail when there's something to say.
pub fn predictions(listed: [Prediction]) -> Text {
  claim if listed.is_empty() {
    result == ""
  } else {
    last unicode.format_table returned table_text and result == table_text
  }

  // Below the heading, each prediction has one row, with its own name, probability and date.
  claim before unicode.format_table(rows, _) {
    rows.size == listed.size + 1
      and every i, prediction in listed { is_row_of(rows[i + 1], prediction) }
  }

  if listed.is_empty() { return "" }

  var rows: List<List<Text>> = [["DISK", "PROBABILITY", "LAST READ"]]
  for prediction in listed {
    rows.push([prediction.disk, prediction.probability.to_fixed(4), "{prediction.last_read}"])
  }

  unicode.format_table(rows, [:left, :right])
}

pub fn tallies(counted: [Tally]) -> Text {
  var rows: List<List<Text>> = [
    ["THRESHOLD", "CAUGHT", "MISSED", "FALSE ALARMS", "UNDECIDED", "DAYS OF WARNING"],
  ]

  for tally in counted {
    rows.push([
      tally.threshold.to_fixed(4),
      "{tally.caught}",
      "{tally.missed}",
      "{tally.false_alarms}",
      "{tally.undecided}",
      if tally.days_of_warning is some(days) { "{days}" } else { "-" },
    ])
  }

  unicode.format_table(rows, [:right, :right, :right, :right, :right, :right])
}

pub fn by_disk(tracks: [Track], threshold: Probability, horizon: Horizon) -> Text {
  var rows: List<List<Text>> = [["DISK", "FIRST READ", "OUTCOME", "LISTED", "FAILED"]]
  rows.append(
    tracks.filter_map(track => disk_row(track, try outcomes.outcome_of(track, threshold, horizon)))
  )

  unicode.format_table(rows, [])
}

fn disk_row(track: Track, outcome: Outcome) -> List<Text> {
  (name, listed): (Text, Text) = match outcome {
    :caught(night, _) => ("caught", "{night}")
    :missed => ("missed", "-")
    :false_alarm(night) => ("false alarm", "{night}")
    :undecided(night) => ("undecided", "{night}")
  }

  failed: Text = if track.failed_on is some(day) { "{day}" } else { "-" }
  [track.disk, "{track.first_read}", name, listed, failed]
}
