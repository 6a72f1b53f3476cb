// The operator's list of disks that have failed, and which life each of those failures ended.
import csv
import time { Date }
import ./counters { DiskName }
import ./lives { Life }

pub data DiskFailure { date: Date, disk: DiskName }

DiskFailure is csv.Csv

pub fn parse(text: Str, today_in_utc: Date) -> List<DiskFailure> {
  failures = csv.decode<DiskFailure>(text, ',', csv.RecordOptions { trim_cells: true })

  // A mistyped year would mark a working disk as failed, and so leave it without a prediction.
  for failure in failures { counters.refuse_future(failure.date, today_in_utc) }
  failures
}

// Returns the day on which `lives[at]` failed, if it did. A failure belongs to the disk that was
// last read before that day, since the day's own reading may already be of its replacement.
pub fn day_of(failures: [DiskFailure], name: DiskName, lives: [Life], at: Size) -> Date? {
  require at < lives.size

  first_read = lives[at].first().day
  next_first_read = lives.get(at + 1).map(next => next.first().day)
  own = failures.filter(
    failure => failure.disk == name
      and failure.date > first_read
      and not (next_first_read is some(day) and failure.date > day)
  )

  own.map(failure => failure.date).min()
}

// Whether the disk that has this name now has failed, and hasn't been read since. One that goes on
// reporting after its failure is still in use, so it still needs predictions.
pub fn is_gone(failures: [DiskFailure], name: DiskName, life: Life) -> Bool {
  failures.any(
    failure => failure.disk == name
      and failure.date > life.first().day
      and failure.date >= life.latest().day
  )
}
