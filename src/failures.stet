// The operator's list of disks that have failed, and which life each of those failures ended.
import csv
import time { Date }
import ./counters { DiskName }
import ./csv_file
import ./dates
import ./lives { Life, are_in_order }

pub data DiskFailure { date: Date, disk: DiskName }

DiskFailure is csv.Csv

pub fn parse(text: Str, today_in_utc: Date) -> List<DiskFailure> {
  // No row is dropped, and none is accepted from the future.
  claim if succeeds {
    last csv.decode<DiskFailure> returned rows and result == rows
  }

  claim if succeeds {
    every failure in result { time.days_between(today_in_utc, failure.date) <= 1 }
  }

  // A list that reads as CSV is only refused for such a date.
  claim if fails {
    csv_file.tell_apart failed _
      or csv.decode<DiskFailure> failed _
      or any csv.decode<DiskFailure> returned rows {
        any row in rows { time.days_between(today_in_utc, row.date) >= 2 }
      }
  }

  failures = csv_file.decode<DiskFailure>(text).rows

  // A mistyped year would mark a working disk as failed, and so leave it without a prediction.
  for failure in failures { dates.refuse_future(failure.date, today_in_utc) }
  failures
}

// Returns the list as it stood on `date`.
pub fn known_on(failures: [DiskFailure], date: Date) -> List<DiskFailure> {
  claim result == failures.filter(failure => time.days_between(date, failure.date) <= 0)

  failures.filter(failure => failure.date <= date)
}

// A failure belongs to the disk that was last read before that day, since the day's own reading may
// already be of its replacement. `lives` are all of the disks that have had this name.
pub spec fn belongs_to(failure: DiskFailure, name: DiskName, lives: [Life], life: Life) -> Bool {
  failure.disk == name and any own in life.readings {
    own.day < failure.date and every other in lives {
      every reading in other.readings { not (own.day < reading.day < failure.date) }
    }
  }
}

// Returns the dates of the failures that belong to one disk.
pub spec fn own_failures(past: [DiskFailure], name: DiskName, lives: [Life], life: Life) -> [Date] {
  past.filter(failure => belongs_to(failure, name, lives, life)).map(failure => failure.date)
}

// `day` is none exactly when there are no `days`.
pub spec fn is_earliest(day: Date?, days: [Date]) -> Bool {
  if day is some(first) {
    days.has(first) and days.all(other => first <= other)
  } else {
    days.size == 0
  }
}

// This is the only code that decides which disk a failure belongs to. It goes by first readings:
// the failure is after this disk's, and not after its replacement's.
fn is_owner(failure: DiskFailure, name: DiskName, lives: [Life], at: Size) -> Bool {
  require at < lives.size

  claim if are_in_order(lives) { result == belongs_to(failure, name, lives, lives[at]) }

  // If any of this disk's readings is the last one before the failure, it's this one.
  spec own = lives[at].readings.last_where(reading => reading.day < failure.date)
  prove if own is some(last) {
    every reading in lives[at].readings { not (last.day < reading.day < failure.date) }
  }

  failure.disk == name
    and lives[at].first().day < failure.date
    and (at + 1 == lives.size or failure.date <= lives[at + 1].first().day)
}

// Returns the position in `lives` of the disk that a failure is put down to.
pub fn find_owner(failure: DiskFailure, lives: [Life]) -> Size? {
  proved require are_in_order(lives)

  claim every at in 0..lives.size {
    (result == at) == belongs_to(failure, failure.disk, lives, lives[at])
  }

  for at in reverse 0..lives.size {
    if is_owner(failure, failure.disk, lives, at) { return at }
  }

  none
}

// Returns the day on which `lives[at]` failed, if it did.
pub fn day_of(failures: [DiskFailure], name: DiskName, lives: [Life], at: Size) -> Date? {
  require at < lives.size
  proved require are_in_order(lives)

  // It's the earliest of the failures that belong to this disk, in whatever order they're listed.
  claim every failure in failures {
    if belongs_to(failure, name, lives, lives[at]) { result is some(day) and day <= failure.date }
  }

  claim if result is some(day) {
    any failure in failures {
      failure.date == day and belongs_to(failure, name, lives, lives[at])
    }
  }

  own = failures.filter(failure => is_owner(failure, name, lives, at))
  own.map(failure => failure.date).min()
}

// Whether the disk that has this name now has failed, and hasn't been read since. One that goes on
// reporting after its failure is still in use, so it still needs predictions.
pub fn is_gone(failures: [DiskFailure], name: DiskName, life: Life) -> Bool {
  failures.any(
    failure => failure.disk == name
      and failure.date > life.first().day
      and failure.date >= life.latest().day
  )
}

// One failure is never held against two disks, such as a disk and its replacement.
pub proof fn none_counts_twice(
  failure: DiskFailure,
  name: DiskName,
  lives: [Life],
  a: Size,
  b: Size,
) {
  require are_in_order(lives), a < b < lives.size

  claim day_of([failure], name, lives, a) is none or day_of([failure], name, lives, b) is none
}

// Nor is one lost, as long as its disk was read before it.
pub proof fn none_is_lost(failure: DiskFailure, lives: [Life]) {
  require are_in_order(lives), any life in lives { life.first().day < failure.date }

  claim any at in 0..lives.size { day_of([failure], failure.disk, lives, at) == failure.date }

  if lives.find_last_where(life => life.first().day < failure.date) is some(at) {
    prove day_of([failure], failure.disk, lives, at) == failure.date
  }
}
