// Reads the file of health counters that the collector writes each night.
import csv
import time { Date }

// Whatever the collector calls a disk, such as its bay or its serial number.
pub type DiskName = Text where not it.is_empty(), "can't be blank"

pub type Count = Int where it >= 0

pub data Counters {
  reallocated_sectors: Count,
  pending_sectors: Count,
  power_on_hours: Count,
  temperature: Int,
}

pub data CounterFile { day: Date, disks: Map<DiskName, Counters> }

data Row {
  date: Date,
  disk: DiskName,
  reallocated_sectors: Count,
  pending_sectors: Count,
  power_on_hours: Count,
  temperature: Int,
}

Row is csv.Csv

pub type Problem = no_readings | mixed_days(Date, Date) | repeated_disk(DiskName) | future_day(Date)

pub Problem is Shown {
  fn text(self) -> LogLine {
    match self {
      :no_readings => "it has no readings"
      :mixed_days(one, other) => "it has readings for both {one} and {other}"
      :repeated_disk(disk) => "it has two readings for {disk}"
      :future_day(day) => "the date {day} is in the future"
    }
  }
}

// One day ahead is allowed, since the shop's time zone may be ahead of UTC.
pub fn refuse_future(day: Date, today_in_utc: Date) {
  if time.days_between(today_in_utc, day) > 1 { fail Problem.future_day(day) }
}

pub fn parse(text: Str, today_in_utc: Date) -> CounterFile {
  rows = csv.decode<Row>(text, ',', csv.RecordOptions { trim_cells: true })
  day = rows.first()?.date else fail Problem.no_readings

  // A file from the future would stay the latest for good. Its counters would soon be behind those
  // of the real days, so every disk would look newly replaced, and none would get a prediction.
  refuse_future(day, today_in_utc)

  var disks = Map<DiskName, Counters>()
  for row in rows {
    if row.date != day { fail Problem.mixed_days(day, row.date) }
    if disks.has(row.disk) { fail Problem.repeated_disk(row.disk) }
    disks[row.disk] = Counters {
      reallocated_sectors: row.reallocated_sectors,
      pending_sectors: row.pending_sectors,
      power_on_hours: row.power_on_hours,
      temperature: row.temperature,
    }
  }

  CounterFile { day, disks }
}
