// Values that several modules' tests share.
import time { Date }
import ./counters { Count, CounterFile, Counters }
import ./history { History }

pub const header = "date,disk,reallocated_sectors,pending_sectors,power_on_hours,temperature\n"

// Day 1 is 2020-01-01.
pub fn day(number: Int) -> Date {
  Date { year: 2019, month: 12, day: 31 }.plus_days(number) else panic("tests use nearby days")
}

pub fn counters_of(
  hours: Count,
  reallocated: Count = 0,
  pending: Count = 0,
  temperature: Int = 35,
) -> Counters {
  Counters {
    reallocated_sectors: reallocated,
    pending_sectors: pending,
    power_on_hours: hours,
    temperature,
  }
}

// Adds one file for each item, which has just the disk "a".
pub fn history_of(files: [(Int, Counters)]) -> History {
  var history = History()
  for (number, reading) in files {
    history.record(CounterFile { day: day(number), disks: Map.of_pairs([("a", reading)]) })
  }

  history
}
