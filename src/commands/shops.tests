// The made-up shops that the tests of several commands share.
import time { Date }
import server/scenarios { CommandResult }
import ../counters { CounterFile, Counters, DiskName }
import ../samples { counters_of, day, dead_and_sound, dead_failure }
import ./tool { add_nights, set_today, with_nights, write_failures }

pub fn march(date: Int) -> Date { Date { year: 2025, month: 3, day: date } }

// The disk "dead" fails on day 10, and "worn" goes the same way from day 8.
pub fn shop_night(number: Size) -> CounterFile {
  var night = dead_and_sound(number)
  if number >= 8 {
    night.disks["worn"] = counters_of(24 * number, 40 * (number - 7), pending: 8)
  }

  night
}

// Adds days 1 to `last`. Today is then the last of them.
pub fn add_shop(last: Size) {
  set_today(day(last))
  write_failures([dead_failure()])
  expect add_nights(List.filled_by(last, i => shop_night(i + 1))) == CommandResult {}
}

// One of the first 16 nights of March 2025. "sn7" is last read on the 10th, "bay" is replaced on
// the 13th, and "worn" has a bad reading on the 16th.
fn night_of_five(date: Size) -> CounterFile {
  hours = 24 * date
  var disks = Map<DiskName, Counters>()
  disks["sound"] = counters_of(1000 + hours, temperature: 30)
  disks["aging"] = counters_of(9000 + hours, 2 * date, temperature: 36)
  disks["worn"] = counters_of(20000 + hours, 5 * date, pending: 3, temperature: 40)
  if date == 16 { disks["worn"] = counters_of(0, temperature: 0) }
  if date <= 10 {
    disks["sn7"] = counters_of(15000 + hours, 8 * date, pending: 4, temperature: 41)
  }

  disks["bay"] = counters_of(18000 + hours, 6 * date, pending: 2, temperature: 39)
  if date >= 13 { disks["bay"] = counters_of(hours - 288, temperature: 31) }
  CounterFile { day: march(date), disks }
}

// Runs the scene on the day of the last of those nights.
pub fn with_five_disks(scene: fn()) {
  nights = List.filled_by(16, i => night_of_five(i + 1))
  with_nights(nights, "date,disk\n2025-03-11,sn7\n2025-03-13,bay\n", march(16), scene)
}
