// Values that several modules' tests share.
import csv
import time { Date }
import ./counters { Count, CounterFile, Counters, DiskName }
import ./failures { DiskFailure }
import ./history { History }

pub const header = "date,disk,reallocated_sectors,pending_sectors,power_on_hours,temperature\n"

// Day 1 is 2020-01-01.
pub fn day(number: Int) -> Date {
  Date { year: 2019, month: 12, day: 31 }.plus_days(number) else panic("tests use nearby days")
}

pub fn counters_of(
  hours: Count,
  reallocated: Count = 0,
  pending: Count? = 0,
  temperature: Int? = 35,
) -> Counters {
  Counters {
    reallocated_sectors: reallocated,
    pending_sectors: pending,
    power_on_hours: hours,
    temperature,
  }
}

// Adds one file for each item, which has just the disk "a".
pub fn history_of(files: [(Int, Counters)]) -> History {
  var history = History()
  for (number, reading) in files {
    history.record(CounterFile { day: day(number), disks: Map.of_pairs([("a", reading)]) })
  }

  history
}

// One night's readings of the least that a model can learn from. "dead" wears out until it fails on
// day `fails_on`, and "sound" never does.
pub fn dead_and_sound(number: Size, fails_on: Int = 10) -> CounterFile {
  var disks = Map<DiskName, Counters>()
  disks["sound"] = counters_of(24 * number)
  if number < fails_on {
    disks["dead"] = counters_of(24 * number, 40 * number, pending: 8)
  }

  CounterFile { day: day(number), disks }
}

pub fn dead_failure(fails_on: Int = 10) -> DiskFailure {
  DiskFailure { date: day(fails_on), disk: "dead" }
}

// A generated shop. It has "dead" and "sound", so there's a model to train from day 10 on.
// On each later day, a turn says what happens to the disks "a" and "b".
pub data Shop { turns: [Turn; 24], failures: List<Mishap> }
pub data Turn { a: Change, b: Change }
pub data Mishap { number: ShopDay, is_of_a: Bool }
pub type ShopDay = Int where 1 <= it <= 36

// Most days are quiet, so that a disk often has its week.
pub type Change = Int where 0 <= it <= 14

// The day only lacks a file if that's drawn for "a".
type Event = quiet | worn | unread | replaced | no_file

table event_of(change: Change) -> Event {
  0..=7   => :quiet
  8..=10  => :worn
  11..=12 => :unread
  13      => :replaced
  else    => :no_file
}

// Returns its counter files, oldest first. The last is for day 34 at the latest.
pub fn Shop.files(self) -> List<CounterFile> {
  var files = List<CounterFile>()
  var latest = Map<DiskName, Counters>.of_pairs([("b", counters_of(500)), ("a", counters_of(500))])
  for number in 1..=34 {
    turn = @turns.get(number - 11) else Turn { a: 0, b: 0 }
    if event_of(turn.a) is :no_file { continue }

    var file = dead_and_sound(number)
    for (name, change) in [("b", turn.b), ("a", turn.a)] {
      was = latest[name]
      latest[name] = match event_of(change) {
        :quiet => counters_of(was.power_on_hours + 24, was.reallocated_sectors)
        :worn => counters_of(was.power_on_hours + 24, was.reallocated_sectors + 30, pending: 8)
        :replaced => counters_of(40 - number)
        :unread | :no_file => continue
      }

      file.disks[name] = latest[name]
    }

    files.push(file)
  }

  files
}

pub fn Shop.past(self) -> List<DiskFailure> {
  drawn = @failures.map(failure => DiskFailure {
    date: day(failure.number),
    disk: if failure.is_of_a { "a" } else { "b" },
  })

  drawn + [dead_failure()]
}

// The files are added newest first, since nothing may depend on their order.
pub fn history_from(files: [CounterFile]) -> History {
  var history = History()
  for file in reverse files { history.record(file) }
  history
}

// A generated column, to put among those of a file.
pub data Extra { name: ExtraName, place: u8, cell: Text }

// There are few names, so that they're often repeated, and some are close to those that are used.
pub table ExtraName | heading: Str {
  note              | "note"
  padded_note       | " note\t"
  numbered_note     | "note (column 1)"
  empty             | ""
  space             | " "
  quoted            | "a \"b\",\nc"
  capital           | "Disk"
  broken            | "disk\n"
  temperature       | "temperature"
  padded_disk       | "\tdisk "
}

// Returns the rows as CSV, with those columns put in. The first row is the heading.
pub fn with_extras(rows: [Str], extras: [Extra]) -> Text {
  var writer = csv.Writer.for_programs(',')
  for at, row in rows {
    var cells = row.split(',').map(cell => Text(cell))
    for extra in extras {
      cell: Text = if at == 0 { extra.name.heading } else { extra.cell }
      cells.insert(extra.place % (cells.size + 1), cell)
    }

    writer.write_row(cells)
  }

  writer.take_text()
}
