// Every reading that has been added, by day and then by disk.
import bytes { Bytes }
import time { Date }
import ./blanks { Entry }
import ./counters { CounterFile, Counters, DiskName }
import ./dates { is_rising }
import ./lives { Life, Reading }

// The readings of replaced disks are kept, since the model learns from them, and since a corrected
// file may show that a disk wasn't replaced after all.
pub type History { pub readonly days: Map<Date, Map<DiskName, Counters>> = Map() }

pub History is Bytes { is_saved = true }

// The disk that has a name now.
pub data Disk { name: DiskName, life: Life }

pub fn History.new() -> History {
  claim result.days.is_empty()

  History {}
}

pub fn History.record(edit self, file: CounterFile) {
  // The day has exactly this file's readings, whatever it had before.
  claim @days.get(file.day) is some(disks) and identical(disks, file.disks)

  // No other day gains or loses anything.
  claim every other: Date {
    other == file.day or identical(@days.get(other), (old @days).get(other))
  }

  @days[file.day] = file.disks
}

// Returns, for each file, how many disks lost their reading to it.
pub fn History.record_all(edit self, files: [CounterFile]) -> List<Size> {
  claim has_added(old self, files, self)
  claim counts_dropped(old self, files, result)

  // No reading is gone unless a file for its day is counted as dropping some.
  claim every day: Date {
    every name: DiskName {
      if (old self).has_reading(day, name) and not @has_reading(day, name) {
        any i, file in files { file.day == day and result[i] > 0 }
      }
    }
  }

  var dropped = List<Size>()
  for at, file in files {
    invariant has_added(old self, files[..at], self)
    invariant counts_dropped(old self, files[..at], dropped)
    invariant every day: Date {
      every name: DiskName {
        if (old self).has_reading(day, name) and not @has_reading(day, name) {
          any i, done in files[..at] { done.day == day and dropped[i] > 0 }
        }
      }
    }

    dropped.push(@count_dropped_by(file))
    @record(file)
  }

  dropped
}

fn History.count_dropped_by(self, file: CounterFile) -> Size {
  had = @days.get(file.day) else return 0
  had.keys().count(name => not file.disks.has(name))
}

spec fn History.has_reading(self, day: Date, name: DiskName) -> Bool {
  @days.get(day) is some(disks) and disks.has(name)
}

// A day has exactly the readings of the last file for it. One with no file is as it was.
pub spec fn has_added(was: History, files: [CounterFile], now: History) -> Bool {
  every day: Date {
    if files.last_where(file => file.day == day) is some(last) {
      now.days.get(day) is some(disks) and identical(disks, last.disks)
    } else {
      identical(now.days.get(day), was.days.get(day))
    }
  }
}

// Each file's count is of the disks that it lacks, and that its day had just before it.
pub spec fn counts_dropped(was: History, files: [CounterFile], dropped: [Size]) -> Bool {
  dropped.size == files.size and every i, file in files {
    if files[..i].last_where(other => other.day == file.day) is some(earlier) {
      dropped[i] == count_lacking(file, earlier.disks)
    } else if was.days.get(file.day) is some(disks) {
      dropped[i] == count_lacking(file, disks)
    } else {
      dropped[i] == 0
    }
  }
}

spec fn count_lacking(file: CounterFile, had: Map<DiskName, Counters>) -> Int {
  had.keys().count(name => not file.disks.has(name))
}

pub fn History.newest_day(self) -> Date? {
  claim every day, _ in @days { result is some(newest) and day <= newest }
  claim if result is some(newest) { @days.has(newest) }

  @days.keys().max()
}

pub fn History.days_from(self, first: Date) -> List<Date> {
  claim every day: Date { result.has(day) == (@days.has(day) and day >= first) }
  claim is_rising(result)

  @days.keys().filter(day => day >= first).sorted()
}

// Returns the history as it stood on `date`.
pub fn History.known_on(self, date: Date) -> History {
  claim every day: Date {
    if day <= date {
      identical(result.days.get(day), @days.get(day))
    } else {
      not result.days.has(day)
    }
  }

  var known = History()
  for day, disks in @days {
    if day <= date { known.days[day] = disks }
  }

  known
}

pub spec fn History.has_readings_of(self, name: DiskName) -> Bool {
  any _, disks in @days { disks.has(name) }
}

pub fn History.disk_names(self) -> List<DiskName> {
  // These are the names that have a reading, and no others.
  claim every _, disks in @days {
    every name, _ in disks { result.has(name) }
  }

  claim every name in result { @has_readings_of(name) }

  // They're in order, and none is there twice.
  claim every j in 0..result.size {
    every i in 0..j { result[i] < result[j] }
  }

  var names = Set<DiskName>()
  for _, disks in @days { names.extend(disks.keys()) }
  names.keys().sorted()
}

fn History.entries_of(self, name: DiskName) -> List<Entry> {
  claim every j in 0..result.size {
    every i in 0..j { result[i].day < result[j].day }
  }

  // These are the rows that were recorded under this name, and all of them.
  claim every entry in result { @days.get(entry.day)?.get(name) == entry.counters }
  claim every day, disks in @days {
    if disks.has(name) { result.any(entry => entry.day == day) }
  }

  days = @days.keys().sorted()
  prove is_rising(days)
  days.filter_map(day => Entry { day, counters: try @days[day].get(name) })
}

pub fn History.readings_of(self, name: DiskName) -> List<Reading> {
  claim lives.is_one_a_day(result)

  // Each row is a reading, whose blanks are filled from that disk's earlier rows.
  spec entries = @entries_of(name)
  claim result.size == entries.size
  claim every i, reading in result { blanks.is_filled(reading, entries[..i + 1]) }

  blanks.fill(@entries_of(name))
}

// Returns the disks that have had this name, oldest first.
pub fn History.lives_of(self, name: DiskName) -> List<Life> {
  claim result.flat_map(life => life.readings) == @readings_of(name)
  claim lives.are_split(result)
  claim lives.are_in_order(result)

  lives.split(@readings_of(name))
}

// A life is the current one if it has the latest readings, back to the last time that a counter
// went backwards.
pub spec fn is_current(life: Life, readings: [Reading]) -> Bool {
  start = readings.size - life.readings.size
  start >= 0
    and life.readings == readings[start..]
    and (start == 0 or lives.has_fallen(readings[start - 1], readings[start]))
}

// A disk has all of its name's readings, unless another disk had that name before it.
pub proof fn one_life_has_all(life: Life, readings: [Reading], lives: [Life]) {
  require is_current(life, readings), lives.flat_map(one => one.readings) == readings

  claim life.readings.size == readings.size or lives.size >= 2
}

pub fn History.disks(self) -> List<Disk> {
  claim result.map(disk => disk.name) == @disk_names()
  claim every j in 0..result.size {
    every i in 0..j { result[i].name < result[j].name }
  }

  claim every disk in result { is_current(disk.life, @readings_of(disk.name)) }

  names = @disk_names()
  var disks = List<Disk>()
  for at, name in names {
    invariant disks.map(disk => disk.name) == names[..at]

    disks.push(Disk { name, life: @current_life(name) })
  }

  disks
}

fn History.current_life(self, name: DiskName) -> Life {
  proved require @has_readings_of(name)

  spec readings = @readings_of(name)
  claim is_current(result, readings)

  all = @lives_of(name)
  prove if all.size > 1 {
    readings
      == all[..all.size - 2].flat_map(life => life.readings)
        + all[all.size - 2].readings
        + all[all.size - 1].readings
  }

  // So the index can't be out of range.
  prove all.size > 0
  all[all.size - 1]
}
