// Every reading that has been added, by day and then by disk.
import bytes { Bytes }
import time { Date }
import ./counters { CounterFile, Counters, DiskName }
import ./lives { Life, Reading }

// The readings of replaced disks are kept, since the model learns from them, and since a corrected
// file may show that a disk wasn't replaced after all.
pub type History { pub readonly days: Map<Date, Map<DiskName, Counters>> = Map() }

pub History is Bytes { is_saved = true }

pub fn History.new() -> History { History {} }

pub fn History.record(edit self, file: CounterFile) {
  // The day has exactly this file's readings, whatever it had before.
  claim @days.get(file.day) == file.disks

  // No other day gains or loses anything.
  claim every other: Date {
    other == file.day or @days.get(other) == (old @days).get(other)
  }

  @days[file.day] = file.disks
}

// Returns every name that has a reading, in order.
pub fn History.disk_names(self) -> List<DiskName> {
  claim every _, disks in @days {
    every name, _ in disks { result.has(name) }
  }

  var names = Set<DiskName>()
  for _, disks in @days { names.extend(disks.keys()) }
  names.keys().sorted()
}

pub fn History.readings_of(self, name: DiskName) -> List<Reading> {
  claim lives.is_one_a_day(result)

  // These are the readings that were recorded under this name, and all of them.
  claim every reading in result { @days.get(reading.day)?.get(name) == reading.counters }
  claim every day, disks in @days {
    if disks.has(name) { result.any(reading => reading.day == day) }
  }

  days = @days.keys().sorted()
  prove every j in 0..days.size {
    every i in 0..j { days[i] < days[j] }
  }

  days.filter_map(day => Reading { day, counters: try @days[day].get(name) })
}

// Returns the disks that have had this name, oldest first.
pub fn History.lives_of(self, name: DiskName) -> List<Life> { lives.split(@readings_of(name)) }

// Returns the disk that has this name now.
pub fn History.current_life(self, name: DiskName) -> Life {
  spec readings = @readings_of(name)
  spec start = readings.size - result.readings.size

  // It has the latest readings, back to the last time that a counter went backwards.
  claim start >= 0 and result.readings == readings[start..]
  claim start == 0 or lives.has_fallen(readings[start - 1], readings[start])

  all = @lives_of(name)
  prove if all.size > 1 {
    readings
      == all[..all.size - 2].flat_map(life => life.readings)
        + all[all.size - 2].readings
        + all[all.size - 1].readings
  }

  all.last() else panic("a name comes from a reading")
}
