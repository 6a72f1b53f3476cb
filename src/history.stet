// Every reading that has been added, by day and then by disk.
import bytes { Bytes }
import time { Date }
import ./counters { CounterFile, Counters, DiskName }

// The readings of replaced disks are kept, since the model learns from them, and since a corrected
// file may show that a disk wasn't replaced after all.
pub type History { pub readonly days: Map<Date, Map<DiskName, Counters>> = Map() }

pub History is Bytes { is_saved = true }

pub fn History.new() -> History { History {} }

pub fn History.record(edit self, file: CounterFile) {
  // The day has exactly this file's readings, whatever it had before.
  claim @days.get(file.day) == file.disks

  // No other day gains or loses anything.
  claim every other: Date {
    other == file.day or @days.get(other) == (old @days).get(other)
  }

  @days[file.day] = file.disks
}
