// Works out what a blank pending-sector count or temperature stands for.
import time { Date }
import ./counters { Count, Counters }
import ./lives { FilledCounters, Reading }

// What a blank stands for until the disk has a value of its own.
const default_pending_sectors = 0
const default_temperature = 35

// One disk's row for one day, with its blanks.
pub data Entry { day: Date, counters: Counters }

// `entries` are all of those that share a name, oldest first.
pub fn fill(entries: [Entry]) -> List<Reading> {
  var readings = List<Reading>()
  for entry in entries {
    counters = carry_forward(readings.last()?.counters, entry.counters)
    readings.push(Reading { day: entry.day, counters })
  }

  readings
}

// Nothing is carried across a replacement, or the new disk would be judged by the old one's values.
fn carry_forward(previous: FilledCounters?, counters: Counters) -> FilledCounters {
  fresh = fill_with(counters, default_pending_sectors, default_temperature)
  earlier = previous else return fresh
  if lives.is_replaced(earlier, fresh) { return fresh }
  fill_with(counters, earlier.pending_sectors, earlier.temperature)
}

fn fill_with(counters: Counters, pending_sectors: Count, temperature: Int) -> FilledCounters {
  FilledCounters {
    reallocated_sectors: counters.reallocated_sectors,
    pending_sectors: counters.pending_sectors else pending_sectors,
    power_on_hours: counters.power_on_hours,
    temperature: counters.temperature else temperature,
  }
}
