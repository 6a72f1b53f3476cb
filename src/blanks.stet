// Works out what a blank pending-sector count or temperature stands for.
import time { Date }
import ./counters { Count, Counters }
import ./lives { FilledCounters, Reading }

// What a blank stands for until the disk has a value of its own.
const default_pending_sectors = 0
const default_temperature = 35

// One disk's row for one day, with its blanks.
pub data Entry { day: Date, counters: Counters }

spec fn has_fallen(earlier: Entry, later: Entry) -> Bool {
  earlier.counters.power_on_hours > later.counters.power_on_hours
    or earlier.counters.reallocated_sectors > later.counters.reallocated_sectors
}

// Returns the last disk's entries, back to the last time that a counter went backwards.
spec fn since_replaced(entries: [Entry]) -> [Entry] {
  last = entries.size - 1
  if last <= 0 { return entries }
  if has_fallen(entries[last - 1], entries[last]) { return [entries[last]] }
  since_replaced(entries[..last]) + [entries[last]]
}

// Settles every field of the reading for the last of `known`.
pub spec fn is_filled(reading: Reading, known: [Entry]) -> Bool {
  own = since_replaced(known)
  known.last() is some(entry)
    and reading.day == entry.day
    and reading.counters.reallocated_sectors == entry.counters.reallocated_sectors
    and reading.counters.power_on_hours == entry.counters.power_on_hours
    and reading.counters.pending_sectors
      == (own.filter_map(given => given.counters.pending_sectors).last() else 0)
    and reading.counters.temperature
      == (own.filter_map(given => given.counters.temperature).last() else 35)
}

// `entries` are all of those that share a name, oldest first.
pub fn fill(entries: [Entry]) -> List<Reading> {
  // Each entry becomes a reading, and no later entry comes into it.
  claim result.size == entries.size
  claim every i, reading in result { is_filled(reading, entries[..i + 1]) }

  var readings = List<Reading>()
  for entry in entries {
    counters = carry_forward(readings.last()?.counters, entry.counters)
    readings.push(Reading { day: entry.day, counters })
  }

  readings
}

// Nothing is carried across a replacement, or the new disk would be judged by the old one's values.
fn carry_forward(previous: FilledCounters?, counters: Counters) -> FilledCounters {
  fresh = fill_with(counters, default_pending_sectors, default_temperature)
  earlier = previous else return fresh
  if lives.is_replaced(earlier, fresh) { return fresh }
  fill_with(counters, earlier.pending_sectors, earlier.temperature)
}

fn fill_with(counters: Counters, pending_sectors: Count, temperature: Int) -> FilledCounters {
  FilledCounters {
    reallocated_sectors: counters.reallocated_sectors,
    pending_sectors: counters.pending_sectors else pending_sectors,
    power_on_hours: counters.power_on_hours,
    temperature: counters.temperature else temperature,
  }
}

// A new disk's readings are just what they'd be if nothing had had its name before it.
pub proof fn inherits_nothing(entries: [Entry], start: Size) {
  require 0 < start < entries.size, has_fallen(entries[start - 1], entries[start])

  claim fill(entries)[start..] == fill(entries[start..])

  prove every end in start + 1..entries.size + 1 {
    since_replaced(entries[..end]) == since_replaced(entries[start..end])
  }
}

// `written` is `entry`, perhaps with a blank or two written in as `reading` has them.
spec fn is_written_in(written: Entry, entry: Entry, reading: Reading) -> Bool {
  pending = written.counters.pending_sectors
  temperature = written.counters.temperature
  written.day == entry.day
    and written.counters.reallocated_sectors == entry.counters.reallocated_sectors
    and written.counters.power_on_hours == entry.counters.power_on_hours
    and (pending == entry.counters.pending_sectors or pending == reading.counters.pending_sectors)
    and (temperature == entry.counters.temperature or temperature == reading.counters.temperature)
}

// Writing in what any of the blanks stand for changes no reading.
pub proof fn same_as_written_in(entries: [Entry], written: [Entry]) {
  require written.size == entries.size
  require every i, reading in fill(entries) { is_written_in(written[i], entries[i], reading) }

  claim fill(written) == fill(entries)

  readings = fill(entries)
  prove every i, reading in readings { is_filled(reading, written[..i + 1]) } by {
    fits_written_in(entries, written, readings, i)
  }
}

proof fn fits_written_in(entries: [Entry], written: [Entry], readings: [Reading], at: Size) {
  require readings.size == entries.size == written.size, at < readings.size
  require every i, reading in readings {
    is_filled(reading, entries[..i + 1]) and is_written_in(written[i], entries[i], reading)
  }

  claim is_filled(readings[at], written[..at + 1])

  if at > 0 { fits_written_in(entries, written, readings, at - 1) }
}
