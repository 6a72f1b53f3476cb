// Sums up a disk's latest week of readings for the model.
import ./counters { Count }
import ./lives { Reading }
import ./model { Summary }

pub const days = 7

// Settles every field of the summary from these seven readings alone.
pub spec fn sums_up(summary: Summary, week: [Reading]) -> Bool {
  week.size == 7
    and summary.reallocated_sectors == week[6].counters.reallocated_sectors
    and summary.newly_reallocated_sectors
      == week[6].counters.reallocated_sectors - week[0].counters.reallocated_sectors
    and summary.power_on_hours == week[6].counters.power_on_hours
    and is_peak(summary.peak_pending_sectors, week.map(day => day.counters.pending_sectors))
    and is_median(summary.median_temperature, week.map(day => day.counters.temperature))
}

spec fn is_peak(peak: Int, values: [Count]) -> Bool {
  values.any(value => value == peak) and values.all(value => value <= peak)
}

spec fn is_median(median: Int, values: [Int]) -> Bool {
  2 * values.count(value => value < median) < values.size
    and 2 * values.count(value => value > median) < values.size
}

// Training and scoring both come through here, so neither can use less than a week.
pub fn summarize(readings: [Reading]) -> Summary {
  proved require readings.size >= days, lives.is_one_a_day(readings)

  claim sums_up(result, readings[readings.size - 7..])

  week = readings.last_items(days).map(reading => reading.counters)
  first = week[0]
  latest = week[days - 1]
  temperatures = week.map(day => day.temperature).sorted()
  proof middle_is_median(temperatures)
  prove is_permutation(
    temperatures,
    readings[readings.size - 7..].map(day => day.counters.temperature),
  )

  Summary {
    reallocated_sectors: latest.reallocated_sectors,
    newly_reallocated_sectors: latest.reallocated_sectors - first.reallocated_sectors,
    peak_pending_sectors: week.map(day => day.pending_sectors).sorted()[days - 1],
    power_on_hours: latest.power_on_hours,
    median_temperature: temperatures[days / 2],
  }
}

proof fn middle_is_median(sorted: [Int]) {
  require sorted.size == 7, sorted.is_sorted()

  claim is_median(sorted[3], sorted)
}
