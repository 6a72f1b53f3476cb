// Sums up a disk's latest week of readings for the model.
import ./lives { Reading }
import ./model { Summary }

pub const days = 7

// Training and scoring both come through here, so neither can use less than a week.
pub fn summarize(readings: [Reading]) -> Summary {
  proved require readings.size >= days, lives.is_one_a_day(readings)

  week = readings.last_items(days).map(reading => reading.counters)
  first = week[0]
  latest = week[days - 1]
  Summary {
    reallocated_sectors: latest.reallocated_sectors,
    newly_reallocated_sectors: latest.reallocated_sectors - first.reallocated_sectors,
    peak_pending_sectors: week.map(day => day.pending_sectors).sorted()[days - 1],
    power_on_hours: latest.power_on_hours,
    median_temperature: week.map(day => day.temperature).sorted()[days / 2],
  }
}
