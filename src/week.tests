import ./samples { counters_of, history_of }

test "a summary covers the last seven readings, and ignores one wild temperature" {
  readings = [
    counters_of(0, reallocated: 1, pending: 99, temperature: 20),
    counters_of(24, reallocated: 2, pending: 0, temperature: 36),
    counters_of(48, reallocated: 2, pending: 8, temperature: 31),
    counters_of(72, reallocated: 3, pending: 4, temperature: 35),
    counters_of(96, reallocated: 3, pending: 0, temperature: 32),
    counters_of(120, reallocated: 3, pending: 0, temperature: 33),
    counters_of(144, reallocated: 9, pending: 0, temperature: 34),
    counters_of(168, reallocated: 12, pending: 1, temperature: 65_535),
  ]

  history = history_of(List.filled_by(8, i => (i, readings[i])))
  expect summarize(history.readings_of("a")) == Summary {
    reallocated_sectors: 12,
    newly_reallocated_sectors: 10,
    peak_pending_sectors: 8,
    power_on_hours: 168,
    median_temperature: 34,
  }
}
