// One name may stand for several physical disks, as each is replaced. A Life is one of them.
import time { Date }
import ./counters { Count }

pub data Reading { day: Date, counters: FilledCounters }

// Each blank has been replaced by the value that it stands for.
pub data FilledCounters {
  reallocated_sectors: Count,
  pending_sectors: Count,
  power_on_hours: Count,
  temperature: Int,
}

pub type Life { pub readonly readings: List<Reading> }
  claim @readings.size > 0
  claim is_one_a_day(@readings)
  // A life never mixes the readings of a disk with those of its replacement.
  claim every i in 1..@readings.size { not has_fallen(@readings[i - 1], @readings[i]) }

// The readings are oldest first, and no two are from the same day.
pub spec fn is_one_a_day(readings: [Reading]) -> Bool {
  every j in 0..readings.size {
    every i in 0..j { readings[i].day < readings[j].day }
  }
}

pub spec fn has_fallen(earlier: Reading, later: Reading) -> Bool {
  earlier.counters.power_on_hours > later.counters.power_on_hours
    or earlier.counters.reallocated_sectors > later.counters.reallocated_sectors
}

// Temperature and pending sectors don't count, since they rise and fall on one disk.
pub fn is_replaced(earlier: FilledCounters, later: FilledCounters) -> Bool {
  later.reallocated_sectors < earlier.reallocated_sectors
    or later.power_on_hours < earlier.power_on_hours
}

pub fn Life.first(self) -> Reading {
  claim @readings.has(result) and every reading in @readings { result.day <= reading.day }

  @readings[0]
}

pub fn Life.latest(self) -> Reading {
  claim @readings.has(result) and every reading in @readings { reading.day <= result.day }

  @readings[@readings.size - 1]
}

// Returns the life as far as it had gone on `date`, if it had begun.
pub fn Life.known_on(self, date: Date) -> Life? {
  claim (result is none) == (date < @first().day)
  claim if result is some(known) {
    known.readings.is_prefix_of(@readings)
      and every i, reading in @readings { (i < known.readings.size) == (reading.day <= date) }
  }

  count = @readings.partition_point(reading => reading.day <= date)
  if count == 0 { none } else { Life { readings: @readings[..count] } }
}

// Each disk's last reading is before the first of every disk that came after it.
pub spec fn are_in_order(lives: [Life]) -> Bool {
  every j in 0..lives.size {
    every i in 0..j { lives[i].latest().day < lives[j].first().day }
  }
}

// A counter has gone backwards between each disk and the next.
pub spec fn are_split(lives: [Life]) -> Bool {
  every i in 1..lives.size { has_fallen(lives[i - 1].latest(), lives[i].first()) }
}

// Divides the readings that share a name into lives, oldest first.
pub fn split(readings: [Reading]) -> List<Life> {
  proved require is_one_a_day(readings)

  // No reading is lost, added or moved.
  claim result.flat_map(life => life.readings) == readings
  claim are_in_order(result)

  // A history only starts again where a counter has gone backwards.
  claim are_split(result)

  var lives = List<Life>(), start = 0
  for at, reading in readings {
    invariant start <= at and (start < readings.size or at == readings.size)
    invariant lives.flat_map(life => life.readings) == readings[..start]

    // Stating the order here saves the prover a long search.
    invariant are_in_order(lives)

    // The lives so far all end before the one that begins at `start`.
    invariant every life in lives { start > 0 and life.latest().day <= readings[start - 1].day }

    next = readings.get(at + 1)
    if next is some(later) and not is_replaced(reading.counters, later.counters) { continue }
    lives.push(Life { readings: readings[start..at + 1] })
    start = at + 1
  }

  lives
}
