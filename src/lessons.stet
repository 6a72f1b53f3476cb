// Says, for the claims in training.stet, what the model has to be taught. None of this is built.
import time { Date }
import ./counters { DiskName }
import ./failures { DiskFailure, own_failures }
import ./lives { Life, Reading }
import ./model { Example }
import ./training { Horizon }
import ./week

// The seven readings of one disk that end on some day, and what came of that disk afterward.
pub spec data Lesson { week: [Reading], failed_soon: Bool }

// There's one example for each lesson, and no others.
pub spec fn teaches(examples: [Example], lessons: [Lesson]) -> Bool {
  examples.size == lessons.size and every i, example in examples {
    week.sums_up(example.summary, lessons[i].week) and example.failed_soon == lessons[i].failed_soon
  }
}

// `lives` are all of the disks that have had this name.
pub spec fn of_name(
  past: [DiskFailure],
  name: DiskName,
  lives: [Life],
  horizon: Horizon,
) -> [Lesson] {
  lives.flat_map(life => of_life(life, own_failures(past, name, lives, life), horizon))
}

// Here and below, `failed` has the dates of the disk's own failures.
pub spec fn of_life(life: Life, failed: [Date], horizon: Horizon) -> [Lesson] {
  range_list(0, life.readings.size).flat_map(at => of_reading(at, life, failed, horizon))
}

// A reading gives a lesson if it's the disk's seventh or later, and what came next is known.
pub spec fn of_reading(at: Int, life: Life, failed: [Date], horizon: Horizon) -> [Lesson] {
  if not (6 <= at < life.readings.size) { return [] }

  day = life.readings[at].day
  failed_soon = has_failed_soon(day, failed, horizon)
  if not (failed_soon or has_survived(day, life, failed, horizon)) { return [] }
  [Lesson { week: life.readings[at - 6..at + 1], failed_soon }]
}

pub spec fn has_failed_soon(day: Date, failed: [Date], horizon: Horizon) -> Bool {
  failed.all(date => time.days_between(day, date) > 0)
    and failed.any(date => time.days_between(day, date) <= horizon)
}

// A disk is only known to have lasted if it failed later, or was still being read.
pub spec fn has_survived(day: Date, life: Life, failed: [Date], horizon: Horizon) -> Bool {
  failed.all(date => time.days_between(day, date) > horizon)
    and (failed.size > 0 or time.days_between(day, life.latest().day) >= horizon)
}
