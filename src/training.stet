// Turns the history and the past failures into examples for the model to learn from.
import time { Date }
import ./counters { DiskName }
import ./failures { DiskFailure, is_earliest, own_failures }
import ./history { History }
import ./lessons { has_failed_soon, has_survived, teaches }
import ./lives { Life, are_in_order }
import ./model { Example }
import ./week

// How many days ahead counts as soon.
pub type Horizon = Int where it >= 1

// Returns one example for each day on which a disk had a week of readings and a known future.
pub fn examples(history: History, past: [DiskFailure], horizon: Horizon) -> List<Example> {
  claim teaches(
    result,
    history.disk_names()
      .flat_map(name => lessons.of_name(past, name, history.lives_of(name), horizon)),
  )

  names = history.disk_names()
  var found = List<Example>()
  for name in names {
    found.append(examples_of_name(past, name, history.lives_of(name), horizon))
  }

  found
}

fn examples_of_name(
  past: [DiskFailure],
  name: DiskName,
  lives: [Life],
  horizon: Horizon,
) -> List<Example> {
  proved require are_in_order(lives)

  claim teaches(result, lessons.of_name(past, name, lives, horizon))

  var found = List<Example>()
  for at, life in lives {
    invariant teaches(
      found,
      lives[..at].flat_map(
        done => lessons.of_life(done, own_failures(past, name, lives, done), horizon)
      ),
    )

    failed_on = failures.day_of(past, name, lives, at)
    prove is_earliest(failed_on, own_failures(past, name, lives, life))
    found.append(examples_of_life(life, failed_on, horizon))
  }

  found
}

fn examples_of_life(life: Life, failed_on: Date?, horizon: Horizon) -> List<Example> {
  claim every failed: List<Date> {
    if is_earliest(failed_on, failed) { teaches(result, lessons.of_life(life, failed, horizon)) }
  }

  var found = List<Example>()
  for at, reading in life.readings {
    invariant every failed: List<Date> {
      if is_earliest(failed_on, failed) {
        teaches(
          found,
          range_list(0, at).flat_map(done => lessons.of_reading(done, life, failed, horizon)),
        )
      }
    }

    if at + 1 < week.days { continue }
    failed_soon = outcome(reading.day, life, failed_on, horizon) else continue
    found.push(Example { summary: week.summarize(life.readings[..at + 1]), failed_soon })
  }

  found
}

// Says whether a disk failed soon after `day`. It's none if the disk had already failed, or wasn't
// watched for long enough to tell. Counting those days as survived would teach the model that the
// disks that are wearing out right now are healthy.
fn outcome(day: Date, life: Life, failed_on: Date?, horizon: Horizon) -> Bool? {
  claim every failed: List<Date> {
    if is_earliest(failed_on, failed) {
      (result == true) == has_failed_soon(day, failed, horizon)
        and (result == false) == has_survived(day, life, failed, horizon)
    }
  }

  if failed_on is some(failure_day) {
    if day < failure_day { time.days_between(day, failure_day) <= horizon } else { none }
  } else {
    if time.days_between(day, life.latest().day) >= horizon { false } else { none }
  }
}
