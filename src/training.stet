// Turns the history and the past failures into examples for the model to learn from.
import time { Date }
import ./failures { DiskFailure }
import ./history { History }
import ./model { Example }
import ./week

// How many days ahead counts as soon.
pub type Horizon = Int where it >= 1

// Returns one example for each day on which a disk had a week of readings and a known future.
pub fn examples(history: History, past: [DiskFailure], horizon: Horizon) -> List<Example> {
  var found = List<Example>()
  for name in history.disk_names() {
    lives = history.lives_of(name)
    for at, life in lives {
      failed_on = failures.day_of(past, name, lives, at)
      for count in week.days..life.readings.size + 1 {
        day = life.readings[count - 1].day
        failed_soon = outcome(day, life.latest().day, failed_on, horizon) else continue
        found.push(Example { summary: week.summarize(life.readings[..count]), failed_soon })
      }
    }
  }

  found
}

// Says whether a disk failed soon after `day`. It's none if the disk had already failed, or wasn't
// watched for long enough to tell. Counting those days as survived would teach the model that the
// disks that are wearing out right now are healthy.
fn outcome(day: Date, last_read: Date, failed_on: Date?, horizon: Horizon) -> Bool? {
  if failed_on is some(failure_day) {
    if day < failure_day { time.days_between(day, failure_day) <= horizon } else { none }
  } else {
    if time.days_between(day, last_read) >= horizon { false } else { none }
  }
}
