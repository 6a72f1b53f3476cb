// Warns of each listed failure that doesn't fit its name's readings. It's still believed.
import time { Date }
import ../failures { DiskFailure }
import ../history { History }
import ../lives { Life }
import ../week

// A failure's date is questioned if its disk was missing from this many files just before it.
const files_until_doubted = 3

type Doubt = never_read | outlived(first_read: Date) | late(last_read: Date)

// Returns one at most for each failure, in the list's order.
pub fn warnings(history: History, past: [DiskFailure]) -> List<LogLine> {
  // No failure is believed in silence unless its name was read shortly before it.
  claim every failure in past {
    if doubt_about(failure, history) is some(doubt) {
      result.has(warning(failure, doubt))
    } else {
      was_read_shortly_before(failure, history)
    }
  }

  past.filter_map(failure => warning(failure, try doubt_about(failure, history)))
}

// At most two nights' files came between some reading and the failure.
spec fn was_read_shortly_before(failure: DiskFailure, history: History) -> Bool {
  any reading in history.readings_of(failure.disk) {
    reading.day < failure.date
      and history.days.keys().count(day => reading.day < day < failure.date) <= 2
  }
}

// Returns the first doubt that applies.
fn doubt_about(failure: DiskFailure, history: History) -> Doubt? {
  claim result is not none or was_read_shortly_before(failure, history)

  lives = history.lives_of(failure.disk)
  owner = failures.find_owner(failure, lives) else return :never_read
  life = lives[owner]
  if has_outlived(life, failure) { return :outlived(life.first().day) }

  last = life.readings.last_where(reading => reading.day < failure.date)
    else panic("a failure belongs to a disk that was read before it")
  prove history.readings_of(failure.disk).has(last)
  if is_late(failure, last.day, history) { :late(last.day) } else { none }
}

// A failed disk may stay in its bay for a few days. If it seems to last a week, the date is
// probably late, and this is its replacement. Or else a used spare has been taken for it.
fn has_outlived(life: Life, failure: DiskFailure) -> Bool {
  life.readings.count(reading => reading.day > failure.date) >= week.days
}

// If the replacement has another name, a late date only shows as a gap before the failure. That's
// measured in files and not in days, since a collector's outage says nothing about the disk.
fn is_late(failure: DiskFailure, last_read: Date, history: History) -> Bool {
  history.days.keys().count(day => last_read < day < failure.date) >= files_until_doubted
}

fn warning(failure: DiskFailure, doubt: Doubt) -> LogLine {
  listed: LogLine = "{failure.disk} is listed as failing on {failure.date}"
  match doubt {
    :never_read => "{failure.disk} has no readings before its failure on {failure.date}"
    :outlived(first_read) => {
      blamed: LogLine = "the disk that was first read on {first_read}"
      "{listed}, but {blamed} has a week of readings after that: check the date"
    }
    :late(last_read) => "{listed}, but was last read on {last_read}: check the date"
  }
}
