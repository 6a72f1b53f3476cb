// How long a gap in the readings has to be, for the warnings that depend on one.
import time { Date }
import ../history { Disk }

const days_until_overdue = 3
const days_until_retired = 30

pub fn is_overdue(last_read: Date, on: Date) -> Bool {
  time.days_between(last_read, on) >= days_until_overdue
}

// `newest` is the history's newest day.
pub fn is_retired(disk: Disk, newest: Date) -> Bool {
  time.days_between(disk.life.latest().day, newest) > days_until_retired
}
