// Rules about dates that several modules share.
import time { Date }

pub data FutureDate { day: Date }

pub FutureDate is Shown {
  fn text(self) -> LogLine { "the date {@day} is in the future" }
}

// One day ahead is allowed, since the shop's time zone may be ahead of UTC.
pub fn refuse_future(day: Date, today_in_utc: Date) {
  claim fails == (time.days_between(today_in_utc, day) >= 2)

  if time.days_between(today_in_utc, day) > 1 { fail FutureDate { day } }
}

// The days are oldest first, and none is there twice.
pub spec fn is_rising(days: [Date]) -> Bool {
  every j in 0..days.size {
    every i in 0..j { days[i] < days[j] }
  }
}
