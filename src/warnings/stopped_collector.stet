// Warns if the history's newest day is too far behind today.
import time { Date }
import ./overdue { is_overdue }

pub fn warnings(newest: Date, today_in_utc: Date) -> List<LogLine> {
  // The collector never falls three days behind in silence.
  claim if time.days_between(newest, today_in_utc) >= 3 { result.has(warning(newest)) }

  if is_overdue(newest, today_in_utc) { [warning(newest)] } else { [] }
}

fn warning(newest: Date) -> LogLine { "no readings since {newest}: check the collector" }
