// Says what came of each disk in a replay, at a threshold.
import time { Date }
import ./forecast { Probability }
import ./nights { Track }
import ./training { Horizon }

pub type Outcome =
  | caught(listed: Date, days_of_warning: Int)
  | missed
  | false_alarm(listed: Date)
  | undecided(listed: Date)

// The days of warning are the median for the caught disks, and none if there aren't any.
pub data Tally {
  threshold: Probability,
  caught: Size,
  missed: Size,
  false_alarms: Size,
  undecided: Size,
  days_of_warning: Int?,
}

// It's none for a disk that neither failed nor was listed.
pub fn outcome_of(track: Track, threshold: Probability, horizon: Horizon) -> Outcome? {
  if track.failed_on is some(failed_on) {
    warning = track.scores.first_where(
      score => score.probability >= threshold
        and 1 <= time.days_between(score.night, failed_on) <= horizon
    ) else return :missed

    return :caught(warning.night, time.days_between(warning.night, failed_on))
  }

  listed = (try track.scores.first_where(score => score.probability >= threshold)).night
  if time.days_between(listed, track.last_read) >= horizon {
    :false_alarm(listed)
  } else {
    :undecided(listed)
  }
}

// Returns one for each distinct threshold, lowest first.
pub fn tallies(tracks: [Track], thresholds: [Probability], horizon: Horizon) -> List<Tally> {
  var distinct = thresholds.sorted_by(threshold => threshold)
  distinct.dedup()
  distinct.map(threshold => tally(tracks, threshold, horizon))
}

fn tally(tracks: [Track], threshold: Probability, horizon: Horizon) -> Tally {
  found = tracks.filter_map(track => outcome_of(track, threshold, horizon))
  warnings = found.filter_map(outcome => if outcome is :caught(_, days) { days } else { none })
  Tally {
    threshold,
    caught: warnings.size,
    missed: found.count(outcome => outcome is :missed),
    false_alarms: found.count(outcome => outcome is :false_alarm(_)),
    undecided: found.count(outcome => outcome is :undecided(_)),
    days_of_warning: lower_median(warnings),
  }
}

fn lower_median(values: [Int]) -> Int? {
  if values.is_empty() { none } else { values.sorted()[(values.size - 1) / 2] }
}
