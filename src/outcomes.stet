// Says what came of each disk in a replay, at a threshold.
import time { Date }
import ./forecast { Probability }
import ./tracks { Track, is_in_order }
import ./training { Horizon }

pub type Outcome =
  | caught(listed: Date, days_of_warning: Int)
  | missed
  | false_alarm(listed: Date)
  | undecided(listed: Date)

// The days of warning are the median for the caught disks, and none if there aren't any.
pub data Tally {
  threshold: Probability,
  caught: Size,
  missed: Size,
  false_alarms: Size,
  undecided: Size,
  days_of_warning: Int?,
}

spec fn is_listed(track: Track, night: Date, threshold: Probability) -> Bool {
  any score in track.scores { score.night == night and score.probability >= threshold }
}

spec fn is_in_time(night: Date, track: Track, horizon: Horizon) -> Bool {
  track.failed_on is some(day) and night < day and time.days_between(night, day) <= horizon
}

spec fn is_first_listing(night: Date, track: Track, threshold: Probability) -> Bool {
  is_listed(track, night, threshold)
    and every score in track.scores { score.night >= night or score.probability < threshold }
}

// The cases exclude each other, so only one outcome fits.
spec fn fits(outcome: Outcome?, track: Track, threshold: Probability, horizon: Horizon) -> Bool {
  in_time = track.scores.filter(score => is_in_time(score.night, track, horizon))
  match outcome {
    some(:caught(night, days)) => is_listed(track, night, threshold)
      and is_in_time(night, track, horizon)
      and in_time.all(score => score.night >= night or score.probability < threshold)
      and track.failed_on is some(day)
      and days == time.days_between(night, day)
    some(:missed) =>
      track.failed_on is not none and in_time.all(score => score.probability < threshold)
    some(:false_alarm(night)) => track.failed_on is none
      and is_first_listing(night, track, threshold)
      and time.days_between(night, track.last_read) >= horizon
    some(:undecided(night)) => track.failed_on is none
      and is_first_listing(night, track, threshold)
      and time.days_between(night, track.last_read) < horizon
    none => track.failed_on is none and track.scores.all(score => score.probability < threshold)
  }
}

// It's none for a disk that neither failed nor was listed.
pub fn outcome_of(track: Track, threshold: Probability, horizon: Horizon) -> Outcome? {
  claim if is_in_order(track) { fits(result, track, threshold, horizon) }

  // No failure goes uncounted, and no disk that failed is held against the threshold.
  claim (track.failed_on is not none) == (result is some(:caught(_, _) | :missed))

  if track.failed_on is some(failed_on) {
    warning = track.scores.first_where(
      score => score.probability >= threshold
        and 1 <= time.days_between(score.night, failed_on) <= horizon
    ) else return :missed

    return :caught(warning.night, time.days_between(warning.night, failed_on))
  }

  listed = (try track.scores.first_where(score => score.probability >= threshold)).night
  if time.days_between(listed, track.last_read) >= horizon {
    :false_alarm(listed)
  } else {
    :undecided(listed)
  }
}

// Lowering the threshold never loses a catch, or shortens its warning.
pub proof fn lower_catches_more(
  track: Track,
  low: Probability,
  high: Probability,
  horizon: Horizon,
) {
  require is_in_order(track), low <= high

  claim if outcome_of(track, high, horizon) is some(:caught(_, days)) {
    outcome_of(track, low, horizon) is some(:caught(_, more)) and more >= days
  }
}

// Returns one for each distinct threshold, lowest first.
pub fn tallies(tracks: [Track], thresholds: [Probability], horizon: Horizon) -> List<Tally> {
  claim every threshold in thresholds { result.any(row => row.threshold == threshold) }
  claim every row in result {
    thresholds.has(row.threshold) and counts(row, tracks, horizon)
  }

  claim every i in 1..result.size { result[i - 1].threshold < result[i].threshold }

  var distinct = thresholds.sorted_by(threshold => threshold)
  distinct.dedup()
  distinct.map(threshold => tally(tracks, threshold, horizon))
}

spec fn counts(row: Tally, tracks: [Track], horizon: Horizon) -> Bool {
  found = tracks.filter_map(track => outcome_of(track, row.threshold, horizon))
  warnings = found.filter_map(outcome => if outcome is :caught(_, days) { days } else { none })
  row.caught == found.count(outcome => outcome is :caught(_, _))
    and row.missed == found.count(outcome => outcome is :missed)
    and row.false_alarms == found.count(outcome => outcome is :false_alarm(_))
    and row.undecided == found.count(outcome => outcome is :undecided(_))
    and is_lower_median(row.days_of_warning, warnings)
}

spec fn is_lower_median(median: Int?, values: [Int]) -> Bool {
  middle = median else return values.size == 0
  2 * values.count(value => value < middle) < values.size
    and 2 * values.count(value => value > middle) <= values.size
}

fn tally(tracks: [Track], threshold: Probability, horizon: Horizon) -> Tally {
  claim identical(result.threshold, threshold) and counts(result, tracks, horizon)

  found = tracks.filter_map(track => outcome_of(track, threshold, horizon))
  warnings = found.filter_map(outcome => if outcome is :caught(_, days) { days } else { none })
  Tally {
    threshold,
    caught: warnings.size,
    missed: found.count(outcome => outcome is :missed),
    false_alarms: found.count(outcome => outcome is :false_alarm(_)),
    undecided: found.count(outcome => outcome is :undecided(_)),
    days_of_warning: lower_median(warnings),
  }
}

fn lower_median(values: [Int]) -> Int? {
  claim is_lower_median(result, values)

  if values.is_empty() { none } else { values.sorted()[(values.size - 1) / 2] }
}
