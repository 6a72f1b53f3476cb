import ./tracks { Score }
import ./samples { day }

// The disk is at 0.5 on the `listed` nights, and just under that on the others.
fn track_of(listed: [Int], failed: Int? = none, last_read: Int = 20) -> Track {
  Track {
    disk: "a",
    first_read: day(1),
    last_read: day(last_read),
    failed_on: failed.map(number => day(number)),
    scores: List.filled_by(30, i => Score {
      night: day(i + 1),
      probability: if listed.has(i + 1) { 0.5 } else { 0.4999 },
    }),
  }
}

fn judged(track: Track) -> Outcome? { outcome_of(track, 0.5, 5) }

test "a disk is caught by a listing from one day to the horizon before its failure" {
  expect judged(track_of([19], failed: 20)) == :caught(day(19), 1)
  expect judged(track_of([15], failed: 20)) == :caught(day(15), 5)
  expect judged(track_of([each(14, 20, 21)], failed: 20)) == :missed
}

test "its warning runs from the first listing within the horizon" {
  expect judged(track_of([8, 14, 17, 19], failed: 20)) == :caught(day(17), 3)
}

test "a disk that fails before it has a prediction is missed, even at a threshold of 0" {
  expect outcome_of(Track { ..track_of([], failed: 4), scores: [] }, 0.0, 5) == :missed
}

test "a listed disk is a false alarm once it's read the horizon after its first listing" {
  expect judged(track_of([15, 19])) == :false_alarm(day(15))
  expect judged(track_of([16, 19])) == :undecided(day(16))
  expect judged(track_of([25])) == :undecided(day(25))
}

test "a disk that neither failed nor was listed has no outcome" {
  expect judged(track_of([])) is none
}

test "the longest horizon doesn't overflow" {
  expect outcome_of(track_of([1], failed: 20), 0.5, Int.max_value()) == :caught(day(1), 19)
  expect outcome_of(track_of([1]), 0.5, Int.max_value()) == :undecided(day(1))
}

test "each distinct threshold has one tally, lowest first" {
  tracks = [track_of([18], failed: 20), track_of([3]), track_of([19]), track_of([])]
  expect tallies(tracks, [0.5, 1.0, 0.0, 0.5, -0.0], 5) == [
    Tally {
      threshold: 0.0,
      caught: 1,
      missed: 0,
      false_alarms: 3,
      undecided: 0,
      days_of_warning: 5,
    },
    Tally {
      threshold: 0.5,
      caught: 1,
      missed: 0,
      false_alarms: 1,
      undecided: 1,
      days_of_warning: 2,
    },
    Tally {
      threshold: 1.0,
      caught: 0,
      missed: 1,
      false_alarms: 0,
      undecided: 0,
      days_of_warning: none,
    },
  ]
}

test "the median is the lower of two middle values" {
  expect lower_median([]) is none
  expect lower_median([9, 1]) == 1
  expect lower_median([9, 1, 4]) == 4
  expect lower_median([9, 5, 1, 4]) == 4
}
