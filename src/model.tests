// These tests call the real Python.
import random
import sim
import tasks

const healthy = Summary {
  reallocated_sectors: 0,
  newly_reallocated_sectors: 0,
  peak_pending_sectors: 0,
  power_on_hours: 9000,
  median_temperature: 35,
}

fn group(summary: Summary, failed: Size, survived: Size) -> List<Example> {
  List.filled(failed, Example { summary, failed_soon: true })
    + List.filled(survived, Example { summary, failed_soon: false })
}

test "disks that all look alike get the share of them that failed" {
  model = Model.train(group(healthy, failed: 3, survived: 97))
  expect (model.score(healthy) - 0.03).abs() < 1e-9
}

test "the model learns the failure rate that goes with each counter" {
  worn = each(
    Summary { ..healthy, reallocated_sectors: 200 },
    Summary { ..healthy, newly_reallocated_sectors: 20 },
    Summary { ..healthy, peak_pending_sectors: 16 },
    Summary { ..healthy, power_on_hours: 70_000 },
    Summary { ..healthy, median_temperature: 60 },
  )

  examples = group(healthy, failed: 100, survived: 4900) + group(worn, failed: 800, survived: 200)
  model = Model.train(examples)
  expect (model.score(healthy) - 0.02).abs() < 0.001
  expect (model.score(worn) - 0.8).abs() < 0.005
}

test "one failure among many survivors is learned, without certainty" {
  worn = Summary { ..healthy, reallocated_sectors: 500, peak_pending_sectors: 80 }
  examples = group(healthy, failed: 0, survived: 5000) + group(worn, failed: 1, survived: 0)
  model = Model.train(examples)
  expect 0.0 < model.score(healthy) < 0.001
  expect 0.5 < model.score(worn) < 0.99
}

// The best fit of a logistic model with an intercept expects as many failures as there were.
test "training finds the best fit for any examples" (
  failed: Summary,
  survived: Summary,
  others: List<Example>,
  unseen: Summary,
) {
  examples =
    group(failed, failed: 1, survived: 0) + group(survived, failed: 0, survived: 1) + others
  model = Model.train(examples)

  var expected_failures = 0.0
  for example in examples { expected_failures += model.score(example.summary) }
  expect (expected_failures - F64(examples.count(example => example.failed_soon))).abs() < 0.001
  expect 0.0 <= model.score(unseen) <= 1.0
}

test "a reading far outside the examples gets a probability, and not an overflow" {
  warmer = Summary { ..healthy, median_temperature: 36 }
  examples = group(healthy, failed: 0, survived: 2000) + group(warmer, failed: 2000, survived: 0)
  model = Model.train(examples)
  expect model.score(Summary { ..healthy, median_temperature: Int.min_value() }) < 1e-9
  expect model.score(Summary { ..healthy, median_temperature: Int.max_value() }) > 1.0 - 1e-9
}

// A plain version of the model. It has the same features as model.py, but is fitted another way.
fn plain_features(summary: Summary) -> List<F64> {
  warmth = F64(summary.median_temperature - 35) / 10.0
  [
    1.0,
    (1.0 + F64(summary.reallocated_sectors)).ln(),
    (1.0 + F64(summary.newly_reallocated_sectors)).ln(),
    (1.0 + F64(summary.peak_pending_sectors)).ln(),
    (1.0 + F64(summary.power_on_hours) / (365.25 * 24.0)).ln(),
    (warmth + (warmth * warmth + 1.0).sqrt()).ln(),
  ]
}

fn plain_score(weights: [F64], features: [F64]) -> F64 {
  var log_odds = 0.0
  for i, weight in weights { log_odds += weight * features[i] }
  1.0 / (1.0 + (-log_odds).exp())
}

// Moves one weight at a time, by a step that's too short to overshoot, until every slope is flat.
fn plain_fit(examples: [Example]) -> List<F64> {
  rows = examples.map(example => plain_features(example.summary))
  var weights = List.filled(6, 0.0), steepest = 1.0
  while steepest > 1e-7 {
    steepest = 0.0
    for i in 0..6 {
      penalty = if i == 0 { 0.0 } else { 1.0 }
      var slope = penalty * weights[i], most_curvature = penalty
      for at, row in rows {
        outcome = if examples[at].failed_soon { 1.0 } else { 0.0 }
        slope += (plain_score(weights, row) - outcome) * row[i]
        most_curvature += row[i] * row[i] / 4.0
      }

      weights[i] -= slope / most_curvature
      steepest = max(steepest, slope.abs())
    }
  }

  weights
}

fn random_summary(edit rng: random.Rng) -> Summary {
  Summary {
    reallocated_sectors: rng.below(3) * rng.below(200),
    newly_reallocated_sectors: rng.below(3) * rng.below(20),
    peak_pending_sectors: rng.below(3) * rng.below(20),
    power_on_hours: rng.below(70_000),
    median_temperature: 10 + rng.below(50),
  }
}

// The tolerance is the last place that's printed.
test "Python gives the same probabilities as a plain fit" (seed: u64) {
  var rng = random.new(seed), examples = List<Example>()
  for at in 0..20 {
    examples.push(Example { summary: random_summary(edit rng), failed_soon: at < 6 })
  }

  model = Model.train(examples)
  weights = plain_fit(examples)
  for _ in 0..10 {
    summary = random_summary(edit rng)
    expect (model.score(summary) - plain_score(weights, plain_features(summary))).abs() < 0.0001
  }
}

test "an answer that isn't a probability never reaches the caller" {
  sim.allow_panics(1)
  answer = each(-0.001, 1.001, F64.infinity(), F64.infinity() * 0.0)
  expect score_answered_with(answer) fails tasks.StopReport { reason: :panic, .. }
  expect score_answered_with(0.0) == 0.0
  expect score_answered_with(1.0) == 1.0
}

fn score_answered_with(answer: F64) -> F64 {
  Logistic.score.answer_next(answer)
  tasks.isolated(() => Model.train(group(healthy, failed: 1, survived: 1)).score(healthy))
}
