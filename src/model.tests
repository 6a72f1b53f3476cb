// These tests call the real Python.
import sim
import tasks

const healthy = Summary {
  reallocated_sectors: 0,
  newly_reallocated_sectors: 0,
  peak_pending_sectors: 0,
  power_on_hours: 9000,
  median_temperature: 35,
}

fn group(summary: Summary, failed: Size, survived: Size) -> List<Example> {
  List.filled(failed, Example { summary, failed_soon: true })
    + List.filled(survived, Example { summary, failed_soon: false })
}

test "disks that all look alike get the share of them that failed" {
  model = Model.train(group(healthy, failed: 3, survived: 97))
  expect (model.score(healthy) - 0.03).abs() < 1e-9
}

test "the model learns the failure rate that goes with each counter" {
  worn = each(
    Summary { ..healthy, reallocated_sectors: 200 },
    Summary { ..healthy, newly_reallocated_sectors: 20 },
    Summary { ..healthy, peak_pending_sectors: 16 },
    Summary { ..healthy, power_on_hours: 70_000 },
    Summary { ..healthy, median_temperature: 60 },
  )

  examples = group(healthy, failed: 100, survived: 4900) + group(worn, failed: 800, survived: 200)
  model = Model.train(examples)
  expect (model.score(healthy) - 0.02).abs() < 0.001
  expect (model.score(worn) - 0.8).abs() < 0.005
}

test "one failure among many survivors is learned, without certainty" {
  worn = Summary { ..healthy, reallocated_sectors: 500, peak_pending_sectors: 80 }
  examples = group(healthy, failed: 0, survived: 5000) + group(worn, failed: 1, survived: 0)
  model = Model.train(examples)
  expect 0.0 < model.score(healthy) < 0.001
  expect 0.5 < model.score(worn) < 0.99
}

// The best fit of a logistic model with an intercept expects as many failures as there were.
test "training finds the best fit for any examples" (
  failed: Summary,
  survived: Summary,
  others: List<Example>,
  unseen: Summary,
) {
  examples =
    group(failed, failed: 1, survived: 0) + group(survived, failed: 0, survived: 1) + others
  model = Model.train(examples)

  var expected_failures = 0.0
  for example in examples { expected_failures += model.score(example.summary) }
  expect (expected_failures - F64(examples.count(example => example.failed_soon))).abs() < 0.001
  expect 0.0 <= model.score(unseen) <= 1.0
}

test "an answer that isn't a probability never reaches the caller" {
  sim.allow_panics(1)
  answer = each(-0.001, 1.001, F64.infinity(), F64.infinity() * 0.0)
  expect score_answered_with(answer) fails tasks.StopReport { reason: :panic, .. }
  expect score_answered_with(0.0) == 0.0
  expect score_answered_with(1.0) == 1.0
}

fn score_answered_with(answer: F64) -> F64 {
  Logistic.score.answer_next(answer)
  tasks.isolated(() => Model.train(group(healthy, failed: 1, survived: 1)).score(healthy))
}
