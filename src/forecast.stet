// Decides which disks get a prediction, asks the model for each, and picks the ones to list.
import time { Date }
import ./counters { DiskName }
import ./failures { DiskFailure }
import ./history { Disk, History }
import ./lives { Life }
import ./model { Example, Logistic, Model }
import ./training { Horizon }
import ./week

pub type Probability = F64 where 0.0 <= it <= 1.0, "has to be from 0 to 1"

pub data Prediction { disk: DiskName, last_read: Date, probability: Probability }

// A disk that's `waiting` doesn't have its week of readings yet. One that's `gone` is on the list
// of failures, and hasn't been read since.
pub type Standing = ready | waiting | gone

pub type Untrainable = no_failures(Horizon) | no_survivors(Horizon)

pub Untrainable is Shown {
  fn text(self) -> LogLine {
    match self {
      :no_failures(days) =>
        "can't train: no listed failure came within {days} days of a week of readings"
      :no_survivors(days) =>
        "can't train: no disk is known to have lasted {days} days after its first week of readings"
    }
  }
}

// A disk is due a prediction from its seventh day of readings since it was replaced, unless it's
// listed as having failed on or after the day of its last one.
pub spec fn is_due(disk: Disk, past: [DiskFailure]) -> Bool {
  disk.life.readings.size >= 7 and every failure in past {
    failure.disk != disk.name or failure.date < disk.life.latest().day
  }
}

pub fn standing(disk: Disk, past: [DiskFailure]) -> Standing {
  claim (result is :ready) == is_due(disk, past)

  // A disk that's short of its week is never passed over in silence, unless it has failed.
  claim (result is :gone) == any failure in past {
    failure.disk == disk.name
      and failure.date >= disk.life.latest().day
      and failure.date > disk.life.first().day
  }

  if failures.is_gone(past, disk.name, disk.life) { return :gone }
  if disk.life.readings.size < week.days { :waiting } else { :ready }
}

spec fn are_scored(
  predictions: [Prediction],
  disks: [Disk],
  calls: [CallOf<Logistic.score>],
) -> Bool {
  predictions.size == disks.size and calls.size == disks.size and every i, call in calls {
    readings = disks[i].life.readings
    readings.size >= 7
      and week.sums_up(call.args.summary, readings[readings.size - 7..])
      and call.result is some(score)
      and is_rounded(predictions[i].probability, score)
  }
}

pub spec fn is_rounded(probability: F64, score: F64) -> Bool {
  (probability - score).abs() <= 0.000050001
}

pub spec fn has_both_outcomes(examples: [Example]) -> Bool {
  examples.any(example => example.failed_soon) and examples.any(example => not example.failed_soon)
}

pub fn predict(history: History, past: [DiskFailure], horizon: Horizon) -> List<Prediction> {
  spec due = history.disks().filter(disk => is_due(disk, past))

  // Each disk that's due a prediction gets exactly one, and no other disk gets any.
  claim if succeeds {
    result.size == due.size and every i, disk in due {
      result[i].disk == disk.name and result[i].last_read == disk.life.latest().day
    }
  }

  claim if succeeds { is_by_name(result) }

  // Each probability is the model's answer for that disk's own last seven readings. So a new disk
  // is never judged by those of the one that it replaced.
  claim if succeeds { are_scored(result, due, Logistic.score.calls) }

  // There's only one model, and it's trained on this history.
  claim Logistic.train.calls.size <= 1
  claim before Logistic.train(examples) { examples == training.examples(history, past, horizon) }

  // It only fails if Python does, or if a disk is due and there's too little to learn from.
  claim if fails {
    Logistic.train failed _ or Logistic.score failed _ or fails Untrainable
  }

  claim (fails Untrainable)
    == (due.size > 0 and not has_both_outcomes(training.examples(history, past, horizon)))

  if not history.disks().any(disk => standing(disk, past) is :ready) { return [] }
  model = train(history, past, horizon)

  // These hold a copy of most of the history, so they wait until training has freed its examples.
  var ready = history.disks()
  ready.retain(disk => standing(disk, past) is :ready)

  // Stating the order here saves the prover a long search.
  prove every j in 0..ready.size {
    every i in 0..j { ready[i].name < ready[j].name }
  }

  var predictions = List<Prediction>()
  for at, disk in ready {
    invariant are_scored(predictions, ready[..at], Logistic.score.calls)

    probability = probability_of(model, disk.life)
    predictions.push(Prediction { disk: disk.name, last_read: disk.life.latest().day, probability })
  }

  predictions
}

pub fn train(history: History, past: [DiskFailure], horizon: Horizon) -> Model {
  examples = training.examples(history, past, horizon)
  if not examples.any(example => example.failed_soon) { fail Untrainable.no_failures(horizon) }
  if examples.all(example => example.failed_soon) { fail Untrainable.no_survivors(horizon) }
  Model.train(examples)
}

pub fn probability_of(model: Model, life: Life) -> Probability {
  proved require life.readings.size >= week.days

  to_four_places(model.score(week.summarize(life.readings)))
}

// The number that's compared with the threshold has to be the one that's printed, or a disk could
// be shown at 0.5000 and still be left off the list for 0.5.
pub fn to_four_places(score: Probability) -> Probability {
  claim is_rounded(result, score)

  (score * 10_000.0).round() / 10_000.0
}

// No disk is there twice, either.
spec fn is_by_name(predictions: [Prediction]) -> Bool {
  every j in 0..predictions.size {
    every i in 0..j { predictions[i].disk < predictions[j].disk }
  }
}

// Returns the disks to list.
pub fn listed(predictions: [Prediction], threshold: Probability) -> List<Prediction> {
  claim every prediction in predictions {
    result.has(prediction) == (prediction.probability >= threshold)
  }

  // None is added or repeated.
  claim is_permutation(result, predictions.filter(given => given.probability >= threshold))

  // The likeliest to fail come first.
  claim every j in 0..result.size {
    every i in 0..j { result[i].probability >= result[j].probability }
  }

  // Those that tie stay in the order of their names.
  claim if is_by_name(predictions) {
    every j in 0..result.size {
      every i in 0..j {
        result[i].probability > result[j].probability or result[i].disk < result[j].disk
      }
    }
  }

  predictions
    .filter(prediction => prediction.probability >= threshold)
    .sorted_by(prediction => -prediction.probability)
}
