import ./counters { CounterFile, Counters }
import ./samples { counters_of, day, dead_and_sound, dead_failure, history_from }

const past: List<DiskFailure> = [dead_failure(21)]

// "sound" runs for 40 days, and "dead" fails on day 21.
fn shop() -> History {
  history_from(List.filled_by(40, i => dead_and_sound(i + 1, fails_on: 21)))
}

// Adds a reading of the disk "new" to the shop on each of these days.
fn shop_with(numbers: [Size], reading: fn(Size) -> Counters) -> History {
  var history = shop()
  for number in numbers {
    var disks = history.days[day(number)]
    disks["new"] = reading(number)
    history.record(CounterFile { day: day(number), disks })
  }

  history
}

fn predicted_disks(history: History, failed: [DiskFailure] = past) -> List<Text> {
  predict(history, failed, 10).map(prediction => prediction.disk)
}

test "a prediction takes seven separate days, which needn't be in a row" {
  expect predicted_disks(shop_with([1, 2, 3, 4, 5, 6, 6, 6], n => counters_of(n))) == ["sound"]
  expect predicted_disks(shop_with([1, 2, 3, 5, 8, 13, 21], n => counters_of(n)))
    == ["new", "sound"]
}

test "a replacement waits for a week of its own" {
  numbers: List<Size> = [20, 21, 22, 23, 24, 25, 26, 30, 31, 32, 33, 34, 35, 36]
  expect predicted_disks(shop_with(numbers[..13], n => counters_of(n % 30))) == ["sound"]
  expect predicted_disks(shop_with(numbers, n => counters_of(n % 30))) == ["new", "sound"]
}

test "a replacement gets the same probability, however worn the disk before it was" {
  reallocated = each(0, 5, 900)
  numbers: List<Size> = [30, 31, 32, 33, 34, 35, 36, 37, 38, 39, 40]
  replaced = shop_with(numbers, n => if n < 34 {
    counters_of(9000, reallocated, pending: 50)
  } else {
    counters_of(n)
  })

  expect predict(replaced, past, 10)
    == predict(shop_with(numbers[4..], n => counters_of(n)), past, 10)
}

test "a disk that's wearing out is likelier to fail than a sound one" {
  history =
    shop_with([34, 35, 36, 37, 38, 39, 40], n => counters_of(24 * n, reallocated: 50 * (n - 34)))

  expect listed(predict(history, past, 10), 0.5).map(prediction => prediction.disk) == ["new"]
}

test "a failed disk gets no prediction, unless it's read again afterward" {
  expect predicted_disks(shop(), [dead_failure(20)]) == ["sound"]
  expect predicted_disks(shop(), [dead_failure(19)]) == ["dead", "sound"]
}

test "the model needs a failure and a survivor, but only once a disk is ready" {
  expect predict(shop(), [], 10) fails Untrainable.no_failures(10)
  expect predict(shop(), past, 34) fails Untrainable.no_survivors(34)
  expect predict(History(), [], 10) == []
}

test "a probability is exactly the number that's printed for it" {
  for step in 0..=30_000 {
    probability = to_four_places(F64(step) / 30_000.0)
    expect probability.to_fixed(4).to_float() == probability
    expect (probability - F64(step) / 30_000.0).abs() <= 0.00005
  }
}

test "a disk right at the threshold is listed, and the likeliest come first" {
  chances: List<(Text, Probability)> = [
    ("a", 0.5),
    ("b", 0.4999),
    ("c", 1.0),
    ("d", 0.0),
    ("e", 0.5),
  ]
  all = chances.map(((disk, probability)) => Prediction { disk, last_read: day(1), probability })
  expect listed(all, 0.5).map(prediction => prediction.disk) == ["c", "a", "e"]
  expect listed(all, 1.0).size == 1
  expect listed(all, 0.0).size == 5
}
