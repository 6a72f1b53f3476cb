import ./counters { Counters }
import ./forecast { Probability }
import ./samples { Shop, counters_of, day, dead_and_sound, dead_failure, history_from }

// "dead" fails on day 10, and "sound" runs to day 30. The disk "a" is read when `reading` says so.
fn tracks_of_a(from: Int, failed: [Int], reading: fn(Size) -> Counters?) -> List<Track> {
  var history = History()
  for number in 1..=30 {
    var file = dead_and_sound(number)
    if reading(number) is some(counters) { file.disks["a"] = counters }
    if number != 15 { history.record(file) }
  }

  past = failed.map(number => DiskFailure { date: day(number), disk: "a" }) + [dead_failure()]
  replay(history, past, day(from), 3).filter(track => track.disk == "a")
}

fn nights_of(tracks: [Track]) -> List<List<Int>> {
  tracks.map(track => track.scores.map(score => time.days_between(day(0), score.night)))
}

test "the nights are the history's days from the first date on, which needn't be one of them" {
  expect nights_of(tracks_of_a(14, [19], n => if n < 19 { counters_of(n) } else { none }))
    == [[14, 16, 17, 18]]
  expect nights_of(tracks_of_a(15, [19], n => if n < 19 { counters_of(n) } else { none }))
    == [[16, 17, 18]]
  expect nights_of(tracks_of_a(30, [], n => counters_of(n))) == [[30]]
}

test "a disk that stops reporting is scored until its replacement is read, which waits a week" {
  tracks = tracks_of_a(18, [], n => if 19 <= n <= 21 { none } else { counters_of(n % 22) })
  expect nights_of(tracks) == [[18, 19, 20, 21], [28, 29, 30]]
  expect tracks.map(track => (track.first_read, track.last_read))
    == [(day(1), day(18)), (day(22), day(30))]
}

test "a failed disk that's read again is scored again, and its earliest failure counts" {
  tracks = tracks_of_a(24, [29, 26], n => if n == 27 { none } else { counters_of(n) })
  expect nights_of(tracks) == [[24, 25, 28, 30]]
  expect tracks[0].failed_on == day(26)
}

test "a disk that had failed by the first date is left out, but its replacement isn't" {
  expect tracks_of_a(20, [20], n => counters_of(n % 20)).map(track => track.first_read) == [day(20)]
  expect tracks_of_a(19, [20], n => counters_of(n % 20)).map(track => track.failed_on)
    == [day(20), none]
}

test "a failure after the newest day is ignored" {
  expect tracks_of_a(20, [30], n => counters_of(n))[0].failed_on == day(30)
  expect tracks_of_a(20, [31], n => counters_of(n))[0].failed_on is none
}

test "it needs a night, and then a model, even if no disk is due a prediction" {
  history = samples.history_of([(1, counters_of(24))])
  expect replay(history, [], day(2), 3) fails NoNights { from: day(2) }
  expect replay(History(), [], day(1), 3) fails NoNights { from: day(1) }
  expect replay(history, [], day(1), 3) fails forecast.Untrainable.no_failures(3)
}

type FirstDay = Int where 10 <= it <= 20

// Each disk's name, first reading and probability on one night.
fn list_on(night: Date, tracks: [Track]) -> List<(Text, Date, Probability)> {
  tracks.filter_map(track => {
    score = try track.scores.first_where(score => score.night == night)
    (Text(track.disk), track.first_read, score.probability)
  })
}

test "no night's list changes when all that's dated after it is taken away" (
  shop: Shop,
  first: FirstDay,
) {
  files = shop.files()
  if files.all(file => file.day < day(first)) { return }

  whole = replay(history_from(files), shop.past(), day(first), 3)
  for at, file in files {
    if file.day < day(first) { continue }
    past = shop.past().filter(failure => failure.date <= file.day)
    cut = replay(history_from(files[..at + 1]), past, day(first), 3)
    expect list_on(file.day, cut) == list_on(file.day, whole)
  }
}

test "each night's list is what predict's rules give, with the first date's model" (
  shop: Shop,
  first: FirstDay,
) {
  files = shop.files()
  from = day(first)
  if files.all(file => file.day < from) { return }

  tracks = replay(history_from(files), shop.past(), from, 3)
  model = forecast.train(
    history_from(files.filter(file => file.day <= from)),
    shop.past().filter(failure => failure.date <= from),
    3,
  )

  for at, file in files {
    history = history_from(files[..at + 1])
    past = shop.past().filter(failure => failure.date <= file.day)
    var expected = List<(Text, Date, Probability)>()
    for disk in history.disks() {
      first_read = disk.life.first().day
      has_failed =
        past.any(failure => failure.disk == disk.name and first_read < failure.date <= from)
      if file.day >= from and not has_failed and forecast.standing(disk, past) is :ready {
        expected.push((disk.name, first_read, forecast.probability_of(model, disk.life)))
      }
    }

    expect list_on(file.day, tracks) == expected
  }
}
