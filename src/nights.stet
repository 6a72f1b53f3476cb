// Replays past nights, and records the probability that each disk would have had on each of them.
import time { Date }
import ./counters { DiskName }
import ./dates { is_rising }
import ./failures { DiskFailure }
import ./forecast { Untrainable }
import ./history { Disk, History }
import ./lives { Life, are_in_order, are_split }
import ./model { Logistic, Model }
import ./tracks {
  Score, Track, are_apart, are_scored, has_each, is_due_on, is_in_order, is_track, known_readings,
  known_so_far,
}
import ./training { Horizon }

pub data NoNights { from: Date }

pub NoNights is Shown {
  fn text(self) -> LogLine { "no readings on or after {@from}" }
}

// Returns a track for each disk that hadn't failed by `from`, in order of name and then of first
// reading. No threshold comes into it, so any number of them can be tried on the one replay.
pub fn replay(history: History, past: [DiskFailure], from: Date, horizon: Horizon) -> List<Track> {
  spec taught = training.examples(history.known_on(from), failures.known_on(past, from), horizon)
  spec has_nights = any day, _ in history.days { day >= from }

  // There's only one model, and it's trained on what was known on the first date.
  claim Logistic.train.calls.size <= 1
  claim before Logistic.train(examples) { examples == taught }

  // It only fails if there's no night, if there's too little to learn from, or if Python does.
  claim (fails NoNights) == not has_nights
  claim (fails Untrainable) == (has_nights and not forecast.has_both_outcomes(taught))
  claim if fails {
    Logistic.train failed _ or Logistic.score failed _ or fails NoNights or fails Untrainable
  }

  // The tracks are those of this history, without the failures that are dated after its end.
  claim before tracks_of_all(_, whole, known, first) {
    identical(whole, history)
      and first == from
      and history.newest_day() is some(newest)
      and known == failures.known_on(past, newest)
  }

  claim if succeeds { last tracks_of_all returned all and identical(result, all) }

  newest = history.newest_day() else fail NoNights { from }
  if newest < from { fail NoNights { from } }
  model = forecast.train(history.known_on(from), failures.known_on(past, from), horizon)
  tracks_of_all(model, history, failures.known_on(past, newest), from)
}

fn tracks_of_all(model: Model, history: History, past: [DiskFailure], from: Date) -> List<Track> {
  // Every disk has one track, unless it had failed by `from`.
  claim if succeeds {
    are_apart(result) and every name in history.disk_names() {
      has_each(result, name, history.lives_of(name), past, from)
    }
  }

  // Each is just what `track_of` made of a real disk, over the history's days from `from` on.
  claim before track_of(_, name, lives, _, known, nights) {
    lives == history.lives_of(name) and known == past and nights == history.days_from(from)
  }

  claim if succeeds {
    every track in result {
      not has_failed_by(track, from) and any track_of returned made { identical(made, track) }
    }
  }

  nights = history.days_from(from)
  names = history.disk_names()
  var found = List<Track>()
  for done, name in names {
    invariant every earlier in names[..done] {
      has_each(found, earlier, history.lives_of(earlier), past, from)
    }

    invariant every track in found { done > 0 and track.disk <= names[done - 1] }

    found.append(tracks_of_name(model, name, history.lives_of(name), past, from, nights))
  }

  found
}

fn tracks_of_name(
  model: Model,
  name: DiskName,
  lives: [Life],
  past: [DiskFailure],
  from: Date,
  nights: [Date],
) -> List<Track> {
  proved require are_in_order(lives), are_split(lives), is_rising(nights)

  claim if succeeds {
    are_apart(result) and has_each(result, name, lives, past, from)
  }

  claim if succeeds {
    every track in result {
      track.disk == name
        and not has_failed_by(track, from)
        and any track_of returned made { identical(made, track) }
    }
  }

  var all = List<Track>()
  for at in 0..lives.size {
    invariant all.size == at and every i, track in all {
      track.disk == name and is_track(track, lives, i, past, nights)
    }

    all.push(track_of(model, name, lives, at, past, nights))
  }

  prove are_apart(all)
  all.filter(track => not has_failed_by(track, from))
}

fn has_failed_by(track: Track, date: Date) -> Bool {
  claim result == (track.failed_on is some(day) and time.days_between(day, date) >= 0)

  track.failed_on is some(day) and day <= date
}

fn track_of(
  model: Model,
  name: DiskName,
  lives: [Life],
  at: Size,
  past: [DiskFailure],
  nights: [Date],
) -> Track {
  require at < lives.size
  proved require are_in_order(lives), are_split(lives), is_rising(nights)

  claim if succeeds {
    result.disk == name and is_track(result, lives, at, past, nights)
  }

  claim if succeeds { is_in_order(result) }
  claim if succeeds { are_scored(result.scores, lives, Logistic.score.calls) }

  // Each night goes through the failures, so it's only given those of this name.
  own = past.filter(failure => failure.disk == name)
  var scores = List<Score>()
  for night in nights {
    known = due_on(night, name, lives, at, own) else continue
    scores.push(Score { night, probability: forecast.probability_of(model, known) })
  }

  Track {
    disk: name,
    first_read: lives[at].first().day,
    last_read: lives[at].latest().day,
    failed_on: failures.day_of(past, name, lives, at),
    scores,
  }
}

// Returns what was known of `lives[at]` on that night, if it was due a prediction then.
fn due_on(night: Date, name: DiskName, lives: [Life], at: Size, past: [DiskFailure]) -> Life? {
  require at < lives.size
  proved require are_in_order(lives), are_split(lives)

  spec known = known_readings(lives, night)
  claim (result is not none) == is_due_on(night, name, lives, at, past)
  claim if result is some(life) {
    life.readings.size >= 7
      and known.size >= 7
      and life.readings[life.readings.size - 7..] == known[known.size - 7..]
  }

  if lives.get(at + 1) is some(next) and next.first().day <= night { return none }
  disk = Disk { name, life: try lives[at].known_on(night) }
  proof known_so_far(lives, at, night, disk.life.readings.size)
  if forecast.standing(disk, failures.known_on(past, night)) is :ready { disk.life } else { none }
}
