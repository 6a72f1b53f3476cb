// Replays past nights, and records the probability that each disk would have had on each of them.
import time { Date }
import ./counters { DiskName }
import ./failures { DiskFailure }
import ./forecast { Probability }
import ./history { Disk, History }
import ./lives { Life, are_in_order }
import ./model { Model }
import ./training { Horizon }

pub data Score { night: Date, probability: Probability }

// What the replay said of one disk, and what came of it. A replacement has a track of its own.
pub data Track {
  disk: DiskName,
  first_read: Date,
  last_read: Date,
  failed_on: Date?,
  scores: List<Score>,  // one for each night on which it was due a prediction, oldest first
}

pub data NoNights { from: Date }

pub NoNights is Shown {
  fn text(self) -> LogLine { "no readings on or after {@from}" }
}

// Returns a track for each disk that hadn't failed by `from`, in order of name and then of first
// reading. No threshold comes into it, so any number of them can be tried on the one replay.
pub fn replay(history: History, past: [DiskFailure], from: Date, horizon: Horizon) -> List<Track> {
  nights = history.days.keys().filter(day => day >= from).sorted()
  newest = nights.last() else fail NoNights { from }
  model = forecast.train(history.known_on(from), failures.known_on(past, from), horizon)

  var tracks = List<Track>()
  for name in history.disk_names() {
    own = failures.known_on(past, newest).filter(failure => failure.disk == name)
    tracks.append(tracks_of_name(model, name, history.lives_of(name), own, nights))
  }

  tracks.retain(track => not (track.failed_on is some(day) and day <= from))
  tracks
}

fn tracks_of_name(
  model: Model,
  name: DiskName,
  lives: [Life],
  past: [DiskFailure],
  nights: [Date],
) -> List<Track> {
  proved require are_in_order(lives)

  var tracks = List<Track>()
  for at, life in lives {
    var scores = List<Score>()
    for night in nights {
      known = due_on(night, name, lives, at, past) else continue
      scores.push(Score { night, probability: forecast.probability_of(model, known) })
    }

    tracks.push(Track {
      disk: name,
      first_read: life.first().day,
      last_read: life.latest().day,
      failed_on: failures.day_of(past, name, lives, at),
      scores,
    })
  }

  tracks
}

// Returns what was known of `lives[at]` on that night, if it was due a prediction then.
fn due_on(night: Date, name: DiskName, lives: [Life], at: Size, past: [DiskFailure]) -> Life? {
  require at < lives.size

  if lives.get(at + 1) is some(next) and next.first().day <= night { return none }
  disk = Disk { name, life: try lives[at].known_on(night) }
  if forecast.standing(disk, failures.known_on(past, night)) is :ready { disk.life } else { none }
}
