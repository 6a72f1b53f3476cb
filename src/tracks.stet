// What a replay records of each disk, and the terms in which nights.stet claims that it's right.
// Throughout, `lives` are all of the disks that have had one name.
import time { Date }
import ./counters { DiskName }
import ./failures { DiskFailure, belongs_to, is_earliest, own_failures }
import ./forecast { Probability }
import ./lives { Life, Reading, are_in_order, has_fallen }
import ./model { Logistic }
import ./week

pub data Score { night: Date, probability: Probability }

// What the replay said of one disk, and what came of it. A replacement has a track of its own.
pub data Track {
  disk: DiskName,
  first_read: Date,
  last_read: Date,
  failed_on: Date?,
  scores: List<Score>,  // one for each night on which it was due a prediction, oldest first
}

pub spec fn known_readings(lives: [Life], night: Date) -> [Reading] {
  lives.flat_map(life => life.readings).filter(reading => reading.day <= night)
}

// Whether `lives[at]` was due a prediction on a night. Nothing that's dated later comes into it.
pub spec fn is_due_on(
  night: Date,
  name: DiskName,
  lives: [Life],
  at: Size,
  past: [DiskFailure],
) -> Bool {
  known = known_readings(lives, night)
  has_name_on(night, lives, at)
    and known.size >= 7
    and (every i in known.size - 6..known.size { not has_fallen(known[i - 1], known[i]) })
    and every failure in past {
      failure.disk != name or not (known[known.size - 1].day <= failure.date <= night)
    }
}

// A disk has its name from its first reading until its replacement's.
spec fn has_name_on(night: Date, lives: [Life], at: Size) -> Bool {
  at < lives.size
    and lives[at].first().day <= night
    and (at + 1 == lives.size or night < lives[at + 1].first().day)
}

// Each probability is the model's answer for the last seven readings that were known that night.
pub spec fn are_scored(scores: [Score], lives: [Life], calls: [CallOf<Logistic.score>]) -> Bool {
  scores.size == calls.size and every i, call in calls {
    known = known_readings(lives, scores[i].night)
    known.size >= 7
      and week.sums_up(call.args.summary, known[known.size - 7..])
      and call.result is some(answer)
      and forecast.is_rounded(scores[i].probability, answer)
  }
}

// Settles the track of `lives[at]`, apart from its probabilities.
pub spec fn is_track(
  track: Track,
  lives: [Life],
  at: Size,
  past: [DiskFailure],
  nights: [Date],
) -> Bool {
  at < lives.size
    and track.first_read == lives[at].first().day
    and track.last_read == lives[at].latest().day
    and is_earliest(track.failed_on, own_failures(past, track.disk, lives, lives[at]))
    and track.scores.map(score => score.night)
      == nights.filter(night => is_due_on(night, track.disk, lives, at, past))
}

// Each of `lives` has a track, unless it had failed by `from`.
pub spec fn has_each(
  tracks: [Track],
  name: DiskName,
  lives: [Life],
  past: [DiskFailure],
  from: Date,
) -> Bool {
  every life in lives {
    (any track in tracks { track.disk == name and track.first_read == life.first().day })
      or any failure in past {
        failure.date <= from and belongs_to(failure, name, lives, life)
      }
  }
}

// No disk has two tracks, and none has a score from a night when its replacement had the name.
pub spec fn are_apart(tracks: [Track]) -> Bool {
  every j in 0..tracks.size {
    every i in 0..j { is_before(tracks[i], tracks[j]) }
  }
}

spec fn is_before(track: Track, later: Track) -> Bool {
  track.disk < later.disk
    or (track.disk == later.disk
      and track.first_read < later.first_read
      and every score in track.scores { score.night < later.first_read })
}

// The scores are oldest first, and none is from before the disk's first reading.
pub spec fn is_in_order(track: Track) -> Bool {
  every j in 0..track.scores.size {
    track.first_read <= track.scores[j].night
      and every i in 0..j { track.scores[i].night < track.scores[j].night }
  }
}

// On any night, what's known is all of the earlier disks and the start of the current one.
pub proof fn known_so_far(lives: [Life], at: Size, night: Date, count: Size) {
  require are_in_order(lives), has_name_on(night, lives, at), count <= lives[at].readings.size
  require every i, reading in lives[at].readings { (i < count) == (reading.day <= night) }

  claim known_readings(lives, night)
    == lives[..at].flat_map(life => life.readings) + lives[at].readings[..count]

  earlier = lives[..at].flat_map(life => life.readings)
  later = lives[at + 1..].flat_map(life => life.readings)
  own = lives[at].readings

  // The night divides these four pieces in the middle.
  prove lives.flat_map(life => life.readings) == earlier + own[..count] + own[count..] + later
  filter_all(earlier + own[..count], reading => reading.day <= night)
  filter_none(own[count..] + later, reading => reading.day <= night)
  filter_join(earlier + own[..count], own[count..] + later, reading => reading.day <= night)
}
