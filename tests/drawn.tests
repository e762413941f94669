// Draws settings and readings for the random tests.

import baseline { Direction, DriftLimit, DriftRatio, Neighbors, Sensor, Timing, Tracker }
import random
import ./helpers { max_reading }

// Every number is small, so that readings often land exactly on a threshold or a timeout.
pub fn random_tracker(edit rng: random.Rng, least_drift: Int) -> Tracker {
  size = 1 + rng.below(4)
  sensors = List.filled_by(size, _ => {
    release = rng.below(5)
    Sensor {
      direction: Direction.all[rng.below(3)],
      threshold: release + 1 + rng.below(8),
      release,
      noise: rng.below(4),
      neighbors: random_neighbors(edit rng, size),
    }
  })

  Tracker.new(sensors, Timing {
    drift_limit: DriftLimit { counts: least_drift + rng.below(4), per_samples: 1 + rng.below(5) },
    stuck_timeout: 1 + rng.below(12),
    settle: 1 + rng.below(5),
    debounce: 1 + rng.below(3),
  })
}

pub fn random_neighbors(edit rng: random.Rng, size: Size) -> Neighbors {
  if rng.chance(0.5) {
    :everyone
  } else {
    :only(List.filled_by(rng.below(4), _ => rng.below(size)))
  }
}

// Takes a channel off a list, if there is one.
pub fn without(channel: Int, neighbors: Neighbors) -> Neighbors {
  :only(listed) = neighbors else return :everyone
  :only(listed.filter(other => other != channel))
}

// A new tracker like this one, in which most sensors with lists have a ratio, and leave themselves
// out.
pub fn with_ratios(tracker: Tracker, edit rng: random.Rng) -> Tracker {
  var sensors = copy tracker.sensors
  for channel, edit sensor in sensors {
    if sensor.neighbors is :everyone { continue }
    sensor.neighbors = without(channel, sensor.neighbors)
    sensor.drift_ratio = random_ratio(edit rng)
  }

  Tracker.new(sensors, tracker.timing)
}

pub fn random_ratio(edit rng: random.Rng) -> DriftRatio {
  DriftRatio { counts: random_term(edit rng), per_counts: random_term(edit rng) }
}

fn random_term(edit rng: random.Rng) -> Int {
  if rng.chance(0.2) { rng.between(997, 1000) } else { rng.between(1, 5) }
}

// Noisy readings around centers that jump now and then.
pub fn random_samples(edit rng: random.Rng, size: Size) -> List<List<Int>> {
  var centers = List.filled(size, 0)
  List.filled_by(300, _ => {
    for edit center in centers {
      if rng.chance(0.08) { center = rng.below(31) - 15 }
    }

    centers.map(center => center + rng.below(3))
  })
}

// Its distances are a few times `unit`, and now and then a setting is the largest that's allowed.
// It may have enough channels for their drifts to add up to more than an Int holds.
pub fn large_tracker(edit rng: random.Rng, unit: Int) -> Tracker {
  size = rng.between(1, 12)
  sensors = List.filled_by(size, _ => {
    threshold = or_largest(rng.between(1, 12) * unit, edit rng)
    Sensor {
      direction: Direction.all[rng.below(3)],
      threshold,
      release: min(rng.below(5) * unit, threshold - 1),
      noise: or_largest(rng.below(4) * unit, edit rng),
      neighbors: random_neighbors(edit rng, size),
    }
  })

  Tracker.new(sensors, Timing {
    drift_limit: DriftLimit {
      counts: min(rng.below(4 * unit), 1 << 45),
      per_samples: [1, 3, rng.between(1, 1 << 45), 1 << 45][rng.below(4)],
    },
    stuck_timeout: or_largest(rng.between(1, 40), edit rng),
    settle: or_largest(rng.between(1, 12), edit rng),
    debounce: or_largest(rng.between(1, 8), edit rng),
  })
}

pub fn or_largest(usual: Int, edit rng: random.Rng) -> Int {
  if rng.chance(0.1) { Int.max_value() } else { usual }
}

// Random samples, in steps of about `unit`. A channel's lie around 0, or one end of the range of
// readings, or anywhere in between.
pub fn large_samples(edit rng: random.Rng, size: Size, unit: Int) -> List<List<Int>> {
  origins = List.filled_by(size, _ => {
    [0, -max_reading, max_reading, rng.between(-max_reading, max_reading)][rng.below(4)]
  })

  random_samples(edit rng, size).map(small => List.filled_by(size, at => {
    reading = i128(small[at]) * unit + origins[at] + rng.between(-1, 1)
    Int(max(min(reading, max_reading), -max_reading))
  }))
}
