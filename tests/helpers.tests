import baseline { DriftLimit, Report, Sensor, Timing, Tracker }

pub const max_reading = (1 << 62) - 1

pub const pad = Sensor { direction: :up, threshold: 50, release: 20, noise: 6 }

pub const timing = Timing {
  drift_limit: DriftLimit { counts: 1, per_samples: 2 },
  stuck_timeout: 1000,
  settle: 5,
}

// With this drift limit, a pad's margin is 20.
pub const slow = Timing {
  drift_limit: DriftLimit { counts: 1, per_samples: 5 },
  stuck_timeout: 100_000,
  settle: 20,
}

// Two pads that borrow from `:everyone`. With a list, the first lists the second, which lists
// nobody.
pub fn two_pads(has_list: Bool) -> List<Sensor> {
  if not has_list { return [pad, pad] }
  [Sensor { ..pad, neighbors: :only([1]) }, Sensor { ..pad, neighbors: :only([]) }]
}

// A tracker whose baselines all start at 0.
pub fn at_zero(sensors: [Sensor], with_timing: Timing = slow) -> Tracker {
  var tracker = Tracker.new(sensors, with_timing)
  _ = tracker.update(sensors.map(_ => 0))
  tracker
}

// A tracker with one such sensor for each of its first readings.
pub fn started(readings: [Int], sensor: Sensor = pad, with_timing: Timing = timing) -> Tracker {
  var tracker = Tracker.new(List.filled(readings.size, sensor), with_timing)
  _ = tracker.update(readings)
  tracker
}

// Repeats a sample, and returns the last measurements with all that the reports listed.
pub fn hold(edit tracker: Tracker, readings: [Int], samples: Int) -> Report {
  var whole = Report { measurements: [], changes: [], rezeroings: [] }
  for _ in 0..samples {
    report = tracker.update(readings)
    whole.measurements = report.measurements
    whole.changes += report.changes
    whole.rezeroings += report.rezeroings
    whole.ran_out += report.ran_out
  }

  whole
}

// Repeats a sample, and returns what channel 0 then reads.
pub fn weigh(edit tracker: Tracker, readings: [Int], samples: Int) -> Int {
  hold(edit tracker, readings, samples).measurements[0].corrected
}
