import baseline { DriftLimit, DriftRatio, Report, Rezeroing, Sensor, Timing, Tracker }

pub const max_reading = (1 << 62) - 1

pub const pad = Sensor { direction: :up, threshold: 50, release: 20, noise: 6 }

pub const timing = Timing {
  drift_limit: DriftLimit { counts: 1, per_samples: 2 },
  stuck_timeout: 1000,
  settle: 5,
}

// With this drift limit, a pad's margin is 20.
pub const slow = Timing {
  drift_limit: DriftLimit { counts: 1, per_samples: 5 },
  stuck_timeout: 100_000,
  settle: 20,
}

pub const fast = with_limit(slow, 10, 1)

// With this drift limit, a pad's margin is still 20.
pub const brief = Timing { ..with_limit(slow, 1, 1), stuck_timeout: 100 }

pub fn with_limit(base: Timing, counts: Int, per_samples: Int) -> Timing {
  Timing { ..base, drift_limit: DriftLimit { counts, per_samples } }
}

pub const alone = Sensor { ..pad, neighbors: :only([]) }

// A pad that lists these neighbors, and drifts at this ratio to them.
pub fn borrower(listed: [Int], counts: Int = 1, per_counts: Int = 1) -> Sensor {
  Sensor { ..pad, neighbors: :only(listed), drift_ratio: DriftRatio { counts, per_counts } }
}

// Two pads that borrow from `:everyone`. With a list, the first lists the second, which lists
// nobody.
pub fn two_pads(has_list: Bool) -> List<Sensor> {
  if has_list { [borrower([1]), alone] } else { [pad, pad] }
}

// Sensors that all borrow from each other. The test runs with `:everyone`, and again with each one
// listing all the others.
pub fn mutual(size: Size, sensor: Sensor = pad) -> List<Sensor> {
  are_listed = each(false, true)
  channels = List.filled_by(size, at => at)
  channels.map(at => Sensor {
    ..sensor,
    neighbors: if are_listed { :only(channels.filter(other => other != at)) } else { :everyone },
  })
}

// A tracker whose baselines all start at 0.
pub fn at_zero(sensors: [Sensor], with_timing: Timing = slow) -> Tracker {
  var tracker = Tracker.new(sensors, with_timing)
  _ = tracker.update(sensors.map(_ => 0))
  tracker
}

// Such a tracker of pads that all borrow from each other.
pub fn scales(size: Size, with_timing: Timing = slow) -> Tracker {
  at_zero(mutual(size), with_timing)
}

// Such a tracker in which channel 0 borrows from channel 1 at this ratio.
pub fn pair(counts: Int, per_counts: Int, with_timing: Timing = slow) -> Tracker {
  at_zero([borrower([1], counts, per_counts), alone], with_timing)
}

// A tracker with one such sensor for each of its first readings.
pub fn started(readings: [Int], sensor: Sensor = pad, with_timing: Timing = timing) -> Tracker {
  var tracker = Tracker.new(List.filled(readings.size, sensor), with_timing)
  _ = tracker.update(readings)
  tracker
}

// Repeats a sample, and returns the last measurements with all that the reports listed.
pub fn hold(edit tracker: Tracker, readings: [Int], samples: Int) -> Report {
  var whole = Report { measurements: [], changes: [], rezeroings: [] }
  for _ in 0..samples {
    report = tracker.update(readings)
    whole.measurements = report.measurements
    whole.changes += report.changes
    whole.rezeroings += report.rezeroings
    whole.ran_out += report.ran_out
  }

  whole
}

// Repeats a sample, which must log nothing, and returns the last corrected values.
pub fn weights(edit tracker: Tracker, readings: [Int], samples: Int = 1) -> List<Int> {
  report = hold(edit tracker, readings, samples)
  expect report.rezeroings.is_empty()
  report.measurements.map(each => each.corrected)
}

// The same, for just channel 0.
pub fn weigh(edit tracker: Tracker, readings: [Int], samples: Int = 1) -> Int {
  weights(edit tracker, readings, samples)[0]
}

// Repeats a sample, in which channel 0 has to be active and read true every time. Returns the log.
pub fn hold_true(edit tracker: Tracker, readings: [Int], samples: Int) -> List<Rezeroing> {
  var log = List<Rezeroing>()
  for _ in 0..samples {
    report = tracker.update(readings)
    expect report.measurements[0].corrected == readings[0]
    expect report.measurements[0].activity == :active
    log += report.rezeroings
  }

  log
}

// Adds a count to every reading in each 10 samples. Returns the log.
pub fn warm_up(edit tracker: Tracker, readings: [Int], samples: Int) -> List<Rezeroing> {
  var log = List<Rezeroing>()
  for sample in 1..=samples {
    log += tracker.update(readings.map(raw => raw + sample / 10)).rezeroings
  }

  log
}

// Two pads have drifted by 30, while channel 0 was marked and channel 1 was loaded. That's beyond
// channel 0's margin, and within channel 1's.
pub fn just_freed() -> Tracker {
  var sensors = two_pads(each(true, false))
  sensors[1].release = 40
  var tracker = at_zero(sensors)
  tracker.mark(0)
  for k in 1..=30 { _ = hold(edit tracker, [k, 500 + k], 10) }
  tracker.free(0)
  tracker
}

// Channel 0's neighbor has drifted by 10, and it has only taken 10 of the 40 that go with that.
pub fn owed_thirty() -> Tracker {
  var tracker = pair(4, 1, fast)
  expect weigh(edit tracker, [540, 10]) == 530
  tracker
}
