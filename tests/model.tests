// Compares the tracker with a slow model, which keeps whole histories in place of counters.

import baseline {
  Activity, Change, DriftLimit, Direction, Measurement, Reason, Report, Rezeroing, Sensor, Timing,
  Tracker,
}
import random
import ./helpers { hold }

data ModelChannel {
  baseline: Int,
  // Drift that's still short of a count, which is 65,536 times the limit's number of samples.
  pending: Int = 0,
  activity: Activity = :resting,
  // Every signal since the channel last came to rest or left it.
  signals: List<Int> = [],
  // The readings in a row that have put the baseline in doubt, split into steady runs.
  runs: List<List<Int>> = [],
}

fn ModelChannel.signal(self, reading: Int, sensor: Sensor) -> Int {
  match sensor.direction {
    :up => reading - @baseline
    :down => @baseline - reading
    :either => max(reading - @baseline, @baseline - reading)
  }
}

fn ModelChannel.shown_drift(self, reading: Int, sensor: Sensor, limit: DriftLimit) -> Int? {
  if @activity != :resting or (reading - @baseline).abs() >= sensor.threshold { return none }
  wanted = (reading - @baseline) * limit.per_samples * 65_536 - @pending
  wanted.clamp(-limit.counts * 65_536, limit.counts * 65_536)
}

fn ModelChannel.drift_by(edit self, drift: Int, limit: DriftLimit) {
  @pending += drift
  while @pending.abs() >= limit.per_samples * 65_536 {
    @baseline += @pending.sign()
    @pending -= @pending.sign() * limit.per_samples * 65_536
  }
}

// Returns a new baseline, if the readings now call for one.
fn ModelChannel.doubt(edit self, reading: Int, sensor: Sensor, timing: Timing) -> (Int, Reason)? {
  signal = @signal(reading, sensor)
  is_wrong_side = @activity == :resting and signal <= -sensor.threshold
  if not is_wrong_side and not (@activity == :stuck and signal > sensor.release) {
    @runs.clear()
    return none
  }

  is_overdue = is_wrong_side and @runs.sum(run => run.size) >= timing.stuck_timeout
  fits = @runs.last() is some(last)
    and (is_overdue or last.all(each => (each - reading).abs() <= sensor.noise))
  if fits { @runs[@runs.size - 1].push(reading) } else { @runs.push([reading]) }

  steady = @runs[@runs.size - 1].sorted()
  if steady.size < timing.settle { return none }
  (
    (steady[0] + steady[steady.size - 1]).floor_div(2),
    if is_wrong_side { :wrong_side } else { :stuck },
  )
}

fn ModelChannel.detect(edit self, reading: Int, sensor: Sensor, timing: Timing) {
  @signals.push(@signal(reading, sensor))
  latest = @signals.last_items(timing.debounce)
  was_resting = @activity == :resting
  against = latest.count(signal => if was_resting {
    signal >= sensor.threshold
  } else {
    signal <= sensor.release
  })

  if against == timing.debounce {
    @activity = if was_resting { :active } else { :resting }
    @signals.clear()
  } else if not was_resting and @signals.size >= timing.stuck_timeout {
    @activity = :stuck
  }
}

fn update_model(
  edit model: List<ModelChannel>,
  readings: [Int],
  sensors: [Sensor],
  timing: Timing,
) -> Report {
  var report = Report { measurements: [], changes: [], rezeroings: [] }
  shown = List.filled_by(
    model.size,
    at => model[at].shown_drift(readings[at], sensors[at], timing.drift_limit),
  )
  for channel, raw in readings {
    lent = match sensors[channel].neighbors {
      :everyone => shown.filter_map(drift => drift)
      :only(listed) => listed.filter_map(neighbor => shown[neighbor])
    }

    edit state = model[channel]
    (old_baseline, old_activity) = (state.baseline, state.activity)
    if state.doubt(raw, sensors[channel], timing) is some((to, reason)) {
      report.rezeroings.push(Rezeroing { channel, from: old_baseline, to, reason })
      state = ModelChannel { baseline: to }
    } else {
      state.detect(raw, sensors[channel], timing)
      state.drift_by(shown[channel] else (lent.sum() / max(lent.size, 1)), timing.drift_limit)
    }

    (baseline, activity) = (state.baseline, state.activity)
    report.measurements.push(Measurement { raw, baseline, corrected: raw - baseline, activity })
    if activity != old_activity {
      report.changes.push(Change { channel, from: old_activity, to: activity })
    }
  }

  report
}

// Every number is small, so that readings often land exactly on a threshold or a timeout.
fn random_tracker(edit rng: random.Rng, least_drift: Int) -> Tracker {
  size = 1 + rng.below(4)
  sensors = List.filled_by(size, _ => {
    release = rng.below(5)
    listed = List.filled_by(rng.below(4), _ => rng.below(size))
    Sensor {
      direction: Direction.all[rng.below(3)],
      threshold: release + 1 + rng.below(8),
      release,
      noise: rng.below(4),
      neighbors: if rng.chance(0.5) { :everyone } else { :only(listed) },
    }
  })

  Tracker.new(sensors, Timing {
    drift_limit: DriftLimit { counts: least_drift + rng.below(4), per_samples: 1 + rng.below(5) },
    stuck_timeout: 1 + rng.below(12),
    settle: 1 + rng.below(5),
    debounce: 1 + rng.below(3),
  })
}

// Noisy readings around levels that jump now and then.
fn random_samples(edit rng: random.Rng, size: Size) -> List<List<Int>> {
  var levels = List.filled(size, 0)
  List.filled_by(300, _ => {
    for edit level in levels {
      if rng.chance(0.08) { level = rng.below(31) - 15 }
    }

    levels.map(level => level + rng.below(3))
  })
}

test "every report matches the model's" (seed: Int) {
  var rng = random.new(seed)
  var tracker = random_tracker(edit rng, 0)
  samples = random_samples(edit rng, tracker.sensors.size)
  _ = tracker.update(samples[0])
  var model = samples[0].map(baseline => ModelChannel { baseline })
  for readings in samples[1..] {
    expect tracker.update(readings)
      == update_model(edit model, readings, tracker.sensors, tracker.timing)
    if rng.chance(0.02) {
      channel = rng.below(model.size)
      expect tracker.rezero(channel, readings[channel]).rezeroing.from == model[channel].baseline
      model[channel] = ModelChannel { baseline: readings[channel] }
    }
  }
}

// A limit of 0 would rightly leave an error that's below the threshold, so this allows some drift.
test "whatever came before, sensors that are left alone end up resting at zero" (seed: Int) {
  var rng = random.new(seed)
  var tracker = random_tracker(edit rng, 1)
  for readings in random_samples(edit rng, tracker.sensors.size) { _ = tracker.update(readings) }

  quiet = tracker.sensors.map(_ => rng.below(61) - 30)
  for measurement in hold(edit tracker, quiet, 200).measurements {
    expect measurement.activity == :resting and measurement.corrected == 0
  }
}
