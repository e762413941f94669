// The steps that prove rules/recovery.stet.

part of baseline

// A run that began before the sensor was left alone may break just as it's about to end.
spec fn time_to_settle(state: Channel, band: Band, timing: Timing) -> Int {
  time_to_end_run(state, timing) + if has_old_run(state, band) { longest_run(timing) } else { 0 }
}

spec fn has_old_run(state: Channel, band: Band) -> Bool {
  state.run is some(run) and not (band.low <= run.low and run.high <= band.high)
}

spec fn longest_run(timing: Timing) -> Int { timing.settle + timing.debounce }

// A run that's long enough may still wait for a release to be debounced.
spec fn time_to_end_run(state: Channel, timing: Timing) -> Int {
  missing = timing.settle - (state.run?.length else 0)
  if missing > 0 { return missing + timing.debounce - 1 }
  max(timing.debounce - state.detector.contradicted_for, 1)
}

// Gives each state a countdown, which every sample lowers.
spec fn time_left(state: Channel, band: Band, sensor: Sensor, timing: Timing) -> Int {
  if state.detector.activity == :resting and is_within_threshold(state.zero, band, sensor) {
    return time_to_reach(state.zero, band, timing.drift_limit)
  }

  time_to_drift(sensor.threshold, timing.drift_limit)
    + if has_old_run(state, band) {
      time_to_end_run(state, timing) + longest_activity(timing) + longest_crossing(band, timing)
    } else {
      time_to_rest_near(state, band, sensor, timing)
    }
}

spec fn time_to_rest_near(state: Channel, band: Band, sensor: Sensor, timing: Timing) -> Int {
  detector = state.detector
  crossing = time_to_cross(state.zero, band, sensor, timing)

  // A band that can make the channel active can't release it, so that ends in a re-zeroing.
  can_activate = signal_of(band.low - state.zero.baseline, sensor) >= sensor.threshold
    or signal_of(band.high - state.zero.baseline, sensor) >= sensor.threshold
  after_release = if can_activate { 0 } else { crossing }
  match detector.activity {
    :stuck => time_to_end_run(state, timing) + after_release
    :active =>
      longest_activity(timing) - min(detector.active_for, timing.stuck_timeout) + after_release
    :resting if can_activate =>
      crossing - min(detector.contradicted_for, timing.debounce - 1) + longest_activity(timing)
    :resting => crossing - min(state.run?.length else 0, timing.settle - 1)
  }
}

spec fn longest_activity(timing: Timing) -> Int { timing.stuck_timeout + longest_run(timing) }

// Whether the whole band is less than a threshold from the baseline.
spec fn is_within_threshold(zero: Zero, band: Band, sensor: Sensor) -> Bool {
  band.high - sensor.threshold < zero.baseline < band.low + sensor.threshold
}

spec fn parts_outside(zero: Zero, low: Int, high: Int, limit: DriftLimit) -> Int {
  distance_outside(
    zero.position(limit),
    low * parts_per_count(limit),
    high * parts_per_count(limit),
  )
}

spec fn time_to_reach(zero: Zero, band: Band, limit: DriftLimit) -> Int {
  opaque
  steps_to_cover(parts_outside(zero, band.low, band.high, limit), parts_per_sample(limit))
}

spec fn time_to_cross(zero: Zero, band: Band, sensor: Sensor, timing: Timing) -> Int {
  opaque
  max(timing.settle, timing.debounce) * steps_to_cover(
    parts_to_cross(zero, band, sensor, timing.drift_limit),
    parts_per_sample(timing.drift_limit),
  )
}

// A baseline that's any further out has no reading to follow.
spec fn parts_to_cross(zero: Zero, band: Band, sensor: Sensor, limit: DriftLimit) -> Int {
  min(
    parts_outside(zero, band.high - sensor.threshold + 1, band.low + sensor.threshold - 1, limit),
    (band.high - band.low + 1) * parts_per_count(limit),
  )
}

fn update_alone(edit tracker: Tracker, channel: Size, band: Band, readings: [Int]) {
  spec before = old tracker

  require channel < tracker.sensors.size
  proved require can_recover(band, tracker.sensors[channel], tracker.timing)
  proved require every other in 0..tracker.sensors.size {
    other == channel or not borrowing.is_neighbor(tracker.sensors[channel], other)
  }

  proved require not tracker.is_in_use(channel)
  proved require readings.get(channel) is some(raw) and band.low <= raw <= band.high
  claim tracker.sensors == before.sensors and tracker.timing == before.timing
  claim if succeeds { not tracker.is_in_use(channel) }
  claim if succeeds {
    tracker.channels[channel] is some(next)
      and time_left(next, band, before.sensors[channel], before.timing)
        <= if before.channels[channel] is some(state) {
          max(time_left(state, band, before.sensors[channel], before.timing) - 1, 0)
        } else {
          0
        }
  }

  spec sensor = before.sensors[channel]
  spec timing = before.timing
  proof levels_are_neighbors(tracker, channel)
  traced = update_pool(edit tracker, channel, readings)
  prove if not before.is_at_rest(channel, readings[channel]) { traced.drifts[channel] == 0 } by {
    prove not before.has_lender(channel, readings)
  }

  spec reading = traced.sample[channel]
  proof {
    if before.channels[channel] is some(state) { counts_down(state, reading, band, sensor, timing) }
  }
}

proof fn counts_down(state: Channel, reading: Reading, band: Band, sensor: Sensor, timing: Timing) {
  require state.zero.is_valid(timing.drift_limit)
  require can_recover(band, sensor, timing) and band.low <= reading <= band.high

  spec shown = state.own_drift(reading, false, sensor, timing.drift_limit)
  spec next = state.after(reading, false, shown else 0, sensor, timing).channel
  claim time_left(next, band, sensor, timing) <= max(time_left(state, band, sensor, timing) - 1, 0)

  times_are_bounded(state.zero, band, sensor, timing)
  times_are_bounded(next.zero, band, sensor, timing)
  if shown is not none {
    following_saves_time(state.zero, reading, band, sensor, timing)
  }
}

proof fn time_left_is_bounded(state: Channel, band: Band, sensor: Sensor, timing: Timing) {
  require state.zero.is_valid(timing.drift_limit) and can_recover(band, sensor, timing)
  claim time_left(state, band, sensor, timing) <= recovery_time(band, sensor, timing)
  claim if time_left(state, band, sensor, timing) <= 0 {
    state.detector.activity == :resting and band.low <= state.zero.baseline <= band.high
  }

  times_are_bounded(state.zero, band, sensor, timing)
}

proof fn times_are_bounded(zero: Zero, band: Band, sensor: Sensor, timing: Timing) {
  spec limit = timing.drift_limit
  spec reaching = time_to_reach(zero, band, limit)
  spec crossing = time_to_cross(zero, band, sensor, timing)

  require zero.is_valid(limit) and can_recover(band, sensor, timing)

  claim reaching >= 0 and time_to_drift(sensor.threshold, limit) >= 0
  claim if reaching == 0 { band.low <= zero.baseline <= band.high }
  claim 0 <= crossing <= longest_crossing(band, timing)
  claim if is_within_threshold(zero, band, sensor) {
    reaching <= time_to_drift(sensor.threshold, limit)
  } else {
    crossing >= max(timing.settle, timing.debounce)
  }

  outside_by_counts(
    zero,
    band.high - sensor.threshold + 1,
    band.low + sensor.threshold - 1,
    1,
    limit,
  )
  if is_within_threshold(zero, band, sensor) {
    fewer_parts_are_sooner(parts_outside(zero, band.low, band.high, limit), sensor.threshold, limit)
  }
}

proof fn outside_by_counts(zero: Zero, low: Int, high: Int, counts: Int, limit: DriftLimit) {
  require zero.is_valid(limit) and counts > 0
  claim low <= zero.baseline <= high or parts_outside(zero, low, high, limit) > 0
  claim if low - counts < zero.baseline < high + counts {
    parts_outside(zero, low, high, limit) <= counts * parts_per_count(limit)
  }
}

proof fn fewer_parts_are_sooner(parts: Int, counts: Int, limit: DriftLimit) {
  require parts <= counts * parts_per_count(limit)
  claim 0 <= steps_to_cover(parts, parts_per_sample(limit)) <= time_to_drift(counts, limit)
}

proof fn following_saves_time(
  zero: Zero,
  reading: Reading,
  band: Band,
  sensor: Sensor,
  timing: Timing,
) {
  spec limit = timing.drift_limit

  require zero.is_valid(limit) and can_recover(band, sensor, timing)
  require band.low <= reading <= band.high and (reading - zero.baseline).abs() < sensor.threshold

  spec next = zero.moved(zero.step_toward(reading, limit), limit)
  claim is_between(next.baseline, zero.baseline, reading)
  claim time_to_reach(next, band, limit) <= max(time_to_reach(zero, band, limit) - 1, 0)
  claim is_within_threshold(zero, band, sensor)
    or time_to_cross(next, band, sensor, timing)
      <= time_to_cross(zero, band, sensor, timing) - max(timing.settle, timing.debounce)

  spec step = parts_per_sample(limit)
  spec low = band.high - sensor.threshold + 1
  spec high = band.low + sensor.threshold - 1
  following_gets_closer(zero, reading, band.low, band.high, limit)
  following_gets_closer(zero, reading, low, high, limit)
  outside_by_counts(zero, low, high, band.high - band.low + 1, limit)
  one_step_fewer(
    parts_outside(zero, band.low, band.high, limit),
    parts_outside(next, band.low, band.high, limit),
    step,
  )
  one_step_fewer(
    parts_to_cross(zero, band, sensor, limit),
    parts_to_cross(next, band, sensor, limit),
    step,
  )
}

proof fn following_gets_closer(
  zero: Zero,
  reading: Reading,
  low: Int,
  high: Int,
  limit: DriftLimit,
) {
  require zero.is_valid(limit) and low <= reading <= high

  spec next = zero.moved(zero.step_toward(reading, limit), limit)
  claim is_between(next.baseline, zero.baseline, reading)
  claim parts_outside(next, low, high, limit)
    <= max(parts_outside(zero, low, high, limit) - parts_per_sample(limit), 0)
}

proof fn one_step_fewer(before: Int, after: Int, step: Int) {
  require step > 0 and after <= max(before - step, 0)
  claim steps_to_cover(after, step) <= max(steps_to_cover(before, step) - 1, 0)
  claim if before > 0 { steps_to_cover(before, step) > 0 }
}
