// How soon a sensor that's left alone reads zero again, and that it then keeps up with its drift.

part of baseline

// Take an unmarked channel in any state, with no neighbor but itself. If its readings stay in a
// band that's within its `noise`, and narrower than the gap from its release level to its
// threshold, then after `recovery_time` samples or any more, it's resting and its baseline is in
// that band.
fn recovers(edit tracker: Tracker, channel: Size, band: Band, samples: [Step]) {
  require channel < tracker.sensors.size
  proved require can_recover(band, tracker.sensors[channel], tracker.timing)
  proved require every other in 0..tracker.sensors.size {
    other == channel or not borrowing.is_neighbor(tracker.sensors[channel], other)
  }

  proved require not tracker.is_in_use(channel)
  proved require every step in samples { leave_alone(step.markings, channel) }
  proved require stays_in(band, channel, samples)
  proved require samples.size >= recovery_time(band, tracker.sensors[channel], tracker.timing)
  claim if succeeds {
    tracker.activity(channel) == :resting
      and tracker.baseline(channel) is some(baseline)
      and band.low <= baseline <= band.high
  }

  spec sensor = tracker.sensors[channel]
  spec timing = tracker.timing
  spec allowed = recovery_time(band, sensor, timing)
  proof {
    if tracker.channels[channel] is some(state) {
      time_left_is_bounded(state, band, sensor, timing)
    }
  }

  for done, Step { markings, readings } in samples {
    invariant if tracker.channels[channel] is some(state) {
      time_left(state, band, sensor, timing) <= max(allowed - done, 0)
    } else {
      done == 0
    }

    apply_all(edit tracker, markings)
    update_alone(edit tracker, channel, band, readings)
  }

  proof {
    if tracker.channels[channel] is some(state) {
      time_left_is_bounded(state, band, sensor, timing)
    }
  }
}

spec fn can_recover(band: Band, sensor: Sensor, timing: Timing) -> Bool {
  timing.drift_limit.counts > 0
    and band.high - band.low <= sensor.noise
    and band.high - band.low < sensor.threshold - sensor.release
}

spec fn recovery_time(band: Band, sensor: Sensor, timing: Timing) -> Int {
  timing.stuck_timeout
    + 2 * (timing.settle + timing.debounce)
    + longest_crossing(band, timing)
    + time_to_drift(sensor.threshold, timing.drift_limit)
}

// While a band straddles the threshold, as few as one reading in `settle`, or in `debounce`, may
// move the baseline.
spec fn longest_crossing(band: Band, timing: Timing) -> Int {
  max(timing.settle, timing.debounce) * time_to_drift(band.high - band.low + 1, timing.drift_limit)
}

spec fn time_to_drift(counts: Int, limit: DriftLimit) -> Int {
  steps_to_cover(counts * limit.per_samples, limit.counts)
}

spec fn steps_to_cover(distance: Int, step: Int) -> Int {
  if distance > 0 and step > 0 { distance.ceil_div(step) } else { 0 }
}

// The range that the readings of a sensor stay in, while it's left alone.
data Band { low: Reading, high: Reading } where low <= high

spec fn stays_in(band: Band, channel: Int, samples: [Step]) -> Bool {
  every step in samples {
    step.readings.get(channel) is some(raw) and band.low <= raw <= band.high
  }
}

// A channel whose readings stay within its `noise` can't stay stuck, or on the wrong side, for
// 2 × (settle + debounce) samples and not be re-zeroed, whatever its neighbors do.
fn settles_in_time(
  edit tracker: Tracker,
  channel: Size,
  band: Band,
  samples: [Step],
) -> ProofOnly<Bool> {
  require channel < tracker.sensors.size and band.high - band.low <= tracker.sensors[channel].noise
  proved require stays_in(band, channel, samples)
  claim if succeeds { result }

  spec timing = tracker.timing
  spec var stayed_in_doubt = true
  for done, Step { markings, readings } in samples {
    invariant if stayed_in_doubt {
      if tracker.channels[channel] is some(state) {
        done + time_to_settle(state, band, timing) <= 2 * longest_run(timing)
      } else {
        done == 0
      }
    }

    apply_all(edit tracker, markings)
    spec before = tracker
    traced = traced_update(edit tracker, readings)
    spec is_in_doubt = before.activity(channel) == tracker.activity(channel) == :stuck
      or before.has_cause(channel, readings[channel], :wrong_side)
    spec stayed_in_doubt =
      stayed_in_doubt and is_in_doubt and not is_logged(traced.reported, channel)
  }

  proof_only(if stayed_in_doubt { samples.size < 2 * (timing.settle + timing.debounce) })
}

// Each sample comes with how far the band has moved. If a resting channel starts near enough to the
// band, and isn't in use, it stays resting and isn't re-zeroed, whatever its neighbors do. It gains
// on the band by all that the drift leaves of the limit, and then stays inside.
fn keeps_up_with_drift(
  edit tracker: Tracker,
  channel: Size,
  band: MovingBand,
  samples: [(Step, Parts)],
) -> ProofOnly<Bool> {
  require tracker.activity(channel) == :resting and tracker.baseline(channel) is not none
  require band.speed <= parts_per_sample(tracker.timing.drift_limit)
  proved require tracker.lag(channel, band.start, band.width) + band.speed + band.width
    <= (tracker.sensors[channel].threshold - 1) * parts_per_count(tracker.timing.drift_limit)
  claim if succeeds { result }

  spec limit = tracker.timing.drift_limit
  spec first_lag = tracker.lag(channel, band.start, band.width)
  spec gain = parts_per_sample(limit) - band.speed
  spec var low: Int = Int(band.start)
  spec var stayed_in_band = true
  spec var was_logged = false
  for done, (Step { markings, readings }, drift) in samples {
    invariant tracker.baseline(channel) is not none
    invariant if stayed_in_band {
      tracker.activity(channel) == :resting
        and not was_logged
        and tracker.lag(channel, low, band.width) <= max(first_lag - done * gain, 0)
    }

    apply_all(edit tracker, markings)
    spec low += drift
    spec raw = readings.get(channel) else 0
    spec stayed_in_band = stayed_in_band
      and not tracker.is_in_use(channel)
      and drift.abs() <= band.speed
      and low <= raw * parts_per_count(limit) <= low + band.width
    prove if stayed_in_band { tracker.is_at_rest(channel, raw) } by {
      prove (raw * parts_per_count(limit) - tracker.position(channel)).abs()
        <= (tracker.sensors[channel].threshold - 1) * parts_per_count(limit)
    }

    reported = follows_its_reading(edit tracker, channel, readings)
    spec was_logged = was_logged or is_logged(reported, channel)
  }

  proof_only(
    if stayed_in_band {
      tracker.activity(channel) == :resting
        and not was_logged
        and tracker.lag(channel, low, band.width) <= max(first_lag - samples.size * gain, 0)
    }
  )
}
