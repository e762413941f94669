// When a channel is active, and that its load isn't erased meanwhile.

part of baseline

// From a channel's first sample on, its activity is exactly what its readings and marks call for,
// except that each re-zeroing puts it at rest.
fn changes_on_time(edit tracker: Tracker, channel: Size, calls: [Call]) -> ProofOnly<Bool> {
  require channel < tracker.sensors.size and tracker.baseline(channel) is none
  claim if succeeds { result }

  spec sensor = tracker.sensors[channel]
  spec timing = tracker.timing
  spec var expected = newly(:resting)
  for call in calls {
    invariant agrees(tracker.channels[channel]?.detector else Detector {}, expected, timing)

    match call {
      :sample(readings) => {
        spec before = tracker
        reported = traced_update(edit tracker, readings).reported
        spec expected = if is_logged(reported, channel) {
          newly(:resting)
        } else if before.is_in_use(channel) {
          expected.after_use(before.signal(channel, readings[channel]), sensor, timing)
        } else {
          expected.after(before.signal(channel, readings[channel]), sensor, timing)
        }
      }
      :tare(tared, baseline) => {
        _ = tracker.rezero(tared, baseline)
        spec expected = if tared == channel { newly(:resting) } else { expected }
      }
      :marking(marking) => marking.apply(edit tracker)
    }
  }

  proof_only(tracker.activity(channel) == expected.activity)
}

// What a channel's activity should be, how many samples it has had it since it was last in use, and
// how many of the latest readings in a row have been against it.
spec data Expected { activity: Activity, lasted: Int, against: Int }

spec fn newly(activity: Activity) -> Expected { Expected { activity, lasted: 1, against: 0 } }

spec fn Expected.after(self, signal: Int, sensor: Sensor, timing: Timing) -> Expected {
  is_resting = @activity == :resting
  is_against = if is_resting { signal >= sensor.threshold } else { signal <= sensor.release }
  against = if is_against { @against + 1 } else { 0 }
  if against == timing.debounce {
    return newly(if is_resting { :active } else { :resting })
  }

  if @activity == :active and @lasted == timing.stuck_timeout {
    return Expected { ..newly(:stuck), against }
  }

  Expected { activity: @activity, lasted: @lasted + 1, against }
}

// In use, only the readings count. It isn't stuck, and none of its timeout has gone by.
spec fn Expected.after_use(self, signal: Int, sensor: Sensor, timing: Timing) -> Expected {
  next = @after(signal, sensor, timing)
  Expected {
    ..next,
    activity: if next.activity == :stuck { :active } else { next.activity },
    lasted: 0,
  }
}

// Put a load on a resting channel, so that its readings are at the threshold for `debounce`
// samples, and above the release level after that. Until the timeout, it's reported as active and
// is never re-zeroed. Its baseline doesn't move at all unless a neighbor lends.
fn keeps_a_load(edit tracker: Tracker, channel: Size, samples: [Step]) -> ProofOnly<Bool> {
  require tracker.activity(channel) == :resting and tracker.baseline(channel) is not none
  require samples.size <= tracker.timing.stuck_timeout
  claim if succeeds { result }

  spec start = tracker
  spec sensor = tracker.sensors[channel]
  spec debounce = tracker.timing.debounce
  spec var is_loaded = true
  spec var was_logged = false
  spec var had_lender = false
  for done, Step { markings, readings } in samples {
    invariant if is_loaded {
      not was_logged
        and tracker.channels[channel] is some(state)
        and has_been_loaded(state.detector, done, debounce)
        and (had_lender or state.zero == start.channels[channel]?.zero)
    }

    apply_all(edit tracker, markings)
    spec before = tracker
    traced = update_pool(edit tracker, channel, readings)
    spec least = if done < debounce { sensor.threshold } else { sensor.release + 1 }
    spec is_loaded = is_loaded and before.signal(channel, readings[channel]) >= least
    spec was_logged = was_logged or is_logged(traced.reported, channel)
    spec had_lender = had_lender or before.has_lender(channel, readings)
    prove if is_loaded and not had_lender { traced.drifts[channel] == 0 }
  }

  proof_only(
    if is_loaded {
      not was_logged
        and (samples.size < debounce or tracker.activity(channel) == :active)
        and (had_lender or tracker.baseline(channel) == start.baseline(channel))
    }
  )
}

// A resting channel can't be stuck until a whole timeout has gone by.
fn waits_for_timeout(edit tracker: Tracker, channel: Size, samples: [Step]) {
  require tracker.activity(channel) == :resting and samples.size <= tracker.timing.stuck_timeout
  claim tracker.activity(channel) != :stuck

  for done, Step { markings, readings } in samples {
    invariant if tracker.channels[channel] is some(state) and state.detector.activity != :resting {
      state.detector.activity == :active and state.detector.active_for <= done
    }

    apply_all(edit tracker, markings)
    _ = traced_update(edit tracker, readings)
  }
}

// Give two copies of a tracker the same samples, but replace one channel's readings in the second.
// For as long as that channel stays busy in both, they agree on its baseline.
fn ignores_own_readings(
  tracker: Tracker,
  channel: Size,
  samples: [(Step, Int)],
) -> ProofOnly<Bool> {
  require tracker.baseline(channel) is not none
  claim if succeeds { result }

  var first = copy tracker, second = copy tracker
  spec var were_busy = true
  for (Step { markings, readings }, replacement) in samples {
    // The other channels agree too, so the readings can't come back by way of a neighbor.
    invariant if were_busy { are_in_step(first, second, channel) }

    apply_to_both(edit first, edit second, markings)
    are_busy = update_both(edit first, edit second, channel, readings, replacement)
    spec were_busy = were_busy and are_busy
  }

  proof_only(if were_busy { first.baseline(channel) == second.baseline(channel) })
}

// Whether a sample left a channel active, or else neither found it at rest nor re-zeroed it. That
// covers one that's stuck or on the wrong side, and a touch or a release that's being debounced.
spec fn keeps_busy(
  before: Tracker,
  after: Tracker,
  channel: Int,
  raw: Int,
  reported: Report,
) -> Bool {
  after.activity(channel) == :active
    or not (before.is_at_rest(channel, raw) or is_logged(reported, channel))
}
