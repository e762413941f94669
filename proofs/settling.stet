// How soon steady readings replace a baseline that's in doubt. This is only here for its proof.

part of baseline

// The range that the readings of a sensor stay in, while it's left alone.
data Band { low: Reading, high: Reading } where low <= high

spec fn stays_in(band: Band, channel: Int, samples: [Step]) -> Bool {
  every step in samples {
    step.readings.get(channel) is some(raw) and band.low <= raw <= band.high
  }
}

// A channel whose readings stay within its `noise` can't stay stuck, or on the wrong side, for
// 2 × (settle + debounce) samples and not be re-zeroed, whatever its neighbors do.
fn settles_in_time(
  edit tracker: Tracker,
  channel: Size,
  band: Band,
  samples: [Step],
) -> ProofOnly<Bool> {
  require channel < tracker.sensors.size and band.high - band.low <= tracker.sensors[channel].noise
  proved require stays_in(band, channel, samples)
  claim if succeeds { result }

  spec timing = tracker.timing
  spec var stayed_in_doubt = true
  for done, Step { markings, readings } in samples {
    invariant if stayed_in_doubt {
      if tracker.channels[channel] is some(state) {
        done + time_to_settle(state, band, timing) <= 2 * longest_run(timing)
      } else {
        done == 0
      }
    }

    apply_all(edit tracker, markings)
    spec before = tracker
    traced = traced_update(edit tracker, readings)
    spec is_in_doubt = before.activity(channel) == tracker.activity(channel) == :stuck
      or before.has_cause(channel, readings[channel], :wrong_side)
    spec stayed_in_doubt =
      stayed_in_doubt and is_in_doubt and not is_logged(traced.reported, channel)
  }

  proof_only(if stayed_in_doubt { samples.size < 2 * (timing.settle + timing.debounce) })
}

// A run that began before the sensor was left alone may break just as it's about to end.
spec fn time_to_settle(state: Channel, band: Band, timing: Timing) -> Int {
  time_to_end_run(state, timing) + if has_old_run(state, band) { longest_run(timing) } else { 0 }
}

spec fn has_old_run(state: Channel, band: Band) -> Bool {
  state.run is some(run) and not (band.low <= run.low and run.high <= band.high)
}

spec fn longest_run(timing: Timing) -> Int { timing.settle + timing.debounce }

// A run that's long enough may still wait for a release to be debounced.
spec fn time_to_end_run(state: Channel, timing: Timing) -> Int {
  missing = timing.settle - (state.run?.length else 0)
  if missing > 0 { return missing + timing.debounce - 1 }
  max(timing.debounce - state.detector.contradicted_for, 1)
}
