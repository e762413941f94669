// That a resting baseline keeps up with a sensor that drifts. This is only here for its proof.

part of baseline

// Each sample comes with how far the band has moved. If a resting channel starts near enough to the
// band, and isn't in use, it stays resting and isn't re-zeroed, whatever its neighbors do. It gains
// on the band by all that the drift leaves of the limit, and then stays inside.
fn keeps_up_with_drift(
  edit tracker: Tracker,
  channel: Size,
  band: MovingBand,
  samples: [(Step, Parts)],
) -> ProofOnly<Bool> {
  require tracker.activity(channel) == :resting and tracker.baseline(channel) is not none
  require band.speed <= parts_per_sample(tracker.timing.drift_limit)
  proved require tracker.lag(channel, band.start, band.width) + band.speed + band.width
    <= (tracker.sensors[channel].threshold - 1) * parts_per_count(tracker.timing.drift_limit)
  claim if succeeds { result }

  spec limit = tracker.timing.drift_limit
  spec first_lag = tracker.lag(channel, band.start, band.width)
  spec gain = parts_per_sample(limit) - band.speed
  spec var low: Int = Int(band.start)
  spec var stayed_in_band = true
  spec var was_logged = false
  for done, (Step { markings, readings }, drift) in samples {
    invariant tracker.baseline(channel) is not none
    invariant if stayed_in_band {
      tracker.activity(channel) == :resting
        and not was_logged
        and tracker.lag(channel, low, band.width) <= max(first_lag - done * gain, 0)
    }

    apply_all(edit tracker, markings)
    spec low += drift
    spec raw = readings.get(channel) else 0
    spec stayed_in_band = stayed_in_band
      and not tracker.is_in_use(channel)
      and drift.abs() <= band.speed
      and low <= raw * parts_per_count(limit) <= low + band.width
    prove if stayed_in_band { tracker.is_at_rest(channel, raw) } by {
      prove (raw * parts_per_count(limit) - tracker.position(channel)).abs()
        <= (tracker.sensors[channel].threshold - 1) * parts_per_count(limit)
    }

    reported = follows_its_reading(edit tracker, channel, readings)
    spec was_logged = was_logged or is_logged(reported, channel)
  }

  proof_only(
    if stayed_in_band {
      tracker.activity(channel) == :resting
        and not was_logged
        and tracker.lag(channel, low, band.width) <= max(first_lag - samples.size * gain, 0)
    }
  )
}
