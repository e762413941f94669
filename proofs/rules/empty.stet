// That the margin costs an empty neighbor nothing.

part of baseline

// Take a neighbor whose empty level has just started in a band, which is no wider than `noise` in
// whole counts, and drifts within the limit. Each sample comes with how far the band has moved. For
// as long as that neighbor is at rest in the band, it lends in every sample, just what its own zero
// point moves, whatever the other channels do. `at` is its place among the channel's neighbors.
fn lends_while_empty(
  edit tracker: Tracker,
  channel: Size,
  at: Size,
  band: MovingBand,
  samples: [(Step, Parts)],
) -> ProofOnly<Bool> {
  require channel < tracker.sensors.size
  require band.speed <= parts_per_sample(tracker.timing.drift_limit)
  proved require at < tracker.pool_of(channel).levels.size
  proved require tracker.starts_in(band, tracker.neighbor(channel, at))
  proved require tracker.is_true_level(channel, at)
  claim if succeeds { result }

  spec limit = tracker.timing.drift_limit
  spec other = tracker.neighbor(channel, at)
  spec var low: Int = Int(band.start)
  spec var stayed_empty = true
  spec var lent_all = true
  for (Step { markings, readings }, drift) in samples {
    invariant at < tracker.pool_of(channel).levels.size and tracker.neighbor(channel, at) == other
    invariant if stayed_empty {
      lent_all and tracker.lag(other, low, band.width) == 0 and tracker.is_true_level(channel, at)
    }

    apply_all(edit tracker, markings)
    spec before = tracker
    spec level = before.pool_of(channel).levels[at]
    spec low += drift
    spec raw = readings.get(other) else 0
    spec stayed_empty = stayed_empty
      and drift.abs() <= band.speed
      and low <= raw * parts_per_count(limit) <= low + band.width
      and before.is_at_rest(other, raw)
    proof margin_covers_noise(before, other)
    prove if stayed_empty {
      not before.is_beyond_margin(before.position(other), other, raw)
    }

    update_lender(edit tracker, channel, at, readings)
    spec lent_all = lent_all and before.lent(level, readings) == move_of(before, tracker, other)
  }

  proof_only(if stayed_empty { lent_all })
}

spec fn Tracker.neighbor(self, channel: Int, at: Int) -> Int {
  @pool_of(channel).levels.get(at)?.channel else 0
}

// Whether a neighbor's empty level is its own zero point, as it is when it starts afresh.
spec fn Tracker.is_true_level(self, channel: Int, at: Int) -> Bool {
  @pool_of(channel).levels.get(at) is some(level)
    and level.position == level.unfollowed == @position(level.channel)
}

spec fn Tracker.starts_in(self, band: MovingBand, channel: Int) -> Bool {
  @sensors.get(channel) is some(sensor)
    and band.width < (sensor.noise + 1) * parts_per_count(@timing.drift_limit)
    and @baseline(channel) is not none
    and @lag(channel, band.start, band.width) == 0
}
