// How far zero points and empty levels move, and the facts about that which several proofs need.

part of baseline

spec fn level_move(start: Tracker, level: EmptyLevel) -> Int {
  level.position - start.position(level.channel)
}

spec fn step_to(drift: Int, from: Int, limit: DriftLimit) -> Int {
  (drift * parts_per_count(limit) - from).clamp(-parts_per_sample(limit), parts_per_sample(limit))
}

spec fn progress_to(drift: Int, from: Int, limit: DriftLimit) -> Progress {
  step = step_to(drift, from, limit)
  Progress {
    step,
    gap: (drift * parts_per_count(limit) - from - step).clamp(-max_amount, max_amount),
  }
}

// The range that a drifting sensor's readings stay in, in parts of a count. Its lower edge begins
// at `start`, and moves by at most `speed` in each sample, in either direction.
data MovingBand { start: i128, width: i128 where it >= 0, speed: Int where it >= 0 }

// How far a channel's zero point is outside a band, in parts of a count.
spec fn Tracker.lag(self, channel: Int, low: Int, width: Int) -> Int {
  distance_outside(@position(channel), low, low + width)
}

proof fn moves_by_step(zero: Zero, step: Parts, limit: DriftLimit) {
  require zero.is_valid(limit)

  spec next = zero.moved(step, limit)
  spec move = next.position(limit) - zero.position(limit)
  claim is_between(move, 0, step)
  claim move == step or next.baseline.abs() == max_reading
  claim next.baseline == zero.baseline or (next.baseline - zero.baseline).sign() == move.sign()
}

proof fn moves_by_own_drift(
  state: Channel,
  reading: Reading,
  is_in_use: Bool,
  drift: Parts,
  sensor: Sensor,
  timing: Timing,
) {
  spec limit = timing.drift_limit

  require state.zero.is_valid(limit) and state.own_drift(reading, is_in_use, sensor, limit) == drift

  claim state.after(reading, is_in_use, drift, sensor, timing).channel.zero.position(limit)
    == state.zero.position(limit) + drift
}

proof fn is_in_range(zero: Zero, limit: DriftLimit) {
  require zero.is_valid(limit)
  claim zero.position(limit).abs() <= max_reading * parts_per_count(limit)
}
