// The terms that claims are written in. They read a tracker's state and use its units, but call
// none of the code that makes its decisions, so that one slip can't change both.

part of baseline

// How far a reading is from a channel's baseline, in the direction of its sensor. It's 0 if the
// channel has no baseline.
spec fn Tracker.signal(self, channel: Int, raw: Int) -> Int {
  baseline = @baseline(channel) else return 0
  signal_of(raw - baseline, @sensors[channel])
}

spec fn signal_of(deviation: Int, sensor: Sensor) -> Int {
  match sensor.direction {
    :up => deviation
    :down => -deviation
    :either => deviation.abs()
  }
}

// Whether a reading could be cause for `update` to re-zero a channel, for this reason.
spec fn Tracker.has_cause(self, channel: Int, raw: Int, reason: Reason) -> Bool {
  sensor = @sensors.get(channel) else return false
  match reason {
    :first_reading => @baseline(channel) is none
    :stuck => @activity(channel) == :stuck and @signal(channel, raw) > sensor.release
    :wrong_side => @activity(channel) == :resting and @signal(channel, raw) <= -sensor.threshold
    :requested => false
  }
}

spec fn pending_of(channel: Channel?) -> Int { (channel?.zero.pending else 0).abs() }

// Where a channel's zero point is, in parts of a count. Its baseline is less than a count from
// that.
spec fn Tracker.position(self, channel: Int) -> Int {
  state = (@channels.get(channel) else none) else return 0
  state.zero.position(@timing.drift_limit)
}

// Whether a reading finds a channel resting, and is less than a threshold away on either side.
spec fn Tracker.is_at_rest(self, channel: Int, raw: Int) -> Bool {
  @baseline(channel) is some(baseline)
    and @activity(channel) == :resting
    and (raw - baseline).abs() < @sensors[channel].threshold
}

// The most that an empty sensor is taken to show, in counts.
spec fn Tracker.margin(self, channel: Int) -> Int {
  sensor = @sensors.get(channel) else return 0
  limit = @timing.drift_limit
  max(sensor.release, sensor.noise + limit.counts.ceil_div(limit.per_samples))
}

// Whether a sample finds `other` at rest, and it's one of the channel's neighbors.
spec fn Tracker.lends(self, other: Int, channel: Int, readings: [Int]) -> Bool {
  @sensors.get(channel) is some(sensor)
    and readings.get(other) is some(raw)
    and borrowing.is_neighbor(sensor, other)
    and @is_at_rest(other, raw)
}

spec fn Tracker.has_lender(self, channel: Int, readings: [Int]) -> Bool {
  any other in 0..readings.size { @lends(other, channel, readings) }
}

spec fn is_logged(reported: Report, channel: Int) -> Bool {
  any entry in reported.rezeroings { entry.channel == channel }
}

spec fn is_between(value: Int, from: Int, to: Int) -> Bool {
  from <= value <= to or to <= value <= from
}

spec fn distance_outside(value: Int, low: Int, high: Int) -> Int {
  max(max(low - value, value - high), 0)
}
