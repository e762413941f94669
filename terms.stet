// The terms that claims are written in. They call none of the code that they judge, so that one
// slip can't change both.

part of baseline

// How far a reading is from a channel's baseline, in the direction of its sensor. It's 0 if the
// channel has no baseline.
spec fn Tracker.signal(self, channel: Int, raw: Int) -> Int {
  baseline = @baseline(channel) else return 0
  signal_of(raw - baseline, @sensors[channel])
}

spec fn signal_of(deviation: Int, sensor: Sensor) -> Int {
  match sensor.direction {
    :up => deviation
    :down => -deviation
    :either => deviation.abs()
  }
}

// Whether a reading could be cause for `update` to re-zero a channel, for this reason.
spec fn Tracker.has_cause(self, channel: Int, raw: Int, reason: Reason) -> Bool {
  sensor = @sensors.get(channel) else return false
  match reason {
    :first_reading => @baseline(channel) is none
    :stuck => @activity(channel) == :stuck and @signal(channel, raw) > sensor.release
    :wrong_side => @activity(channel) == :resting and @signal(channel, raw) <= -sensor.threshold
    :requested => false
  }
}

spec fn pending_of(channel: Channel?) -> Int { (channel?.zero.pending else 0).abs() }
