// Decides whether a channel is resting, active or stuck.

import ./settings { Sensor, Timing }

// A stuck channel is one that has been active for longer than the stuck timeout.
pub type Activity = resting | active | stuck

// Where one reading lies. A marginal one is between the release level and the threshold. One on
// the wrong side is at least as far away as the threshold, but against the sensor's direction.
pub type Zone = wrong_side | absent | marginal | present

// `deviation` is a reading minus the baseline.
pub fn zone_of(deviation: Int, sensor: Sensor) -> Zone {
  signal = sensor.direction.signal(deviation)
  if signal >= sensor.threshold { return :present }
  if signal <= -sensor.threshold { return :wrong_side }
  if signal > sensor.release { :marginal } else { :absent }
}

pub data Detector {
  activity: Activity = :resting,
  // How many samples in a row have been reported as active, and weren't in use.
  active_for: Int where it >= 0 = 0,
  // How many readings in a row have contradicted the activity.
  contradicted_for: Int where it >= 0 = 0,
}

table contradicts(activity: Activity, zone: Zone) -> Bool {
  :resting          | :present               => true
  :active or :stuck | :absent or :wrong_side => true
  _                 | _                      => false
}

// A sample in use doesn't count toward the timeout, and starts it afresh.
pub fn Detector.after(self, zone: Zone, is_in_use: Bool, timing: Timing) -> Detector {
  is_contradicted = contradicts(@activity, zone)
  if is_contradicted and @contradicted_for >= timing.debounce - 1 {
    return if @activity == :resting {
      Detector { activity: :active, active_for: if is_in_use { 0 } else { 1 } }
    } else {
      Detector {}
    }
  }

  contradicted_for = if is_contradicted { @contradicted_for + 1 } else { 0 }
  match @activity {
    :resting => Detector { contradicted_for }
    :active | :stuck if is_in_use => Detector { activity: :active, contradicted_for }
    :active if @active_for < timing.stuck_timeout => {
      Detector { activity: :active, active_for: @active_for + 1, contradicted_for }
    }
    :active | :stuck => Detector { activity: :stuck, contradicted_for }
  }
}
