// What one reading does to one channel.

import ./activity { Activity, Detector, Zone, zone_of }
import ./drift { DriftLimit, Parts, Zero, in_parts, parts_per_count }
import ./offer { Offer, Rest }
import ./recovery { SteadyRun }
import ./report { Reason }
import ./settings { Sensor, Timing }
import ./units { Reading }

pub data Channel {
  zero: Zero,
  detector: Detector = Detector {},
  // It has a run only while its baseline is in doubt.
  run: SteadyRun? = none,
}

pub fn Channel.new(baseline: Reading) -> Channel { Channel { zero: Zero { baseline } } }

// A channel after a reading, and the reason if it was re-zeroed.
pub data Outcome { channel: Channel, reason: Reason? = none }

pub fn rezeroed(baseline: Reading, reason: Reason) -> Outcome {
  Outcome { channel: Channel(baseline), reason }
}

// The first reading past the threshold already ends a rest, so that nothing is erased while it's
// being debounced.
fn Channel.is_at_rest(self, zone: Zone, is_in_use: Bool) -> Bool {
  not is_in_use and @detector.activity == :resting and zone is :absent | :marginal
}

// The drift that a reading shows, or none if the channel isn't at rest.
pub fn Channel.own_drift(
  self,
  reading: Reading,
  is_in_use: Bool,
  sensor: Sensor,
  limit: DriftLimit,
) -> Parts? {
  zone = zone_of(reading - @zero.baseline, sensor)
  if @is_at_rest(zone, is_in_use) { @zero.step_toward(reading, limit) } else { none }
}

pub fn Channel.offer(
  self,
  reading: Reading,
  is_in_use: Bool,
  sensor: Sensor,
  limit: DriftLimit,
) -> Offer {
  Offer {
    zero: @zero.in_parts(limit),
    is_in_use,
    rest: @own_drift(reading, is_in_use, sensor, limit).map(drift => Rest {
      reading: in_parts(reading, limit),
      drift,
      direction: sensor.direction,
      least_load: least_load(sensor, limit),
      least_drift: (i128(sensor.noise) + 1) * parts_per_count(limit),
    }),
  }
}

// The shortest distance that's beyond a sensor's margin, in parts.
pub fn least_load(sensor: Sensor, limit: DriftLimit) -> i128 {
  (margin(sensor, limit) + 1) * parts_per_count(limit)
}

// The most that an empty sensor is taken to show, in whole counts.
fn margin(sensor: Sensor, limit: DriftLimit) -> i128 {
  max(i128(sensor.noise) + limit.counts.ceil_div(limit.per_samples), sensor.release)
}

pub fn Channel.after(
  self,
  reading: Reading,
  is_in_use: Bool,
  drift: Parts,
  sensor: Sensor,
  timing: Timing,
) -> Outcome {
  proved require @zero.is_valid(timing.drift_limit)

  zone = zone_of(reading - @zero.baseline, sensor)
  next = Channel {
    zero: @zero.moved(drift, timing.drift_limit),
    detector: @detector.after(zone, is_in_use, timing),
  }

  // The baseline of a channel in use is never in doubt, so any run ends here.
  if is_in_use { return Outcome { channel: next } }

  reason = reason_to_doubt(@detector.activity, next.detector.activity, zone)
    else return Outcome { channel: next }
  run = @run.map(last => last.after(reading, tolerance(last, reason, sensor, timing), timing))
    else SteadyRun(reading)

  // A load that's being released is no cause to replace the baseline, however steady its readings.
  is_releasing = next.detector.contradicted_for > 0
  if run.length >= timing.settle and not is_releasing {
    return rezeroed(run.new_baseline(sensor), reason)
  }

  Outcome { channel: Channel { ..next, run } }
}

// Why the baseline is in doubt, if it is. Every reading that leaves a channel stuck counts, or else
// noise around the release level could keep it from ever resting or settling.
table reason_to_doubt(before: Activity, after: Activity, zone: Zone) -> Reason? {
  :stuck   | :stuck | _           => :stuck
  :resting | _      | :wrong_side => :wrong_side
  _        | _      | _           => none
}

// How steady readings have to be. A stuck channel's may be real activity for as long as they move.
// Those on the wrong side can't be, and leave the channel deaf, so after the timeout any will do.
fn tolerance(run: SteadyRun, reason: Reason, sensor: Sensor, timing: Timing) -> Int? {
  is_overdue = reason == :wrong_side and run.doubted_for >= timing.stuck_timeout
  if is_overdue { none } else { sensor.noise }
}
