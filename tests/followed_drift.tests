// Drift that a scale has followed at rest isn't lent to it again, with a list or with `:everyone`.

import baseline { DriftLimit, Sensor, Timing, Tracker }
import random
import ./helpers { at_zero, hold, pad, slow, two_pads, weigh }

test "drift there and back is counted once" {
  var tracker = at_zero(two_pads(each(true, false)))
  for k in 1..=20 { _ = hold(edit tracker, [500 + k, 500 + k], 10) }
  _ = tracker.update([20, 520])
  for k in 21..=100 { _ = hold(edit tracker, [k, 500 + k], 10) }
  _ = hold(edit tracker, [100, 600], 200)
  for k in reverse 20..101 { _ = hold(edit tracker, [500 + k, 500 + k], 10) }
  expect weigh(edit tracker, [520, 20], 1000) == 500
}

// Both have drifted by 30, while channel 0 was marked and channel 1 was loaded. That's beyond
// channel 0's margin, and within channel 1's.
fn just_freed() -> Tracker {
  var sensors = two_pads(each(true, false))
  sensors[1].release = 40
  var tracker = at_zero(sensors)
  tracker.mark(0)
  for k in 1..=30 { _ = hold(edit tracker, [k, 500 + k], 10) }
  tracker.free(0)
  tracker
}

test "so is drift that's followed after a mark" {
  var tracker = just_freed()
  _ = hold(edit tracker, [30, 530], 200)
  _ = hold(edit tracker, [530, 530], 10)
  for _ in 0..1000 { expect weigh(edit tracker, [530, 30], 1) == 500 }
}

// Channel 1 lends whenever it's at rest, but the others are often held back.
test "drift within the limit is counted once, whatever was loaded, marked or held back" (
  seed: Int,
) {
  var rng = random.new(seed)
  var sensors = List.filled_by(rng.between(2, 4), at => Sensor {
    ..pad,
    threshold: 1000,
    release: if at == 1 { 999 } else { rng.below(30) },
  })

  if each(false, true) {
    sensors[0].neighbors = :only(List.filled_by(sensors.size, at => at))
  }

  limit = DriftLimit { counts: rng.between(1, 2), per_samples: rng.between(1, 4) }
  sign = each(1, -1)
  var tracker = at_zero(sensors, Timing { ..slow, drift_limit: limit })
  var loads = sensors.map(_ => 0), drift = 0
  for t in 1..=400 {
    drift = sign * (t * limit.counts / (2 * limit.per_samples))
    for at in 0..sensors.size {
      if rng.chance(0.02) { loads[at] = 5000 - loads[at] }
      if rng.chance(0.02) { tracker.mark(at, rng.between(1, 80)) }
    }

    baseline = tracker.update(loads.map(load => load + drift)).measurements[0].baseline
    expect 0 <= sign * baseline <= sign * drift
  }

  quiet = List.filled_by(sensors.size, at => if at == 0 { 5000 + drift } else { drift })
  expect weigh(edit tracker, quiet, 200) == 5000
}
