// Drift that a scale has followed at rest isn't lent to it again, with a list or with `:everyone`.

import baseline { DriftLimit, Sensor, Timing }
import random
import ./helpers { at_zero, hold, just_freed, pad, slow, two_pads, weigh }

test "drift there and back is counted once" {
  var tracker = at_zero(two_pads(each(true, false)))
  for k in 1..=20 { _ = hold(edit tracker, [500 + k, 500 + k], 10) }
  _ = tracker.update([20, 520])
  for k in 21..=100 { _ = hold(edit tracker, [k, 500 + k], 10) }
  _ = hold(edit tracker, [100, 600], 200)
  for k in reverse 20..101 { _ = hold(edit tracker, [500 + k, 500 + k], 10) }
  expect weigh(edit tracker, [520, 20], 1000) == 500
}

test "drift that's followed after a mark is counted once" {
  var tracker = just_freed()
  _ = hold(edit tracker, [30, 530], 200)
  _ = hold(edit tracker, [530, 530], 10)
  for _ in 0..1000 { expect weigh(edit tracker, [530, 30], 1) == 500 }
}

test "a load that arrives while I'm following drift is lent just the rest, tared or not" {
  var tracker = just_freed()
  expect weigh(edit tracker, [30, 530], 50) == 20
  if each(false, true) { _ = tracker.rezero(0, 10) }
  _ = hold(edit tracker, [30, 530], 50)
  expect weigh(edit tracker, [530, 530], 10) == 510
  expect weigh(edit tracker, [530, 30], 1000) == 500
}

test "with everyone, drift under a small container is counted once, and the container isn't" {
  (followed, missed) = (each(-10, 0, 10), each(-10, 0, 10))
  var tracker = at_zero(two_pads(false))
  for t in 0..400 { _ = tracker.update([40 + followed * min(t, 100) / 100, 500]) }
  drift = followed + missed
  _ = hold(edit tracker, [540 + drift, 500], 100)

  // Drift that has gone back is mistaken for a signal.
  expect weigh(edit tracker, [540 + drift, drift], 300)
    == if drift == 0 { 500 + missed } else { 500 }
}

test "a neighbor that hasn't drifted shows that a slow fill was mine" {
  var tracker = just_freed()
  _ = hold(edit tracker, [30, 530], 200)
  for _ in 0..300 { expect weigh(edit tracker, [530, 0], 1) == 500 }
}

test "with everyone, my own signal within the margin is still lent back" {
  var tracker = at_zero(two_pads(false))
  _ = hold(edit tracker, [20, 500], 300)
  expect weigh(edit tracker, [520, 0], 300) == 520
}

// Channel 1 lends whenever it's at rest, but the others are often held back.
test "drift within the limit is counted once, whatever was loaded, marked or held back" (
  seed: Int,
) {
  var rng = random.new(seed)
  var sensors = List.filled_by(rng.between(2, 4), at => Sensor {
    ..pad,
    threshold: 1000,
    release: if at == 1 { 999 } else { rng.below(30) },
  })

  if each(false, true) {
    sensors[0].neighbors = :only(List.filled_by(sensors.size, at => at))
  }

  limit = DriftLimit { counts: rng.between(1, 2), per_samples: rng.between(1, 4) }
  sign = each(1, -1)
  var tracker = at_zero(sensors, Timing { ..slow, drift_limit: limit })
  var loads = sensors.map(_ => 0), drift = 0
  for t in 1..=400 {
    drift = sign * (t * limit.counts / (2 * limit.per_samples))
    for at in 0..sensors.size {
      if rng.chance(0.02) { loads[at] = 5000 - loads[at] }
      if rng.chance(0.02) { tracker.mark(at, rng.between(1, 80)) }
    }

    baseline = tracker.update(loads.map(load => load + drift)).measurements[0].baseline
    expect 0 <= sign * baseline <= sign * drift
  }

  // A mark may have 80 samples left, and the whole drift takes 200.
  quiet = List.filled_by(sensors.size, at => if at == 0 { 5000 + drift } else { drift })
  expect weigh(edit tracker, quiet, 280) == 5000
}
