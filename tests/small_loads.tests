// To those who borrow from it, a neighbor with a small load is like an active one. Each example
// runs with `:everyone`, and again with every channel listing all the others.

import baseline { Direction, DriftLimit, Rezeroing, Sensor, Timing, Tracker }
import random
import ./drawn { random_neighbors, random_tracker, with_ratios }
import ./helpers { at_zero, brief, hold, hold_true, mutual, pad, scales, slow, warm_up, weigh }

test "small loads next door don't wear a load away" {
  var tracker = scales(2)
  for _ in 0..6 {
    var log = List<Rezeroing>()
    for items in [40, 80, 0] {
      log += hold_true(edit tracker, [500, items], 300)
      expect tracker.baseline(1) == items and tracker.activity(1) == :resting
    }

    expect log == [Rezeroing { channel: 1, from: 80, to: 0, reason: :wrong_side }]
  }
}

test "a small load next door doesn't erase a light one" {
  var tracker = scales(2)
  _ = hold_true(edit tracker, [55, 40], 300)
  _ = hold_true(edit tracker, [55, 0], 300)
}

test "a small load leaves no error if its scale is re-zeroed before it goes" {
  var tracker = scales(2)
  for _ in 0..3 {
    _ = hold_true(edit tracker, [300, 40], 300)
    _ = hold_true(edit tracker, [300, 500], 10)
    _ = tracker.rezero(1, 500)
    _ = hold_true(edit tracker, [300, 0], 100)
  }
}

test "a signal just beyond the margin is held back" {
  var tracker = scales(2)
  expect weigh(edit tracker, [500, 21], 300) == 500
}

test "a signal at the margin is lent, and given back when it goes" {
  var tracker = scales(2)
  expect weigh(edit tracker, [500, 20], 300) == 480
  expect weigh(edit tracker, [500, 0], 300) == 500
}

test "a small load is held back in each of a sensor's directions" {
  (direction, item) = each((Direction.down, -40), (Direction.either, -40), (Direction.either, 40))
  var tracker = at_zero(mutual(2, Sensor { ..pad, direction }))
  expect weigh(edit tracker, [-500, item], 300) == -500
}

test "a long dip is lent, and its end looks like a small load" {
  var tracker = scales(2)
  expect weigh(edit tracker, [500, -40], 300) == 540
  expect weigh(edit tracker, [500, 0], 300) == 540
}

test "a third channel still lends while one is held back" {
  var tracker = scales(3)
  _ = warm_up(edit tracker, [500, 40, 0], 1000)
  expect weigh(edit tracker, [600, 140, 100], 100) == 500
}

test "drift that was missed is put right once the small load goes" {
  var tracker = scales(2)
  _ = warm_up(edit tracker, [500, 40], 100)
  expect weigh(edit tracker, [510, 50], 200) == 510 and tracker.baseline(0) == 0
  expect weigh(edit tracker, [510, 10], 300) == 500
}

test "a small load that stays for a whole timeout becomes the empty level, and is never lent" {
  (wait, weight) = each((1100, 500), (300, 530))
  var tracker = scales(2, Timing { ..slow, stuck_timeout: 1000 })
  var log = hold(edit tracker, [0, 40], wait).rezeroings
  log += hold_true(edit tracker, [500, 40], 100)
  log += warm_up(edit tracker, [500, 40], 300)
  last = hold(edit tracker, [530, 70], 100)
  expect last.measurements[0].corrected == weight
  expect log.is_empty() and last.rezeroings.is_empty()
}

test "a neighbor lends again in the first sample after the timeout" {
  var tracker = scales(2, brief)
  (wait, weight) = each((99, 501), (100, 500))
  _ = hold(edit tracker, [0, 40], wait)
  expect weigh(edit tracker, [501, 41], 1) == weight
}

test "time that a neighbor spends active counts toward the timeout" {
  var tracker = scales(2, brief)
  _ = hold(edit tracker, [0, 40], 50)
  _ = hold(edit tracker, [0, 500], 49)
  expect weigh(edit tracker, [500, 40], 2) == 500
  expect weigh(edit tracker, [501, 41], 1) == 500
}

test "after the timeout, what a neighbor's own zero point hasn't caught up with can be lent" {
  var tracker = scales(2, brief)
  _ = hold(edit tracker, [0, 500], 99)
  _ = tracker.update([0, 0])
  expect weigh(edit tracker, [500, 40], 20) == 500
  expect weigh(edit tracker, [500, 40], 50) == 480
}

test "a neighbor's re-zeroing beyond its margin starts its timeout afresh" {
  var tracker = scales(2, brief)
  _ = hold(edit tracker, [0, 500], 100)
  _ = tracker.rezero(1, 500)
  _ = hold_true(edit tracker, [500, 540], 100)
}

test "a small load that outlasts the timeout looks like a dip when it goes" {
  var tracker = scales(2, brief)
  _ = hold(edit tracker, [0, 40], 101)
  expect weigh(edit tracker, [500, 0], 50) == 540
}

test "a small load that's on a neighbor when it's re-zeroed looks like a dip when it goes" {
  var tracker = scales(2)
  _ = hold_true(edit tracker, [500, 40], 300)
  _ = tracker.rezero(1, 40)
  expect weigh(edit tracker, [500, 0], 300) == 540
}

fn margin_of(sensor: Sensor, limit: DriftLimit) -> Int {
  max(sensor.release, sensor.noise + limit.counts.ceil_div(limit.per_samples))
}

// A load that's beyond a sensor's margin, on either side of its threshold.
fn random_load(sensor: Sensor, limit: DriftLimit, edit rng: random.Rng) -> Int {
  size = margin_of(sensor, limit) + rng.between(1, sensor.threshold)
  match sensor.direction {
    :up => size
    :down => -size
    :either => if rng.chance(0.5) { size } else { -size }
  }
}

// Whether a reading of 0 would find a channel at rest.
fn rests_when_empty(tracker: Tracker, channel: Int) -> Bool {
  tracker.activity(channel) == :resting
    and tracker.baseline(channel) is some(baseline)
    and baseline.abs() < tracker.sensors[channel].threshold
}

test "loads that come and go next door never move a loaded channel's baseline" (seed: Int) {
  var rng = random.new(seed)
  drawn = random_tracker(edit rng, 1)
  sensors = if each(false, true) { with_ratios(drawn, edit rng).sensors } else { drawn.sensors }

  // Channel 0's load keeps moving, so it never settles, and outlasts any number of timeouts.
  timing = Timing { ..drawn.timing, settle: drawn.timing.settle + 1 }
  sign = if sensors[0].direction == :down { -1 } else { 1 }
  var tracker = Tracker.new(sensors, timing)
  var readings = sensors.map(_ => 0), leaves_at = sensors.map(_ => 0)
  var has_lent = sensors.map(_ => false)
  _ = tracker.update(readings)
  for sample in 0..600 {
    readings[0] = sign * (100 + sample % 2 * 100)
    for at in 1..sensors.size {
      if has_lent[at] and rng.chance(0.3) {
        readings[at] = random_load(sensors[at], timing.drift_limit, edit rng)
        leaves_at[at] = sample + rng.between(1, timing.stuck_timeout)
      }

      if sample == leaves_at[at] { readings[at] = 0 }
      has_lent[at] = readings[at] == 0 and rests_when_empty(tracker, at)
    }

    expect tracker.update(readings).measurements[0].baseline == 0
  }
}

// A twin whose neighbors allow any noise never holds them back.
test "neighbors that have always been empty are never held back" (seed: Int) {
  var rng = random.new(seed)
  limit = DriftLimit { counts: rng.between(1, 7), per_samples: rng.between(1, 5) }
  timing = Timing { ..slow, drift_limit: limit }
  size = rng.between(2, 4)
  drawn = List.filled_by(size, _ => Sensor {
    direction: Direction.all[rng.below(3)],
    threshold: 50,
    release: 0,
    noise: rng.below(4),
    neighbors: random_neighbors(edit rng, size),
  })

  var tracker = Tracker.new(drawn, timing)
  if each(false, true) { tracker = with_ratios(tracker, edit rng) }
  sensors = copy tracker.sensors
  var twin = Tracker.new(sensors.map(sensor => Sensor { ..sensor, noise: 1000 }), timing)
  var steps = 0, heading = 1
  for sample in 0..300 {
    if rng.chance(0.05) { heading = rng.between(-1, 1) }
    steps += heading
    drift = (steps * limit.counts).floor_div(limit.per_samples)
    var readings = sensors.map(sensor => drift + rng.between(0, sensor.noise))
    if sample > 0 {
      readings[0] += if sensors[0].direction == :down { -5000 } else { 5000 }
    }

    expect tracker.update(readings) == twin.update(readings)
  }
}
