// What a scale follows at rest while its neighbor is loaded may be its own signal, and not drift.

import baseline { Change, Rezeroing, Sensor, Timing, Tracker }
import random
import ./drawn { random_ratio, random_samples, random_tracker }
import ./helpers { at_zero, borrower, fast, hold, pad, pair, slow, two_pads, weigh }

test "my own noise doesn't get an empty neighbor held back" {
  var tracker = pair(1, 4, fast)
  _ = hold(edit tracker, [0, 500], 5)
  _ = tracker.update([-6, 500])
  _ = hold(edit tracker, [500, 500], 5)
  _ = hold(edit tracker, [500, 0], 5)
  for k in 1..=100 { expect weigh(edit tracker, [500 + k, 4 * k], 100) == 506 }
}

test "an item that I've taken off doesn't spoil my next weighing" {
  (item, has_list) = each((40, true), (40, false), (20, true))
  var tracker = at_zero(two_pads(has_list))
  _ = hold(edit tracker, [item, 0], 300)
  _ = hold(edit tracker, [item, 500], 10)
  _ = hold(edit tracker, [0, 500], 300)
  _ = hold(edit tracker, [500, 500], 1000)
  _ = hold(edit tracker, [500, 0], 1000)
  for k in 1..=100 { expect weigh(edit tracker, [500 + k, k], 10) == 500 }
}

test "an item that I've taken off doesn't spoil my next weighing on sensors that read down" {
  sensors = two_pads(each(true, false)).map(sensor => Sensor { ..sensor, direction: :down })
  var tracker = at_zero(sensors), weight = 0
  _ = hold(edit tracker, [-40, 0], 300)
  _ = hold(edit tracker, [-40, -500], 10)
  _ = hold(edit tracker, [0, -500], 300)
  _ = hold(edit tracker, [-500, -500], 10)
  _ = hold(edit tracker, [-500, 0], 300)
  for k in 1..=20 { weight = weigh(edit tracker, [-500 + k, k], 10) }
  expect weight == -500 and tracker.baseline(0) == 20
}

test "a wrong start that I've recovered from doesn't spoil my next weighing" {
  var tracker = Tracker.new(two_pads(each(true, false)), slow)
  _ = tracker.update([-45, 0])
  _ = hold(edit tracker, [0, 500], 300)
  _ = hold(edit tracker, [500, 500], 1000)
  expect weigh(edit tracker, [500, 0], 1000) == 500
}

// Channel 0 lists channel 1, which has been loaded while channel 0 followed this far. Now both are.
fn having_followed(signal: Int) -> Tracker {
  var tracker = at_zero(two_pads(true))
  expect weigh(edit tracker, [signal, 500], 300) == 0
  _ = tracker.update([500 + signal, 500])
  tracker
}

test "drift within a neighbor's noise is counted once, whether I followed it or not" {
  sign = each(1, -1)
  var tracker = having_followed(sign * 15)
  expect weigh(edit tracker, [500 + sign * 15, sign * 6], 300) == 500
  tracker = having_followed(sign * 15)
  expect weigh(edit tracker, [500 + sign * 9, -sign * 6], 300) == 500
}

test "a neighbor that has drifted further than its noise can't show that a signal was mine" {
  var tracker = having_followed(15)
  expect weigh(edit tracker, [515, 7], 300) == 508
}

test "drift that goes back while both are loaded is mistaken for my own signal" {
  var tracker = having_followed(15)
  expect weigh(edit tracker, [500, 0], 300) == 485
}

test "my own signal can hide a small load next door, which is then taken for drift" {
  (item, weight) = each((19, 500), (20, 540))
  var tracker = at_zero(two_pads(true))
  _ = hold(edit tracker, [item, 40], 300)
  expect weigh(edit tracker, [500 + item, 0], 300) == weight
}

// Channel 0 is empty again, but an error of 40 has kept it active for 900 samples of its timeout.
fn emptied_but_active() -> Tracker {
  var tracker = at_zero(two_pads(true), Timing { ..slow, stuck_timeout: 1000 })
  _ = hold(edit tracker, [20, 40], 300)
  expect weigh(edit tracker, [520, 0], 300) == 540
  expect weigh(edit tracker, [20, 0], 600) == 40 and tracker.activity(0) == :active
  tracker
}

test "an error that keeps an emptied scale active lets its timeout run on into the next load" {
  var tracker = emptied_but_active()
  expect hold(edit tracker, [520, 0], 100).changes.is_empty()
  expect tracker.update([520, 0]).changes == [Change { channel: 0, from: :active, to: :stuck }]
  expect hold(edit tracker, [520, 0], 19).rezeroings.is_empty()
  expect tracker.update([520, 0]).rezeroings
    == [Rezeroing { channel: 0, from: -20, to: 520, reason: :stuck }]
}

test "a mark saves the next load on a scale that an error has kept active" {
  var tracker = emptied_but_active()
  tracker.mark(0)
  report = hold(edit tracker, [520, 0], 121)
  expect report.changes.is_empty() and report.rezeroings.is_empty()
  expect report.measurements[0].corrected == 540 and tracker.activity(0) == :active
}

test "drift that I borrowed from a third scale meanwhile still counts" {
  var tracker = at_zero([borrower([1, 2]), pad, pad])
  expect weigh(edit tracker, [510, 500, 10], 100) == 500
  expect weigh(edit tracker, [0, 500, 0], 100) == 0
  for _ in 0..100 { expect weigh(edit tracker, [500, 0, 0], 1) == 500 }
}

// Channel 0 reads anything at all, and nothing has time to be re-zeroed.
test "if no listed neighbor drifts, my baseline only ever moves at rest" (seed: Int) {
  var rng = random.new(seed)
  drawn = random_tracker(edit rng, 1)
  var sensors = copy drawn.sensors
  sensors[0].neighbors = :only(List.filled_by(sensors.size - 1, at => at + 1))
  if each(false, true) { sensors[0].drift_ratio = random_ratio(edit rng) }

  var tracker = at_zero(sensors, Timing { ..drawn.timing, settle: 1000 })
  var readings = sensors.map(_ => 0), baseline = 0
  for own in random_samples(edit rng, 1) {
    readings[0] = own[0]
    for at in 1..sensors.size {
      load = if sensors[at].direction == :down { -500 } else { 500 }
      if rng.chance(0.05) { readings[at] = load - readings[at] }
    }

    is_at_rest =
      tracker.activity(0) == :resting and (own[0] - baseline).abs() < sensors[0].threshold
    next = tracker.update(readings).measurements[0].baseline
    expect is_at_rest or next == baseline
    baseline = next
  }
}
