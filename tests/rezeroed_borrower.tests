// What a borrower's own tare, or its other re-zeroings, do to its next load.

import baseline { Rezeroing, Sensor }
import random
import ./drawn { random_samples, random_tracker }
import ./helpers {
  at_zero, brief, hold, hold_true, just_freed, owed_thirty, pair, scales, warm_up, weigh,
}

test "a tare doesn't get drift that I've followed lent to me again" {
  container = each(0, 300)
  var tracker = pair(2, 1)
  for k in 1..=15 { _ = hold(edit tracker, [2 * k, 500 + k], 20) }
  if container > 0 { _ = hold(edit tracker, [30 + container, 515], 10) }
  _ = tracker.rezero(0, 30 + container)
  _ = hold(edit tracker, [530 + container, 515], 10)
  expect weigh(edit tracker, [530 + container, 15], 1000) == 500
}

test "a tare while I'm ahead of my lenders doesn't get their drift lent to me again" {
  var tracker = pair(1, 4)
  for k in 1..=20 { _ = hold(edit tracker, [500 + k / 4, 500 + k], 10) }
  expect weigh(edit tracker, [5, 20], 26) == 0
  _ = tracker.rezero(0, 5)
  expect weigh(edit tracker, [505, 20], 1000) == 500
}

test "a tare cancels drift that's owed" {
  var tracker = owed_thirty()
  _ = tracker.rezero(0, 40)
  expect weigh(edit tracker, [540, 10], 100) == 500
}

test "with everyone, a tare that starts my own empty level afresh can get drift lent again" {
  var tracker = just_freed()
  _ = hold(edit tracker, [30, 530], 200)
  _ = tracker.rezero(0, 30)
  _ = tracker.update([30, 530])
  expect weigh(edit tracker, [530, 30], 1000)
    == if tracker.sensors[0].neighbors == :everyone { 470 } else { 500 }
}

test "my own tare leaves alone a neighbor that was at rest, whether it was held back or lent" {
  var tracker = scales(2)
  _ = hold(edit tracker, [0, 40], 300)
  _ = hold(edit tracker, [0, 0], each(0, 1))
  _ = tracker.rezero(0, 0)
  _ = hold_true(edit tracker, [500, 0], 300)
}

test "my own tare leaves alone a neighbor that wasn't at rest" {
  var tracker = scales(2)
  _ = hold(edit tracker, [0, 40], 300)
  _ = tracker.update([0, 500])
  _ = tracker.rezero(0, 0)
  expect weigh(edit tracker, [500, 0], 300) == 500
}

test "my own tare leaves a neighbor's timeout running, whether it's held back or active" {
  var tracker = scales(2, brief)
  (wait, weight) = each((49, 501), (50, 500))
  _ = hold(edit tracker, [0, 40], 48)
  _ = hold(edit tracker, [0, each(40, 500)], 2)
  _ = tracker.rezero(0, 0)
  _ = hold(edit tracker, [0, 40], wait)
  expect weigh(edit tracker, [501, 41], 1) == weight
}

test "drift that I missed and then tared away is still lent when a held-back neighbor empties" {
  var tracker = scales(2)
  _ = warm_up(edit tracker, [500, 40], 100)
  _ = tracker.rezero(0, 510)
  expect weigh(edit tracker, [1010, 10], 300) == 490
}

test "a re-zeroing that I didn't ask for leaves alone a neighbor that was at rest" {
  var tracker = scales(2)
  _ = hold(edit tracker, [0, 40], 300)
  expect hold(edit tracker, [-100, 40], 20).rezeroings
    == [Rezeroing { channel: 0, from: 0, to: -100, reason: :wrong_side }]
  expect weigh(edit tracker, [400, 0], 300) == 500
}

test "a re-zeroing that I didn't ask for starts afresh a listed neighbor that wasn't at rest" {
  var tracker = scales(2)
  _ = hold(edit tracker, [0, 40], 300)
  expect hold(edit tracker, [-100, 500], 20).rezeroings.size == 1
  if each(false, true) { _ = tracker.rezero(0, -100) }
  expect weigh(edit tracker, [400, 0], 300)
    == if tracker.sensors[0].neighbors == :everyone { 500 } else { 540 }
}

// Channel 0 lists the others, which list nobody. Its ratio is at most 1, so there's nothing owed
// for a tare to cancel, and the limit is in whole counts, so there's no fraction of one to drop.
test "a tare that changes no zero point changes no later report" (seed: Int) {
  var rng = random.new(seed)
  drawn = random_tracker(edit rng, 1)
  var sensors = drawn.sensors.map(sensor => Sensor { ..sensor, neighbors: :only([]) })
  sensors[0].neighbors = :only(List.filled_by(sensors.size - 1, at => at + 1))
  sensors[0].drift_ratio.per_counts = each(1, 4)
  var whole = copy drawn.timing
  whole.drift_limit.per_samples = 1

  var tracker = at_zero(sensors, whole), twin = at_zero(sensors, whole)
  for readings in random_samples(edit rng, sensors.size) {
    var reads_zero = true
    for _ in 0..2 {
      report = tracker.update(readings)
      expect report == twin.update(readings)
      own = report.measurements[0]
      reads_zero = reads_zero and own.activity == :resting and own.corrected == 0
    }

    if reads_zero { _ = tracker.rezero(0, readings[0]) }
  }
}
