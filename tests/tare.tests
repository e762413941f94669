import baseline { Change, NoSuchChannel, Rezeroing, Sensor, Tare, Tracker }
import random
import ./drawn { random_samples, random_tracker }
import ./helpers { at_zero, hold, pad, pair, started, timing, weigh }

test "a tare is logged, and gives the next load its whole timeout" {
  var tracker = started([100])
  _ = hold(edit tracker, [400], 1004)
  expect tracker.rezero(0, 400) == Tare {
    rezeroing: Rezeroing { channel: 0, from: 100, to: 400, reason: :requested },
    change: Change { channel: 0, from: :stuck, to: :resting },
  }

  expect hold(edit tracker, [470], 1000).measurements[0].corrected == 70
  expect tracker.activity(0) == :active
}

test "a restored baseline keeps a load that's there from the start" {
  var tracker = Tracker.new([pad, pad], timing)
  expect tracker.rezero(1, 100).change is none
  report = tracker.update([400, 400])
  expect report.measurements.map(each => each.corrected) == [0, 300]
  expect report.rezeroings.map(each => each.channel) == [0]
}

test "only a channel that exists can be re-zeroed" {
  var tracker = started([100])
  expect tracker.rezero(each(-1, 1), 0) fails NoSuchChannel { .. }
}

test "a tare doesn't get drift that I've followed lent to me again" {
  container = each(0, 300)
  var tracker = pair(2, 1)
  for k in 1..=15 { _ = hold(edit tracker, [2 * k, 500 + k], 20) }
  if container > 0 { _ = hold(edit tracker, [30 + container, 515], 10) }
  _ = tracker.rezero(0, 30 + container)
  _ = hold(edit tracker, [530 + container, 515], 10)
  expect weigh(edit tracker, [530 + container, 15], 1000) == 500
}

test "nor does one that comes while I'm ahead of my lenders" {
  var tracker = pair(1, 4)
  for k in 1..=20 { _ = hold(edit tracker, [500 + k / 4, 500 + k], 10) }
  expect weigh(edit tracker, [5, 20], 26) == 0
  _ = tracker.rezero(0, 5)
  expect weigh(edit tracker, [505, 20], 1000) == 500
}

// Channel 0 lists the others, which list nobody. Its ratio is at most 1, so there's nothing owed
// for a tare to cancel, and the limit is in whole counts, so there's no fraction of one to drop.
test "a tare that changes no zero point changes no later report" (seed: Int) {
  var rng = random.new(seed)
  drawn = random_tracker(edit rng, 1)
  var sensors = drawn.sensors.map(sensor => Sensor { ..sensor, neighbors: :only([]) })
  sensors[0].neighbors = :only(List.filled_by(sensors.size - 1, at => at + 1))
  sensors[0].drift_ratio.per_counts = each(1, 4)
  var whole = copy drawn.timing
  whole.drift_limit.per_samples = 1

  var tracker = at_zero(sensors, whole), twin = at_zero(sensors, whole)
  for readings in random_samples(edit rng, sensors.size) {
    var reads_zero = true
    for _ in 0..2 {
      report = tracker.update(readings)
      expect report == twin.update(readings)
      own = report.measurements[0]
      reads_zero = reads_zero and own.activity == :resting and own.corrected == 0
    }

    if reads_zero { _ = tracker.rezero(0, readings[0]) }
  }
}
