// A sensor that lists its neighbors can drift at a ratio to them.

import baseline { DriftRatio, NoSuchChannel, Sensor, Tracker, UnusableRatio }
import random
import ./drawn { random_neighbors, random_samples, random_tracker }
import ./helpers {
  alone, at_zero, borrower, fast, owed_thirty, pad, pair, slow, weigh, weights, with_limit,
}

test "a sensor that drifts twice as far as its neighbor keeps its load's weight" {
  var tracker = pair(2, 1, fast)
  for t in 1..=10_000 {
    expect weigh(edit tracker, [500 + 2 * (t / 100), t / 100]) == 500
  }

  expect tracker.baseline(0) == 200
}

test "a sensor borrows count for count with no ratio, and with 3 for 3, even from everyone" {
  sensor = each(Sensor { ..pad, neighbors: :only([1]) }, borrower([1], 3, 3), Sensor {
    ..borrower([1], 3, 3),
    neighbors: :everyone,
  })

  var tracker = at_zero([sensor, alone], fast)
  for t in 1..=10_000 {
    expect weigh(edit tracker, [500 + 2 * (t / 100), t / 100]) == 500 + t / 100
  }
}

fn is_accepted(sensors: [Sensor]) -> Bool {
  _ = Tracker.new(sensors, slow) catch _ { return false }
  true
}

test "a ratio is refused with everyone, or a list that has its own channel, unless it's n for n" {
  expect not is_accepted([Sensor { ..borrower([], 2, 1), neighbors: :everyone }, alone])
  expect not is_accepted([borrower([0, 1], 4, 1), alone])
  expect is_accepted([Sensor { ..borrower([], 3, 3), neighbors: :everyone }, alone])
  expect is_accepted([borrower([0, 1], 3, 3), alone])
  expect is_accepted([borrower([], 2, 1), alone])
}

test "a refused ratio's channel is named, but a missing neighbor comes first" {
  expect Tracker.new([alone, borrower([1], 1, 2)], slow) fails UnusableRatio { channel: 1 }
  expect Tracker.new([borrower([0], 1, 2), borrower([2], 1, 1)], slow) fails NoSuchChannel {
    channel: 2,
  }
}

test "any ratio that's accepted weighs true, if there's a neighbor to borrow from" (seed: Int) {
  var rng = random.new(seed)
  (counts, per_counts) = (rng.between(1, 4), rng.between(1, 4))
  own = Sensor { ..borrower([], counts, per_counts), neighbors: random_neighbors(edit rng, 2) }
  if not is_accepted([own, alone]) or (own.neighbors is :only(listed) and not listed.has(1)) {
    return
  }

  var tracker = at_zero([own, alone])
  _ = weigh(edit tracker, [5 * counts, 5 * per_counts], rng.between(1, 100))
  expect weigh(edit tracker, [500 + 5 * counts, 5 * per_counts], 300) == 500
}

test "fractions of a count that are borrowed at a ratio add up, in either direction" {
  sign = each(1, -1)
  var tracker = pair(2, 3, fast), weight = 0
  for t in 1..=3000 {
    k = t / 10
    weight = weigh(edit tracker, [500 + sign * (2 * k / 3), sign * k])
  }

  expect weight == 500 and tracker.baseline(0) == sign * 200
}

test "a slow fill borrows at its ratio" {
  var tracker = pair(2, 1, fast)
  tracker.mark(0)
  for t in 1..=5000 {
    expect weigh(edit tracker, [t / 10 + 2 * (t / 100), t / 100]) == t / 10
  }

  expect tracker.baseline(0) == 100
}

test "the ratio is to the lenders' average" {
  var tracker = at_zero([borrower([1, 2], 3, 2), alone, alone], fast)
  for t in 1..=1000 {
    k = t / 100
    expect weigh(edit tracker, [500 + 3 * k, k, 3 * k]) == 500
  }

  expect tracker.baseline(0) == 30
}

test "a neighbor that isn't lending is taken to drift at the inverse ratio" {
  var tracker = at_zero([borrower([1], 2, 1), borrower([0], 1, 2)], fast)
  for t in 1..=1000 {
    expect weights(edit tracker, [2 * (t / 100), 500 + t / 100]) == [0, 500]
  }

  for _ in 0..100 { expect weigh(edit tracker, [520, 10]) == 500 }
}

test "the fractions that a neighbor is taken to drift while it isn't lending add up" {
  sign = each(1, -1)
  var tracker = pair(1000, 1)
  for t in 1..=10_000 { _ = weigh(edit tracker, [sign * (t / 5), 500]) }
  expect weigh(edit tracker, [sign * 2000, 500], 5) == 0
  for _ in 0..100 {
    expect weigh(edit tracker, [500 + sign * 2000, sign * 2]) == 500
  }
}

test "missed drift is put right at the ratio" {
  var tracker = pair(1, 2, fast), weight = 0
  for channel in 0..2 { tracker.mark(channel) }
  for t in 1..=100 { weight = weigh(edit tracker, [500 + t / 20, t / 10]) }
  expect weight == 505

  tracker.free(1)
  expect weigh(edit tracker, [505, 10], 100) == 500
}

test "a neighbor's margin stays in its own counts" {
  var tracker = pair(1, 4, fast)
  for _ in 0..100 { expect weigh(edit tracker, [500, 40]) == 500 }
  for _ in 0..300 { expect weigh(edit tracker, [500, 0]) == 500 }

  var magnified = pair(4, 1, fast)
  expect weigh(edit magnified, [500, 20], 100) == 420
}

test "a sensor with a ratio lends its own drift unchanged" {
  var tracker = at_zero([borrower([1], 2, 1), borrower([0])], fast)
  for t in 1..=1000 {
    expect weights(edit tracker, [2 * (t / 100), 500 + t / 100]) == [0, 500 - t / 100]
  }
}

test "a borrower keeps to the drift limit, and takes the rest later" {
  sign = each(1, -1)
  var tracker = pair(3, 1, fast)
  for t in 1..=150 {
    drift = sign * 10 * min(t, 40)
    _ = weigh(edit tracker, [5000 + 3 * drift, drift])
    expect tracker.baseline(0) == sign * 10 * min(t, 120)
  }
}

test "with a drift limit of 0, nothing is borrowed at a ratio" {
  var tracker = pair(2, 1, with_limit(slow, 0, 1))
  for k in 1..=9 { _ = weigh(edit tracker, [500 + 2 * k, k], 10) }
  expect weights(edit tracker, [520, 10], 10) == [520, 10]
  expect tracker.baseline(0) == 0 and tracker.baseline(1) == 0
}

test "a neighbor that drifts at the limit doesn't outrun it, if the others bring the average down" {
  var tracker = at_zero([borrower([1, 2], 2, 1), alone, alone], fast)
  for t in 1..=100 { expect weigh(edit tracker, [500 + 10 * t, 10 * t, 0]) == 500 }
}

test "drift that's owed waits while nobody lends" {
  var tracker = owed_thirty()
  expect weigh(edit tracker, [540, 500], 100) == 530
  expect weigh(edit tracker, [540, 10], 100) == 500
}

test "drift that was owed isn't taken again once it has been followed at rest" {
  var tracker = pair(2, 1, fast)
  expect weigh(edit tracker, [520, 10]) == 510
  neighbor = each(10, 500)
  _ = weigh(edit tracker, [20, 500])
  expect weigh(edit tracker, [20, neighbor], 100) == 0
  expect weigh(edit tracker, [520, 10], 100) == 500
}

test "a load that arrives while its baseline is still catching up gets the rest" {
  sign = each(1, -1)
  var tracker = pair(10, 1)
  expect weigh(edit tracker, [sign * 20, sign * 2], 25) == sign * 15
  expect weigh(edit tracker, [500 + sign * 20, sign * 2], 100) == 500
}

test "a load that arrives once its baseline has caught up never borrows that drift again" {
  sign = each(1, -1)
  var tracker = pair(1, 4)
  expect weights(edit tracker, [sign * 5, sign * 20], 25) == [0, sign * 15]
  for _ in 0..100 {
    expect weigh(edit tracker, [500 + sign * 5, sign * 20]) == 500
  }
}

test "a load that arrives while a lender is catching up only weighs true with a ratio" {
  (counts, per_counts, weight) = each((1, 1, 492), (999, 1000, 500))
  var tracker = at_zero([borrower([1, 2], counts, per_counts), alone, alone])
  for k in 1..=16 { _ = weigh(edit tracker, [k, 0, 2 * k], 5) }
  expect weigh(edit tracker, [516, 0, 32], 1000) == weight
}

test "a neighbor's drift that I didn't share at rest isn't owed to my next load" {
  (counts, per_counts) = each((4, 1), (1, 4))
  var tracker = pair(counts, per_counts)
  _ = weigh(edit tracker, [0, 20], 100)
  for _ in 0..100 { expect weigh(edit tracker, [500, 20]) == 500 }
}

test "the start of my own load isn't owed to it" {
  (counts, per_counts) = each((4, 1), (1, 4))
  var tracker = pair(counts, per_counts)
  expect weigh(edit tracker, [45, 0], 5) == 44
  for _ in 0..300 { expect weigh(edit tracker, [500, 0]) == 499 }
}

test "a ratio of n for n changes no report" (seed: Int) {
  var rng = random.new(seed)
  drawn = random_tracker(edit rng, 0)
  term = rng.between(2, 1000)
  var twins = [1, term].map(
    counts => Tracker.new(
      drawn.sensors.map(sensor => Sensor {
        ..sensor,
        drift_ratio: DriftRatio { counts, per_counts: counts },
      }),
      drawn.timing,
    )
  )

  for readings in random_samples(edit rng, drawn.sensors.size) {
    expect twins[0].update(readings) == twins[1].update(readings)
  }
}
