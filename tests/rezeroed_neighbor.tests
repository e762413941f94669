// What a neighbor's re-zeroing does to a load next door.

import baseline { DriftRatio, Sensor, Timing, Tracker }
import random
import ./helpers { at_zero, hold, pad, slow, timing, two_pads, weigh }

// In each round of 900 samples, a neighbor gets one item and then another, and both are taken off.
fn items_in(sample: Int) -> Int { [40, 80, 0][(sample - 1) / 300 % 3] }

test "a noisy neighbor's re-zeroings don't wear a load away" {
  load = each(500, 100)
  var tracker = at_zero(two_pads(each(true, false))), rezeroings = 0
  for t in 1..=30 * 900 {
    noise = if t % 10 == 0 { -6 } else { 0 }
    rezeroings += tracker.update([load, items_in(t) + noise]).rezeroings.size
    if t % 900 == 0 { expect rezeroings == t / 900 }
  }

  expect weigh(edit tracker, [load, 0], 300) == load and tracker.activity(0) == :active
}

test "a neighbor's re-zeroing keeps the drift that was missed while it was loaded" {
  var tracker = at_zero(two_pads(each(true, false)))
  for t in 1..=10 * 900 { _ = tracker.update([500 + t / 100, items_in(t) + t / 100]) }
  expect weigh(edit tracker, [590, 90], 300) == 500
}

test "only a re-zeroing beyond the margin starts an empty level afresh, on either side" {
  (baseline, weight) = each((20, 500), (21, 521), (-20, 500), (-21, 479))
  var tracker = at_zero(two_pads(each(true, false)))
  _ = hold(edit tracker, [500, 0], 10)
  _ = tracker.rezero(1, baseline)

  // From below, the reading has to come back in two steps, or it would be held back.
  if baseline < 0 { _ = hold(edit tracker, [500, -10], 100) }
  expect weigh(edit tracker, [500, 0], 300) == weight
}

test "a first baseline starts an empty level, however near to 0 it is" {
  var tracker = Tracker.new(two_pads(each(true, false)), slow)
  if each(true, false) { _ = tracker.rezero(1, 10) }
  _ = tracker.update([0, 10])
  expect weigh(edit tracker, [500, 10], 300) == 500
}

test "re-zeroings between two samples are judged in turn" {
  (first, second, level) = each((10, 20, 0), (20, 40, 40), (30, 15, 30), (500, 10, 10))
  var tracker = at_zero(two_pads(each(true, false)))
  for baseline in [first, second] { _ = tracker.rezero(1, baseline) }
  expect weigh(edit tracker, [500, level], 300) == 500
}

test "taring both scales leaves an empty level alone, in either order" {
  var tracker = at_zero(two_pads(each(true, false)))
  _ = tracker.update([0, 0])
  first = each(0, 1)
  for channel in [first, 1 - first] { _ = tracker.rezero(channel, 5 * channel) }
  expect weigh(edit tracker, [500, 0], 300) == 500
}

test "a re-zeroing that leaves an empty level alone leaves its timeout running" {
  (wait, weight) = each((48, 501), (50, 500))
  var tracker = at_zero(two_pads(each(true, false)), Timing { ..timing, stuck_timeout: 200 })
  _ = hold(edit tracker, [0, 30], 150)
  _ = tracker.rezero(1, 20)
  _ = hold(edit tracker, [0, 30], wait)
  expect weigh(edit tracker, [501, 31], 2) == weight
}

// No round lets a neighbor's empty level get 10 counts from its true zero, so every new baseline is
// within the margin of it.
test "however often empty neighbors are re-zeroed, a load keeps its weight" (seed: Int) {
  var rng = random.new(seed)
  others = List.filled_by(rng.between(1, 3), at => at + 1)
  has_list = each(true, false)
  counts = if has_list { rng.between(1, 3) } else { 1 }
  own = Sensor {
    ..pad,
    neighbors: if has_list { :only(others) } else { :everyone },
    drift_ratio: DriftRatio { counts, per_counts: 1 },
  }

  var tracker = at_zero([own] + others.map(_ => pad), Timing { ..timing, stuck_timeout: 100_000 })
  var drift = 0
  for _ in 0..8 {
    used = rng.between(1, others.size)
    for items in [40, 80, 0] {
      drift += rng.between(-1, 1)
      for _ in 0..90 {
        readings = others.map(at => drift + rng.between(-3, 3) + if at == used { items } else { 0 })
        _ = tracker.update([500 + counts * drift] + readings)
        if items == 0 and rng.chance(0.05) {
          _ = tracker.rezero(used, drift + rng.between(-10, 10))
        }
      }
    }
  }

  expect weigh(edit tracker, [500 + counts * drift] + others.map(_ => drift), 300) == 500
}
