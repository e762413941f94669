import baseline { NoSuchChannel, Sensor, Timing, Tracker }
import ./helpers {
  alone, at_zero, borrower, hold, pad, started, timing, weigh, weights, with_limit,
}

test "a load keeps its weight while every sensor drifts" {
  sign = each(1, -1)
  var tracker = started([1000, 2000, 3000])
  for sample in 0..900 {
    drift = sign * (sample / 3)
    report = tracker.update([1300 + drift, 2000 + drift, 3000 + drift])
    expect report.measurements[0].corrected == 300 + report.measurements[1].corrected
  }

  expect tracker.baseline(0) == 1000 + sign * 299
}

test "slow drift is borrowed even if neighbors tick over on different samples" {
  var tracker = started([0, 0, 0, 0, 0], pad, with_limit(timing, 1, 1))
  for sample in 0..=800 {
    _ = tracker.update([500, sample / 8, (sample + 2) / 8, (sample + 4) / 8, (sample + 6) / 8])
  }

  expect tracker.baseline(0) == 100
}

test "no drift is lost when it doesn't divide evenly among the neighbors" {
  neighbors = each(3, 7)
  var tracker = started(List.filled(1 + neighbors, 0), pad, with_limit(timing, 1, 1))
  for sample in 0..=800 {
    _ = tracker.update(List.filled_by(1 + neighbors, at => if at == 0 {
      500
    } else {
      (sample + at) / 8
    }))
  }

  expect tracker.baseline(0) == 100
}

test "only resting neighbors count toward the average" {
  var tracker = started([0, 0, 0, 0])
  expect hold(edit tracker, [500, 900, 20, 10], 100).measurements.map(each => each.baseline)
    == [15, 15, 20, 10]
}

test "with no neighbor at rest, baselines are frozen" {
  var tracker = started([0, 0])
  expect hold(edit tracker, [500, 900], 100).measurements.map(each => each.baseline) == [0, 0]
}

test "a channel borrows only from the neighbors that it lists" {
  var tracker = at_zero([borrower([3]), alone, borrower([2, 4]), alone, alone], timing)
  expect hold(edit tracker, [500, 500, 500, 20, -10], 100).measurements.map(each => each.baseline)
    == [20, 0, -10, 20, -10]
}

// Three pads in a row, which each borrow from those beside them, and start at 0.
fn started_row() -> Tracker {
  at_zero([borrower([1]), borrower([0, 2]), borrower([1])], Timing {
    ..timing,
    stuck_timeout: 100_000,
  })
}

test "drift isn't borrowed again from a neighbor that's catching up with it" {
  var tracker = started_row()
  for sample in 0..20_000 {
    drift = sample / 20
    touch = if sample % 400 < 300 { 200 } else { 0 }
    _ = tracker.update([drift + touch, drift + 300, drift])
  }

  expect tracker.update([999, 1299, 999]).measurements[1].corrected == 300
}

test "taps beside a load don't wear it away" {
  crosstalk = each(-10, 10)
  var tracker = started_row()
  for _ in 0..50 {
    _ = hold(edit tracker, [300, 200, crosstalk], 30)
    _ = hold(edit tracker, [300, 0, 0], 30)
  }

  expect tracker.update([300, 0, 0]).measurements[0].corrected == 300
}

test "a neighbor has to exist" {
  missing = each(-1, 2)
  expect Tracker.new(
    [pad, Sensor { ..pad, neighbors: :only([0, missing]) }],
    timing,
  ) fails NoSuchChannel { .. }
}

test "one tracker can borrow from everyone, from a list and at a ratio" {
  var tracker = at_zero([pad, borrower([3]), borrower([3], 2, 1), alone])
  for k in 1..=19 {
    _ = hold(edit tracker, [500 + k, 500 + k, 500 + 2 * k, k], 20)
  }

  expect weights(edit tracker, [520, 520, 540, 20], 20) == [500, 500, 500, 0]

  _ = tracker.rezero(3, 320)
  last = hold(edit tracker, [530, 530, 560, 330], 300).measurements
  expect last.map(each => each.corrected) == [500, 500, 500, 0]
  expect last.map(each => each.baseline) == [30, 30, 60, 330]
}

test "a neighbor that's listed twice counts twice, before and after its tare" {
  var tracker = at_zero([borrower([1, 1, 2]), alone, alone])
  expect weigh(edit tracker, [500, 9, 0], 300) == 494
  _ = tracker.rezero(1, 100)
  expect weigh(edit tracker, [500, 103, 0], 300) == 492
}
