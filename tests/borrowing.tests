import baseline { DriftLimit, NoSuchChannel, Sensor, Timing, Tracker }
import ./helpers { hold, pad, started, timing }

test "a load keeps its weight while every sensor drifts" {
  sign = each(1, -1)
  var tracker = started([1000, 2000, 3000])
  for sample in 0..900 {
    drift = sign * (sample / 3)
    report = tracker.update([1300 + drift, 2000 + drift, 3000 + drift])
    expect report.measurements[0].corrected == 300 + report.measurements[1].corrected
  }

  expect tracker.baseline(0) == 1000 + sign * 299
}

test "slow drift is borrowed even if neighbors tick over on different samples" {
  var tracker = started([0, 0, 0, 0, 0], pad, Timing {
    ..timing,
    drift_limit: DriftLimit { counts: 1, per_samples: 1 },
  })

  for sample in 0..=800 {
    _ = tracker.update([500, sample / 8, (sample + 2) / 8, (sample + 4) / 8, (sample + 6) / 8])
  }

  expect tracker.baseline(0) == 100
}

test "only resting neighbors count toward the average" {
  var tracker = started([0, 0, 0, 0])
  expect hold(edit tracker, [500, 900, 30, 10], 100).measurements.map(each => each.baseline)
    == [20, 20, 30, 10]
}

test "with no neighbor at rest, baselines are frozen" {
  var tracker = started([0, 0])
  expect hold(edit tracker, [500, 900], 100).measurements.map(each => each.baseline) == [0, 0]
}

test "a channel borrows only from the neighbors that it lists" {
  lists: List<List<Int>> = [[3], [], [2, 4], [], []]
  var tracker = Tracker.new(lists.map(listed => Sensor { ..pad, neighbors: :only(listed) }), timing)
  _ = tracker.update([0; 5])
  expect hold(edit tracker, [500, 500, 500, 30, -10], 100).measurements.map(each => each.baseline)
    == [30, 0, -10, 30, -10]
}

test "a neighbor has to exist" {
  missing = each(-1, 2)
  expect Tracker.new(
    [pad, Sensor { ..pad, neighbors: :only([0, missing]) }],
    timing,
  ) fails NoSuchChannel { .. }
}
