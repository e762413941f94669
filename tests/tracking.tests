import baseline { Change, Measurement, NoSuchChannel, Report, Rezeroing, Sensor, Timing, Tracker }
import ./helpers { hold, max_reading, pad, slow, started, timing }

test "the first readings become the baselines, and that's logged" {
  var tracker = Tracker.new([pad, pad], timing)
  expect tracker.baseline(0) is none and tracker.activity(0) == :resting
  report = tracker.update([700, -30])
  expect report.measurements.map(each => each.corrected) == [0, 0] and report.changes.is_empty()
  expect report.rezeroings == [
    Rezeroing { channel: 0, from: none, to: 700, reason: :first_reading },
    Rezeroing { channel: 1, from: none, to: -30, reason: :first_reading },
  ]
  expect tracker.baseline(1) == -30
  expect tracker.baseline(each(-1, 2)) is none and tracker.activity(each(-1, 2)) is none
}

test "a resting channel follows its readings at the drift limit" {
  var tracker = started([100])
  expect hold(edit tracker, [130], 10).measurements
    == [Measurement { raw: 130, baseline: 105, corrected: 25, activity: :resting }]
  expect hold(edit tracker, [130], 50).measurements[0].corrected == 0
}

test "a load reads the same for as long as it's active" {
  var tracker = started([100])
  loaded = hold(edit tracker, [150], 1000)
  expect loaded.measurements
    == [Measurement { raw: 150, baseline: 100, corrected: 50, activity: :active }]
  expect loaded.changes == [Change { channel: 0, from: :resting, to: :active }]
  expect tracker.update([150]).changes == [Change { channel: 0, from: :active, to: :stuck }]
  expect tracker.update([100]).changes == [Change { channel: 0, from: :stuck, to: :resting }]
}

test "nothing is erased while a touch or its release is being debounced" {
  var tracker = started([100], pad, Timing { ..timing, debounce: 10 })
  expect hold(edit tracker, [200], 9).changes.is_empty()
  expect tracker.update([200]).measurements[0].activity == :active
  expect hold(edit tracker, [115], 10).measurements
    == [Measurement { raw: 115, baseline: 100, corrected: 15, activity: :resting }]
}

test "the most distant readings are corrected exactly" {
  sign = each(1, -1)
  var tracker = started([-sign * max_reading], Sensor { ..pad, direction: :either })
  expect tracker.update([sign * max_reading]).measurements[0].corrected == sign * 2 * max_reading
}

test "a bad sample is refused whole" {
  var tracker = Tracker.new([pad, pad], timing)
  expect tracker.update([1]) fails :wrong_size(2, 1)
  expect tracker.update([1, 2, 3]) fails :wrong_size(2, 3)
  expect tracker.update([1, each(max_reading + 1, -max_reading - 1)]) fails :out_of_range(1)
  expect tracker.baseline(0) is none
}

test "a tracker with no channels gives empty reports, and has none to tare or mark" {
  var tracker = Tracker.new([], slow)
  expect tracker.update([]) == Report { measurements: [], changes: [], rezeroings: [], ran_out: [] }
  expect tracker.update([0]) fails :wrong_size(0, 1)
  expect tracker.rezero(0, 0) fails NoSuchChannel { channel: 0 }
  expect tracker.mark(0) fails NoSuchChannel { channel: 0 }
}
