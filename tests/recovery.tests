import baseline { Change, Measurement, Rezeroing, Sensor }
import ./helpers { hold, pad, started }

test "a stuck channel is re-zeroed to the middle of its steady readings" {
  var tracker = started([100])
  expect hold(edit tracker, [400], 1001).rezeroings.is_empty() and tracker.activity(0) == :stuck
  for reading in [400, 406, 401, 405] { expect tracker.update([reading]).rezeroings.is_empty() }

  report = tracker.update([404])
  expect report.rezeroings == [Rezeroing { channel: 0, from: 100, to: 403, reason: :stuck }]
  expect report.changes == [Change { channel: 0, from: :stuck, to: :resting }]
  expect report.measurements
    == [Measurement { raw: 404, baseline: 403, corrected: 1, activity: :resting }]
}

test "a signal that keeps moving is reported as stuck, but isn't erased" {
  var tracker = started([100])
  for sample in 0..2000 {
    expect tracker.update([400 + sample % 2 * 7]).rezeroings.is_empty()
  }

  expect tracker.activity(0) == :stuck and tracker.baseline(0) == 100
}

test "a stuck channel that's released keeps its baseline" {
  var tracker = started([100])
  _ = hold(edit tracker, [400], 1005)
  expect hold(edit tracker, [100], 20).rezeroings.is_empty()
  expect tracker.activity(0) == :resting and tracker.baseline(0) == 100
}

test "a sensor that moves either way recovers from a wrong start by the timeout" {
  var tracker = started([400], Sensor { ..pad, direction: :either })
  expect hold(edit tracker, [100], 1006).rezeroings
    == [Rezeroing { channel: 0, from: 400, to: 100, reason: :stuck }]
}
