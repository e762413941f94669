import baseline { Change, Measurement, Rezeroing, Sensor, Timing }
import ./helpers { hold, pad, started, timing, with_limit }

test "a stuck channel is re-zeroed to the middle of its steady readings" {
  var tracker = started([100])
  expect hold(edit tracker, [400], 1001).rezeroings.is_empty() and tracker.activity(0) == :stuck
  for reading in [400, 406, 401, 405] { expect tracker.update([reading]).rezeroings.is_empty() }

  report = tracker.update([404])
  expect report.rezeroings == [Rezeroing { channel: 0, from: 100, to: 403, reason: :stuck }]
  expect report.changes == [Change { channel: 0, from: :stuck, to: :resting }]
  expect report.measurements
    == [Measurement { raw: 404, baseline: 403, corrected: 1, activity: :resting }]
}

test "a signal that keeps moving is reported as stuck, but isn't erased" {
  var tracker = started([100])
  for sample in 0..2000 {
    expect tracker.update([400 + sample % 2 * 7]).rezeroings.is_empty()
  }

  expect tracker.activity(0) == :stuck and tracker.baseline(0) == 100
}

test "a stuck channel that's released keeps its baseline" {
  var tracker = started([100])
  _ = hold(edit tracker, [400], 1005)
  expect hold(edit tracker, [100], 20).rezeroings.is_empty()
  expect tracker.activity(0) == :resting and tracker.baseline(0) == 100
}

test "a stuck channel settles even if its noise straddles the release level" {
  var tracker = started([100], pad, Timing { ..timing, debounce: 2 })
  _ = hold(edit tracker, [400], 1002)
  for reading in [123, 119, 123, 119] {
    expect tracker.update([reading]).measurements[0].activity == :stuck
  }

  expect tracker.update([123]).rezeroings
    == [Rezeroing { channel: 0, from: 100, to: 121, reason: :stuck }]
}

test "a release isn't re-zeroed, even if it takes longer to debounce than to settle" {
  var tracker = started([100], pad, Timing { ..timing, debounce: 10 })
  _ = hold(edit tracker, [400], 1010)
  released = hold(edit tracker, [each(120, 50)], 10)
  expect released.changes == [Change { channel: 0, from: :stuck, to: :resting }]
  expect released.rezeroings.is_empty() and tracker.baseline(0) == 100
}

test "the readings that release a stuck channel don't count as settling on the wrong side" {
  var tracker = started([100], pad, Timing { ..timing, debounce: 3 })
  _ = hold(edit tracker, [400], 1003)
  expect hold(edit tracker, [0], 3 + 4).rezeroings.is_empty()
  expect tracker.update([0]).rezeroings
    == [Rezeroing { channel: 0, from: 100, to: 0, reason: :wrong_side }]
}

test "a sensor that moves either way recovers from a wrong start by the timeout" {
  var tracker = started([400], Sensor { ..pad, direction: :either })
  expect hold(edit tracker, [100], 1006).rezeroings
    == [Rezeroing { channel: 0, from: 400, to: 100, reason: :stuck }]
}

test "a start with something present is mended soon after it leaves" {
  sign = each(1, -1)
  var tracker =
    started([400 * sign], Sensor { ..pad, direction: if sign > 0 { :up } else { :down } })
  expect hold(edit tracker, [100 * sign], 4).rezeroings.is_empty()
  report = tracker.update([100 * sign])
  expect report.rezeroings
    == [Rezeroing { channel: 0, from: 400 * sign, to: 100 * sign, reason: :wrong_side }]
  expect report.changes.is_empty()
  expect tracker.update([400 * sign]).measurements[0].activity == :active
}

test "a load that was zeroed as stuck doesn't leave an error when it goes" {
  var tracker = started([100])
  _ = hold(edit tracker, [400], 1006)
  expect hold(edit tracker, [100], 5).rezeroings
    == [Rezeroing { channel: 0, from: 400, to: 100, reason: :wrong_side }]
}

test "a wrong start is mended after the timeout even if the readings never hold steady" {
  var tracker = started([400])
  for sample in 0..1003 {
    expect tracker.update([90 + sample % 2 * 20]).rezeroings.is_empty()
  }

  expect tracker.update([110]).rezeroings
    == [Rezeroing { channel: 0, from: 400, to: 100, reason: :wrong_side }]
}

test "a glitch among unsteady readings doesn't become part of the new baseline" {
  sign = each(1, -1)
  var tracker = started([0], Sensor { ..pad, direction: if sign > 0 { :up } else { :down } })
  for sample in 0..1100 {
    reading = if sample == 1001 { -8_000_000 } else { -300 + sample % 2 * 8 }
    expect tracker.update([sign * reading]).changes.is_empty()
  }

  expect tracker.update([sign * -296]).measurements[0].corrected.abs() <= 4
}

test "a new baseline makes up no load, even if the old one drifted in among unsteady readings" {
  var tracker = started([0, 0], pad, Timing { ..with_limit(timing, 40, 1), stuck_timeout: 1 })
  for readings in [[-60, 0], [-900, -40], [-900, -80], [-900, -120]] {
    _ = tracker.update(readings)
  }

  expect tracker.update([-900, -120]).rezeroings
    == [Rezeroing { channel: 0, from: -120, to: -80, reason: :wrong_side }]
}

test "short dropouts move neither a channel's baseline nor its neighbor's" {
  var tracker = started([100, 100])
  for _ in 0..100 {
    _ = hold(edit tracker, [0, 400], 4)
    _ = hold(edit tracker, [100, 400], 4)
  }

  expect tracker.baseline(0) == 100 and tracker.baseline(1) == 100
}
