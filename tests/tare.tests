import baseline { Change, NoSuchChannel, Rezeroing, Tare, Tracker }
import ./helpers { hold, pad, started, timing }

test "a tare is logged, and gives the next load its whole timeout" {
  var tracker = started([100])
  _ = hold(edit tracker, [400], 1004)
  expect tracker.rezero(0, 400) == Tare {
    rezeroing: Rezeroing { channel: 0, from: 100, to: 400, reason: :requested },
    change: Change { channel: 0, from: :stuck, to: :resting },
  }

  expect hold(edit tracker, [470], 1000).measurements[0].corrected == 70
  expect tracker.activity(0) == :active
}

test "a restored baseline keeps a load that's there from the start" {
  var tracker = Tracker.new([pad, pad], timing)
  expect tracker.rezero(1, 100).change is none
  report = tracker.update([400, 400])
  expect report.measurements.map(each => each.corrected) == [0, 300]
  expect report.rezeroings.map(each => each.channel) == [0]
}

test "only a channel that exists can be re-zeroed" {
  var tracker = started([100])
  expect tracker.rezero(each(-1, 1), 0) fails NoSuchChannel { .. }
}
