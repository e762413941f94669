// Drift that a scale has followed at rest isn't lent to it again, with a list or with `:everyone`.

import baseline { Tracker }
import ./helpers { at_zero, hold, two_pads, weigh }

test "drift there and back is counted once" {
  var tracker = at_zero(two_pads(each(true, false)))
  for k in 1..=20 { _ = hold(edit tracker, [500 + k, 500 + k], 10) }
  _ = tracker.update([20, 520])
  for k in 21..=100 { _ = hold(edit tracker, [k, 500 + k], 10) }
  _ = hold(edit tracker, [100, 600], 200)
  for k in reverse 20..101 { _ = hold(edit tracker, [500 + k, 500 + k], 10) }
  expect weigh(edit tracker, [520, 20], 1000) == 500
}

// Both have drifted by 30, while channel 0 was marked and channel 1 was loaded. That's beyond
// channel 0's margin, and within channel 1's.
fn just_freed() -> Tracker {
  var sensors = two_pads(each(true, false))
  sensors[1].release = 40
  var tracker = at_zero(sensors)
  tracker.mark(0)
  for k in 1..=30 { _ = hold(edit tracker, [k, 500 + k], 10) }
  tracker.free(0)
  tracker
}

test "so is drift that's followed after a mark" {
  var tracker = just_freed()
  _ = hold(edit tracker, [30, 530], 200)
  _ = hold(edit tracker, [530, 530], 10)
  for _ in 0..1000 { expect weigh(edit tracker, [530, 30], 1) == 500 }
}
