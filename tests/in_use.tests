// The caller can say that a channel is in use. Each example runs with `:everyone`, and again with
// each channel listing the other.

import baseline { DriftLimit, NoSuchChannel, Report, Sensor, Timing, Tracker }
import ./helpers { hold, max_reading, pad }

const usual = Timing {
  drift_limit: DriftLimit { counts: 1, per_samples: 5 },
  stuck_timeout: 100,
  settle: 20,
}

// Two scales that have no baselines yet.
fn new_scales(timing: Timing = usual) -> Tracker {
  are_listed = each(false, true)
  sensors = List.filled_by(2, at => Sensor {
    ..pad,
    neighbors: if are_listed { :only([1 - at]) } else { :everyone },
  })

  Tracker.new(sensors, timing)
}

// Both baselines start at 0.
fn scales(timing: Timing = usual) -> Tracker {
  var tracker = new_scales(timing)
  _ = tracker.update([0, 0])
  tracker
}

fn in_use(report: Report) -> List<Bool> { report.measurements.map(each => each.is_in_use) }

test "a mark with no number lasts until it's freed, and never runs out" {
  var tracker = scales()
  tracker.mark(1)
  marked = hold(edit tracker, [0, 0], 1000)
  expect in_use(marked) == [false, true] and marked.ran_out.is_empty()
  expect tracker.is_marked(0) == false and tracker.is_marked(1) == true

  tracker.free(1)
  expect tracker.is_marked(1) == false
  freed = tracker.update([0, 0])
  expect in_use(freed) == [false, false] and freed.ran_out.is_empty()
}

test "marks that run out together are listed in the order of the channels" {
  var tracker = scales()
  tracker.mark(1, 2)
  expect tracker.update([0, 0]).ran_out.is_empty()
  tracker.mark(0, 1)
  last = tracker.update([0, 0])
  expect in_use(last) == [true, true] and last.ran_out == [0, 1]
  next = tracker.update([0, 0])
  expect in_use(next) == [false, false] and next.ran_out.is_empty()
}

test "a counted mark that's freed or replaced doesn't run out" {
  var tracker = scales()
  for channel in 0..2 { tracker.mark(channel, 1) }
  tracker.free(0)
  tracker.mark(1, each<Int?>(none, Int.max_value()))
  report = hold(edit tracker, [0, 0], 5)
  expect in_use(report) == [false, true] and report.ran_out.is_empty()
}

test "a refused sample uses up none of a mark" {
  var tracker = scales()
  tracker.mark(0, 1)
  expect tracker.update([0]) fails :wrong_size(2, 1)
  expect tracker.update([0, max_reading + 1]) fails :out_of_range(1)
  expect tracker.update([0, 0]).ran_out == [0]
}

test "only a channel that exists can be marked or freed" {
  var tracker = scales()
  tracker.mark(1)
  channel = each(-1, 2)
  expect tracker.mark(channel) fails NoSuchChannel { .. }
  expect tracker.mark(channel, 3) fails NoSuchChannel { .. }
  expect tracker.free(channel) fails NoSuchChannel { .. }
  expect tracker.is_marked(channel) is none
  expect in_use(tracker.update([0, 0])) == [false, true]
}
