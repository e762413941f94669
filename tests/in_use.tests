// The caller can say that a channel is in use. Most examples run with `:everyone`, and again with
// each channel listing the other.

import baseline { Change, NoSuchChannel, Report, Rezeroing, Timing, Tracker }
import random
import ./drawn { random_samples, random_tracker }
import ./helpers { at_zero, brief, fast, hold, max_reading, mutual, scales, slow, two_pads, weigh }

const usual = Timing { ..slow, stuck_timeout: 100 }

fn in_use(report: Report) -> List<Bool> { report.measurements.map(each => each.is_in_use) }

// Repeats a sample, and returns what channel 0 reads each time.
fn readouts(edit tracker: Tracker, readings: [Int], samples: Int) -> List<Int> {
  List.filled_by(samples, _ => tracker.update(readings).measurements[0].corrected)
}

// Repeats a sample, which must report nothing until the last time. Returns that last report.
fn wait_for(edit tracker: Tracker, readings: [Int], samples: Int) -> Report {
  quiet = hold(edit tracker, readings, samples - 1)
  expect quiet.changes.is_empty() and quiet.rezeroings.is_empty() and quiet.ran_out.is_empty()
  tracker.update(readings)
}

const gets_stuck = Change { channel: 0, from: :active, to: :stuck }
const loses_its_stock = Rezeroing { channel: 0, from: 0, to: 500, reason: :stuck }

test "a mark with no number lasts until it's freed, and never runs out" {
  var tracker = scales(2, usual)
  tracker.mark(1)
  marked = hold(edit tracker, [0, 0], 1000)
  expect in_use(marked) == [false, true] and marked.ran_out.is_empty()
  expect tracker.is_marked(0) == false and tracker.is_marked(1) == true

  tracker.free(1)
  expect tracker.is_marked(1) == false
  freed = tracker.update([0, 0])
  expect in_use(freed) == [false, false] and freed.ran_out.is_empty()
}

test "marks that run out together are listed in the order of the channels" {
  var tracker = scales(2, usual)
  tracker.mark(1, 2)
  expect tracker.update([0, 0]).ran_out.is_empty()
  tracker.mark(0, 1)
  last = tracker.update([0, 0])
  expect in_use(last) == [true, true] and last.ran_out == [0, 1]
  next = tracker.update([0, 0])
  expect in_use(next) == [false, false] and next.ran_out.is_empty()
}

test "a counted mark that's freed or replaced doesn't run out" {
  var tracker = scales(2, usual)
  for channel in 0..2 { tracker.mark(channel, 1) }
  tracker.free(0)
  tracker.mark(1, each<Int?>(none, Int.max_value()))
  report = hold(edit tracker, [0, 0], 5)
  expect in_use(report) == [false, true] and report.ran_out.is_empty()
}

test "a refused sample uses up none of a mark" {
  var tracker = scales(2, usual)
  tracker.mark(0, 1)
  expect tracker.update([0]) fails :wrong_size(2, 1)
  expect tracker.update([0, max_reading + 1]) fails :out_of_range(1)
  expect tracker.update([0, 0]).ran_out == [0]
}

test "only a channel that exists can be marked or freed" {
  var tracker = scales(2, usual)
  tracker.mark(1)
  channel = each(-1, 2)
  expect tracker.mark(channel) fails NoSuchChannel { .. }
  expect tracker.mark(channel, 3) fails NoSuchChannel { .. }
  expect tracker.free(channel) fails NoSuchChannel { .. }
  expect tracker.is_marked(channel) is none
  expect in_use(tracker.update([0, 0])) == [false, true]
}

test "a slow fill is weighed only if its channel is marked" {
  is_marked = each(true, false)
  var tracker = scales(2, usual)
  if is_marked { tracker.mark(0) }
  for t in 1..=5020 {
    report = tracker.update(if t <= 5000 { [t / 10 + t / 100, t / 100] } else { [550, 50] })
    expect report.rezeroings.is_empty()
    expect report.changes
      == if is_marked and t == 500 {
        [Change { channel: 0, from: :resting, to: :active }]
      } else {
        []
      }

    if t == 5020 {
      expect report.measurements[0].corrected == if is_marked { 500 } else { 0 }
    }
  }

  expect tracker.baseline(0) == if is_marked { 50 } else { 550 }
}

test "a load that arrives over several samples loses its start, unless its channel is marked" {
  (is_marked, weight) = each((false, 470), (true, 500))
  var tracker = at_zero(two_pads(true), fast)
  if is_marked { tracker.mark(0) }
  for k in 1..=25 { _ = tracker.update([20 * k, 0]) }
  expect weigh(edit tracker, [500, 0], 100) == weight
}

test "stock that lies still is kept, and gets a whole timeout once it's freed" {
  var tracker = scales(2, usual)
  tracker.mark(0)
  for _ in 0..1000 {
    report = tracker.update([500, 0])
    expect report.measurements[0].corrected == 500 and report.measurements[0].activity == :active
    expect report.ran_out.is_empty()
  }

  tracker.free(0)
  stuck = wait_for(edit tracker, [500, 0], 101)
  expect stuck.changes == [gets_stuck] and stuck.ran_out.is_empty()
  zeroed = wait_for(edit tracker, [500, 0], 20)
  expect zeroed.rezeroings == [loses_its_stock] and zeroed.ran_out.is_empty()
}

test "what's dispensed isn't erased, and settling starts afresh when the mark ends" {
  var tracker = scales(2, usual)
  _ = tracker.rezero(0, 800)
  for sample in 1..=319 {
    if sample == 20 { tracker.mark(0) }
    measured = tracker.update([300, 0]).measurements[0]
    expect measured.corrected == -500 and measured.activity == :resting
  }

  tracker.free(0)
  expect wait_for(edit tracker, [300, 0], 20).rezeroings
    == [Rezeroing { channel: 0, from: 800, to: 300, reason: :wrong_side }]
}

test "a slow fill next door isn't borrowed, and is held back once it's freed" {
  var tracker = scales(2, usual)
  for channel in 0..2 { tracker.mark(channel) }
  for t in 1..=400 {
    expect tracker.update([500, t / 10]).measurements.map(each => each.corrected) == [500, t / 10]
  }

  tracker.free(1)
  expect readouts(edit tracker, [500, 40], 100).all(weight => weight == 500)
  expect readouts(edit tracker, [500, 0], 300).all(weight => weight == 500)
}

test "drift that was missed while both were in use is put right once one is freed" {
  var tracker = scales(2, usual)
  for channel in 0..2 { tracker.mark(channel) }
  for t in 1..=100 {
    expect tracker.update([500 + t / 10, t / 10]).measurements[0].corrected == 500 + t / 10
  }

  tracker.free(1)
  expect readouts(edit tracker, [510, 10], 100).last() == 500
}

// Returns a tracker after sample 110, whose channel 0 got stuck in sample 101.
fn stuck_scales() -> Tracker {
  var tracker = scales(2, usual)
  _ = tracker.update([500, 0])
  expect wait_for(edit tracker, [500, 0], 100).changes == [gets_stuck]
  _ = hold(edit tracker, [500, 0], 9)
  tracker
}

test "a mark saves a stuck channel" {
  var tracker = stuck_scales()
  tracker.mark(0, 50)
  expect tracker.activity(0) == :stuck
  expect tracker.update([500, 0]).changes == [Change { channel: 0, from: :stuck, to: :active }]
  expect wait_for(edit tracker, [500, 0], 49).ran_out == [0]
  expect wait_for(edit tracker, [500, 0], 101).changes == [gets_stuck]
  expect wait_for(edit tracker, [500, 0], 20).rezeroings == [loses_its_stock]
}

test "a mark that covers no sample changes nothing, and nor does freeing an unmarked channel" {
  var tracker = stuck_scales()
  if each(true, false) { tracker.mark(0, 50) }
  tracker.free(0)
  expect wait_for(edit tracker, [500, 0], 11).rezeroings == [loses_its_stock]
}

test "a new mark replaces the old one, and a tare leaves it as it was" {
  var tracker = scales(2, usual)
  tracker.mark(0, 10)
  for sample in 1..=7 {
    if sample == 5 { tracker.mark(0, 3) }
    if sample == 6 { _ = tracker.rezero(0, -30) }
    expect tracker.update([0]) fails :wrong_size(2, 1)
    report = tracker.update([0, 0])
    expect in_use(report) == [true, false]
    expect report.ran_out == if sample == 7 { [0] } else { [] }
    expect tracker.is_marked(0) == (sample < 7)
    expect report.measurements[0].corrected == if sample >= 6 { 30 } else { 0 }
  }

  for sample in 8..=157 {
    report = tracker.update([0, 0])
    expect in_use(report) == [false, false] and report.ran_out.is_empty()
    expect (report.measurements[0].corrected == 0) == (sample == 157)
  }
}

test "a channel that's marked before its first reading still takes it" {
  var tracker = Tracker.new(mutual(2), usual)
  tracker.mark(0, 3)
  first = tracker.update([700, 0])
  expect in_use(first) == [true, false]
    and first.rezeroings == [
      Rezeroing { channel: 0, from: none, to: 700, reason: :first_reading },
      Rezeroing { channel: 1, from: none, to: 0, reason: :first_reading },
    ]

  for sample in 2..=153 {
    measured = tracker.update([730, 0]).measurements[0]
    expect measured.is_in_use == (sample <= 3)
    if sample <= 3 { expect measured.corrected == 30 }
    expect (measured.corrected == 0) == (sample == 153)
  }
}

test "a debounce carries on when a mark begins or ends" {
  var tracker = scales(2, Timing { ..usual, debounce: 4 })
  _ = hold(edit tracker, [500, 0], 2)
  tracker.mark(0, 3)
  expect wait_for(edit tracker, [500, 0], 2).changes
    == [Change { channel: 0, from: :resting, to: :active }]
  expect tracker.update([0, 0]).ran_out == [0]
  expect wait_for(edit tracker, [0, 0], 3).changes
    == [Change { channel: 0, from: :active, to: :resting }]
}

test "a stuck channel's release carries on in its first sample in use" {
  var tracker = scales(2, Timing { ..usual, debounce: 2 })
  _ = hold(edit tracker, [500, 0], 105)
  released_for = each(0, 1)
  _ = hold(edit tracker, [0, 0], released_for)
  tracker.mark(0)
  expect tracker.update([0, 0]).changes
    == [Change { channel: 0, from: :stuck, to: if released_for == 1 { :resting } else { :active } }]
  _ = tracker.update([0, 0])
  expect tracker.activity(0) == :resting
}

test "the timeout on the wrong side starts afresh when a mark ends" {
  var tracker = scales(2, usual)
  for sample in 1..=200 {
    if sample == 100 { tracker.mark(0, 1) }
    expect tracker.update([-500 - sample % 2 * 100, 0]).rezeroings.is_empty()
  }

  expect wait_for(edit tracker, [-500, 0], 19).rezeroings.map(each => each.reason) == [:wrong_side]
}

test "the timeout for being held back starts afresh when a mark ends" {
  var tracker = scales(2, brief)
  (wait, weight) = each((99, 501), (100, 500))
  _ = hold(edit tracker, [0, 40], 90)
  tracker.mark(1, 1)
  _ = hold(edit tracker, [0, 40], 1 + wait)
  expect readouts(edit tracker, [501, 41], 1) == [weight]
}

// This is why rule 9 in NOTES.md leaves out a neighbor that has been in use.
test "an empty neighbor that drifts past its margin while it's marked is then held back" {
  var tracker = scales(2, usual)
  for channel in 0..2 { tracker.mark(channel) }
  for t in 1..=400 { _ = tracker.update([500 + t / 10, t / 10]) }
  tracker.free(1)
  expect readouts(edit tracker, [540, 40], 1000).last() == 520
}

// The twin's channels read anything at all while they're in use.
test "readings in use move no baseline, and cause no re-zeroing" (seed: Int) {
  var rng = random.new(seed)
  var tracker = random_tracker(edit rng, 0)
  samples = random_samples(edit rng, tracker.sensors.size)
  marked_from = tracker.sensors.map(_ => rng.between(1, 2 * samples.size))
  var twin = copy tracker
  for done, readings in samples {
    var replaced = copy readings
    for channel, first in marked_from {
      if done == first {
        tracker.mark(channel)
        twin.mark(channel)
      }

      if done >= first { replaced[channel] = rng.between(-30, 30) }
    }

    report = tracker.update(readings)
    expect report.rezeroings == twin.update(replaced).rezeroings
    expect report.rezeroings.all(entry => done < marked_from[entry.channel])
    for channel, measured in report.measurements {
      expect measured.baseline == twin.baseline(channel)
    }
  }
}
