// Rules that span several calls. Each is a function that makes those calls, and is only here for
// its proof.

part of baseline

// Until a channel appears in the log, all of its baseline's moves, up and down, add up to no more
// than the drift limit allows for that many samples, rounded up to a whole count.
fn keeps_to_drift_limit(
  edit tracker: Tracker,
  channel: Size,
  samples: [List<Int>],
) -> ProofOnly<Bool> {
  require tracker.baseline(channel) is not none
  claim if succeeds { result }

  limit = tracker.timing.drift_limit
  spec var traveled = 0
  for done, readings in samples {
    invariant traveled * parts_per_count(limit) + pending_of(tracker.channels[channel])
      < done * parts_per_sample(limit) + parts_per_count(limit)

    spec before = tracker.baseline(channel) else 0
    reported = tracker.update(readings)
    if reported.rezeroings.any(entry => entry.channel == channel) { return proof_only(true) }
    spec traveled += (reported.measurements[channel].baseline - before).abs()
  }

  proof_only(traveled <= (samples.size * limit.counts).ceil_div(limit.per_samples))
}

// Give two copies of a tracker the same samples, but replace one channel's readings in the second.
// For as long as both report that channel as active, they agree on its baseline.
fn ignores_own_readings(tracker: Tracker, channel: Size, samples: [(List<Int>, Int)]) -> Bool {
  require tracker.baseline(channel) is not none
  claim if succeeds { result }

  var first = copy tracker, second = copy tracker
  for (readings, replacement) in samples {
    // The other channels agree too, so the readings can't come back by way of a neighbor.
    invariant are_in_step(first, second, channel)

    update_both(edit first, edit second, channel, readings, replacement)
    if first.activity(channel) != :active or second.activity(channel) != :active { return true }
    if first.baseline(channel) != second.baseline(channel) { return false }
  }

  true
}

fn update_both(
  edit first: Tracker,
  edit second: Tracker,
  channel: Size,
  readings: [Int],
  replacement: Int,
) {
  proved require are_in_step(first, second, channel)
  claim if succeeds and first.activity(channel) == :active and second.activity(channel) == :active {
    are_in_step(first, second, channel)
  }

  sample = checked_sample(readings, first.sensors.size)
  var replaced = copy readings
  replaced[channel] = replacement
  other_sample = checked_sample(replaced, second.sensors.size)

  // Unless the channel is at rest, its reading makes no difference to any drift.
  shown = first.shown_drifts(sample)
  other_shown = second.shown_drifts(other_sample)
  prove if shown[channel] is none and other_shown[channel] is none { shown == other_shown }

  _ = first.update(readings)
  _ = second.update(replaced)
}

// Whether two trackers differ only in one channel, and agree even on that one's zero point.
spec fn are_in_step(first: Tracker, second: Tracker, channel: Size) -> Bool {
  first.sensors == second.sensors
    and first.timing == second.timing
    and channel < first.sensors.size
    and first.channels[channel]?.zero == second.channels[channel]?.zero
    and every at, state in first.channels { at == channel or state == second.channels[at] }
}

// A resting channel can't be stuck until a whole timeout has gone by.
fn waits_for_timeout(edit tracker: Tracker, channel: Size, samples: [List<Int>]) {
  require tracker.activity(channel) == :resting and samples.size <= tracker.timing.stuck_timeout
  claim tracker.activity(channel) != :stuck

  for done, readings in samples {
    invariant if tracker.channels[channel] is some(state) and state.detector.activity != :resting {
      state.detector.activity == :active and state.detector.active_for <= done
    }

    _ = tracker.update(readings)
  }
}

// A channel that's reported as active keeps its baseline, unless a neighbor is reported as resting.
fn freezes_when_alone(edit tracker: Tracker, channel: Size, readings: [Int]) {
  claim if succeeds and tracker.activity(channel) == :active {
    tracker.baseline(channel) == (old tracker).baseline(channel)
      or any other in 0..tracker.sensors.size {
        borrowing.is_neighbor(tracker.sensors[channel], other)
          and tracker.activity(other) == :resting
      }
  }

  _ = tracker.update(readings)
}
