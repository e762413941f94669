// Rules that span several calls. Each is a function that makes those calls, and is only here for
// its proof.

part of baseline

// Until a channel appears in the log, all of its baseline's moves, up and down, add up to no more
// than the drift limit allows for that many samples, rounded up to a whole count.
fn keeps_to_drift_limit(edit tracker: Tracker, channel: Size, samples: [Step]) -> ProofOnly<Bool> {
  require tracker.baseline(channel) is not none
  claim if succeeds { result }

  limit = tracker.timing.drift_limit
  spec var traveled = 0
  for done, Step { markings, readings } in samples {
    invariant traveled * parts_per_count(limit) + pending_of(tracker.channels[channel])
      < done * parts_per_sample(limit) + parts_per_count(limit)

    spec before = tracker.baseline(channel) else 0
    apply_all(edit tracker, markings)
    reported = tracker.update(readings)
    if reported.rezeroings.any(entry => entry.channel == channel) { return proof_only(true) }
    spec traveled += (reported.measurements[channel].baseline - before).abs()
  }

  proof_only(traveled <= (samples.size * limit.counts).ceil_div(limit.per_samples))
}

// Give two copies of a tracker the same samples, but replace one channel's readings in the second.
// For as long as that channel stays busy in both, they agree on its baseline.
fn ignores_own_readings(
  tracker: Tracker,
  channel: Size,
  samples: [(Step, Int)],
) -> ProofOnly<Bool> {
  require tracker.baseline(channel) is not none
  claim if succeeds { result }

  var first = copy tracker, second = copy tracker
  spec var were_busy = true
  for (Step { markings, readings }, replacement) in samples {
    // The other channels agree too, so the readings can't come back by way of a neighbor.
    invariant if were_busy { are_in_step(first, second, channel) }

    apply_to_both(edit first, edit second, markings)
    are_busy = update_both(edit first, edit second, channel, readings, replacement)
    spec were_busy = were_busy and are_busy
  }

  proof_only(if were_busy { first.baseline(channel) == second.baseline(channel) })
}

// Whether a sample left a channel active, or else neither found it at rest nor re-zeroed it. That
// covers one that's stuck or on the wrong side, and a touch or a release that's being debounced.
spec fn keeps_busy(
  before: Tracker,
  after: Tracker,
  channel: Int,
  raw: Int,
  reported: Report,
) -> Bool {
  after.activity(channel) == :active
    or not (before.is_at_rest(channel, raw) or is_logged(reported, channel))
}

// A resting channel can't be stuck until a whole timeout has gone by.
fn waits_for_timeout(edit tracker: Tracker, channel: Size, samples: [Step]) {
  require tracker.activity(channel) == :resting and samples.size <= tracker.timing.stuck_timeout
  claim tracker.activity(channel) != :stuck

  for done, Step { markings, readings } in samples {
    invariant if tracker.channels[channel] is some(state) and state.detector.activity != :resting {
      state.detector.activity == :active and state.detector.active_for <= done
    }

    apply_all(edit tracker, markings)
    _ = traced_update(edit tracker, readings)
  }
}

// A channel that's reported as active keeps its baseline, unless a neighbor is reported as resting.
fn freezes_when_alone(edit tracker: Tracker, channel: Size, readings: [Int]) {
  claim if succeeds and tracker.activity(channel) == :active {
    tracker.baseline(channel) == (old tracker).baseline(channel)
      or any other in 0..tracker.sensors.size {
        borrowing.is_neighbor(tracker.sensors[channel], other)
          and tracker.activity(other) == :resting
      }
  }

  spec before = tracker
  traced = traced_update(edit tracker, readings)
  spec offers = before.offers(traced.sample)
  prove every other, offer in offers {
    if offer.rest is not none { tracker.activity(other) == :resting }
  }

  // These steps keep the search short.
  prove if tracker.activity(channel) == :active
      and tracker.baseline(channel) != before.baseline(channel) {
    any level in before.pool_of(channel).levels { offers[level.channel].rest is not none }
  } by {
    prove offers[channel].rest is none and traced.drifts[channel] != 0
  }
}
