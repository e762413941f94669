// How far and how fast a baseline moves.

part of baseline

// Until a channel appears in the log, all of its baseline's moves, up and down, add up to no more
// than the drift limit allows for that many samples, rounded up to a whole count.
fn keeps_to_drift_limit(edit tracker: Tracker, channel: Size, samples: [Step]) -> ProofOnly<Bool> {
  require tracker.baseline(channel) is not none
  claim if succeeds { result }

  limit = tracker.timing.drift_limit
  spec var traveled = 0
  for done, Step { markings, readings } in samples {
    invariant traveled * parts_per_count(limit) + pending_of(tracker.channels[channel])
      < done * parts_per_sample(limit) + parts_per_count(limit)

    spec before = tracker.baseline(channel) else 0
    apply_all(edit tracker, markings)
    reported = tracker.update(readings)
    if reported.rezeroings.any(entry => entry.channel == channel) { return proof_only(true) }
    spec traveled += (reported.measurements[channel].baseline - before).abs()
  }

  proof_only(traveled <= (samples.size * limit.counts).ceil_div(limit.per_samples))
}

// A channel that's at rest goes toward its reading as far as the limit allows, and doesn't pass it.
fn follows_its_reading(edit tracker: Tracker, channel: Size, readings: [Int]) -> Report {
  spec most = parts_per_sample((old tracker).timing.drift_limit)
  spec count = parts_per_count((old tracker).timing.drift_limit)
  spec from = (old tracker).position(channel)
  spec is_at_rest = readings.get(channel) is some(raw) and (old tracker).is_at_rest(channel, raw)

  claim tracker.sensors == (old tracker).sensors and tracker.timing == (old tracker).timing
  claim if succeeds and is_at_rest {
    tracker.activity(channel) == :resting
      and not is_logged(result, channel)
      and tracker.position(channel) == (readings[channel] * count).clamp(from - most, from + most)
  }

  claim if succeeds and is_at_rest {
    (old tracker).baseline(channel) is some(before)
      and tracker.baseline(channel) is some(after)
      and is_between(after, before, readings[channel])
  }

  proof {
    if is_at_rest
        and tracker.channels[channel] is some(state)
        and Reading.of(readings[channel]) is some(reading) {
      stops_at_reading(state.zero, reading, tracker.timing.drift_limit)
    }
  }

  traced_update(edit tracker, readings).reported
}

// A channel that's reported as active keeps its baseline, unless a neighbor is reported as resting.
fn freezes_when_alone(edit tracker: Tracker, channel: Size, readings: [Int]) {
  claim if succeeds and tracker.activity(channel) == :active {
    tracker.baseline(channel) == (old tracker).baseline(channel)
      or any other in 0..tracker.sensors.size {
        borrowing.is_neighbor(tracker.sensors[channel], other)
          and tracker.activity(other) == :resting
      }
  }

  spec before = tracker
  traced = traced_update(edit tracker, readings)
  spec offers = before.offers(traced.sample)
  prove every other, offer in offers {
    if offer.rest is not none { tracker.activity(other) == :resting }
  }

  // These steps keep the search short.
  prove if tracker.activity(channel) == :active
      and tracker.baseline(channel) != before.baseline(channel) {
    any level in before.pool_of(channel).levels { offers[level.channel].rest is not none }
  } by {
    prove offers[channel].rest is none and traced.drifts[channel] != 0
  }
}
