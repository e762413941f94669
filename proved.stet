// Rules that span several calls. Each is a function that makes those calls, and is only here for
// its proof.

part of baseline

// Until a channel appears in the log, all of its baseline's moves, up and down, add up to no more
// than the drift limit allows for that many samples, rounded up to a whole count.
fn keeps_to_drift_limit(
  edit tracker: Tracker,
  channel: Size,
  samples: [List<Int>],
) -> ProofOnly<Bool> {
  require tracker.baseline(channel) is not none
  claim if succeeds { result }

  limit = tracker.timing.drift_limit
  spec var traveled = 0
  for done, readings in samples {
    invariant tracker.timing.drift_limit == limit and tracker.baseline(channel) is not none
    invariant traveled * parts_per_count(limit) + pending_of(tracker.channels[channel])
      < done * parts_per_sample(limit) + parts_per_count(limit)

    spec before = tracker.baseline(channel) else 0
    reported = tracker.update(readings)
    if reported.rezeroings.any(entry => entry.channel == channel) { return proof_only(true) }
    spec traveled += (reported.measurements[channel].baseline - before).abs()
  }

  proof_only(traveled <= (samples.size * limit.counts).ceil_div(limit.per_samples))
}
