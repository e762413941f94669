// That a channel's own signal isn't lent back to it.

part of baseline

// Take a tracker whose channels have all just been zeroed. One of them lists its neighbors, at any
// ratio, and may read anything. They may be active or in use at any time, but show no drift or
// noise at rest. Its baseline then only ever moves while it's at rest, so nothing changes what a
// load reads.
fn ignores_own_signal(edit tracker: Tracker, channel: Size, samples: [Step]) -> ProofOnly<Bool> {
  require channel < tracker.sensors.size
  proved require tracker.is_just_zeroed() and tracker.sensors[channel].neighbors is :only(_)
  claim if succeeds { result }

  start = copy tracker
  spec var were_still = true
  spec var was_kept = true
  for Step { markings, readings } in samples {
    invariant if were_still { was_kept and last_lent_at_start(start, tracker, channel) }

    apply_all(edit tracker, markings)
    spec before = tracker
    reported = update_beside_still(edit tracker, start, channel, readings)
    spec were_still = were_still
      and are_still(start, before, channel, readings)
      and only_restores_neighbors(start, channel, reported)
    spec was_kept = was_kept
      and (before.is_at_rest(channel, readings[channel])
        or tracker.baseline(channel) == before.baseline(channel))
  }

  proof_only(if were_still { was_kept })
}

spec fn are_still(start: Tracker, now: Tracker, channel: Int, readings: [Int]) -> Bool {
  every at, raw in readings {
    if borrowing.is_neighbor(now.sensors[channel], at) and now.is_at_rest(at, raw) {
      start.baseline(at) == raw
    }
  }
}
