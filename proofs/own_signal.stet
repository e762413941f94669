// That a channel's own signal isn't lent back to it. This is only here for its proof.

part of baseline

// Take a tracker whose channels have all just been zeroed. One of them lists its neighbors, at any
// ratio, and may read anything. They may be active or in use at any time, but show no drift or
// noise at rest. Its baseline then only ever moves while it's at rest, so nothing changes what a
// load reads.
fn ignores_own_signal(edit tracker: Tracker, channel: Size, samples: [Step]) -> ProofOnly<Bool> {
  require channel < tracker.sensors.size
  proved require tracker.is_just_zeroed() and tracker.sensors[channel].neighbors is :only(_)
  claim if succeeds { result }

  start = copy tracker
  spec var were_still = true
  spec var was_kept = true
  for Step { markings, readings } in samples {
    invariant if were_still { was_kept and last_lent_at_start(start, tracker, channel) }

    apply_all(edit tracker, markings)
    spec before = tracker
    reported = update_beside_still(edit tracker, start, channel, readings)
    spec were_still = were_still
      and are_still(start, before, channel, readings)
      and only_restores_neighbors(start, channel, reported)
    spec was_kept = was_kept
      and (before.is_at_rest(channel, readings[channel])
        or tracker.baseline(channel) == before.baseline(channel))
  }

  proof_only(if were_still { was_kept })
}

spec fn are_still(start: Tracker, now: Tracker, channel: Int, readings: [Int]) -> Bool {
  every at, raw in readings {
    if borrowing.is_neighbor(now.sensors[channel], at) and now.is_at_rest(at, raw) {
      start.baseline(at) == raw
    }
  }
}

// The rest is the proof.
spec fn last_lent_at_start(start: Tracker, now: Tracker, channel: Int) -> Bool {
  now.owed(channel) == 0 and every level in now.pool_of(channel).levels {
    level.last_lent == level.unfollowed == start.position(level.channel)
  }
}

fn update_beside_still(
  edit tracker: Tracker,
  start: Tracker,
  channel: Size,
  readings: [Int],
) -> Report {
  spec before = old tracker
  spec is_still =
    last_lent_at_start(start, before, channel) and are_still(start, before, channel, readings)

  require channel < tracker.sensors.size
  proved require start.sensors == tracker.sensors and start.timing == tracker.timing
  proved require start.is_just_zeroed() and tracker.sensors[channel].neighbors is :only(_)
  claim tracker.sensors == before.sensors and tracker.timing == before.timing
  claim if succeeds { channel < readings.size }
  claim if succeeds and is_still and only_restores_neighbors(start, channel, result) {
    last_lent_at_start(start, tracker, channel)
      and (before.is_at_rest(channel, readings[channel])
        or tracker.baseline(channel) == before.baseline(channel))
  }

  proof levels_are_neighbors(tracker, channel)
  traced = update_pool(edit tracker, channel, readings)
  spec levels = before.pool_of(channel).levels
  spec next = traced.pools.pool_of(channel)
  spec is_kept = is_still and only_restores_neighbors(start, channel, traced.reported)

  // Wherever the channel has taken an empty level, a reading at rest puts it back, and lends no
  // move.
  prove every level in levels {
    raw = readings[level.channel]
    if is_still and before.is_at_rest(level.channel, raw) {
      before.judged_from(level, raw)
          == start.position(level.channel)
          == raw * parts_per_count(before.timing.drift_limit)
        and before.lent(level, readings) == 0
    }
  }

  prove if is_still {
    before.lends_alike(Progress { step: 0, gap: 0 }, channel, readings)
  }

  prove if is_still and not before.is_at_rest(channel, readings[channel]) {
    next.assumed == 0 and traced.drifts[channel] == 0
  }

  prove if is_still { (traced.pools.ledger_of(channel)?.owed else 0) == 0 } by {
    owes_nothing(before, channel, traced, readings)
  }

  prove every at, level in levels {
    if is_still {
      next.levels[at].channel == level.channel
        and next.levels[at].last_lent == next.levels[at].unfollowed == start.position(level.channel)
    }
  } by {
    judges_in_counts(start, before, level.channel, readings[level.channel])
  }

  prove every other in 0..readings.size {
    if is_kept and is_logged(traced.reported, other) {
      tracker.position(other) == start.position(other)
    }
  } by {
    prove tracker.baseline(other) == start.baseline(other)
  }

  traced.reported
}
