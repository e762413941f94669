// The steps that prove rules/own_signal.stet.

part of baseline

spec fn last_lent_at_start(start: Tracker, now: Tracker, channel: Int) -> Bool {
  now.owed(channel) == 0 and every level in now.pool_of(channel).levels {
    level.last_lent == level.unfollowed == start.position(level.channel)
  }
}

fn update_beside_still(
  edit tracker: Tracker,
  start: Tracker,
  channel: Size,
  readings: [Int],
) -> Report {
  spec before = old tracker
  spec is_still =
    last_lent_at_start(start, before, channel) and are_still(start, before, channel, readings)

  require channel < tracker.sensors.size
  proved require start.sensors == tracker.sensors and start.timing == tracker.timing
  proved require start.is_just_zeroed() and tracker.sensors[channel].neighbors is :only(_)
  claim tracker.sensors == before.sensors and tracker.timing == before.timing
  claim if succeeds { channel < readings.size }
  claim if succeeds and is_still and only_restores_neighbors(start, channel, result) {
    last_lent_at_start(start, tracker, channel)
      and (before.is_at_rest(channel, readings[channel])
        or tracker.baseline(channel) == before.baseline(channel))
  }

  proof levels_are_neighbors(tracker, channel)
  traced = update_pool(edit tracker, channel, readings)
  spec levels = before.pool_of(channel).levels
  spec next = traced.pools.pool_of(channel)
  spec is_kept = is_still and only_restores_neighbors(start, channel, traced.reported)

  // Wherever the channel has taken an empty level, a reading at rest puts it back, and lends no
  // move.
  prove every level in levels {
    raw = readings[level.channel]
    if is_still and before.is_at_rest(level.channel, raw) {
      before.judged_from(level, raw)
          == start.position(level.channel)
          == raw * parts_per_count(before.timing.drift_limit)
        and before.lent(level, readings) == 0
    }
  }

  prove if is_still {
    before.lends_alike(Progress { step: 0, gap: 0 }, channel, readings)
  }

  prove if is_still and not before.is_at_rest(channel, readings[channel]) {
    next.assumed == 0 and traced.drifts[channel] == 0
  }

  prove if is_still { (traced.pools.ledger_of(channel)?.owed else 0) == 0 } by {
    owes_nothing(before, channel, traced, readings)
  }

  prove every at, level in levels {
    if is_still {
      next.levels[at].channel == level.channel
        and next.levels[at].last_lent == next.levels[at].unfollowed == start.position(level.channel)
    }
  } by {
    judges_in_counts(start, before, level.channel, readings[level.channel])
  }

  prove every other in 0..readings.size {
    if is_kept and is_logged(traced.reported, other) {
      tracker.position(other) == start.position(other)
    }
  } by {
    prove tracker.baseline(other) == start.baseline(other)
  }

  traced.reported
}
