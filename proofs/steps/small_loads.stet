// The steps that prove rules/small_loads.stet.

part of baseline

fn update_next_door(
  edit tracker: Tracker,
  start: Tracker,
  channel: Size,
  readings: [Int],
  usage: ProofOnly<Usage>,
) -> Report {
  spec before = old tracker
  spec is_plain = is_where_it_began(start, before, channel, usage)
    and are_plain_loads(start, before, channel, readings, usage)

  require channel < tracker.sensors.size
  proved require start.sensors == tracker.sensors and start.timing == tracker.timing
  proved require start.is_just_zeroed()
  claim tracker.sensors == before.sensors and tracker.timing == before.timing
  claim if succeeds and is_plain and only_restores_neighbors(start, channel, result) {
    is_where_it_began(start, tracker, channel, usage.after(start, before, readings))
  }

  proof levels_are_neighbors(tracker, channel)
  traced = update_pool(edit tracker, channel, readings)
  reported = traced.reported
  spec levels = before.pool_of(channel).levels
  spec next = traced.pools.pool_of(channel)
  spec is_kept = is_plain and only_restores_neighbors(start, channel, reported)
  spec next_usage = usage.after(start, before, readings)

  // An empty neighbor lends no move, and a loaded one doesn't lend.
  prove every level in levels {
    if is_plain {
      raw = readings[level.channel]
      is_empty = is_unused(start, before, level.channel, raw)
      before.judged_from(level, raw) == start.position(level.channel)
        and before.lent(level, readings) == if is_empty { some(0) } else { none }
    }
  } by {
    judges_in_counts(start, before, level.channel, readings[level.channel])
  }

  // So nothing comes to be owed, at any ratio.
  spec own = before.step(before.position(channel), channel, readings[channel])
  prove if is_plain { (own else 0) == 0 } by {
    judges_in_counts(start, before, channel, readings[channel])
  }

  prove if is_plain { (traced.pools.ledger_of(channel)?.owed else 0) == 0 } by {
    owes_nothing(before, channel, traced, readings)
  }

  prove if is_plain { traced.drifts[channel] == 0 }
  prove if is_plain and own is not none and before.ledger_of(channel) is some(first) {
    traced.pools.ledger_of(channel) is some(ledger)
      and first.rests(ledger, 0, next.assumed)
      and next.assumed == 0
  }

  // At rest it's among its own lenders, if it borrows from everyone, so it gets no lead.
  prove if is_plain { not needs_lead(before, channel, readings) }
  prove every at, level in levels {
    if is_plain {
      next.levels[at].channel == level.channel
        and next.levels[at].position == next.levels[at].unfollowed == start.position(level.channel)
        and next.levels[at].idle_for <= next_usage.at(level.channel)
    }
  } by {
    judges_in_counts(start, before, level.channel, readings[level.channel])
  }

  prove every other in 0..readings.size {
    if is_kept and is_logged(reported, other) { tracker.position(other) == start.position(other) }
  } by {
    prove tracker.baseline(other) == start.baseline(other)
  }

  reported
}

// Whether the channel and its neighbors' empty levels are all where they began.
spec fn is_where_it_began(start: Tracker, now: Tracker, channel: Int, usage: Usage) -> Bool {
  now.baseline(channel) == start.baseline(channel)
    and now.position(channel) == start.position(channel)
    and now.owed(channel) == 0
    and not now.has_lead(channel)
    and every level in now.pool_of(channel).levels {
      level.position == level.unfollowed == start.position(level.channel)
        and level.idle_for <= usage.at(level.channel)
    }
}
