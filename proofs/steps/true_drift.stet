// The steps that prove rules/true_drift.stet.

part of baseline

fn update_alike(
  edit tracker: Tracker,
  start: Tracker,
  channel: Size,
  readings: [Int],
  drift: Int,
) -> Trace {
  spec before = old tracker
  spec is_smooth =
    trail_keeps_pace(start, before, channel) and is_gradual(before, channel, readings, drift)
  spec is_alike = levels_keep_pace(start, before, channel)
    and drift_alike(start, before, channel, readings, drift)
    and (is_smooth or not needs_lead(before, channel, readings))
  spec expected = true_move(start, before, channel, readings, drift)

  require channel < tracker.sensors.size
  proved require tracker.ratio(channel) is none and start.timing == tracker.timing
  claim tracker.sensors == before.sensors and tracker.timing == before.timing
  claim if succeeds and is_alike and starts_nothing_afresh(result, before, tracker, channel) {
    move_of(before, tracker, channel) == expected
      and levels_keep_pace(start, tracker, channel)
      and if is_smooth { trail_keeps_pace(start, tracker, channel) }
  }

  proof {
    if tracker.channels[channel] is some(state) {
      is_in_range(state.zero, tracker.timing.drift_limit)
    }
  }

  traced = update_pool(edit tracker, channel, readings)
  spec next = traced.pools.pool_of(channel)
  spec ahead = before.lead_of(channel).ahead
  spec lent = progress_to(drift, move_of(start, before, channel) - ahead, before.timing.drift_limit)
  spec step = if before.has_lender(channel, readings) or before.is_followed(channel, readings) {
    lent.step
  } else {
    0
  }

  spec is_kept = is_alike and starts_nothing_afresh(traced, before, tracker, channel)

  // Every empty level lags by the same amount, so it makes no difference which of them lend.
  prove every level in before.pool_of(channel).levels {
    if is_alike {
      before.judged_from(level, readings[level.channel]) == level.position
    }
  }

  spec count = parts_per_count(before.timing.drift_limit)
  prove every level in before.pool_of(channel).levels {
    if is_alike and before.lent(level, readings) is not none {
      readings[level.channel] * count - level.position
        == drift * count - move_of(start, before, channel) + ahead
    }
  }

  prove every level in before.pool_of(channel).levels {
    if is_alike and before.lent(level, readings) is some(own) {
      own == lent.step
        and before.makes(lent, level.position, level.channel, readings[level.channel])
    }
  }

  prove if is_alike and before.has_lender(channel, readings) {
    before.lends_alike(lent, channel, readings)
  }

  prove if is_alike { next.assumed == step }
  prove if is_alike {
    before.moved(before.position(channel), expected) == before.position(channel) + expected
  }

  prove if is_kept { move_of(before, tracker, channel) == expected }
  prove if is_kept { tracker.lead_of(channel).ahead == ahead + expected - step }
  prove every level in before.pool_of(channel).levels {
    if is_alike { before.moved(level.position, step) == level.position + step }
  }

  prove every at, level in before.pool_of(channel).levels {
    if is_kept {
      tracker.pool_of(channel).levels[at] == next.levels[at]
        and next.levels[at].channel == level.channel
        and next.levels[at].position == level.position + step
        and if before.sensors[channel].neighbors is :everyone {
          next.levels[at].unfollowed == level.position + step
        }
    }
  }

  proof scales_bound(drift, 1 << 40, count)
  prove if is_kept and is_smooth { tracker.has_true_trail(channel) }

  traced
}

// Whether each of a channel's empty levels has come just as far as the channel has, but for its
// lead.
spec fn levels_keep_pace(start: Tracker, now: Tracker, channel: Int) -> Bool {
  not now.lead_of(channel).has_jumped and every level in now.pool_of(channel).levels {
    level.position.abs() <= max_reading * parts_per_count(now.timing.drift_limit)
      and level_move(start, level) + now.lead_of(channel).ahead == move_of(start, now, channel)
      and if now.sensors.get(channel)?.neighbors == :everyone { level.unfollowed == level.position }
  }
}

// Whether a channel's trail is at its zero point, and nothing is large enough to be capped.
spec fn trail_keeps_pace(start: Tracker, now: Tracker, channel: Int) -> Bool {
  furthest = (1 << 40) * parts_per_count(now.timing.drift_limit)
  moved = move_of(start, now, channel)
  now.has_true_trail(channel)
    and moved.abs() <= furthest
    and (moved - now.lead_of(channel).ahead).abs() <= furthest
}

proof fn scales_bound(value: Int, most: Int, factor: Int) {
  claim if value.abs() <= most and factor >= 0 { (value * factor).abs() <= most * factor }
}
