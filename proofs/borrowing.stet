// That borrowing passes on drift, and nothing else. Each function is only here for its proof.

part of baseline

// The rules that hold from the start can all begin after the first sample.
fn starts_just_zeroed(sensors: [Sensor], timing: Timing, first: Step) -> Tracker {
  claim if succeeds { result.is_just_zeroed() }

  var tracker = Tracker.new(sensors, timing)
  apply_all(edit tracker, first.markings)
  spec before = tracker
  traced = traced_update(edit tracker, first.readings)

  prove every at in 0..sensors.size {
    tracker.owed(at) == 0
      and not tracker.has_lead(at)
      and every level in tracker.pool_of(at).levels {
        is_afresh(level, tracker.position(level.channel))
      }
  } by {
    rezeroings_keep_the_rule(traced, before, tracker, at)
  }

  tracker
}

// Take a tracker whose channels have all just been zeroed, as they have after its first sample.
// Each later sample comes with how far they've drifted since, and any of them may be loaded or
// marked at any time. Until it's re-zeroed or an empty level starts afresh, a channel with no ratio
// moves exactly as it would with no load, except that it's frozen while it isn't at rest and no
// neighbor lends.
fn borrows_the_true_drift(
  edit tracker: Tracker,
  channel: Size,
  samples: [(Step, Int)],
) -> ProofOnly<Bool> {
  require channel < tracker.sensors.size
  proved require tracker.is_just_zeroed() and tracker.ratio(channel) is none
  claim if succeeds { result }

  start = copy tracker
  spec var drifted_alike = true
  spec var was_exact = true
  spec var was_gradual = true
  for (Step { markings, readings }, drift) in samples {
    invariant if drifted_alike { was_exact and levels_keep_pace(start, tracker, channel) }
    invariant if drifted_alike and was_gradual { trail_keeps_pace(start, tracker, channel) }

    apply_all(edit tracker, markings)
    spec before = tracker
    traced = update_alike(edit tracker, start, channel, readings, drift)
    spec was_gradual = was_gradual and is_gradual(before, channel, readings, drift)
    spec drifted_alike = drifted_alike
      and starts_nothing_afresh(traced, before, tracker, channel)
      and (was_gradual or not needs_lead(before, channel, readings))
      and drift_alike(start, before, channel, readings, drift)
    spec was_exact = was_exact
      and move_of(before, tracker, channel) == true_move(start, before, channel, readings, drift)
  }

  proof_only(if drifted_alike { was_exact })
}

// Whether a sample re-zeroed only other channels, and no neighbor beyond its margin.
spec fn starts_nothing_afresh(
  traced: Trace,
  before: Tracker,
  after: Tracker,
  channel: Int,
) -> Bool {
  not is_logged(traced.reported, channel) and every level in traced.pools.pool_of(channel).levels {
    if is_logged(traced.reported, level.channel) {
      before.keeps_level(level, after.baseline(level.channel) else 0)
    }
  }
}

// A lead leaves out jumps, and is capped, so it's only exact for such drift as this.
spec fn is_gradual(now: Tracker, channel: Int, readings: [Int], drift: Int) -> Bool {
  drift.abs() <= 1 << 40 and readings.get(channel) is some(own) and not now.jumps(channel, own)
}

// Whether the channel shows that drift if it's at rest, and so do the neighbors that lend. No empty
// level may time out, and no drift that has gone back may be mistaken for the channel's own signal.
spec fn drift_alike(
  start: Tracker,
  now: Tracker,
  channel: Int,
  readings: [Int],
  drift: Int,
) -> Bool {
  count = parts_per_count(now.timing.drift_limit)
  own = readings.get(channel) else return false
  (every at in 0..readings.size { start.unloaded(at, drift).abs() <= max_reading * count })
    and (if now.is_at_rest(channel, own) { own * count == start.unloaded(channel, drift) })
    and now.is_lead_borne_out(channel, readings)
    and every level in now.pool_of(channel).levels {
      readings.get(level.channel) is some(raw)
        and not now.is_overdue(level, raw)
        and (now.sensors.get(channel)?.neighbors == :everyone
          or now.without_signal(level, raw) == level.position)
        and if now.lent(level, readings) is not none {
          raw * count == start.unloaded(level.channel, drift)
        }
    }
}

spec fn true_move(start: Tracker, now: Tracker, channel: Int, readings: [Int], drift: Int) -> Int {
  can_see_drift = now.has_lender(channel, readings)
    or (readings.get(channel) is some(raw) and now.is_at_rest(channel, raw))
  if can_see_drift {
    now.limit(start.unloaded(channel, drift) - now.position(channel))
  } else {
    0
  }
}

// The rest is the proof.
fn update_alike(
  edit tracker: Tracker,
  start: Tracker,
  channel: Size,
  readings: [Int],
  drift: Int,
) -> Trace {
  spec before = old tracker
  spec is_smooth =
    trail_keeps_pace(start, before, channel) and is_gradual(before, channel, readings, drift)
  spec is_alike = levels_keep_pace(start, before, channel)
    and drift_alike(start, before, channel, readings, drift)
    and (is_smooth or not needs_lead(before, channel, readings))
  spec expected = true_move(start, before, channel, readings, drift)

  require channel < tracker.sensors.size
  proved require tracker.ratio(channel) is none and start.timing == tracker.timing
  claim tracker.sensors == before.sensors and tracker.timing == before.timing
  claim if succeeds and is_alike and starts_nothing_afresh(result, before, tracker, channel) {
    move_of(before, tracker, channel) == expected
      and levels_keep_pace(start, tracker, channel)
      and if is_smooth { trail_keeps_pace(start, tracker, channel) }
  }

  proof {
    if tracker.channels[channel] is some(state) {
      is_in_range(state.zero, tracker.timing.drift_limit)
    }
  }

  traced = update_pool(edit tracker, channel, readings)
  spec next = traced.pools.pool_of(channel)
  spec ahead = before.lead_of(channel).ahead
  spec lent = progress_to(drift, move_of(start, before, channel) - ahead, before.timing.drift_limit)
  spec step = if before.has_lender(channel, readings) or before.is_followed(channel, readings) {
    lent.step
  } else {
    0
  }

  spec is_kept = is_alike and starts_nothing_afresh(traced, before, tracker, channel)

  // Every empty level lags by the same amount, so it makes no difference which of them lend.
  prove every level in before.pool_of(channel).levels {
    if is_alike {
      before.judged_from(level, readings[level.channel]) == level.position
    }
  }

  spec count = parts_per_count(before.timing.drift_limit)
  prove every level in before.pool_of(channel).levels {
    if is_alike and before.lent(level, readings) is not none {
      readings[level.channel] * count - level.position
        == drift * count - move_of(start, before, channel) + ahead
    }
  }

  prove every level in before.pool_of(channel).levels {
    if is_alike and before.lent(level, readings) is some(own) {
      own == lent.step
        and before.makes(lent, level.position, level.channel, readings[level.channel])
    }
  }

  prove if is_alike and before.has_lender(channel, readings) {
    before.lends_alike(lent, channel, readings)
  }

  prove if is_alike { next.assumed == step }
  prove if is_alike {
    before.moved(before.position(channel), expected) == before.position(channel) + expected
  }

  prove if is_kept { move_of(before, tracker, channel) == expected }
  prove if is_kept { tracker.lead_of(channel).ahead == ahead + expected - step }
  prove every level in before.pool_of(channel).levels {
    if is_alike { before.moved(level.position, step) == level.position + step }
  }

  prove every at, level in before.pool_of(channel).levels {
    if is_kept {
      tracker.pool_of(channel).levels[at] == next.levels[at]
        and next.levels[at].channel == level.channel
        and next.levels[at].position == level.position + step
        and if before.sensors[channel].neighbors is :everyone {
          next.levels[at].unfollowed == level.position + step
        }
    }
  }

  proof scales_bound(drift, 1 << 40, count)
  prove if is_kept and is_smooth { tracker.has_true_trail(channel) } by {
    cases before.sensors[channel].neighbors is :everyone
  }

  traced
}

// Whether each of a channel's empty levels has come just as far as the channel has, but for its
// lead.
spec fn levels_keep_pace(start: Tracker, now: Tracker, channel: Int) -> Bool {
  not now.lead_of(channel).has_jumped and every level in now.pool_of(channel).levels {
    level.position.abs() <= max_reading * parts_per_count(now.timing.drift_limit)
      and level_move(start, level) + now.lead_of(channel).ahead == move_of(start, now, channel)
      and if now.sensors.get(channel)?.neighbors == :everyone { level.unfollowed == level.position }
  }
}

// Whether a channel's trail is at its zero point, and nothing is large enough to be capped.
spec fn trail_keeps_pace(start: Tracker, now: Tracker, channel: Int) -> Bool {
  furthest = (1 << 40) * parts_per_count(now.timing.drift_limit)
  moved = move_of(start, now, channel)
  now.has_true_trail(channel)
    and moved.abs() <= furthest
    and (moved - now.lead_of(channel).ahead).abs() <= furthest
}
