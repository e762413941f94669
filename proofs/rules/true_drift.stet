// That borrowing passes on drift, and nothing else.

part of baseline

// Take a tracker whose channels have all just been zeroed, as they have after its first sample.
// Each later sample comes with how far they've drifted since, and any of them may be loaded or
// marked at any time. Until it's re-zeroed or an empty level starts afresh, a channel with no ratio
// moves exactly as it would with no load, except that it's frozen while it isn't at rest and no
// neighbor lends.
fn borrows_the_true_drift(
  edit tracker: Tracker,
  channel: Size,
  samples: [(Step, Int)],
) -> ProofOnly<Bool> {
  require channel < tracker.sensors.size
  proved require tracker.is_just_zeroed() and tracker.ratio(channel) is none
  claim if succeeds { result }

  start = copy tracker
  spec var drifted_alike = true
  spec var was_exact = true
  spec var was_gradual = true
  for (Step { markings, readings }, drift) in samples {
    invariant if drifted_alike { was_exact and levels_keep_pace(start, tracker, channel) }
    invariant if drifted_alike and was_gradual { trail_keeps_pace(start, tracker, channel) }

    apply_all(edit tracker, markings)
    spec before = tracker
    traced = update_alike(edit tracker, start, channel, readings, drift)
    spec was_gradual = was_gradual and is_gradual(before, channel, readings, drift)
    spec drifted_alike = drifted_alike
      and starts_nothing_afresh(traced, before, tracker, channel)
      and (was_gradual or not needs_lead(before, channel, readings))
      and drift_alike(start, before, channel, readings, drift)
    spec was_exact = was_exact
      and move_of(before, tracker, channel) == true_move(start, before, channel, readings, drift)
  }

  proof_only(if drifted_alike { was_exact })
}

// Whether a sample re-zeroed only other channels, and no neighbor beyond its margin.
spec fn starts_nothing_afresh(
  traced: Trace,
  before: Tracker,
  after: Tracker,
  channel: Int,
) -> Bool {
  not is_logged(traced.reported, channel) and every level in traced.pools.pool_of(channel).levels {
    if is_logged(traced.reported, level.channel) {
      before.keeps_level(level, after.baseline(level.channel) else 0)
    }
  }
}

// A lead leaves out jumps, and is capped, so it's only exact for such drift as this.
spec fn is_gradual(now: Tracker, channel: Int, readings: [Int], drift: Int) -> Bool {
  drift.abs() <= 1 << 40 and readings.get(channel) is some(own) and not now.jumps(channel, own)
}

// Whether the channel shows that drift if it's at rest, and so do the neighbors that lend. No empty
// level may time out, and no drift that has gone back may be mistaken for the channel's own signal.
spec fn drift_alike(
  start: Tracker,
  now: Tracker,
  channel: Int,
  readings: [Int],
  drift: Int,
) -> Bool {
  count = parts_per_count(now.timing.drift_limit)
  own = readings.get(channel) else return false
  (every at in 0..readings.size { start.unloaded(at, drift).abs() <= max_reading * count })
    and (if now.is_at_rest(channel, own) { own * count == start.unloaded(channel, drift) })
    and now.is_lead_borne_out(channel, readings)
    and every level in now.pool_of(channel).levels {
      readings.get(level.channel) is some(raw)
        and not now.is_overdue(level, raw)
        and (now.sensors.get(channel)?.neighbors == :everyone
          or now.without_signal(level, raw) == level.position)
        and if now.lent(level, readings) is not none {
          raw * count == start.unloaded(level.channel, drift)
        }
    }
}

spec fn true_move(start: Tracker, now: Tracker, channel: Int, readings: [Int], drift: Int) -> Int {
  can_see_drift = now.has_lender(channel, readings)
    or (readings.get(channel) is some(raw) and now.is_at_rest(channel, raw))
  if can_see_drift {
    now.limit(start.unloaded(channel, drift) - now.position(channel))
  } else {
    0
  }
}
