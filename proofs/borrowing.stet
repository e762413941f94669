// That borrowing passes on drift, and nothing else. Each function is only here for its proof.

part of baseline

// The rules that hold from the start can all begin after the first sample.
fn starts_just_zeroed(sensors: [Sensor], timing: Timing, first: Step) -> Tracker {
  claim if succeeds { result.is_just_zeroed() }

  var tracker = Tracker.new(sensors, timing)
  apply_all(edit tracker, first.markings)
  spec before = tracker
  traced = traced_update(edit tracker, first.readings)

  prove every at in 0..sensors.size {
    tracker.owed(at) == 0
      and not tracker.has_lead(at)
      and every level in tracker.pool_of(at).levels {
        is_afresh(level, tracker.position(level.channel))
      }
  } by {
    rezeroings_keep_the_rule(traced, before, tracker, at)
  }

  tracker
}

// Take a tracker whose channels have all just been zeroed, as they have after its first sample.
// Each later sample comes with how far they've drifted since, and any of them may be loaded or
// marked at any time. Until it's re-zeroed or an empty level starts afresh, a channel with no ratio
// moves exactly as it would with no load, except that it's frozen while it isn't at rest and no
// neighbor lends.
fn borrows_the_true_drift(
  edit tracker: Tracker,
  channel: Size,
  samples: [(Step, Int)],
) -> ProofOnly<Bool> {
  require channel < tracker.sensors.size
  proved require tracker.is_just_zeroed() and tracker.ratio(channel) is none
  claim if succeeds { result }

  start = copy tracker
  spec var drifted_alike = true
  spec var was_exact = true
  spec var was_gradual = true
  for (Step { markings, readings }, drift) in samples {
    invariant if drifted_alike { was_exact and levels_keep_pace(start, tracker, channel) }
    invariant if drifted_alike and was_gradual { trail_keeps_pace(start, tracker, channel) }

    apply_all(edit tracker, markings)
    spec before = tracker
    traced = update_alike(edit tracker, start, channel, readings, drift)
    spec was_gradual = was_gradual and is_gradual(before, channel, readings, drift)
    spec drifted_alike = drifted_alike
      and starts_nothing_afresh(traced, before, tracker, channel)
      and (was_gradual or not needs_lead(before, channel, readings))
      and drift_alike(start, before, channel, readings, drift)
    spec was_exact = was_exact
      and move_of(before, tracker, channel) == true_move(start, before, channel, readings, drift)
  }

  proof_only(if drifted_alike { was_exact })
}

// What a channel would read with no load, in parts, once it has drifted by this many counts.
spec fn Tracker.unloaded(self, channel: Int, drift: Int) -> Int {
  @position(channel) + drift * parts_per_count(@timing.drift_limit)
}

// Whether a sample re-zeroed only other channels, and no neighbor beyond its margin.
spec fn starts_nothing_afresh(
  traced: Trace,
  before: Tracker,
  after: Tracker,
  channel: Int,
) -> Bool {
  not is_logged(traced.reported, channel) and every level in traced.pools.pool_of(channel).levels {
    if is_logged(traced.reported, level.channel) {
      before.keeps_level(level, after.baseline(level.channel) else 0)
    }
  }
}

// Whether a channel has a lead, or is about to get one.
spec fn needs_lead(now: Tracker, channel: Int, readings: [Int]) -> Bool {
  now.has_lead(channel)
    or (readings.get(channel) is some(own)
      and now.is_at_rest(channel, own)
      and now.sensors[channel].neighbors is :everyone
      and not now.has_lender(channel, readings))
}

// A lead leaves out jumps, and is capped, so it's only exact for such drift as this.
spec fn is_gradual(now: Tracker, channel: Int, readings: [Int], drift: Int) -> Bool {
  drift.abs() <= 1 << 40 and readings.get(channel) is some(own) and not now.jumps(channel, own)
}

// Whether the channel shows that drift if it's at rest, and so do the neighbors that lend. No empty
// level may time out, and no drift that has gone back may be mistaken for the channel's own signal.
spec fn drift_alike(
  start: Tracker,
  now: Tracker,
  channel: Int,
  readings: [Int],
  drift: Int,
) -> Bool {
  count = parts_per_count(now.timing.drift_limit)
  own = readings.get(channel) else return false
  (every at in 0..readings.size { start.unloaded(at, drift).abs() <= max_reading * count })
    and (if now.is_at_rest(channel, own) { own * count == start.unloaded(channel, drift) })
    and now.is_lead_borne_out(channel, readings)
    and every level in now.pool_of(channel).levels {
      readings.get(level.channel) is some(raw)
        and not now.is_overdue(level, raw)
        and (now.sensors.get(channel)?.neighbors == :everyone
          or now.without_signal(level, raw) == level.position)
        and if now.lent(level, readings) is not none {
          raw * count == start.unloaded(level.channel, drift)
        }
    }
}

spec fn true_move(start: Tracker, now: Tracker, channel: Int, readings: [Int], drift: Int) -> Int {
  can_see_drift = now.has_lender(channel, readings)
    or (readings.get(channel) is some(raw) and now.is_at_rest(channel, raw))
  if can_see_drift {
    now.limit(start.unloaded(channel, drift) - now.position(channel))
  } else {
    0
  }
}

// The rest is the proof.
fn update_alike(
  edit tracker: Tracker,
  start: Tracker,
  channel: Size,
  readings: [Int],
  drift: Int,
) -> Trace {
  spec before = old tracker
  spec is_smooth =
    trail_keeps_pace(start, before, channel) and is_gradual(before, channel, readings, drift)
  spec is_alike = levels_keep_pace(start, before, channel)
    and drift_alike(start, before, channel, readings, drift)
    and (is_smooth or not needs_lead(before, channel, readings))
  spec expected = true_move(start, before, channel, readings, drift)

  require channel < tracker.sensors.size
  proved require tracker.ratio(channel) is none and start.timing == tracker.timing
  claim tracker.sensors == before.sensors and tracker.timing == before.timing
  claim if succeeds and is_alike and starts_nothing_afresh(result, before, tracker, channel) {
    move_of(before, tracker, channel) == expected
      and levels_keep_pace(start, tracker, channel)
      and if is_smooth { trail_keeps_pace(start, tracker, channel) }
  }

  proof {
    if tracker.channels[channel] is some(state) {
      is_in_range(state.zero, tracker.timing.drift_limit)
    }
  }

  traced = update_pool(edit tracker, channel, readings)
  spec next = traced.pools.pool_of(channel)
  spec ahead = before.lead_of(channel).ahead
  spec lent = progress_to(drift, move_of(start, before, channel) - ahead, before.timing.drift_limit)
  spec step = if before.has_lender(channel, readings) or before.is_followed(channel, readings) {
    lent.step
  } else {
    0
  }

  spec is_kept = is_alike and starts_nothing_afresh(traced, before, tracker, channel)

  // Every empty level lags by the same amount, so it makes no difference which of them lend.
  prove every level in before.pool_of(channel).levels {
    if is_alike {
      before.judged_from(level, readings[level.channel]) == level.position
    }
  }

  spec count = parts_per_count(before.timing.drift_limit)
  prove every level in before.pool_of(channel).levels {
    if is_alike and before.lent(level, readings) is not none {
      readings[level.channel] * count - level.position
        == drift * count - move_of(start, before, channel) + ahead
    }
  }

  prove every level in before.pool_of(channel).levels {
    if is_alike and before.lent(level, readings) is some(own) {
      own == lent.step
        and before.makes(lent, level.position, level.channel, readings[level.channel])
    }
  }

  prove if is_alike and before.has_lender(channel, readings) {
    before.lends_alike(lent, channel, readings)
  }

  prove if is_alike { next.assumed == step }
  prove if is_alike {
    before.moved(before.position(channel), expected) == before.position(channel) + expected
  }

  prove if is_kept { move_of(before, tracker, channel) == expected }
  prove if is_kept { tracker.lead_of(channel).ahead == ahead + expected - step }
  prove every level in before.pool_of(channel).levels {
    if is_alike { before.moved(level.position, step) == level.position + step }
  }

  prove every at, level in before.pool_of(channel).levels {
    if is_kept {
      tracker.pool_of(channel).levels[at] == next.levels[at]
        and next.levels[at].channel == level.channel
        and next.levels[at].position == level.position + step
        and if before.sensors[channel].neighbors is :everyone {
          next.levels[at].unfollowed == level.position + step
        }
    }
  }

  proof scales_bound(drift, 1 << 40, count)
  prove if is_kept and is_smooth { tracker.has_true_trail(channel) } by {
    cases before.sensors[channel].neighbors is :everyone
  }

  traced
}

// Whether each of a channel's empty levels has come just as far as the channel has, but for its
// lead.
spec fn levels_keep_pace(start: Tracker, now: Tracker, channel: Int) -> Bool {
  not now.lead_of(channel).has_jumped and every level in now.pool_of(channel).levels {
    level.position.abs() <= max_reading * parts_per_count(now.timing.drift_limit)
      and level_move(start, level) + now.lead_of(channel).ahead == move_of(start, now, channel)
      and if now.sensors.get(channel)?.neighbors == :everyone { level.unfollowed == level.position }
  }
}

// Whether a channel's trail is at its zero point, and nothing is large enough to be capped.
spec fn trail_keeps_pace(start: Tracker, now: Tracker, channel: Int) -> Bool {
  furthest = (1 << 40) * parts_per_count(now.timing.drift_limit)
  moved = move_of(start, now, channel)
  now.has_true_trail(channel)
    and moved.abs() <= furthest
    and (moved - now.lead_of(channel).ahead).abs() <= furthest
}

// What one call of `update` does to a channel and its pool.
fn update_pool(edit tracker: Tracker, channel: Size, readings: [Int]) -> Trace {
  spec before = old tracker

  require channel < tracker.sensors.size
  claim tracker.sensors == before.sensors and tracker.timing == before.timing
  claim if succeeds { is_trace_of(result, before, tracker, readings) }
  claim if succeeds { takes_rezeroings(result, before, tracker, channel) }
  claim if succeeds { before.levels_lead_to(channel, result, readings) }
  claim if succeeds { before.takes_lenders_steps(channel, result, readings) }
  claim if succeeds { before.ledger_leads_to(channel, result, readings) }
  claim if succeeds and before.sensors[channel].neighbors is :everyone {
    lead = result.pools.lead_of(channel)
    step = result.pools.pool_of(channel).assumed
    before.lead_leads_to(channel, lead, result.drifts[channel], readings, step)
  }

  claim if succeeds and not is_logged(result.reported, channel) {
    own = before.step(before.position(channel), channel, readings[channel])
    tracker.position(channel)
      == before.moved(before.position(channel), own else result.drifts[channel])
  }

  // The baseline that's reported goes the way of the zero point, if it moves at all.
  claim if succeeds and not is_logged(result.reported, channel) {
    before.baseline(channel) is some(from)
      and tracker.baseline(channel) is some(to)
      and (to == from or (to - from).sign() == move_of(before, tracker, channel).sign())
  }

  traced = traced_update(edit tracker, readings)
  spec offers = before.offers(traced.sample)
  proof rezeroings_keep_the_rule(traced, before, tracker, channel)
  prove before.is_followed_by(traced, offers, readings)
  proof levels_keep_the_rule(before, channel, traced, offers, readings)
  proof steps_keep_the_rule(before, channel, traced, offers, readings)
  proof ledger_keeps_the_rule(before, channel, traced, offers, readings)
  proof {
    if before.sensors[channel].neighbors is :everyone {
      lead_keeps_the_rule(before, channel, traced, offers, readings)
    }
  }

  proof {
    if before.channels[channel] is some(state) {
      moves_by_step(state.zero, traced.drifts[channel], before.timing.drift_limit)
    }
  }

  traced
}

// Whether a trace's pools and drifts are what these offers lead to, and they're the true offers.
spec fn Tracker.is_followed_by(self, traced: Trace, offers: [Offer], readings: [Int]) -> Bool {
  readings.size == offers.size == @sensors.size
    and (every raw in readings { raw.abs() <= max_reading })
    and (every at, offer in offers { @is_offer(offer, at, readings[at]) })
    and @pools.lead_to(traced.pools, traced.drifts, offers, @timing)
}

proof fn levels_keep_the_rule(
  tracker: Tracker,
  channel: Size,
  traced: Trace,
  offers: [Offer],
  readings: [Int],
) {
  require channel < tracker.sensors.size and tracker.is_followed_by(traced, offers, readings)
  claim tracker.levels_lead_to(channel, traced, readings)

  levels_are_neighbors(tracker, channel)
  spec next = traced.pools.pool_of(channel)
  spec is_followed = tracker.is_followed(channel, readings)
  prove tracker.pool_of(channel).advances_to(next, offers, is_followed, tracker.timing) by {
    cases tracker.pools.borrowers[channel]
  }

  prove every at, level in tracker.pool_of(channel).levels {
    tracker.level_leads_to(level, next.levels[at], readings, next.assumed, is_followed)
  } by {
    level_keeps_the_rule(tracker, level, readings, offers[level.channel], next.assumed, is_followed)
  }
}

// The code and the terms agree on who lends, and how much.
proof fn lenders_agree(tracker: Tracker, channel: Size, offers: [Offer], readings: [Int]) {
  spec pool = tracker.pool_of(channel)

  require channel < readings.size and readings.size == offers.size == tracker.sensors.size
  require every at, offer in offers { tracker.is_offer(offer, at, readings[at]) }

  claim pool.fits(offers.size)
  claim every level in pool.levels {
    level.step(offers[level.channel], tracker.timing) == tracker.lent(level, readings)
  }

  claim every lent: Progress {
    if tracker.lends_alike(lent, channel, readings) {
      pool.lends_alike(lent, offers, tracker.timing)
    }
  }

  levels_are_neighbors(tracker, channel)
  prove every level in pool.levels {
    level.step(offers[level.channel], tracker.timing) == tracker.lent(level, readings)
      and level.start(offers[level.channel], tracker.timing).position
        == tracker.judged_from(level, readings[level.channel])
  } by {
    level_keeps_the_rule(tracker, level, readings, offers[level.channel], 0, false)
  }
}

proof fn steps_keep_the_rule(
  tracker: Tracker,
  channel: Size,
  traced: Trace,
  offers: [Offer],
  readings: [Int],
) {
  require channel < tracker.sensors.size and tracker.is_followed_by(traced, offers, readings)
  claim tracker.takes_lenders_steps(channel, traced, readings) by {
    cases tracker.pools.borrowers[channel]
  }

  lenders_agree(tracker, channel, offers, readings)
  spec assumed: Int = traced.pools.pool_of(channel).assumed
  prove tracker.is_followed(channel, readings)
      or tracker.pool_of(channel).may_lend(assumed, offers, tracker.timing) by {
    cases tracker.pools.borrowers[channel]
  }

  if tracker.sensors[channel].neighbors is :everyone {
    lead_keeps_the_rule(tracker, channel, traced, offers, readings)
  }
}

proof fn ledger_keeps_the_rule(
  tracker: Tracker,
  channel: Size,
  traced: Trace,
  offers: [Offer],
  readings: [Int],
) {
  require channel < tracker.sensors.size and tracker.is_followed_by(traced, offers, readings)
  claim tracker.ledger_leads_to(channel, traced, readings) by {
    cases tracker.pools.borrowers[channel]
  }

  lenders_agree(tracker, channel, offers, readings)
}

spec fn Tracker.levels_lead_to(self, channel: Int, traced: Trace, readings: [Int]) -> Bool {
  next = traced.pools.pool_of(channel)
  next.levels.size == @pool_of(channel).levels.size
    and every at, level in @pool_of(channel).levels {
      @level_leads_to(
        level,
        next.levels[at],
        readings,
        next.assumed,
        @is_followed(channel, readings),
      )
    }
}

// At rest, a channel with a list drifts by its own step. Otherwise its neighbors are taken to drift
// between the least and the greatest of the lenders' steps, and with no lender nothing is borrowed.
// Only a ratio or a lead makes it drift by anything but what its neighbors are taken to.
spec fn Tracker.takes_lenders_steps(self, channel: Int, traced: Trace, readings: [Int]) -> Bool {
  raw = readings.get(channel) else return false
  drift = traced.drifts.get(channel) else return false
  assumed: Int = traced.pools.pool_of(channel).assumed
  levels = @pool_of(channel).levels
  if @is_followed(channel, readings) {
    drift == @step(@position(channel), channel, raw)
      and (@ratio(channel) is not none or assumed == drift)
  } else if @has_lender(channel, readings) {
    (any level in levels { @lent(level, readings) is some(least) and least <= assumed })
      and (any level in levels { @lent(level, readings) is some(most) and assumed <= most })
      and (@is_at_rest(channel, raw)
        or @ratio(channel) is not none
        or @has_lead(channel)
        or drift == assumed)
  } else {
    assumed == 0 and (@is_at_rest(channel, raw) or drift == 0)
  }
}

// An empty level follows its neighbor's reading if that neighbor lends, and otherwise moves with
// the borrower, for one more sample toward the timeout. A sample in use starts that afresh.
spec fn Tracker.level_leads_to(
  self,
  level: EmptyLevel,
  next: EmptyLevel,
  readings: [Int],
  drift: Int,
  is_followed: Bool,
) -> Bool {
  raw = readings.get(level.channel) else return false
  lent = @lent(level, readings)
  is_idle = lent is none and not @is_in_use(level.channel)
  next.channel == level.channel
    and next.position == @moved(@judged_from(level, raw), lent else drift)
    and next.idle_for == if is_idle { min(level.idle_for + 1, @timing.stuck_timeout) } else { 0 }
    and if lent is not none {
      next.last_lent == next.unfollowed == next.position
    } else {
      fresh: Int? = if @is_overdue(level, raw) { @position(level.channel) } else { none }
      unfollowed = fresh else level.unfollowed
      next.last_lent == (fresh else level.last_lent)
        and next.unfollowed == if is_followed { unfollowed } else { @moved(unfollowed, drift) }
    }
}

// Whether a channel lists its neighbors and is at rest, so that their empty levels move as it does.
spec fn Tracker.is_followed(self, channel: Int, readings: [Int]) -> Bool {
  readings.get(channel) is some(raw)
    and @is_at_rest(channel, raw)
    and @sensors[channel].neighbors is :only(_)
}

// A channel with a ratio borrows by its ledger's rules, and keeps it up to date at rest.
spec fn Tracker.ledger_leads_to(self, channel: Int, traced: Trace, readings: [Int]) -> Bool {
  start = @ledger_of(channel) else return traced.pools.ledger_of(channel) is none
  ledger = traced.pools.ledger_of(channel) else return false
  drift = traced.drifts.get(channel) else return false
  raw = readings.get(channel) else return false
  assumed: Int = traced.pools.pool_of(channel).assumed
  if @step(@position(channel), channel, raw) is some(step) {
    drift == step and start.rests(ledger, step, assumed) and every own: Progress {
      every lent: Progress {
        if @makes(own, @position(channel), channel, raw) and @lends_alike(lent, channel, readings) {
          ledger.owed == start.owed_at_rest(own, lent)
        }
      }
    }
  } else {
    lent: Int? = if @has_lender(channel, readings) { assumed } else { none }
    start.borrows(ledger, drift, lent, @timing.drift_limit)
  }
}

proof fn level_keeps_the_rule(
  tracker: Tracker,
  level: EmptyLevel,
  readings: [Int],
  offer: Offer,
  drift: Assumed,
  is_followed: Bool,
) {
  require level.channel < readings.size == tracker.sensors.size
  require tracker.is_offer(offer, level.channel, readings[level.channel])

  spec next = level.after(offer, drift, is_followed, tracker.timing)
  claim level.step(offer, tracker.timing) == tracker.lent(level, readings)
  claim level.start(offer, tracker.timing).position
    == tracker.judged_from(level, readings[level.channel])
  claim tracker.level_leads_to(level, next, readings, drift, is_followed)
}

proof fn scales_bound(value: Int, most: Int, factor: Int) {
  claim if value.abs() <= most and factor >= 0 { (value * factor).abs() <= most * factor }
}

proof fn is_in_range(zero: Zero, limit: DriftLimit) {
  require zero.is_valid(limit)
  claim zero.position(limit).abs() <= max_reading * parts_per_count(limit)
}

proof fn levels_are_neighbors(tracker: Tracker, channel: Size) {
  require channel < tracker.sensors.size
  claim every level in tracker.pool_of(channel).levels {
    level.channel < tracker.sensors.size
      and borrowing.is_neighbor(tracker.sensors[channel], level.channel)
  }

  claim every other in 0..tracker.sensors.size {
    if borrowing.is_neighbor(tracker.sensors[channel], other) {
      any level in tracker.pool_of(channel).levels { level.channel == other }
    }
  }
}

spec fn Tracker.moved(self, zero: Int, step: Int) -> Int {
  furthest = max_reading * parts_per_count(@timing.drift_limit)
  (zero + step).clamp(-furthest, furthest)
}
