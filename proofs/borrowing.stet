// That borrowing passes on drift, and nothing else. Each function is only here for its proof.

part of baseline

// Take a tracker whose channels have all just been zeroed, as they have after its first sample.
// Each later sample comes with how far they've drifted since, and any of them may be loaded or
// marked at any time. Until the next re-zeroing or fresh empty level, a channel with no ratio moves
// exactly as it would with no load, except that it's frozen while it isn't at rest and no neighbor
// lends.
fn borrows_the_true_drift(
  edit tracker: Tracker,
  channel: Size,
  samples: [(Step, Int)],
) -> ProofOnly<Bool> {
  require channel < tracker.sensors.size
  proved require tracker.is_just_zeroed() and tracker.ratio(channel) is none
  claim if succeeds { result }

  start = copy tracker
  spec var drifted_alike = true
  spec var was_exact = true
  for (Step { markings, readings }, drift) in samples {
    invariant if drifted_alike { was_exact and shadows_keep_pace(start, tracker, channel) }

    apply_all(edit tracker, markings)
    spec before = tracker
    reported = update_alike(edit tracker, start, channel, readings, drift)
    spec drifted_alike = drifted_alike
      and reported.rezeroings.is_empty()
      and drift_alike(start, before, channel, readings, drift)
    spec was_exact = was_exact
      and move_of(before, tracker, channel) == true_move(start, before, channel, readings, drift)
  }

  proof_only(if drifted_alike { was_exact })
}

// What a channel would read with no load, in parts, once it has drifted by this many counts.
spec fn Tracker.unloaded(self, channel: Int, drift: Int) -> Int {
  @position(channel) + drift * parts_per_count(@timing.drift_limit)
}

// Whether the channel shows that drift if it's at rest, and so do the neighbors that lend. No empty
// level may start afresh, or be left behind because even the channel's own drift is held back.
spec fn drift_alike(
  start: Tracker,
  now: Tracker,
  channel: Int,
  readings: [Int],
  drift: Int,
) -> Bool {
  count = parts_per_count(now.timing.drift_limit)
  own = readings.get(channel) else return false
  (every at in 0..readings.size { start.unloaded(at, drift).abs() <= max_reading * count })
    and (if now.is_at_rest(channel, own) {
      own * count == start.unloaded(channel, drift)
        and (now.sensors[channel].neighbors is :only(_) or now.has_lender(channel, readings))
    })
    and every shadow in now.pool_of(channel).shadows {
      readings.get(shadow.channel) is some(raw)
        and not now.is_overdue(shadow, raw)
        and if now.lent(shadow, readings) is not none {
          raw * count == start.unloaded(shadow.channel, drift)
        }
    }
}

spec fn true_move(start: Tracker, now: Tracker, channel: Int, readings: [Int], drift: Int) -> Int {
  can_see_drift = now.has_lender(channel, readings)
    or (readings.get(channel) is some(raw) and now.is_at_rest(channel, raw))
  if can_see_drift {
    now.limit(start.unloaded(channel, drift) - now.position(channel))
  } else {
    0
  }
}

// The rest is the proof.
fn update_alike(
  edit tracker: Tracker,
  start: Tracker,
  channel: Size,
  readings: [Int],
  drift: Int,
) -> Report {
  spec before = old tracker
  spec is_alike = shadows_keep_pace(start, before, channel)
    and drift_alike(start, before, channel, readings, drift)
  spec expected = true_move(start, before, channel, readings, drift)

  require channel < tracker.sensors.size
  proved require tracker.ratio(channel) is none
  claim tracker.sensors == before.sensors
  claim if succeeds and is_alike and result.rezeroings.is_empty() {
    move_of(before, tracker, channel) == expected and shadows_keep_pace(start, tracker, channel)
  }

  proof {
    if tracker.channels[channel] is some(state) {
      is_in_range(state.zero, tracker.timing.drift_limit)
    }
  }

  reported = update_pool(edit tracker, channel, readings).reported

  // Every shadow lags by the same amount, so it makes no difference which of them lend.
  prove if is_alike {
    every shadow in before.pool_of(channel).shadows {
      if before.lent(shadow, readings) is some(step) { step == expected }
    }
  }

  prove if is_alike { tracker.pool_of(channel).drift == expected }
  prove if is_alike {
    before.moved(before.position(channel), expected) == before.position(channel) + expected
  }

  prove if is_alike {
    every at, shadow in before.pool_of(channel).shadows {
      tracker.pool_of(channel).shadows[at].zero == shadow.zero + expected
    }
  }

  reported
}

// Whether each of a channel's shadows has come just as far as the channel has.
spec fn shadows_keep_pace(start: Tracker, now: Tracker, channel: Int) -> Bool {
  every shadow in now.pool_of(channel).shadows {
    shadow.zero.abs() <= max_reading * parts_per_count(now.timing.drift_limit)
      and shadow.zero - start.position(shadow.channel) == move_of(start, now, channel)
  }
}

// What one call of `update` does to a channel and its pool.
fn update_pool(edit tracker: Tracker, channel: Size, readings: [Int]) -> Trace {
  spec before = old tracker

  require channel < tracker.sensors.size
  claim tracker.sensors == before.sensors and tracker.timing == before.timing
  claim if succeeds { is_trace_of(result, before, tracker, readings) }
  claim if succeeds and not is_logged(result.reported, channel) {
    own = before.step(before.position(channel), channel, readings[channel])
    tracker.position(channel)
      == before.moved(before.position(channel), own else tracker.pool_of(channel).drift)
  }

  claim if succeeds {
    next = tracker.pool_of(channel)
    next.shadows.size == before.pool_of(channel).shadows.size
      and every at, shadow in before.pool_of(channel).shadows {
        before.shadow_leads_to(shadow, next.shadows[at], readings, next.assumed())
      }
  }

  claim if succeeds {
    drift = tracker.pool_of(channel).drift
    assumed = tracker.pool_of(channel).assumed()
    shadows = before.pool_of(channel).shadows
    if before.sensors[channel].neighbors is :only(_)
        and before.step(before.position(channel), channel, readings[channel]) is some(own) {
      drift == own
    } else if before.has_lender(channel, readings) {
      (any shadow in shadows {
        before.lent(shadow, readings) is some(least) and least <= assumed
      })
        and any shadow in shadows {
          before.lent(shadow, readings) is some(most) and assumed <= most
        }
    } else {
      drift == 0 and assumed == 0
    }
  }

  claim if succeeds {
    before.ledger_leads_to(channel, tracker.pool_of(channel), readings)
  }

  claim if before.ratio(channel) is none {
    tracker.pool_of(channel).assumed() == tracker.pool_of(channel).drift
  }

  // The baseline that's reported goes the way of the zero point, if it moves at all.
  claim if succeeds and not is_logged(result.reported, channel) {
    before.baseline(channel) is some(from)
      and tracker.baseline(channel) is some(to)
      and (to == from or (to - from).sign() == move_of(before, tracker, channel).sign())
  }

  proof shadows_are_neighbors(tracker, channel)
  traced = traced_update(edit tracker, readings)
  spec offers = before.offers(traced.sample)
  spec borrower: Offer? = if before.pools.listed[channel] is none { none } else { offers[channel] }
  prove before.pool_of(channel).leads_to(tracker.pool_of(channel), offers, borrower, before.timing)
  prove every shadow in before.pool_of(channel).shadows {
    shadow.step(offers[shadow.channel], before.timing) == before.lent(shadow, readings)
  } by {
    shadow_keeps_the_rule(before, shadow, readings, offers[shadow.channel], 0, false)
  }

  spec next = tracker.pool_of(channel)
  prove every at, shadow in before.pool_of(channel).shadows {
    before.shadow_leads_to(shadow, next.shadows[at], readings, next.assumed())
  }

  // This keeps the search for the ledger's claim short.
  prove every lent: Progress {
    if before.lends_alike(lent, channel, readings) {
      before.pool_of(channel).lends_alike(lent, offers, before.timing)
    }
  }

  proof {
    if before.channels[channel] is some(state) {
      moves_by_step(state.zero, traced.drifts[channel], before.timing.drift_limit)
    }
  }

  traced
}

// An empty level follows its neighbor's reading if that neighbor lends, and otherwise moves with
// the borrower, for one more sample toward the timeout. A sample in use starts that afresh.
spec fn Tracker.shadow_leads_to(
  self,
  shadow: Shadow,
  next: Shadow,
  readings: [Int],
  drift: Int,
) -> Bool {
  raw = readings.get(shadow.channel) else return false
  lent = @lent(shadow, readings)
  is_idle = lent is none and not @is_in_use(shadow.channel)
  next.channel == shadow.channel
    and next.zero == @moved(@empty_level(shadow, raw), lent else drift)
    and next.idle_for == if is_idle { min(shadow.idle_for + 1, @timing.stuck_timeout) } else { 0 }
}

// A channel with a ratio borrows by its ledger's rules, and keeps it up to date at rest.
spec fn Tracker.ledger_leads_to(self, channel: Int, next: Pool, readings: [Int]) -> Bool {
  start = @pool_of(channel).ledger else return next.ledger is none
  ledger = next.ledger else return false
  raw = readings.get(channel) else return false
  next.drift == ledger.drift
    and if @step(@position(channel), channel, raw) is some(step) {
      start.rests(ledger, step) and every own: Progress {
        every lent: Progress {
          if @makes(own, @position(channel), channel, raw)
              and @lends_alike(lent, channel, readings) {
            ledger.owed == start.owed_at_rest(own, lent)
          }
        }
      }
    } else {
      lent: Int? = if @has_lender(channel, readings) { ledger.assumed } else { none }
      start.borrows(ledger, lent, @timing.drift_limit)
    }
}

proof fn shadow_keeps_the_rule(
  tracker: Tracker,
  shadow: Shadow,
  readings: [Int],
  offer: Offer,
  drift: Assumed,
  is_followed: Bool,
) {
  require shadow.channel < readings.size == tracker.sensors.size
  require tracker.is_offer(offer, shadow.channel, readings[shadow.channel])

  spec next = shadow.after(offer, drift, is_followed, tracker.timing)
  claim shadow.step(offer, tracker.timing) == tracker.lent(shadow, readings)
  claim tracker.shadow_leads_to(shadow, next, readings, drift)
}

proof fn is_in_range(zero: Zero, limit: DriftLimit) {
  require zero.is_valid(limit)
  claim zero.position(limit).abs() <= max_reading * parts_per_count(limit)
}

proof fn shadows_are_neighbors(tracker: Tracker, channel: Size) {
  require channel < tracker.sensors.size
  claim every shadow in tracker.pool_of(channel).shadows {
    shadow.channel < tracker.sensors.size
      and borrowing.is_neighbor(tracker.sensors[channel], shadow.channel)
  }

  claim every other in 0..tracker.sensors.size {
    if borrowing.is_neighbor(tracker.sensors[channel], other) {
      any shadow in tracker.pool_of(channel).shadows { shadow.channel == other }
    }
  }
}

spec fn Tracker.moved(self, zero: Int, step: Int) -> Int {
  furthest = max_reading * parts_per_count(@timing.drift_limit)
  (zero + step).clamp(-furthest, furthest)
}
