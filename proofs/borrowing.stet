// That borrowing passes on drift, and nothing else. Each function is only here for its proof.

part of baseline

// Take a tracker whose channels have all just been zeroed, as they have after its first sample.
// Each later sample comes with how far they've drifted since, and any of them may be loaded at any
// time. Until the next re-zeroing, a channel moves exactly as it would with no load, except that
// it's frozen while neither it nor a neighbor is at rest.
fn borrows_the_true_drift(
  edit tracker: Tracker,
  channel: Size,
  samples: [(List<Int>, Int)],
) -> ProofOnly<Bool> {
  require channel < tracker.sensors.size
  proved require every at in 0..tracker.sensors.size {
    tracker.baseline(at) is some(baseline) and tracker.channels[at] == Channel(baseline)
  }

  claim if succeeds { result }

  start = copy tracker
  spec var drifted_alike = true
  spec var was_exact = true
  for (readings, drift) in samples {
    invariant if drifted_alike { was_exact and shadows_keep_pace(start, tracker, channel) }

    spec before = tracker
    reported = update_alike(edit tracker, start, channel, readings, drift)
    spec drifted_alike = drifted_alike
      and reported.rezeroings.is_empty()
      and drift_alike(start, before, channel, readings, drift)
    spec was_exact = was_exact
      and move_of(before, tracker, channel) == true_move(start, before, channel, readings, drift)
  }

  proof_only(if drifted_alike { was_exact })
}

// What a channel would read with no load, in parts, once it has drifted by this many counts.
spec fn Tracker.unloaded(self, channel: Int, drift: Int) -> Int {
  @position(channel) + drift * parts_per_count(@timing.drift_limit)
}

// Whether the channel and its neighbors show that drift, if they're at rest.
spec fn drift_alike(
  start: Tracker,
  now: Tracker,
  channel: Int,
  readings: [Int],
  drift: Int,
) -> Bool {
  count = parts_per_count(now.timing.drift_limit)
  every at, raw in readings {
    start.unloaded(at, drift).abs() <= max_reading * count
      and if now.lends(at, channel, readings) or (at == channel and now.is_at_rest(at, raw)) {
        raw * count == start.unloaded(at, drift)
      }
  }
}

spec fn true_move(start: Tracker, now: Tracker, channel: Int, readings: [Int], drift: Int) -> Int {
  can_see_drift = now.has_lender(channel, readings)
    or (readings.get(channel) is some(raw) and now.is_at_rest(channel, raw))
  if can_see_drift {
    now.limit(start.unloaded(channel, drift) - now.position(channel))
  } else {
    0
  }
}

// The rest is the proof.
fn update_alike(
  edit tracker: Tracker,
  start: Tracker,
  channel: Size,
  readings: [Int],
  drift: Int,
) -> Report {
  spec before = old tracker
  spec is_alike = shadows_keep_pace(start, before, channel)
    and drift_alike(start, before, channel, readings, drift)
  spec expected = true_move(start, before, channel, readings, drift)

  require channel < tracker.sensors.size
  claim tracker.sensors == before.sensors
  claim if succeeds and is_alike and result.rezeroings.is_empty() {
    move_of(before, tracker, channel) == expected and shadows_keep_pace(start, tracker, channel)
  }

  proof shadows_are_neighbors(tracker, channel)
  proof {
    if tracker.channels[channel] is some(state) {
      is_in_range(state.zero, tracker.timing.drift_limit)
    }
  }

  reported = update_pool(edit tracker, channel, readings).reported

  // Every shadow lags by the same amount, so it makes no difference which of them are at rest.
  prove if is_alike {
    every shadow in before.pool_of(channel).shadows {
      if before.step(before.shadow_zero(channel, shadow), shadow.channel, readings[shadow.channel])
          is some(step) {
        step == expected
      }
    }
  }

  prove if is_alike { tracker.pool_of(channel).drift == expected }
  prove if is_alike {
    before.moved(before.position(channel), channel, readings[channel], expected)
      == before.position(channel) + expected
  }

  prove if is_alike {
    every at, shadow in before.pool_of(channel).shadows {
      tracker.pool_of(channel).shadows[at].zero == before.shadow_zero(channel, shadow) + expected
    }
  }

  reported
}

// Whether each of a channel's shadows has come just as far as the channel has.
spec fn shadows_keep_pace(start: Tracker, now: Tracker, channel: Int) -> Bool {
  every shadow in now.pool_of(channel).shadows {
    now.shadow_zero(channel, shadow).abs() <= max_reading * parts_per_count(now.timing.drift_limit)
      and now.shadow_zero(channel, shadow) - start.position(shadow.channel)
        == move_of(start, now, channel)
  }
}

// What one call of `update` does to a channel and its pool.
fn update_pool(edit tracker: Tracker, channel: Size, readings: [Int]) -> Trace {
  spec before = old tracker

  require channel < tracker.sensors.size
  claim tracker.sensors == before.sensors and tracker.timing == before.timing
  claim if succeeds { is_trace_of(result, before, tracker, readings) }
  claim if succeeds {
    every at in 0..readings.size { tracker.is_fresh(at) == is_logged(result.reported, at) }
  }

  claim if succeeds and not is_logged(result.reported, channel) {
    tracker.position(channel) == before.moved(
      before.position(channel),
      channel,
      readings[channel],
      tracker.pool_of(channel).drift,
    )
  }

  claim if succeeds {
    next = tracker.pool_of(channel)
    next.shadows.size == before.pool_of(channel).shadows.size
      and every at, shadow in before.pool_of(channel).shadows {
        next.shadows[at].channel == shadow.channel
          and next.shadows[at].zero == before.moved(
            before.shadow_zero(channel, shadow),
            shadow.channel,
            readings[shadow.channel],
            next.drift,
          )
      }
  }

  claim if succeeds {
    drift = tracker.pool_of(channel).drift
    shadows = before.pool_of(channel).shadows
    if before.sensors[channel].neighbors is :only(_)
        and before.step(before.position(channel), channel, readings[channel]) is some(own) {
      drift == own
    } else if before.has_lender(channel, readings) {
      (any shadow in shadows {
        before.step(before.shadow_zero(channel, shadow), shadow.channel, readings[shadow.channel])
            is some(least)
          and least <= drift
      })
        and any shadow in shadows {
          before.step(before.shadow_zero(channel, shadow), shadow.channel, readings[shadow.channel])
              is some(most)
            and drift <= most
        }
    } else {
      drift == 0
    }
  }

  // The baseline that's reported goes the way of the zero point, if it moves at all.
  claim if succeeds and not is_logged(result.reported, channel) {
    before.baseline(channel) is some(from)
      and tracker.baseline(channel) is some(to)
      and (to == from or (to - from).sign() == move_of(before, tracker, channel).sign())
  }

  proof shadows_are_neighbors(tracker, channel)
  traced = traced_update(edit tracker, readings)
  spec offers = before.offers(traced.sample)
  spec borrower: Offer? = if before.pools.listed[channel] is none { none } else { offers[channel] }
  prove before.pool_of(channel).leads_to(tracker.pool_of(channel), offers, borrower, before.timing)
  prove every shadow in before.pool_of(channel).shadows {
    shadow.step(offers[shadow.channel], borrower, before.timing)
      == before.step(before.shadow_zero(channel, shadow), shadow.channel, readings[shadow.channel])
  }

  prove before.has_lender(channel, readings)
    == any shadow in before.pool_of(channel).shadows { offers[shadow.channel].rest is not none }
  proof {
    if before.channels[channel] is some(state) {
      moves_by_step(state.zero, traced.drifts[channel], before.timing.drift_limit)
    }
  }

  traced
}

proof fn is_in_range(zero: Zero, limit: DriftLimit) {
  require zero.is_valid(limit)
  claim zero.position(limit).abs() <= max_reading * parts_per_count(limit)
}

proof fn shadows_are_neighbors(tracker: Tracker, channel: Size) {
  require channel < tracker.sensors.size
  claim every shadow in tracker.pool_of(channel).shadows {
    shadow.channel < tracker.sensors.size
      and borrowing.is_neighbor(tracker.sensors[channel], shadow.channel)
  }

  claim every other in 0..tracker.sensors.size {
    if borrowing.is_neighbor(tracker.sensors[channel], other) {
      any shadow in tracker.pool_of(channel).shadows { shadow.channel == other }
    }
  }
}

spec fn Tracker.pool_of(self, channel: Int) -> Pool {
  (@pools.listed.get(channel) else none) else @pools.overall
}

spec fn Tracker.is_fresh(self, channel: Int) -> Bool {
  (@channels.get(channel) else none)?.is_fresh else true
}

// Where one of a channel's shadows begins the next sample.
spec fn Tracker.shadow_zero(self, channel: Int, shadow: Shadow) -> Int {
  has_own_pool = (@pools.listed.get(channel) else none) is not none
  if @is_fresh(shadow.channel) or (has_own_pool and @is_fresh(channel)) {
    @position(shadow.channel)
  } else {
    shadow.zero
  }
}

spec fn Tracker.limit(self, gap: Int) -> Int {
  gap.clamp(-parts_per_sample(@timing.drift_limit), parts_per_sample(@timing.drift_limit))
}

// The step from a zero point toward a channel's reading, if that channel is at rest.
spec fn Tracker.step(self, zero: Int, channel: Int, raw: Int) -> Int? {
  if @is_at_rest(channel, raw) {
    @limit(raw * parts_per_count(@timing.drift_limit) - zero)
  } else {
    none
  }
}

spec fn Tracker.moved(self, zero: Int, channel: Int, raw: Int, borrowed: Int) -> Int {
  furthest = max_reading * parts_per_count(@timing.drift_limit)
  (zero + (@step(zero, channel, raw) else borrowed)).clamp(-furthest, furthest)
}
