// Shows that a sample keeps each rule of borrowing. Most proofs about borrowing take a sample by
// `update_pool`, which gives them all of those rules at once.

part of baseline

// What one call of `update` does to a channel and its pool.
fn update_pool(edit tracker: Tracker, channel: Size, readings: [Int]) -> Trace {
  spec before = old tracker

  require channel < tracker.sensors.size
  claim tracker.sensors == before.sensors and tracker.timing == before.timing
  claim if succeeds { is_trace_of(result, before, tracker, readings) }
  claim if succeeds { before.keeps_each_rule(channel, result, tracker, readings) }

  traced = traced_update(edit tracker, readings)
  spec offers = before.offers(traced.sample)
  proof rezeroings_keep_the_rule(traced, before, tracker, channel)
  prove before.advances_to(traced, offers, readings)
  proof levels_keep_the_rule(before, channel, traced, offers, readings)
  proof steps_keep_the_rule(before, channel, traced, offers, readings)
  proof ledger_keeps_the_rule(before, channel, traced, offers, readings)
  proof {
    if before.sensors[channel].neighbors is :everyone {
      lead_keeps_the_rule(before, channel, traced, offers, readings)
    }
  }

  proof {
    if before.channels[channel] is some(state) {
      moves_by_step(state.zero, traced.drifts[channel], before.timing.drift_limit)
    }
  }

  traced
}

// Whether a trace's pools and drifts are what these offers lead to, and they're the true offers.
spec fn Tracker.advances_to(self, traced: Trace, offers: [Offer], readings: [Int]) -> Bool {
  readings.size == offers.size == @sensors.size
    and (every raw in readings { raw.abs() <= max_reading })
    and (every at, offer in offers { @is_offer(offer, at, readings[at]) })
    and @pools.advance_to(traced.pools, traced.drifts, offers, @timing)
}

proof fn levels_keep_the_rule(
  tracker: Tracker,
  channel: Size,
  traced: Trace,
  offers: [Offer],
  readings: [Int],
) {
  require channel < tracker.sensors.size and tracker.advances_to(traced, offers, readings)
  claim tracker.levels_lead_to(channel, traced, readings)

  spec next = traced.pools.pool_of(channel)
  spec is_followed = tracker.is_followed(channel, readings)
  prove tracker.pool_of(channel).advances_to(next, offers, is_followed, tracker.timing)

  prove every at, level in tracker.pool_of(channel).levels {
    tracker.level_leads_to(level, next.levels[at], readings, next.assumed, is_followed)
  } by {
    level_keeps_the_rule(tracker, level, readings, offers[level.channel], next.assumed, is_followed)
  }
}

proof fn level_keeps_the_rule(
  tracker: Tracker,
  level: EmptyLevel,
  readings: [Int],
  offer: Offer,
  drift: Assumed,
  is_followed: Bool,
) {
  require level.channel < readings.size == tracker.sensors.size
  require tracker.is_offer(offer, level.channel, readings[level.channel])

  spec next = level.after(offer, drift, is_followed, tracker.timing)
  claim level.step(offer, tracker.timing) == tracker.lent(level, readings)
  claim level.start(offer, tracker.timing).position
    == tracker.judged_from(level, readings[level.channel])
  claim tracker.level_leads_to(level, next, readings, drift, is_followed)
}

proof fn steps_keep_the_rule(
  tracker: Tracker,
  channel: Size,
  traced: Trace,
  offers: [Offer],
  readings: [Int],
) {
  require channel < tracker.sensors.size and tracker.advances_to(traced, offers, readings)
  claim tracker.takes_lenders_steps(channel, traced, readings)

  lenders_agree(tracker, channel, offers, readings)
  spec assumed: Int = traced.pools.pool_of(channel).assumed
  prove tracker.is_followed(channel, readings)
    or tracker.pool_of(channel).may_lend(assumed, offers, tracker.timing)

  if tracker.sensors[channel].neighbors is :everyone {
    lead_keeps_the_rule(tracker, channel, traced, offers, readings)
  }
}

proof fn ledger_keeps_the_rule(
  tracker: Tracker,
  channel: Size,
  traced: Trace,
  offers: [Offer],
  readings: [Int],
) {
  require channel < tracker.sensors.size and tracker.advances_to(traced, offers, readings)
  claim tracker.ledger_leads_to(channel, traced, readings) by {
    cases tracker.pools.borrowers[channel]
  }

  lenders_agree(tracker, channel, offers, readings)
}

proof fn rezeroings_keep_the_rule(traced: Trace, before: Tracker, after: Tracker, channel: Size) {
  require after.sensors == before.sensors and after.timing == before.timing
  require channel < before.sensors.size and has_endings(traced, before, after)
  require after.pools == ended(traced.pools, traced.endings)
  claim takes_rezeroings(traced, before, after, channel)

  spec is_reset =
    is_logged(traced.reported, channel) and before.sensors[channel].neighbors is :only(_)
  spec borrower = traced.pools.borrowers[channel]
  spec own = traced.endings[channel].reset
  prove borrower.ends_as(after.pools.borrowers[channel], own, traced.endings)
  prove traced.pools.pool_of(channel).ends_as(after.pool_of(channel), traced.endings, is_reset)
}

// The code and the terms agree on who lends, and how much.
proof fn lenders_agree(tracker: Tracker, channel: Size, offers: [Offer], readings: [Int]) {
  spec pool = tracker.pool_of(channel)

  require channel < readings.size and readings.size == offers.size == tracker.sensors.size
  require every at, offer in offers { tracker.is_offer(offer, at, readings[at]) }

  claim pool.fits(offers.size)
  claim every level in pool.levels {
    level.step(offers[level.channel], tracker.timing) == tracker.lent(level, readings)
  }

  claim every lent: Progress {
    if tracker.lends_alike(lent, channel, readings) {
      pool.lends_alike(lent, offers, tracker.timing)
    }
  }

  prove every level in pool.levels {
    level.step(offers[level.channel], tracker.timing) == tracker.lent(level, readings)
      and level.start(offers[level.channel], tracker.timing).position
        == tracker.judged_from(level, readings[level.channel])
  } by {
    level_keeps_the_rule(tracker, level, readings, offers[level.channel], 0, false)
  }
}

proof fn levels_are_neighbors(tracker: Tracker, channel: Size) {
  require channel < tracker.sensors.size
  claim every level in tracker.pool_of(channel).levels {
    level.channel < tracker.sensors.size
      and borrowing.is_neighbor(tracker.sensors[channel], level.channel)
  }

  claim every other in 0..tracker.sensors.size {
    if borrowing.is_neighbor(tracker.sensors[channel], other) {
      any level in tracker.pool_of(channel).levels { level.channel == other }
    }
  }
}
