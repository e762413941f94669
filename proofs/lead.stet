// How a sample changes the lead of a channel that borrows from everyone.

part of baseline

// Whether a channel that was at rest still is, but is now beyond its margin from its trail.
spec fn Tracker.jumps(self, channel: Int, raw: Int) -> Bool {
  @is_at_rest(channel, raw)
    and @lead_of(channel).trail is some(trail)
    and not @is_within(@margin(channel), trail.expected, raw)
}

// It does unless the channel has a jump still to catch up with.
spec fn Tracker.has_true_trail(self, channel: Int) -> Bool {
  if @lead_of(channel).trail is some(trail) { trail.zero_after_jumps == @position(channel) }
}

// Whether each neighbor that shows no drift still bears out all of a channel's new lead.
spec fn Tracker.is_lead_borne_out(self, channel: Int, readings: [Int]) -> Bool {
  Lead { ahead, ahead_when_lent: settled, .. } = @lead_of(channel)
  every level in @pool_of(channel).levels {
    if readings.get(level.channel) is some(raw) and @shows_no_drift(level, raw) {
      shown = raw * parts_per_count(@timing.drift_limit) - @without_signal(level, raw)
      borne_out(ahead - settled, shown - settled) == ahead - settled
    }
  }
}

// With no jumps, a lead grows by the channel's own step while nobody lends. Otherwise, if the
// lenders are alike and bear it out, it comes off what they have left to lend. `step` is their
// average, and `drift` is what the channel borrows if it isn't at rest.
spec fn Tracker.lead_leads_to(
  self,
  channel: Int,
  next: Lead,
  drift: Int,
  readings: [Int],
  step: Int,
) -> Bool {
  raw = readings.get(channel) else return false
  lead = @lead_of(channel)
  own = @step(@position(channel), channel, raw)
  is_smooth = own is none or (@has_true_trail(channel) and not @jumps(channel, raw))
  (if is_smooth and next.trail is some(trail) {
    own is some(move) and trail.zero_after_jumps == @position(channel) + move
  })
    and if not @has_lender(channel, readings) {
      (own is not none or drift == 0)
        and next.ahead_when_lent == lead.ahead_when_lent
        and if is_smooth {
          next.ahead == (lead.ahead + (own else 0)).clamp(-max_amount, max_amount)
            and next.has_jumped == lead.has_jumped
        }
    } else {
      not next.has_jumped
        and next.ahead_when_lent == next.ahead
        and if not @has_lead(channel) {
          (own is not none or drift == step) and next.ahead == 0
        } else {
          every lent: Progress {
            if @keeps_lead(channel, readings)
                and @lends_alike(lent, channel, readings)
                and lent.step == step {
              due = @limit(step + lent.gap - lead.ahead)
              (own is not none or drift == due) and next.ahead == lead.ahead + due - step
            }
          }
        }
    }
}

spec fn Tracker.keeps_lead(self, channel: Int, readings: [Int]) -> Bool {
  not @lead_of(channel).has_jumped
    and @is_lead_borne_out(channel, readings)
    and every level in @pool_of(channel).levels {
      readings.get(level.channel) is some(raw) and not @is_overdue(level, raw)
    }
}

proof fn lead_keeps_the_rule(
  tracker: Tracker,
  channel: Size,
  traced: Trace,
  offers: [Offer],
  readings: [Int],
) {
  spec step = Int(traced.pools.overall.assumed)
  spec next = traced.pools.lead_of(channel)

  require channel < tracker.sensors.size and tracker.is_followed_by(traced, offers, readings)
  require tracker.sensors[channel].neighbors is :everyone

  claim tracker.lead_leads_to(channel, next, traced.drifts[channel], readings, step)

  lenders_agree(tracker, channel, offers, readings)
  prove step.abs() <= parts_per_sample(tracker.timing.drift_limit)
  spec loan = tracker.pools.loan(Parts(step), offers, tracker.timing)
  prove (loan is not none) == tracker.has_lender(channel, readings)
  prove tracker.lead_of(channel).can_take(loan)
  spec outcome = tracker.lead_of(channel).after(offers[channel], loan, tracker.timing.drift_limit)
  prove next == outcome.0
    and (offers[channel].rest is not none or traced.drifts[channel] == outcome.1)
  prove every lent: Progress {
    if tracker.has_lead(channel)
        and tracker.keeps_lead(channel, readings)
        and tracker.lends_alike(lent, channel, readings)
        and loan is not none {
      loan?.evidence is some(evidence)
        and bears_out(evidence, lent, tracker.lead_of(channel))
        and lent.step == tracker.limit(lent.step + lent.gap)
    }
  } by {
    evidence_bears_out(tracker, channel, lent, offers, readings)
  }

  loan_keeps_the_rule(tracker, channel, offers[channel], loan, step, readings)
}

// Whether some evidence is of lenders that make this progress, and leaves a lead as it is.
spec fn bears_out(evidence: Evidence, lent: Progress, lead: Lead) -> Bool {
  new = lead.ahead - lead.ahead_when_lent
  evidence.gap == lent.gap
    and if evidence.any_shows_no_drift {
      borne_out(new, lent.step + lent.gap - lead.ahead_when_lent) == new
    }
}

proof fn evidence_bears_out(
  tracker: Tracker,
  channel: Size,
  lent: Progress,
  offers: [Offer],
  readings: [Int],
) {
  require channel < readings.size and readings.size == offers.size == tracker.sensors.size
  require every at, offer in offers { tracker.is_offer(offer, at, readings[at]) }
  require every raw in readings { raw.abs() <= max_reading }
  require tracker.sensors[channel].neighbors is :everyone and tracker.has_lender(channel, readings)
  require tracker.keeps_lead(channel, readings) and tracker.lends_alike(lent, channel, readings)

  spec evidence = tracker.pools.overall.evidence(offers, tracker.timing)
  claim bears_out(evidence, lent, tracker.lead_of(channel))
  claim lent.step == tracker.limit(lent.step + lent.gap)

  lenders_agree(tracker, channel, offers, readings)
  prove tracker.pools.overall.lends_alike(lent, offers, tracker.timing)
  prove evidence.gap == lent.gap
}

proof fn loan_keeps_the_rule(
  tracker: Tracker,
  channel: Size,
  offer: Offer,
  loan: Loan?,
  step: Int,
  readings: [Int],
) {
  spec lead = tracker.lead_of(channel)

  require channel < readings.size == tracker.sensors.size and readings[channel].abs() <= max_reading
  require tracker.is_offer(offer, channel, readings[channel]) and lead.can_take(loan)
  require step.abs() <= parts_per_sample(tracker.timing.drift_limit)
  require loan?.step == if tracker.has_lender(channel, readings) { some(step) } else { none }
  require every lent: Progress {
    if tracker.has_lead(channel)
        and tracker.keeps_lead(channel, readings)
        and tracker.lends_alike(lent, channel, readings)
        and loan is not none {
      loan?.evidence is some(evidence)
        and bears_out(evidence, lent, lead)
        and lent.step == tracker.limit(lent.step + lent.gap)
    }
  }

  spec outcome = lead.after(offer, loan, tracker.timing.drift_limit)
  claim tracker.lead_leads_to(channel, outcome.0, outcome.1, readings, step)

  if tracker.channels[channel] is some(state) {
    is_in_range(state.zero, tracker.timing.drift_limit)
  }

  spec limit = tracker.timing.drift_limit
  spec furthest = max_reading * parts_per_count(limit)
  spec position = tracker.position(channel)
  spec own = tracker.step(position, channel, readings[channel])
  prove (readings[channel] * parts_per_count(limit)).abs() <= furthest by {
    scales_bound(readings[channel], max_reading, parts_per_count(limit))
  }

  prove if own is some(move) { (position + move).abs() <= furthest }
  prove if own is some(move)
      and tracker.has_true_trail(channel)
      and not tracker.jumps(channel, readings[channel]) {
    outcome.0.trail is some(trail)
      and trail.zero_after_jumps == position + move
      and trail.step == move
      and not trail.has_jumped
  }
}
