// The part of `update_pool`'s proof that's about a channel's lead.

part of baseline

proof fn lead_keeps_the_rule(
  tracker: Tracker,
  channel: Size,
  traced: Trace,
  offers: [Offer],
  readings: [Int],
) {
  spec step = Int(traced.pools.overall.assumed)
  spec next = traced.pools.lead_of(channel)

  require channel < tracker.sensors.size and tracker.advances_to(traced, offers, readings)
  require tracker.sensors[channel].neighbors is :everyone

  claim tracker.lead_leads_to(channel, next, traced.drifts[channel], readings, step)

  lenders_agree(tracker, channel, offers, readings)
  prove step.abs() <= parts_per_sample(tracker.timing.drift_limit)
  spec loan = tracker.pools.loan(Parts(step), offers, tracker.timing)
  prove (loan is not none) == tracker.has_lender(channel, readings)
  spec outcome = tracker.lead_of(channel).after(offers[channel], loan, tracker.timing.drift_limit)
  prove next == outcome.0
    and (offers[channel].rest is not none or traced.drifts[channel] == outcome.1)
  prove every lent: Progress {
    if tracker.has_lead(channel)
        and tracker.keeps_lead(channel, readings)
        and tracker.lends_alike(lent, channel, readings)
        and loan is not none {
      loan?.evidence is some(evidence)
        and bears_out(evidence, lent, tracker.lead_of(channel))
        and lent.step == tracker.limit(lent.step + lent.gap)
    }
  } by {
    evidence_bears_out(tracker, channel, lent, offers, readings)
  }

  loan_keeps_the_rule(tracker, channel, offers[channel], loan, step, readings)
}

// Whether some evidence is of lenders that make this progress, and leaves a lead as it is.
spec fn bears_out(evidence: Evidence, lent: Progress, lead: Lead) -> Bool {
  new = lead.ahead - lead.ahead_when_lent
  evidence.gap == lent.gap
    and if evidence.any_shows_no_drift {
      borne_out(new, lent.step + lent.gap - lead.ahead_when_lent) == new
    }
}

proof fn evidence_bears_out(
  tracker: Tracker,
  channel: Size,
  lent: Progress,
  offers: [Offer],
  readings: [Int],
) {
  require channel < readings.size and readings.size == offers.size == tracker.sensors.size
  require every at, offer in offers { tracker.is_offer(offer, at, readings[at]) }
  require every raw in readings { raw.abs() <= max_reading }
  require tracker.sensors[channel].neighbors is :everyone and tracker.has_lender(channel, readings)
  require tracker.keeps_lead(channel, readings) and tracker.lends_alike(lent, channel, readings)

  spec evidence = tracker.pools.overall.evidence(offers, tracker.timing)
  claim bears_out(evidence, lent, tracker.lead_of(channel))
  claim lent.step == tracker.limit(lent.step + lent.gap)

  lenders_agree(tracker, channel, offers, readings)
  prove tracker.pools.overall.lends_alike(lent, offers, tracker.timing)
  prove evidence.gap == lent.gap
}

proof fn loan_keeps_the_rule(
  tracker: Tracker,
  channel: Size,
  offer: Offer,
  loan: Loan?,
  step: Int,
  readings: [Int],
) {
  spec lead = tracker.lead_of(channel)

  require channel < readings.size == tracker.sensors.size and readings[channel].abs() <= max_reading
  require tracker.is_offer(offer, channel, readings[channel]) and lead.can_take(loan)
  require step.abs() <= parts_per_sample(tracker.timing.drift_limit)
  require loan?.step == if tracker.has_lender(channel, readings) { some(step) } else { none }
  require every lent: Progress {
    if tracker.has_lead(channel)
        and tracker.keeps_lead(channel, readings)
        and tracker.lends_alike(lent, channel, readings)
        and loan is not none {
      loan?.evidence is some(evidence)
        and bears_out(evidence, lent, lead)
        and lent.step == tracker.limit(lent.step + lent.gap)
    }
  }

  spec outcome = lead.after(offer, loan, tracker.timing.drift_limit)
  claim tracker.lead_leads_to(channel, outcome.0, outcome.1, readings, step)

  if tracker.channels[channel] is some(state) {
    is_in_range(state.zero, tracker.timing.drift_limit)
  }

  spec limit = tracker.timing.drift_limit
  spec furthest = max_reading * parts_per_count(limit)
  spec position = tracker.position(channel)
  spec own = tracker.step(position, channel, readings[channel])
  prove (readings[channel] * parts_per_count(limit)).abs() <= furthest

  prove if own is some(move)
      and tracker.has_true_trail(channel)
      and not tracker.jumps(channel, readings[channel]) {
    outcome.0.trail is some(trail)
      and trail.zero_after_jumps == position + move
      and trail.step == move
      and not trail.has_jumped
  }
}
