// The steps that prove rules/everyone.stet.

part of baseline

fn update_true_levels(edit tracker: Tracker, readings: [Int]) -> Trace {
  spec before = old tracker
  spec is_plain = before.has_true_levels() and before.holds_none_back(readings)

  claim if succeeds and is_plain and leaves_none_behind(result, before, tracker) {
    tracker.has_true_levels()
  }

  traced = traced_update(edit tracker, readings)
  spec offers = before.offers(traced.sample)
  spec next = traced.pools.overall
  prove before.advances_to(traced, offers, readings)
  prove every at, level in before.pools.overall.levels {
    if is_plain and before.baseline(at) is not none {
      next.levels[at].position == next.levels[at].unfollowed
        and (is_logged(traced.reported, at) or next.levels[at].position == tracker.position(at))
        and not tracker.has_lead(at)
    }
  } by {
    level_keeps_the_rule(before, level, readings, offers[at], next.assumed, false)
    lead_keeps_the_rule(before, at, traced, offers, readings)
    prove before.level_leads_to(level, next.levels[at], readings, next.assumed, false)
    prove if before.is_at_rest(at, readings[at]) { before.has_lender(at, readings) }
    rezeroings_keep_the_rule(traced, before, tracker, at)
  }

  prove every at, level in tracker.pools.overall.levels {
    if is_plain and leaves_none_behind(traced, before, tracker) {
      not tracker.has_lead(at) and level.position == level.unfollowed == tracker.position(at)
    }
  } by {
    rezeroings_keep_the_rule(traced, before, tracker, at)
  }

  traced
}
