// What one sample does to a channel's empty levels, drift, ledger and lead.

part of baseline

// Every sample keeps all the rules below, for every channel.
fn borrows_by_the_rules(edit tracker: Tracker, channel: Size, readings: [Int]) -> Trace {
  spec before = old tracker

  require channel < tracker.sensors.size
  claim if succeeds {
    is_trace_of(result, before, tracker, readings)
      and before.keeps_each_rule(channel, result, tracker, readings)
  }

  update_pool(edit tracker, channel, readings)
}

spec fn Tracker.keeps_each_rule(
  self,
  channel: Int,
  traced: Trace,
  after: Tracker,
  readings: [Int],
) -> Bool {
  sensor = @sensors.get(channel) else return false
  drift = traced.drifts.get(channel) else return false
  lead = traced.pools.lead_of(channel)
  @levels_lead_to(channel, traced, readings)
    and @takes_lenders_steps(channel, traced, readings)
    and @ledger_leads_to(channel, traced, readings)
    and takes_rezeroings(traced, self, after, channel)
    and (is_logged(traced.reported, channel) or @moves_by(drift, after, channel, readings))
    and if sensor.neighbors is :everyone {
      @lead_leads_to(channel, lead, drift, readings, traced.pools.pool_of(channel).assumed)
    }
}

// A zero point takes its own step at rest, and otherwise the drift that it borrowed. The baseline
// that's reported goes the same way, if it moves at all.
spec fn Tracker.moves_by(self, drift: Int, after: Tracker, channel: Int, readings: [Int]) -> Bool {
  raw = readings.get(channel) else return false
  own = @step(@position(channel), channel, raw)
  after.position(channel) == @moved(@position(channel), own else drift)
    and @baseline(channel) is some(from)
    and after.baseline(channel) is some(to)
    and (to == from or (to - from).sign() == move_of(self, after, channel).sign())
}

// Each of its neighbors' empty levels keeps the next rule.
spec fn Tracker.levels_lead_to(self, channel: Int, traced: Trace, readings: [Int]) -> Bool {
  next = traced.pools.pool_of(channel)
  next.levels.size == @pool_of(channel).levels.size
    and every at, level in @pool_of(channel).levels {
      @level_leads_to(
        level,
        next.levels[at],
        readings,
        next.assumed,
        @is_followed(channel, readings),
      )
    }
}

// An empty level follows its neighbor's reading if that neighbor lends, and otherwise moves with
// the borrower, for one more sample toward the timeout. A sample in use starts that afresh.
spec fn Tracker.level_leads_to(
  self,
  level: EmptyLevel,
  next: EmptyLevel,
  readings: [Int],
  drift: Int,
  is_followed: Bool,
) -> Bool {
  raw = readings.get(level.channel) else return false
  lent = @lent(level, readings)
  is_idle = lent is none and not @is_in_use(level.channel)
  next.channel == level.channel
    and next.position == @moved(@judged_from(level, raw), lent else drift)
    and next.idle_for == if is_idle { min(level.idle_for + 1, @timing.stuck_timeout) } else { 0 }
    and if lent is not none {
      next.last_lent == next.unfollowed == next.position
    } else {
      fresh: Int? = if @is_overdue(level, raw) { @position(level.channel) } else { none }
      unfollowed = fresh else level.unfollowed
      next.last_lent == (fresh else level.last_lent)
        and next.unfollowed == if is_followed { unfollowed } else { @moved(unfollowed, drift) }
    }
}

// At rest, a channel with a list drifts by its own step. Otherwise its neighbors are taken to drift
// between the least and the greatest of the lenders' steps, and with no lender nothing is borrowed.
// Only a ratio or a lead makes it drift by anything but what its neighbors are taken to.
spec fn Tracker.takes_lenders_steps(self, channel: Int, traced: Trace, readings: [Int]) -> Bool {
  raw = readings.get(channel) else return false
  drift = traced.drifts.get(channel) else return false
  assumed: Int = traced.pools.pool_of(channel).assumed
  levels = @pool_of(channel).levels
  if @is_followed(channel, readings) {
    drift == @step(@position(channel), channel, raw)
      and (@ratio(channel) is not none or assumed == drift)
  } else if @has_lender(channel, readings) {
    (any level in levels { @lent(level, readings) is some(least) and least <= assumed })
      and (any level in levels { @lent(level, readings) is some(most) and assumed <= most })
      and (@is_at_rest(channel, raw)
        or @ratio(channel) is not none
        or @has_lead(channel)
        or drift == assumed)
  } else {
    assumed == 0 and (@is_at_rest(channel, raw) or drift == 0)
  }
}

// A channel with a ratio borrows by its ledger's rules, and keeps it up to date at rest.
spec fn Tracker.ledger_leads_to(self, channel: Int, traced: Trace, readings: [Int]) -> Bool {
  start = @ledger_of(channel) else return traced.pools.ledger_of(channel) is none
  ledger = traced.pools.ledger_of(channel) else return false
  drift = traced.drifts.get(channel) else return false
  raw = readings.get(channel) else return false
  assumed: Int = traced.pools.pool_of(channel).assumed
  if @step(@position(channel), channel, raw) is some(step) {
    drift == step and start.rests(ledger, step, assumed) and every own: Progress {
      every lent: Progress {
        if @makes(own, @position(channel), channel, raw) and @lends_alike(lent, channel, readings) {
          ledger.owed == start.owed_at_rest(own, lent)
        }
      }
    }
  } else {
    lent: Int? = if @has_lender(channel, readings) { assumed } else { none }
    start.borrows(ledger, drift, lent, @timing.drift_limit)
  }
}

// With no jumps, a lead grows by the channel's own step while nobody lends. Otherwise, if the
// lenders are alike and bear it out, it comes off what they have left to lend. `step` is their
// average, and `drift` is what the channel borrows if it isn't at rest.
spec fn Tracker.lead_leads_to(
  self,
  channel: Int,
  next: Lead,
  drift: Int,
  readings: [Int],
  step: Int,
) -> Bool {
  raw = readings.get(channel) else return false
  lead = @lead_of(channel)
  own = @step(@position(channel), channel, raw)
  is_smooth = own is none or (@has_true_trail(channel) and not @jumps(channel, raw))
  (if is_smooth and next.trail is some(trail) {
    own is some(move) and trail.zero_after_jumps == @position(channel) + move
  })
    and if not @has_lender(channel, readings) {
      (own is not none or drift == 0)
        and next.ahead_when_lent == lead.ahead_when_lent
        and if is_smooth {
          next.ahead == (lead.ahead + (own else 0)).clamp(-max_amount, max_amount)
            and next.has_jumped == lead.has_jumped
        }
    } else {
      not next.has_jumped
        and next.ahead_when_lent == next.ahead
        and if not @has_lead(channel) {
          (own is not none or drift == step) and next.ahead == 0
        } else {
          every lent: Progress {
            if @keeps_lead(channel, readings)
                and @lends_alike(lent, channel, readings)
                and lent.step == step {
              due = @limit(step + lent.gap - lead.ahead)
              (own is not none or drift == due) and next.ahead == lead.ahead + due - step
            }
          }
        }
    }
}

spec fn Tracker.keeps_lead(self, channel: Int, readings: [Int]) -> Bool {
  not @lead_of(channel).has_jumped
    and @is_lead_borne_out(channel, readings)
    and every level in @pool_of(channel).levels {
      readings.get(level.channel) is some(raw) and not @is_overdue(level, raw)
    }
}

// An empty level starts afresh if its neighbor is re-zeroed beyond the margin, or if a borrower
// that lists it is re-zeroed while it isn't at rest. The borrower is then owed nothing, and has no
// lead.
spec fn takes_rezeroings(traced: Trace, before: Tracker, after: Tracker, channel: Int) -> Bool {
  sensor = before.sensors.get(channel) else return false
  pool = traced.pools.pool_of(channel)
  next = after.pool_of(channel)
  is_rezeroed = is_logged(traced.reported, channel)
  next.levels.size == pool.levels.size
    and (every at, level in pool.levels {
      other = level.channel
      is_far = is_logged(traced.reported, other)
        and not before.keeps_level(level, after.baseline(other) else 0)
      was_busy = not before.is_at_rest(other, traced.sample.get(other) else 0)
      if is_far or (is_rezeroed and sensor.neighbors is :only(_) and was_busy) {
        next.levels[at].channel == other and is_afresh(next.levels[at], after.position(other))
      } else {
        next.levels[at] == level
      }
    })
    and if is_rezeroed {
      after.owed(channel) == 0 and not after.has_lead(channel)
    } else {
      after.ledger_of(channel) == traced.pools.ledger_of(channel)
        and after.lead_of(channel) == traced.pools.lead_of(channel)
    }
}

// The rules that hold from the start can all begin after the first sample.
fn starts_just_zeroed(sensors: [Sensor], timing: Timing, first: Step) -> Tracker {
  claim if succeeds { result.is_just_zeroed() }

  var tracker = Tracker.new(sensors, timing)
  apply_all(edit tracker, first.markings)
  spec before = tracker
  traced = traced_update(edit tracker, first.readings)

  prove every at in 0..sensors.size {
    tracker.owed(at) == 0
      and not tracker.has_lead(at)
      and every level in tracker.pool_of(at).levels {
        is_afresh(level, tracker.position(level.channel))
      }
  } by {
    rezeroings_keep_the_rule(traced, before, tracker, at)
  }

  tracker
}
