// Keeps a channel that borrows from everyone from taking the same drift twice.
//
// Such channels share their empty levels, which stay put while nobody lends. One that's at rest but
// held back goes on following its drift, and so gets ahead of them. Its lead is how far, and comes
// off what it's lent afterwards.

import ./drift { DriftLimit, Parts, Position, between, in_range, limited }
import ./offer { Offer, Rest }
import ./pool { Evidence }
import ./ratio { Amount, capped }

pub data Lead {
  // How much more drift the channel has taken than the shared empty levels have, in parts.
  ahead: Amount = 0,
  // How much of that it had when anybody last lent. The rest is new, and may be its own signal.
  ahead_when_lent: Amount = 0,
  // Whether its readings have jumped since then.
  has_jumped: Bool = false,
  // It has a trail while it's at rest.
  trail: Trail? = none,
}

// Tells a resting channel's drift from its own small loads. A reading jumps if it's beyond the
// margin from `expected`. Both positions take a jump at once, and otherwise follow within the
// limit.
pub data Trail {
  // This starts at the first reading at rest.
  expected: Position,
  // This starts at the zero point, so its steps are those that the channel would take with no load.
  zero_after_jumps: Position,
  // The latest of those steps, and whether that sample's reading jumped.
  step: Parts = 0,
  has_jumped: Bool = false,
}

fn Trail.after(self, rest: Rest, limit: DriftLimit) -> Trail {
  gap = rest.reading - @expected
  has_jumped = gap.abs() >= rest.least_load
  zero = if has_jumped { @zero_after_jumps + gap } else { @zero_after_jumps }
  step = limited(rest.reading - zero, limit)
  Trail {
    expected: if has_jumped { rest.reading } else { @expected + limited(gap, limit) },
    zero_after_jumps: in_range(zero + step, limit),
    step,
    has_jumped,
  }
}

// For a channel that has just been zeroed.
pub fn Lead.new(zero: Position) -> Lead {
  Lead { trail: Trail { expected: zero, zero_after_jumps: zero } }
}

// What the shared pool lends in one sample. `step` is its lenders' average. Only a channel with a
// lead needs their evidence.
pub data Loan { step: Parts, evidence: Evidence? }

// Returns the new lead, and what the channel is lent. `loan` is none if nobody lends.
pub fn Lead.after(self, own: Offer, loan: Loan?, limit: DriftLimit) -> (Lead, Parts) {
  proved require @can_take(loan)

  trail = own.rest.map(rest => {
    last = @trail else Trail { expected: rest.reading, zero_after_jumps: own.zero }
    last.after(rest, limit)
  })

  Loan { step, evidence } = loan else return (@grown(trail), 0)
  shown = evidence else return (Lead { trail }, step)
  @repaid(step, shown, trail, limit)
}

// While nobody lends, a channel at rest gets ahead by the drift that it follows.
fn Lead.grown(self, trail: Trail?) -> Lead {
  Lead {
    ahead: capped(@ahead + (trail?.step else 0)),
    ahead_when_lent: @ahead_when_lent,
    has_jumped: @has_jumped or (trail?.has_jumped else false),
    trail,
  }
}

// Once somebody lends, the lead comes off their step.
fn Lead.repaid(
  self,
  step: Parts,
  evidence: Evidence,
  trail: Trail?,
  limit: DriftLimit,
) -> (Lead, Parts) {
  Evidence { gap, any_shows_no_drift } = evidence

  // With cause to think that it followed a signal, it keeps only what the lenders bear out.
  may_be_signal = any_shows_no_drift or @has_jumped
  ahead = if may_be_signal { between(gap + step, @ahead_when_lent, @ahead) } else { @ahead }

  // It waits for the lenders to catch up, and only goes back by what they aren't going to.
  drift = limited(step - ahead + between(gap, 0, ahead), limit)
  left = capped(ahead + drift - step)
  (Lead { ahead: left, ahead_when_lent: left, trail }, drift)
}

// If it's zero, the channel is lent just the lenders' step, whatever their evidence.
pub fn Lead.is_zero(self) -> Bool { @ahead == 0 and @ahead_when_lent == 0 }

pub spec fn Lead.can_take(self, loan: Loan?) -> Bool {
  loan is none or loan?.evidence is not none or @is_zero()
}
