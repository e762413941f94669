// The terms that the claims in core/borrower.stet are written in.

part of borrower

// It's always zero for a channel that lists its neighbors.
pub spec fn Borrower.lead(self) -> Lead {
  if self is :from_everyone(lead) { lead } else { Lead {} }
}

pub spec fn Borrower.ledger(self) -> Ledger? {
  if self is :at_ratio(_, ledger) { ledger } else { none }
}

pub spec fn Borrower.fits(self, channel_count: Int) -> Bool {
  if @own_pool() is some(pool) { pool.fits(channel_count) }
}

// Whether it borrows from just a sensor's neighbors, and has its ratio unless that's n for n.
pub spec fn Borrower.suits(self, sensor: Sensor) -> Bool {
  @ledger()?.ratio == uneven_ratio(sensor) and match sensor.neighbors {
    :everyone => self is :from_everyone(_)
    :only(listed) => @own_pool() is some(pool) and pool.has_channels(listed)
  }
}

// It's none for a sensor that borrows count for count.
pub spec fn uneven_ratio(sensor: Sensor) -> DriftRatio? {
  ratio = sensor.drift_ratio
  if sensor.neighbors is :only(_) and ratio.counts != ratio.per_counts { ratio } else { none }
}

// Whether a sample leaves it as `next`, with this drift. That's its own if it's at rest. Otherwise,
// with a list, its neighbors are taken to drift as far as its lenders' average.
pub spec fn Borrower.leads_to(
  self,
  next: Borrower,
  drift: Int,
  own: Offer,
  offers: [Offer],
  loan: Loan?,
  timing: Timing,
) -> Bool {
  (if own.rest is some(rest) { drift == rest.drift }) and match self {
    :from_everyone(lead) => lead.can_take(loan)
      and next == :from_everyone(lead.after(own, loan, timing.drift_limit).0)
      and (own.rest is not none or drift == lead.after(own, loan, timing.drift_limit).1)
    :from_list(pool) => next is :from_list(moved)
      and list_leads_to(pool, moved, own, offers, timing)
      and drift == moved.assumed
    :at_ratio(pool, ledger) => next is :at_ratio(moved, kept)
      and list_leads_to(pool, moved, own, offers, timing)
      and keeps_ledger(pool, ledger, kept, drift, moved.assumed, own, offers, timing)
  }
}

spec fn list_leads_to(pool: Pool, next: Pool, own: Offer, offers: [Offer], timing: Timing) -> Bool {
  pool.advances_to(next, offers, own.rest is not none, timing)
    and (own.rest is not none or pool.may_lend(next.assumed, offers, timing))
}

// Whether a ledger is kept by its rules. At rest, this only says what's owed where the lenders are
// all alike.
spec fn keeps_ledger(
  pool: Pool,
  start: Ledger,
  next: Ledger,
  drift: Int,
  assumed: Int,
  own: Offer,
  offers: [Offer],
  timing: Timing,
) -> Bool {
  if not pool.fits(offers.size) { return false }
  has_lender = any level in pool.levels { level.step(offers[level.channel], timing) is not none }
  lent_step: Int? = if has_lender { assumed } else { none }
  rest = own.rest else return start.borrows(next, drift, lent_step, timing.drift_limit)
  start.rests(next, rest.drift, assumed) and every lent: Progress {
    if (has_lender or lent == Progress { step: 0, gap: 0 })
        and pool.lends_alike(lent, offers, timing) {
      next.owed == start.owed_at_rest(rest.progress(own.zero), lent)
    }
  }
}

// Whether a sample's re-zeroings leave it as `next`. `own` is its own, if it had one.
pub spec fn Borrower.ends_as(self, next: Borrower, own: Reset?, endings: [Ending]) -> Bool {
  match self {
    :from_everyone(lead) =>
      next == :from_everyone(if own is some(reset) { Lead(reset.zero) } else { lead })
    :from_list(pool) => next is :from_list(ended) and pool.ends_as(ended, endings, own is not none)
    :at_ratio(pool, ledger) => next is :at_ratio(ended, kept)
      and pool.ends_as(ended, endings, own is not none)
      and kept == if own is none { ledger } else { Ledger { ..ledger, owed: 0 } }
  }
}

// Whether a channel's tare leaves it as `next`. `is_own` says that it's that channel's borrower.
pub spec fn Borrower.tares_as(
  self,
  next: Borrower,
  channel: Int,
  reset: Reset,
  is_own: Bool,
) -> Bool {
  match self {
    :from_everyone(lead) =>
      next == :from_everyone(if is_own and reset.is_first { Lead(reset.zero) } else { lead })
    :from_list(pool) => next is :from_list(tared) and pool.tares_as(tared, channel, reset)
    :at_ratio(pool, ledger) => {
      is_cleared = is_own and ledger.ratio.counts >= ledger.ratio.per_counts
      next is :at_ratio(tared, kept)
        and pool.tares_as(tared, channel, reset)
        and kept == if is_cleared { Ledger { ..ledger, owed: 0 } } else { ledger }
    }
  }
}

pub spec fn Borrower.differs_in_levels(self, next: Borrower) -> Bool {
  match self {
    :from_everyone(_) => next == self
    :from_list(pool) => next is :from_list(other) and pool.differs_in_levels(other)
    :at_ratio(pool, ledger) =>
      next is :at_ratio(other, kept) and pool.differs_in_levels(other) and kept == ledger
  }
}
