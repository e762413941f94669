// Follows the drift of a group of channels, for a channel that borrows from them.

import ./average { mean_drift, mean_gap }
import ./drift { Parts }
import ./empty_level { EmptyLevel }
import ./offer { Ending, Offer, Reset }
import ./ratio { Amount, Assumed, Ledger, Progress }
import ./settings { Timing }

// `drift` is the borrower's drift in the latest sample. `remainder` is what rounding has left out
// of the averages so far, and goes into the next one. It has a ledger if the borrower has a drift
// ratio. That's behind a pointer, since larger pools would slow down the channels that have none.
pub data Pool {
  levels: List<EmptyLevel>,
  drift: Parts = 0,
  remainder: Size = 0,
  ledger: Frozen<Ledger>?,
}

// Every channel is re-zeroed before it's first at rest, and that starts its empty levels.
pub fn Pool.new(channels: [Int], ledger: Ledger? = none) -> Pool {
  proved require every channel in channels { Size.of(channel) is not none }
  claim result.has_channels(channels) and result.ledger?.ratio == ledger?.ratio

  Pool {
    levels: channels.map(channel => EmptyLevel(channel, 0)),
    ledger: ledger.map(first => Frozen.of(first)),
  }
}

// `borrower` is none for the pool of all the channels, which has no one borrower.
pub fn Pool.follow(edit self, offers: [Offer], borrower: Offer?, timing: Timing) {
  proved require every level in @levels { level.channel < offers.size }
  claim (old self).leads_to(self, offers, borrower, timing)

  (mean, remainder) = if borrower?.rest is some(rest) and @ledger is none {
    (rest.drift, @remainder)
  } else {
    mean_drift(@levels.map(level => level.step(offers[level.channel], timing)), @remainder)
  }

  ledger = if @ledger is some(last) and borrower is some(own) {
    some(Frozen.of(@next_ledger(last, mean, offers, own, timing)))
  } else {
    none
  }

  assumed = ledger?.assumed else mean
  is_followed = borrower?.rest is not none
  for edit level in @levels {
    level = level.after(offers[level.channel], assumed, is_followed, timing)
  }

  @drift = ledger?.drift else mean
  @remainder = remainder
  @ledger = ledger
}

// What a sample's lenders show of the drift that a borrower has followed without them.
pub data Evidence {
  // How far their steps leave them short of their readings, on average.
  gap: Amount,
  // Whether one of them reads within its noise of where it last lent.
  any_shows_no_drift: Bool,
}

pub fn Pool.evidence(self, offers: [Offer], timing: Timing) -> Evidence {
  proved require every level in @levels { level.channel < offers.size }
  claim every lent: Progress {
    if @has_lender(offers, timing) and @lends_alike(lent, offers, timing) { result.gap == lent.gap }
  }

  any_shows_no_drift = @levels.any(level => {
    offer = offers[level.channel]
    start = level.start(offer, timing)
    offer.rest is some(rest)
      and start.shows_no_drift(rest)
      and not rest.is_held_back(start.position)
  })

  Evidence { gap: @gap(offers, timing), any_shows_no_drift }
}

pub fn Pool.has_lender(self, offers: [Offer], timing: Timing) -> Bool {
  proved require every level in @levels { level.channel < offers.size }

  @levels.any(level => level.step(offers[level.channel], timing) is not none)
}

// The lenders' average gap.
fn Pool.gap(self, offers: [Offer], timing: Timing) -> Amount {
  proved require every level in @levels { level.channel < offers.size }

  mean_gap(@levels.map(level => level.gap(offers[level.channel], timing)))
}

// Takes in a sample's re-zeroings.
pub fn Pool.end_sample(edit self, endings: [Ending], is_borrower_reset: Bool) {
  proved require every level in @levels { level.channel < endings.size }
  claim (old self).ends_as(self, endings, is_borrower_reset)

  for edit level in @levels {
    level = level.after_ending(endings[level.channel], is_borrower_reset)
  }

  if is_borrower_reset { @ledger = @ledger.map(last => Frozen.of(last.cleared())) }
}

// `mean` is the lenders' average step.
fn Pool.next_ledger(
  self,
  ledger: Ledger,
  mean: Parts,
  offers: [Offer],
  own: Offer,
  timing: Timing,
) -> Ledger {
  proved require every level in @levels { level.channel < offers.size }

  if own.rest is some(rest) {
    lent = Progress { step: mean, gap: @gap(offers, timing) }
    return ledger.after_resting(rest.progress(own.zero), lent)
  }

  ledger.after_borrowing(if @has_lender(offers, timing) { mean } else { none }, timing.drift_limit)
}

pub spec fn Pool.has_channels(self, channels: [Int]) -> Bool {
  @levels.size == channels.size and every at, level in @levels { level.channel == channels[at] }
}

// How far a neighbor that didn't lend was taken to drift in the latest sample.
pub spec fn Pool.assumed(self) -> Assumed { @ledger?.assumed else @drift }

// Whether `next` has each empty level's move, and a drift that's the borrower's own if it's at
// rest. Otherwise the neighbors are taken to drift between the least and the greatest of the steps,
// and with none, nothing moves.
pub spec fn Pool.leads_to(
  self,
  next: Pool,
  offers: [Offer],
  borrower: Offer?,
  timing: Timing,
) -> Bool {
  next.levels.size == @levels.size
    and (every at, level in @levels {
      next.levels[at]
        == level.after(offers[level.channel], next.assumed(), borrower?.rest is not none, timing)
    })
    and @ledger_leads_to(next, offers, borrower, timing)
    and if borrower?.rest is some(rest) {
      next.drift == rest.drift
    } else if any level in @levels { level.step(offers[level.channel], timing) is not none } {
      (any level in @levels {
        level.step(offers[level.channel], timing) is some(least) and least <= next.assumed()
      })
        and any level in @levels {
          level.step(offers[level.channel], timing) is some(most) and next.assumed() <= most
        }
    } else {
      next.drift == 0 and next.assumed() == 0
    }
}

pub spec fn Pool.ends_as(self, next: Pool, endings: [Ending], is_borrower_reset: Bool) -> Bool {
  next.levels.size == @levels.size
    and (every at, level in @levels {
      next.levels[at] == level.after_ending(endings[level.channel], is_borrower_reset)
    })
    and next.drift == @drift
    and next.remainder == @remainder
    and next.ledger
      == if is_borrower_reset { @ledger.map(last => Frozen.of(last.cleared())) } else { @ledger }
}

pub spec fn Pool.tares_as(self, next: Pool, channel: Int, reset: Reset, is_borrower: Bool) -> Bool {
  next.levels.size == @levels.size
    and (every at, level in @levels {
      next.levels[at] == if level.channel == channel { level.after_reset(reset) } else { level }
    })
    and next.drift == @drift
    and next.remainder == @remainder
    and next.ledger
      == if is_borrower { @ledger.map(last => Frozen.of(last.after_tare())) } else { @ledger }
}

// Whether a ledger is kept by its rules, if there is one. At rest, this only says what's owed where
// the lenders are all alike.
spec fn Pool.ledger_leads_to(
  self,
  next: Pool,
  offers: [Offer],
  borrower: Offer?,
  timing: Timing,
) -> Bool {
  last = @ledger else return next.ledger is none
  own = borrower else return next.ledger is none
  ledger = next.ledger else return false
  next.drift == ledger.drift and @keeps(last, ledger, offers, own, timing)
}

spec fn Pool.keeps(
  self,
  start: Ledger,
  ledger: Ledger,
  offers: [Offer],
  own: Offer,
  timing: Timing,
) -> Bool {
  has_lender = any level in @levels { level.step(offers[level.channel], timing) is not none }

  rest = own.rest else return start.borrows(
    ledger,
    if has_lender { ledger.assumed } else { none },
    timing.drift_limit,
  )
  start.rests(ledger, rest.drift) and every lent: Progress {
    if (has_lender or lent == Progress { step: 0, gap: 0 }) and @lends_alike(lent, offers, timing) {
      ledger.owed == start.owed_at_rest(rest.progress(own.zero), lent)
    }
  }
}

pub spec fn Pool.lends_alike(self, lent: Progress, offers: [Offer], timing: Timing) -> Bool {
  every level in @levels {
    if level.step(offers[level.channel], timing) is some(step) {
      step == lent.step and level.gap(offers[level.channel], timing) == lent.gap
    }
  }
}
