// Follows the drift of a group of channels, for a channel that borrows from them.
//
// It wouldn't do to borrow the moves of their own zero points. One that has just come to rest is
// still correcting whatever it missed or borrowed while it was active, and passing that on would
// add an error with every touch. So a pool keeps a shadow of each zero point, which follows that
// channel's readings while it lends, and otherwise moves with the borrower. README.md calls that
// the channel's empty level. A small load still shows against it once the real zero point has
// caught up.

import ./drift { Parts, Position, in_parts, limited }
import ./ratio { Amount, Assumed, Ledger, Progress, capped, mean_gap }
import ./settings { Direction, Timing }
import ./units { Elapsed, count_up, max_reading }

// What borrowing may know of a channel in one sample. It has no `rest` unless it's at rest, and
// it's fresh if it has just been re-zeroed. `was_at_rest` is about the sample before.
pub data Offer { zero: Position, is_fresh: Bool, was_at_rest: Bool, is_in_use: Bool, rest: Rest? }

// `least_load` is the shortest distance that's beyond the sensor's margin, in parts.
pub data Rest { reading: Position, drift: Parts, direction: Direction, least_load: i128 }

fn Rest.is_held_back(self, empty_level: Position) -> Bool {
  @direction.signal(@reading - empty_level) >= @least_load
}

pub fn Rest.progress(self, zero: Position) -> Progress {
  Progress { step: @drift, gap: capped(@reading - zero - @drift) }
}

// `idle_for` is how many samples in a row its channel couldn't lend in, up to the stuck timeout.
// A sample in use starts that count afresh.
pub data Shadow { channel: Size, zero: Position, idle_for: Elapsed = 0 }

// A shadow starts again from the real zero point when its channel is re-zeroed, and when its
// borrower is, unless the channel was at rest and so may have been following a small load. It also
// does if it's held back after a whole timeout, or a load that stayed would stop it for good.
pub fn Shadow.start(self, offer: Offer, borrower: Offer?, timing: Timing) -> Shadow {
  if offer.is_fresh or ((borrower?.is_fresh else false) and not offer.was_at_rest) {
    return Shadow { channel: @channel, zero: offer.zero }
  }

  is_overdue =
    @idle_for >= timing.stuck_timeout and offer.rest is some(rest) and rest.is_held_back(@zero)
  if is_overdue { Shadow { ..self, zero: offer.zero } } else { self }
}

// Its step toward its channel's reading, if that channel lends.
pub fn Shadow.step(self, offer: Offer, borrower: Offer?, timing: Timing) -> Parts? {
  rest = try offer.rest
  zero = @start(offer, borrower, timing).zero
  if rest.is_held_back(zero) { none } else { limited(rest.reading - zero, timing.drift_limit) }
}

// How far that step leaves it short of the reading.
pub fn Shadow.gap(self, offer: Offer, borrower: Offer?, timing: Timing) -> Amount? {
  step = try @step(offer, borrower, timing)
  capped((try offer.rest).reading - @start(offer, borrower, timing).zero - step)
}

pub fn Shadow.after(
  self,
  offer: Offer,
  borrower: Offer?,
  assumed: Assumed,
  timing: Timing,
) -> Shadow {
  start = @start(offer, borrower, timing)
  step = @step(offer, borrower, timing)
  furthest = in_parts(max_reading, timing.drift_limit)
  is_idle = step is none and not offer.is_in_use
  Shadow {
    channel: @channel,
    zero: max(-furthest, min(start.zero + (step else assumed), furthest)),
    idle_for: if is_idle { count_up(start.idle_for, timing.stuck_timeout) } else { 0 },
  }
}

// `drift` is the borrower's drift in the latest sample. `remainder` is what rounding has left out
// of the averages so far, and goes into the next one. It has a ledger if the borrower has a drift
// ratio. That's behind a pointer, since larger pools would slow down the channels that have none.
pub data Pool {
  shadows: List<Shadow>,
  drift: Parts = 0,
  remainder: Size = 0,
  ledger: Frozen<Ledger>?,
}

// Every channel is re-zeroed before it's first at rest, and that starts its shadows.
pub fn Pool.new(channels: [Int], ledger: Ledger? = none) -> Pool {
  proved require every channel in channels { Size.of(channel) is not none }
  claim result.has_channels(channels) and result.ledger?.ratio == ledger?.ratio

  Pool {
    shadows: channels.map(channel => Shadow { channel, zero: 0 }),
    ledger: ledger.map(first => Frozen.of(first)),
  }
}

// `borrower` is none for the pool of all the channels, which has no one borrower.
pub fn Pool.after(self, offers: [Offer], borrower: Offer?, timing: Timing) -> Pool {
  proved require every shadow in @shadows { shadow.channel < offers.size }
  claim @leads_to(result, offers, borrower, timing)

  (mean, remainder) = if borrower?.rest is some(rest) and @ledger is none {
    (rest.drift, @remainder)
  } else {
    mean_drift(
      @shadows.map(shadow => shadow.step(offers[shadow.channel], borrower, timing)),
      @remainder,
    )
  }

  ledger = if @ledger is some(last) and borrower is some(own) {
    some(Frozen.of(@next_ledger(last, mean, offers, own, timing)))
  } else {
    none
  }

  assumed = ledger?.assumed else mean
  Pool {
    shadows: @shadows.map(
      shadow => shadow.after(offers[shadow.channel], borrower, assumed, timing)
    ),
    drift: ledger?.drift else mean,
    remainder,
    ledger,
  }
}

// `mean` is the lenders' average step.
fn Pool.next_ledger(
  self,
  last: Ledger,
  mean: Parts,
  offers: [Offer],
  own: Offer,
  timing: Timing,
) -> Ledger {
  proved require every shadow in @shadows { shadow.channel < offers.size }

  ledger = last.start(own.is_fresh)
  if own.rest is some(rest) {
    gaps = @shadows.map(shadow => shadow.gap(offers[shadow.channel], own, timing))
    return ledger.after_resting(rest.progress(own.zero), Progress {
      step: mean,
      gap: mean_gap(gaps),
    })
  }

  has_lender = @shadows.any(shadow => shadow.step(offers[shadow.channel], own, timing) is not none)
  ledger.after_borrowing(if has_lender { mean } else { none }, timing.drift_limit)
}

// The average of the drifts that are known, and the new remainder. A median wouldn't do: sensors
// that drift slowly tick over on different samples, so on any one sample most of them show no
// drift.
fn mean_drift(drifts: [Parts?], remainder: Size) -> (Parts, Size) {
  claim result.0 == 0 or any drift in drifts { drift is not none }
  claim if any drift in drifts { drift is not none } {
    (any drift in drifts { drift is some(least) and least <= result.0 })
      and any drift in drifts { drift is some(most) and result.0 <= most }
  }

  var total = i128(0), count = 0, highest: Parts = 0
  spec var lowest = 0
  for at, drift in drifts {
    invariant count * lowest <= total <= count * highest
    invariant if count == 0 {
      every seen in drifts[..at] { seen is none }
    } else {
      (any seen in drifts { seen is some(least) and least == lowest })
        and any seen in drifts { seen is some(most) and most == highest }
    }

    known = drift else continue
    spec lowest = if count == 0 { known } else { min(lowest, known) }
    highest = if count == 0 { known } else { max(highest, known) }
    total += known
    count += 1
  }

  if count == 0 { return (0, remainder) }

  // A remainder that was left by many mustn't take the average of a few past the drift limit.
  due = total + remainder
  mean = Int(min(due.floor_div(count), highest))
  (mean, Int(due - i128(mean) * count))
}

pub spec fn Pool.has_channels(self, channels: [Int]) -> Bool {
  @shadows.size == channels.size and every at, shadow in @shadows { shadow.channel == channels[at] }
}

// How far a neighbor that didn't lend was taken to drift in the latest sample.
pub spec fn Pool.assumed(self) -> Assumed { @ledger?.assumed else @drift }

// Whether `next` has each shadow's move, and a drift that's the borrower's own if it's at rest.
// Otherwise the neighbors are taken to drift between the least and the greatest of the steps, and
// with none, nothing moves.
pub spec fn Pool.leads_to(
  self,
  next: Pool,
  offers: [Offer],
  borrower: Offer?,
  timing: Timing,
) -> Bool {
  next.shadows.size == @shadows.size
    and (every at, shadow in @shadows {
      next.shadows[at] == shadow.after(offers[shadow.channel], borrower, next.assumed(), timing)
    })
    and @ledger_leads_to(next, offers, borrower, timing)
    and if borrower?.rest is some(rest) {
      next.drift == rest.drift
    } else if any shadow in @shadows {
      shadow.step(offers[shadow.channel], borrower, timing) is not none
    } {
      (any shadow in @shadows {
        shadow.step(offers[shadow.channel], borrower, timing) is some(least)
          and least <= next.assumed()
      })
        and any shadow in @shadows {
          shadow.step(offers[shadow.channel], borrower, timing) is some(most)
            and next.assumed() <= most
        }
    } else {
      next.drift == 0 and next.assumed() == 0
    }
}

// Whether a ledger is kept by its rules, if there is one. At rest, this only says what's owed where
// the lenders are all alike.
spec fn Pool.ledger_leads_to(
  self,
  next: Pool,
  offers: [Offer],
  borrower: Offer?,
  timing: Timing,
) -> Bool {
  last = @ledger else return next.ledger is none
  own = borrower else return next.ledger is none
  ledger = next.ledger else return false
  next.drift == ledger.drift and @keeps(last.start(own.is_fresh), ledger, offers, own, timing)
}

spec fn Pool.keeps(
  self,
  start: Ledger,
  ledger: Ledger,
  offers: [Offer],
  own: Offer,
  timing: Timing,
) -> Bool {
  has_lender = any shadow in @shadows {
    shadow.step(offers[shadow.channel], own, timing) is not none
  }

  rest = own.rest else return start.borrows(
    ledger,
    if has_lender { ledger.assumed } else { none },
    timing.drift_limit,
  )
  start.rests(ledger, rest.drift) and every lent: Progress {
    if (has_lender or lent == Progress { step: 0, gap: 0 })
        and @lends_alike(lent, offers, own, timing) {
      ledger.owed == start.owed_at_rest(rest.progress(own.zero), lent)
    }
  }
}

pub spec fn Pool.lends_alike(
  self,
  lent: Progress,
  offers: [Offer],
  own: Offer,
  timing: Timing,
) -> Bool {
  every shadow in @shadows {
    if shadow.step(offers[shadow.channel], own, timing) is some(step) {
      step == lent.step and shadow.gap(offers[shadow.channel], own, timing) == lent.gap
    }
  }
}
