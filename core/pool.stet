// Follows the drift of a group of channels, for a channel that borrows from them.
//
// It wouldn't do to borrow the moves of their own zero points. One that has just come to rest is
// still correcting whatever it missed or borrowed while it was active, and passing that on would
// add an error with every touch. So a pool keeps an empty level for each channel, which follows
// that channel's readings while it lends, and otherwise moves with the borrower. A small load still
// shows against it once the real zero point has caught up.

import ./drift { DriftLimit, Parts, Position, between, in_range, limited }
import ./ratio { Amount, Assumed, Ledger, Progress, capped, mean_gap }
import ./settings { Direction, Timing }
import ./units { Elapsed, count_up }

// What borrowing may know of a channel in one sample. It has no `rest` unless it's at rest.
pub data Offer { zero: Position, is_in_use: Bool, rest: Rest? }

// What it may know of a re-zeroing. Before its first, a channel has no empty level.
pub data Reset { zero: Position, least_load: i128, is_first: Bool }

// How a sample left a channel. It has a `reset` if that sample re-zeroed it.
pub data Ending { zero: Position, was_at_rest: Bool, reset: Reset? }

// `least_load` and `least_drift` are the shortest distances that are beyond the sensor's margin and
// its noise, in parts.
pub data Rest {
  reading: Position,
  drift: Parts,
  direction: Direction,
  least_load: i128,
  least_drift: i128,
}

fn Rest.is_held_back(self, position: Position) -> Bool {
  @direction.signal(@reading - position) >= @least_load
}

fn Rest.lent(self, position: Position, limit: DriftLimit) -> Parts? {
  if @is_held_back(position) { none } else { limited(@reading - position, limit) }
}

pub fn Rest.progress(self, zero: Position) -> Progress {
  Progress { step: @drift, gap: capped(@reading - zero - @drift) }
}

pub data EmptyLevel {
  channel: Size,
  position: Position,
  // Where it was when its channel last lent, or when it last started again.
  last_lent: Position,
  // Where it would be without what its borrower has followed at rest since then.
  unfollowed: Position,
  // How many samples in a row its channel couldn't lend in, up to the stuck timeout. A sample in
  // use starts that count afresh.
  idle_for: Elapsed,
}

pub fn EmptyLevel.new(channel: Size, zero: Position, idle_for: Elapsed = 0) -> EmptyLevel {
  EmptyLevel { channel, position: zero, last_lent: zero, unfollowed: zero, idle_for }
}

// An empty level starts again from the real zero point when its channel is re-zeroed beyond its
// margin. Within it, the gap may be noise or drift that's still to be lent, and dropping that would
// add an error each time.
pub fn EmptyLevel.after_reset(self, reset: Reset) -> EmptyLevel {
  is_within_margin = not reset.is_first and (reset.zero - @position).abs() < reset.least_load
  if is_within_margin { self } else { EmptyLevel(@channel, reset.zero) }
}

// It also starts again when a sample re-zeroes its borrower, unless the channel was at rest and so
// may have been following a small load.
pub fn EmptyLevel.after_ending(self, ending: Ending, is_borrower_reset: Bool) -> EmptyLevel {
  if is_borrower_reset and not ending.was_at_rest { return EmptyLevel(@channel, ending.zero) }
  if ending.reset is some(reset) { @after_reset(reset) } else { self }
}

// Whether a reading shows no drift since its channel last lent.
fn EmptyLevel.shows_no_drift(self, rest: Rest) -> Bool {
  (rest.reading - @last_lent).abs() < rest.least_drift
}

// What a reading is judged from. If it shows no drift, then what the borrower followed at rest was
// its own signal, except as far as the reading bears it out. An empty level that's still held back
// after a whole timeout starts again, or a load that stayed would stop it for good.
pub fn EmptyLevel.start(self, offer: Offer, timing: Timing) -> EmptyLevel {
  rest = offer.rest else return self
  position = if @shows_no_drift(rest) {
    between(rest.reading, @unfollowed, @position)
  } else {
    @position
  }

  is_overdue = @idle_for >= timing.stuck_timeout and rest.is_held_back(position)
  if is_overdue { return EmptyLevel(@channel, offer.zero, @idle_for) }
  EmptyLevel { ..self, position }
}

// Its step toward its channel's reading, if that channel lends.
pub fn EmptyLevel.step(self, offer: Offer, timing: Timing) -> Parts? {
  (try offer.rest).lent(@start(offer, timing).position, timing.drift_limit)
}

// How far that step leaves it short of the reading.
pub fn EmptyLevel.gap(self, offer: Offer, timing: Timing) -> Amount? {
  step = try @step(offer, timing)
  capped((try offer.rest).reading - @start(offer, timing).position - step)
}

// `is_followed` says that the borrower is at rest, so that `assumed` comes from its own readings.
pub fn EmptyLevel.after(
  self,
  offer: Offer,
  assumed: Assumed,
  is_followed: Bool,
  timing: Timing,
) -> EmptyLevel {
  limit = timing.drift_limit
  start = @start(offer, timing)
  if offer.rest is some(rest) and rest.lent(start.position, limit) is some(step) {
    return EmptyLevel(@channel, in_range(start.position + step, limit))
  }

  EmptyLevel {
    ..start,
    position: in_range(start.position + assumed, limit),
    unfollowed: if is_followed {
      start.unfollowed
    } else {
      in_range(start.unfollowed + assumed, limit)
    },
    idle_for: if offer.is_in_use { 0 } else { count_up(start.idle_for, timing.stuck_timeout) },
  }
}

// `drift` is the borrower's drift in the latest sample. `remainder` is what rounding has left out
// of the averages so far, and goes into the next one. It has a ledger if the borrower has a drift
// ratio. That's behind a pointer, since larger pools would slow down the channels that have none.
pub data Pool {
  levels: List<EmptyLevel>,
  drift: Parts = 0,
  remainder: Size = 0,
  ledger: Frozen<Ledger>?,
}

// Every channel is re-zeroed before it's first at rest, and that starts its empty levels.
pub fn Pool.new(channels: [Int], ledger: Ledger? = none) -> Pool {
  proved require every channel in channels { Size.of(channel) is not none }
  claim result.has_channels(channels) and result.ledger?.ratio == ledger?.ratio

  Pool {
    levels: channels.map(channel => EmptyLevel(channel, 0)),
    ledger: ledger.map(first => Frozen.of(first)),
  }
}

// `borrower` is none for the pool of all the channels, which has no one borrower.
pub fn Pool.follow(edit self, offers: [Offer], borrower: Offer?, timing: Timing) {
  proved require every level in @levels { level.channel < offers.size }
  claim (old self).leads_to(self, offers, borrower, timing)

  (mean, remainder) = if borrower?.rest is some(rest) and @ledger is none {
    (rest.drift, @remainder)
  } else {
    mean_drift(@levels.map(level => level.step(offers[level.channel], timing)), @remainder)
  }

  ledger = if @ledger is some(last) and borrower is some(own) {
    some(Frozen.of(@next_ledger(last, mean, offers, own, timing)))
  } else {
    none
  }

  assumed = ledger?.assumed else mean
  is_followed = borrower?.rest is not none
  for edit level in @levels {
    level = level.after(offers[level.channel], assumed, is_followed, timing)
  }

  @drift = ledger?.drift else mean
  @remainder = remainder
  @ledger = ledger
}

// How far a sample's steps leave the lenders short of their readings, on average, and whether one
// of them shows no drift since it last lent.
pub data Lenders { gap: Amount = 0, any_shows_no_drift: Bool = false }

pub fn Pool.lenders(self, offers: [Offer], timing: Timing) -> Lenders {
  proved require every level in @levels { level.channel < offers.size }
  claim every lent: Progress {
    if @has_lender(offers, timing) and @lends_alike(lent, offers, timing) { result.gap == lent.gap }
  }

  any_shows_no_drift = @levels.any(level => {
    offer = offers[level.channel]
    start = level.start(offer, timing)
    offer.rest is some(rest)
      and start.shows_no_drift(rest)
      and not rest.is_held_back(start.position)
  })

  Lenders { gap: @gap(offers, timing), any_shows_no_drift }
}

pub fn Pool.has_lender(self, offers: [Offer], timing: Timing) -> Bool {
  proved require every level in @levels { level.channel < offers.size }

  @levels.any(level => level.step(offers[level.channel], timing) is not none)
}

// The lenders' average gap.
fn Pool.gap(self, offers: [Offer], timing: Timing) -> Amount {
  proved require every level in @levels { level.channel < offers.size }

  mean_gap(@levels.map(level => level.gap(offers[level.channel], timing)))
}

// Takes in a sample's re-zeroings.
pub fn Pool.end_sample(edit self, endings: [Ending], is_borrower_reset: Bool) {
  proved require every level in @levels { level.channel < endings.size }
  claim (old self).ends_as(self, endings, is_borrower_reset)

  for edit level in @levels {
    level = level.after_ending(endings[level.channel], is_borrower_reset)
  }

  if is_borrower_reset { @ledger = @ledger.map(last => Frozen.of(last.cleared())) }
}

// `mean` is the lenders' average step.
fn Pool.next_ledger(
  self,
  ledger: Ledger,
  mean: Parts,
  offers: [Offer],
  own: Offer,
  timing: Timing,
) -> Ledger {
  proved require every level in @levels { level.channel < offers.size }

  if own.rest is some(rest) {
    lent = Progress { step: mean, gap: @gap(offers, timing) }
    return ledger.after_resting(rest.progress(own.zero), lent)
  }

  ledger.after_borrowing(if @has_lender(offers, timing) { mean } else { none }, timing.drift_limit)
}

// The average of the drifts that are known, and the new remainder. A median wouldn't do: sensors
// that drift slowly tick over on different samples, so on any one sample most of them show no
// drift.
fn mean_drift(drifts: [Parts?], remainder: Size) -> (Parts, Size) {
  claim result.0 == 0 or any drift in drifts { drift is not none }
  claim if any drift in drifts { drift is not none } {
    (any drift in drifts { drift is some(least) and least <= result.0 })
      and any drift in drifts { drift is some(most) and result.0 <= most }
  }

  var total = i128(0), count = 0, highest: Parts = 0
  spec var lowest = 0
  for at, drift in drifts {
    invariant count * lowest <= total <= count * highest
    invariant if count == 0 {
      every seen in drifts[..at] { seen is none }
    } else {
      (any seen in drifts { seen is some(least) and least == lowest })
        and any seen in drifts { seen is some(most) and most == highest }
    }

    known = drift else continue
    spec lowest = if count == 0 { known } else { min(lowest, known) }
    highest = if count == 0 { known } else { max(highest, known) }
    total += known
    count += 1
  }

  if count == 0 { return (0, remainder) }

  // A remainder that was left by many mustn't take the average of a few past the drift limit.
  due = total + remainder
  mean = Int(min(due.floor_div(count), highest))
  (mean, Int(due - i128(mean) * count))
}

pub spec fn Pool.has_channels(self, channels: [Int]) -> Bool {
  @levels.size == channels.size and every at, level in @levels { level.channel == channels[at] }
}

// How far a neighbor that didn't lend was taken to drift in the latest sample.
pub spec fn Pool.assumed(self) -> Assumed { @ledger?.assumed else @drift }

// Whether `next` has each empty level's move, and a drift that's the borrower's own if it's at
// rest. Otherwise the neighbors are taken to drift between the least and the greatest of the steps,
// and with none, nothing moves.
pub spec fn Pool.leads_to(
  self,
  next: Pool,
  offers: [Offer],
  borrower: Offer?,
  timing: Timing,
) -> Bool {
  next.levels.size == @levels.size
    and (every at, level in @levels {
      next.levels[at]
        == level.after(offers[level.channel], next.assumed(), borrower?.rest is not none, timing)
    })
    and @ledger_leads_to(next, offers, borrower, timing)
    and if borrower?.rest is some(rest) {
      next.drift == rest.drift
    } else if any level in @levels { level.step(offers[level.channel], timing) is not none } {
      (any level in @levels {
        level.step(offers[level.channel], timing) is some(least) and least <= next.assumed()
      })
        and any level in @levels {
          level.step(offers[level.channel], timing) is some(most) and next.assumed() <= most
        }
    } else {
      next.drift == 0 and next.assumed() == 0
    }
}

pub spec fn Pool.ends_as(self, next: Pool, endings: [Ending], is_borrower_reset: Bool) -> Bool {
  next.levels.size == @levels.size
    and (every at, level in @levels {
      next.levels[at] == level.after_ending(endings[level.channel], is_borrower_reset)
    })
    and next.drift == @drift
    and next.remainder == @remainder
    and next.ledger
      == if is_borrower_reset { @ledger.map(last => Frozen.of(last.cleared())) } else { @ledger }
}

pub spec fn Pool.tares_as(self, next: Pool, channel: Int, reset: Reset, is_borrower: Bool) -> Bool {
  next.levels.size == @levels.size
    and (every at, level in @levels {
      next.levels[at] == if level.channel == channel { level.after_reset(reset) } else { level }
    })
    and next.drift == @drift
    and next.remainder == @remainder
    and next.ledger
      == if is_borrower { @ledger.map(last => Frozen.of(last.after_tare())) } else { @ledger }
}

// Whether a ledger is kept by its rules, if there is one. At rest, this only says what's owed where
// the lenders are all alike.
spec fn Pool.ledger_leads_to(
  self,
  next: Pool,
  offers: [Offer],
  borrower: Offer?,
  timing: Timing,
) -> Bool {
  last = @ledger else return next.ledger is none
  own = borrower else return next.ledger is none
  ledger = next.ledger else return false
  next.drift == ledger.drift and @keeps(last, ledger, offers, own, timing)
}

spec fn Pool.keeps(
  self,
  start: Ledger,
  ledger: Ledger,
  offers: [Offer],
  own: Offer,
  timing: Timing,
) -> Bool {
  has_lender = any level in @levels { level.step(offers[level.channel], timing) is not none }

  rest = own.rest else return start.borrows(
    ledger,
    if has_lender { ledger.assumed } else { none },
    timing.drift_limit,
  )
  start.rests(ledger, rest.drift) and every lent: Progress {
    if (has_lender or lent == Progress { step: 0, gap: 0 }) and @lends_alike(lent, offers, timing) {
      ledger.owed == start.owed_at_rest(rest.progress(own.zero), lent)
    }
  }
}

pub spec fn Pool.lends_alike(self, lent: Progress, offers: [Offer], timing: Timing) -> Bool {
  every level in @levels {
    if level.step(offers[level.channel], timing) is some(step) {
      step == lent.step and level.gap(offers[level.channel], timing) == lent.gap
    }
  }
}
