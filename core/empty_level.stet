// A neighbor's zero point, as its borrowers have followed it.
//
// It wouldn't do to borrow the moves of a neighbor's own zero point. One that has just come to rest
// is still correcting whatever it missed or borrowed while it was active, and passing that on would
// add an error with every touch. So a pool keeps an empty level for each channel, which follows
// that channel's readings while it lends, and otherwise moves with the borrower. A small load still
// shows against it once the real zero point has caught up.

import ./drift { Parts, Position, between, in_range }
import ./offer { Offer, Reset, Rest }
import ./ratio { Amount, Assumed, capped }
import ./settings { Timing }
import ./units { Elapsed, count_up }

pub data EmptyLevel {
  channel: Size,
  position: Position,
  // Where it was when its channel last lent, or when it last started again.
  last_lent: Position,
  // Where it would be without what its borrower has followed at rest since then.
  unfollowed: Position,
  // How many samples in a row its channel couldn't lend in, up to the stuck timeout. A sample in
  // use starts that count afresh.
  idle_for: Elapsed,
}

pub fn EmptyLevel.new(channel: Size, zero: Position, idle_for: Elapsed = 0) -> EmptyLevel {
  EmptyLevel { channel, position: zero, last_lent: zero, unfollowed: zero, idle_for }
}

// An empty level starts again from the real zero point when its channel is re-zeroed beyond its
// margin. Within it, the gap may be noise or drift that's still to be lent, and dropping that would
// add an error each time.
pub fn EmptyLevel.after_reset(self, reset: Reset) -> EmptyLevel {
  is_within_margin = not reset.is_first and (reset.zero - @position).abs() < reset.least_load
  if is_within_margin { self } else { EmptyLevel(@channel, reset.zero) }
}

// Whether a reading shows no drift since its channel last lent.
pub fn EmptyLevel.shows_no_drift(self, rest: Rest) -> Bool {
  (rest.reading - @last_lent).abs() < rest.least_drift
}

// What a reading is judged from. If it shows no drift, then what the borrower followed at rest was
// its own signal, except as far as the reading bears it out. An empty level that's still held back
// after a whole timeout starts again, or a load that stayed would stop it for good.
pub fn EmptyLevel.start(self, offer: Offer, timing: Timing) -> EmptyLevel {
  rest = offer.rest else return self
  position = if @shows_no_drift(rest) {
    between(rest.reading, @unfollowed, @position)
  } else {
    @position
  }

  is_overdue = @idle_for >= timing.stuck_timeout and rest.is_held_back(position)
  if is_overdue { return EmptyLevel(@channel, offer.zero, @idle_for) }
  EmptyLevel { ..self, position }
}

// Its step toward its channel's reading, if that channel lends.
pub fn EmptyLevel.step(self, offer: Offer, timing: Timing) -> Parts? {
  (try offer.rest).lent(@start(offer, timing).position, timing.drift_limit)
}

// How far that step leaves it short of the reading.
pub fn EmptyLevel.gap(self, offer: Offer, timing: Timing) -> Amount? {
  step = try @step(offer, timing)
  capped((try offer.rest).reading - @start(offer, timing).position - step)
}

// `is_followed` says that the borrower is at rest, so that `assumed` comes from its own readings.
pub fn EmptyLevel.after(
  self,
  offer: Offer,
  assumed: Assumed,
  is_followed: Bool,
  timing: Timing,
) -> EmptyLevel {
  limit = timing.drift_limit
  start = @start(offer, timing)
  if offer.rest is some(rest) and rest.lent(start.position, limit) is some(step) {
    return EmptyLevel(@channel, in_range(start.position + step, limit))
  }

  EmptyLevel {
    ..start,
    position: in_range(start.position + assumed, limit),
    unfollowed: if is_followed {
      start.unfollowed
    } else {
      in_range(start.unfollowed + assumed, limit)
    },
    idle_for: if offer.is_in_use { 0 } else { count_up(start.idle_for, timing.stuck_timeout) },
  }
}
