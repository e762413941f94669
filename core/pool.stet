// Keeps the empty levels of a group of channels, for those who borrow from them.

part terms/pool

import ./average { mean_drift, mean_gap }
import ./drift { Parts }
import ./empty_level { EmptyLevel }
import ./offer { Ending, Offer, Reset }
import ./ratio { Amount, Assumed, Progress }
import ./settings { Timing }

pub data Pool {
  levels: List<EmptyLevel>,
  // What rounding has left out of the averages so far, which goes into the next one.
  remainder: Size = 0,
  // Only claims can read what `advance` was last given.
  assumed: ProofOnly<Assumed> = proof_only(0),
}

// Every channel is re-zeroed before it's first at rest, and that starts its empty levels.
pub fn Pool.new(channels: [Int]) -> Pool {
  proved require every channel in channels { Size.of(channel) is not none }
  claim result.has_channels(channels)

  Pool { levels: channels.map(channel => EmptyLevel(channel, 0)) }
}

// Returns the average step of the channels that lend, or none if none does.
pub fn Pool.lend(edit self, offers: [Offer], timing: Timing) -> Parts? {
  proved require @fits(offers.size)
  claim @levels == old @levels
  claim (result is not none) == (old self).has_lender(offers, timing)
  claim (old self).may_lend(result else 0, offers, timing)

  steps = @levels.map(level => level.step(offers[level.channel], timing))
  (mean, remainder) = try mean_drift(steps, @remainder)
  @remainder = remainder
  mean
}

// Takes the empty levels through a sample. Those that don't lend are `assumed` to drift this far.
// It's inline because a call for each channel's short list is measurably slower.
pub inline fn Pool.advance(
  edit self,
  offers: [Offer],
  assumed: Assumed,
  is_followed: Bool,
  timing: Timing,
) {
  proved require @fits(offers.size)
  claim @assumed == assumed and (old self).advances_to(self, offers, is_followed, timing)

  for edit level in @levels {
    level = level.after(offers[level.channel], assumed, is_followed, timing)
  }

  @assumed = proof_only(assumed)
}

// What a sample's lenders show of the drift that a borrower has followed without them.
pub data Evidence {
  // How far their steps leave them short of their readings, on average.
  gap: Amount,
  // Whether one of them reads within its noise of where it last lent.
  any_shows_no_drift: Bool,
}

pub fn Pool.evidence(self, offers: [Offer], timing: Timing) -> Evidence {
  proved require @fits(offers.size)
  claim every lent: Progress {
    if @has_lender(offers, timing) and @lends_alike(lent, offers, timing) { result.gap == lent.gap }
  }

  any_shows_no_drift = @levels.any(level => {
    offer = offers[level.channel]
    start = level.start(offer, timing)
    offer.rest is some(rest)
      and start.shows_no_drift(rest)
      and not rest.is_held_back(start.position)
  })

  Evidence { gap: @gap(offers, timing), any_shows_no_drift }
}

pub fn Pool.has_lender(self, offers: [Offer], timing: Timing) -> Bool {
  proved require @fits(offers.size)

  @levels.any(level => level.step(offers[level.channel], timing) is not none)
}

// The lenders' average gap.
pub fn Pool.gap(self, offers: [Offer], timing: Timing) -> Amount {
  proved require @fits(offers.size)

  mean_gap(@levels.map(level => level.gap(offers[level.channel], timing)))
}

// Takes in the re-zeroing of the channel that's at this place in the pool.
pub fn Pool.rezero_level(edit self, at: Size, reset: Reset) {
  proved require at < @levels.size

  @levels[at] = @levels[at].after_reset(reset)
}

// Takes in all of a sample's re-zeroings.
pub fn Pool.rezero_levels(edit self, endings: [Ending]) {
  proved require @fits(endings.size)
  claim (old self).ends_as(self, endings, false)

  for edit level in @levels {
    if endings[level.channel].reset is some(reset) { level = level.after_reset(reset) }
  }
}

// Starts afresh each channel that a sample didn't find at rest. One that it did may have been
// following a small load, so its zero point can't stand for empty.
pub fn Pool.restart_busy(edit self, endings: [Ending]) {
  proved require @fits(endings.size)

  for edit level in @levels {
    ending = endings[level.channel]
    if not ending.was_at_rest { level = EmptyLevel(level.channel, ending.zero) }
  }
}
