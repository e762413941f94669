// The terms that the claims in core/pool.stet are written in.

part of pool

pub spec fn Pool.fits(self, channel_count: Int) -> Bool {
  every level in @levels { level.channel < channel_count }
}

pub spec fn Pool.has_channels(self, channels: [Int]) -> Bool {
  @levels.size == channels.size and every at, level in @levels { level.channel == channels[at] }
}

// Whether a step lies between the least and the greatest of the lenders', or is 0 if there are
// none.
pub spec fn Pool.may_lend(self, step: Int, offers: [Offer], timing: Timing) -> Bool {
  @fits(offers.size)
    and if any level in @levels { level.step(offers[level.channel], timing) is not none } {
      (any level in @levels {
        level.step(offers[level.channel], timing) is some(least) and least <= step
      })
        and any level in @levels {
          level.step(offers[level.channel], timing) is some(most) and step <= most
        }
    } else {
      step == 0
    }
}

pub spec fn Pool.lends_alike(self, lent: Progress, offers: [Offer], timing: Timing) -> Bool {
  every level in @levels {
    if level.step(offers[level.channel], timing) is some(step) {
      step == lent.step and level.gap(offers[level.channel], timing) == lent.gap
    }
  }
}

pub spec fn Pool.advances_to(
  self,
  next: Pool,
  offers: [Offer],
  is_followed: Bool,
  timing: Timing,
) -> Bool {
  @fits(offers.size) and next.levels.size == @levels.size and every at, level in @levels {
    next.levels[at] == level.after(offers[level.channel], next.assumed, is_followed, timing)
  }
}

pub spec fn Pool.ends_as(self, next: Pool, endings: [Ending], is_borrower_reset: Bool) -> Bool {
  @fits(endings.size) and @differs_in_levels(next) and every at, level in @levels {
    ending = endings[level.channel]
    next.levels[at]
      == if is_borrower_reset and not ending.was_at_rest {
        EmptyLevel(level.channel, ending.zero)
      } else if ending.reset is some(reset) {
        level.after_reset(reset)
      } else {
        level
      }
  }
}

pub spec fn Pool.tares_as(self, next: Pool, channel: Int, reset: Reset) -> Bool {
  @differs_in_levels(next) and every at, level in @levels {
    next.levels[at] == if level.channel == channel { level.after_reset(reset) } else { level }
  }
}

pub spec fn Pool.differs_in_levels(self, next: Pool) -> Bool {
  next.levels.size == @levels.size and next.remainder == @remainder
}
