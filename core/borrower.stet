// The three ways in which a channel can borrow drift.

part terms/borrower

import ./drift { DriftLimit, Parts }
import ./lead { Lead, Loan }
import ./offer { Ending, Offer, Reset }
import ./pool { Pool }
import ./ratio { DriftRatio, Ledger, Progress }
import ./settings { Sensor, Timing }

pub type Borrower =
  // It shares a pool of all the channels, and may have got ahead of that.
  | from_everyone(Lead)
  // It has a pool of the neighbors that it lists, and drifts count for count with them.
  | from_list(Pool)
  // It has such a pool too, but drifts at a ratio to them.
  | at_ratio(Pool, Ledger)

pub fn Borrower.new(sensor: Sensor) -> Borrower {
  proved require if sensor.neighbors is :only(listed) {
    every channel in listed { Size.of(channel) is not none }
  }

  claim result.suits(sensor)

  :only(listed) = sensor.neighbors else return :from_everyone(Lead {})
  ratio = sensor.drift_ratio
  if ratio.counts == ratio.per_counts { return :from_list(Pool(listed)) }
  :at_ratio(Pool(listed), Ledger { ratio })
}

pub fn Borrower.own_pool(self) -> edit Pool? {
  match edit self {
    :from_everyone(_) => none
    :from_list(pool) | :at_ratio(pool, _) => pool
  }
}

pub fn Borrower.has_lead(self) -> Bool { self is :from_everyone(lead) and not lead.is_zero() }

// Takes one sample, and returns how far the channel drifts in it. `own` is its own offer, and
// `loan` is what the shared pool lends.
pub fn Borrower.follow(
  edit self,
  own: Offer,
  offers: [Offer],
  loan: Loan?,
  timing: Timing,
) -> Parts {
  proved require @fits(offers.size) and @lead().can_take(loan)
  claim (old self).leads_to(self, result, own, offers, loan, timing)

  match edit self {
    :from_everyone(lead) => follow_everyone(edit lead, own, loan, timing.drift_limit)
    :from_list(pool) => follow_list(edit pool, own, offers, timing)
    :at_ratio(pool, ledger) => follow_at_ratio(edit pool, edit ledger, own, offers, timing)
  }
}

fn follow_everyone(edit lead: Lead, own: Offer, loan: Loan?, limit: DriftLimit) -> Parts {
  proved require lead.can_take(loan)

  (next, lent) = lead.after(own, loan, limit)
  lead = next
  own.rest?.drift else lent
}

fn follow_list(edit pool: Pool, own: Offer, offers: [Offer], timing: Timing) -> Parts {
  proved require pool.fits(offers.size)

  drift = own.rest?.drift else pool.lend(offers, timing) else 0
  pool.advance(offers, drift, is_followed: own.rest is not none, timing)
  drift
}

fn follow_at_ratio(
  edit pool: Pool,
  edit ledger: Ledger,
  own: Offer,
  offers: [Offer],
  timing: Timing,
) -> Parts {
  proved require pool.fits(offers.size)

  lent = pool.lend(offers, timing)
  if own.rest is some(rest) {
    progress = Progress { step: lent else 0, gap: pool.gap(offers, timing) }
    pool.advance(offers, ledger.rest(rest.progress(own.zero), progress), is_followed: true, timing)
    return rest.drift
  }

  pool.advance(offers, lent else 0, is_followed: false, timing)
  ledger.borrow(lent, timing.drift_limit)
}

// A channel is re-zeroed by the caller, or by a sample that left all the channels like this.
pub type Cause = tare | sample([Ending])

// Takes in the channel's own re-zeroing. This is the only place where its cause matters.
pub inline fn Borrower.rezero(edit self, reset: Reset, cause: Cause) {
  proved require if cause is :sample(endings) { @fits(endings.size) }

  match cause {
    // Its baseline was wrong or missing, so the channel starts over.
    :sample(endings) => match edit self {
      :from_everyone(lead) => lead = Lead(reset.zero)
      :from_list(pool) => pool.restart_busy(endings)
      :at_ratio(pool, ledger) => {
        pool.restart_busy(endings)
        ledger.owed = 0
      }
    }

    // A tare says nothing about drift, so the channel keeps its neighbors' empty levels. It also
    // stays as far ahead of them as it was, or it would take the same drift again. Only a first
    // baseline starts a lead.
    :tare => match edit self {
      :from_everyone(lead) => if reset.is_first { lead = Lead(reset.zero) }
      :from_list(_) => {}
      :at_ratio(_, ledger) => if ledger.can_fall_behind() { ledger.owed = 0 }
    }
  }
}
