// Converts drift between a borrower's counts and its neighbors'.
//
// Empty levels follow their readings at the whole drift limit, or an empty neighbor could be held
// back. A borrower that drifts further than they do can't always keep up within that same limit, so
// a ledger keeps what it's still owed.

import ./drift { DriftLimit, Parts, between, limited, parts_per_sample }

const max_term = 1000

type Term = Int where 1 <= it <= max_term

// A sensor drifts by `counts` for every `per_counts` that its neighbors do.
pub data DriftRatio { counts: Term, per_counts: Term }

// This keeps a ledger's sums within an i128. It's more than 2^40 samples' drift at any settings.
pub const max_amount = i128(1) << 114

pub type Amount = i128 where -max_amount <= it <= max_amount

pub fn capped(amount: i128) -> Amount { amount.clamp(-max_amount, max_amount) }

// How far a neighbor that doesn't lend is taken to drift in one sample, in parts. At a small ratio,
// that can be beyond the drift limit.
pub type Assumed = i128 where -4 * max_amount <= it <= 4 * max_amount

// A ledger counts in shares, so that no fraction is lost. A part of the borrower's drift is
// `per_counts` shares, and a part of its neighbors' is `counts` shares.
pub data Ledger {
  ratio: DriftRatio,
  // What the borrower has yet to take of its neighbors' drift.
  owed: Amount = 0,
  // What rounding has left out of how far its neighbors are taken to have drifted.
  remainder: Size = 0,
} where remainder < ratio.counts

// For a sample in which the borrower isn't at rest. `lent` is its lenders' average step, if any
// lend. Returns how far the borrower drifts.
pub fn Ledger.borrow(edit self, lent: Parts?, limit: DriftLimit) -> Parts {
  claim (old self).borrows(self, result, lent, limit)

  step = lent else return 0
  due = @due(step)
  most = limited(due / @ratio.per_counts, limit)

  // One that drifts less than its lenders can get ahead of them at rest. It waits for them to catch
  // up, and doesn't go back to meet them.
  is_ahead = not @can_fall_behind() and most.sign() * step.sign() < 0
  drift: Parts = if is_ahead { 0 } else { most }
  @owed = capped(due - i128(drift) * @ratio.per_counts)
  drift
}

// A zero point's step toward its reading, and how far it's then still short of it.
pub data Progress { step: Parts, gap: Amount }

// For a sample in which the borrower is at rest. `lent` is its lenders' average progress. Returns
// how far a neighbor that doesn't lend is taken to drift.
//
// It and they catch up at the same limit but have different ways to go, and a load may arrive
// before they're done. So it stays owed, or ahead, by as much as the drift so far and the gaps that
// are left both bear out. With no gaps, that's nothing.
pub fn Ledger.rest(edit self, own: Progress, lent: Progress) -> Assumed {
  claim (old self).rests(self, own.step, result) and @owed == (old self).owed_at_rest(own, lent)

  taken = i128(own.step) * @ratio.per_counts
  by_drift = capped(@due(lent.step) - taken)
  by_gaps = own.gap * @ratio.per_counts - lent.gap * @ratio.counts
  owed = between(by_drift, 0, by_gaps)

  // The empty levels have already moved by what it was owed.
  shares = taken + owed - @owed + @remainder
  @owed = owed
  @remainder = Int(shares.floor_mod(@ratio.counts))
  shares.floor_div(@ratio.counts)
}

// One that drifts less than its lenders never falls behind them, but may be ahead.
pub fn Ledger.can_fall_behind(self) -> Bool { @ratio.counts >= @ratio.per_counts }

fn Ledger.due(self, lent: Parts) -> i128 { @owed + i128(lent) * @ratio.counts }

// Whether the borrower takes what it's due at its ratio, in whole parts and within the limit, and
// is owed the rest. It may only wait if it's ahead of its lenders, and with none it's frozen.
pub spec fn Ledger.borrows(self, next: Ledger, drift: Int, lent: Int?, limit: DriftLimit) -> Bool {
  step = lent else return next == self and drift == 0
  DriftRatio { counts, per_counts } = @ratio
  due = @owed + step * counts
  most = (due / per_counts).clamp(-parts_per_sample(limit), parts_per_sample(limit))
  is_ahead = counts < per_counts and (due < 0 < step or step < 0 < due)
  next.ratio == @ratio
    and drift == (if is_ahead { 0 } else { most })
    and next.owed == (due - drift * per_counts).clamp(-max_amount, max_amount)
}

// Whether its neighbors are taken to drift at the inverse ratio to the borrower's own step and any
// change in what it's owed, with no fraction lost.
pub spec fn Ledger.rests(self, next: Ledger, step: Int, assumed: Int) -> Bool {
  next.ratio == @ratio
    and assumed * @ratio.counts + next.remainder - @remainder
      == step * @ratio.per_counts + next.owed - @owed
}

pub spec fn Ledger.owed_at_rest(self, own: Progress, lent: Progress) -> Int {
  DriftRatio { counts, per_counts } = @ratio
  by_drift = (@owed + lent.step * counts - own.step * per_counts).clamp(-max_amount, max_amount)
  by_gaps = own.gap * per_counts - lent.gap * counts
  max(min(by_drift, by_gaps), 0) + min(max(by_drift, by_gaps), 0)
}
