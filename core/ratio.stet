// Converts drift between a borrower's counts and its neighbors'.
//
// Empty levels follow their readings at the whole drift limit, or an empty neighbor could be held
// back. A borrower that drifts further than they do can't always keep up within that same limit, so
// a ledger keeps what it's still owed.

import ./drift { DriftLimit, Parts, limited }

const max_term = 1000

type Term = Int where 1 <= it <= max_term

// A sensor drifts by `counts` for every `per_counts` that its neighbors do.
pub data DriftRatio { counts: Term, per_counts: Term }

// This keeps a ledger's sums within an i128. It's more than 2^40 samples' drift at any settings.
const max_amount = i128(1) << 114

type Amount = i128 where -max_amount <= it <= max_amount

fn capped(amount: i128) -> Amount { amount.clamp(-max_amount, max_amount) }

// How far a neighbor that doesn't lend is taken to drift in one sample, in parts. At a small ratio,
// that can be beyond the drift limit.
pub type Assumed = i128 where -4 * max_amount <= it <= 4 * max_amount

// A ledger counts in shares, so that no fraction is lost. A part of the borrower's drift is
// `per_counts` shares, and a part of its neighbors' is `counts` shares.
pub data Ledger {
  ratio: DriftRatio,
  // What the borrower has yet to take of its neighbors' drift.
  owed: Amount = 0,
  // What rounding has left out of `assumed` so far.
  remainder: Int where 0 <= it < max_term = 0,
  // How far the borrower drifted in the latest sample, and how far its neighbors are taken to have.
  drift: Parts = 0,
  assumed: Assumed = 0,
}

// A sensor that drifts count for count needs no ledger.
pub fn ledger_for(ratio: DriftRatio) -> Ledger? {
  if ratio.counts == ratio.per_counts { none } else { Ledger { ratio } }
}

// For a sample in which the borrower isn't at rest. `lent` is its lenders' average step, if any
// lend.
pub fn Ledger.after_borrowing(self, lent: Parts?, limit: DriftLimit) -> Ledger {
  step = lent else return Ledger { ..self, drift: 0, assumed: 0 }
  due = @owed + i128(step) * @ratio.counts
  drift = limited(due / @ratio.per_counts, limit)
  Ledger { ..self, owed: capped(due - i128(drift) * @ratio.per_counts), drift, assumed: step }
}

// For a sample in which the borrower is at rest, and follows its own reading by `drift`. That
// makes up what it was owed, which the empty levels have already moved by.
pub fn Ledger.after_resting(self, drift: Parts) -> Ledger {
  unseen = i128(drift) * @ratio.per_counts - @owed + @remainder
  Ledger {
    ..self,
    owed: 0,
    remainder: Int(unseen.floor_mod(@ratio.counts)),
    drift,
    assumed: unseen.floor_div(@ratio.counts),
  }
}
