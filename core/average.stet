// Averages over the neighbors that lend. Each of the others is given as none.

import ./drift { Parts }
import ./ratio { Amount }

// The average of the drifts that are known, if any is, and the new remainder. A median wouldn't do:
// sensors that drift slowly tick over on different samples, so on any one sample most of them show
// no drift.
pub fn mean_drift(drifts: [Parts?], remainder: Size) -> (Parts, Size)? {
  claim (result is not none) == any drift in drifts { drift is not none }
  claim if result is some((mean, _)) {
    (any drift in drifts { drift is some(least) and least <= mean })
      and any drift in drifts { drift is some(most) and mean <= most }
  }

  var total = i128(0), count = 0, highest: Parts = 0
  spec var lowest = 0
  for at, drift in drifts {
    invariant count * lowest <= total <= count * highest
    invariant if count == 0 {
      every seen in drifts[..at] { seen is none }
    } else {
      (any seen in drifts { seen is some(least) and least == lowest })
        and any seen in drifts { seen is some(most) and most == highest }
    }

    known = drift else continue
    spec lowest = if count == 0 { known } else { min(lowest, known) }
    highest = if count == 0 { known } else { max(highest, known) }
    total += known
    count += 1
  }

  if count == 0 { return none }

  // A remainder that was left by many mustn't take the average of a few past the drift limit.
  due = total + remainder
  mean = Int(min(due.floor_div(count), highest))
  (mean, Int(due - i128(mean) * count))
}

// The average of some gaps, rounded down, or 0 if there are none. Their sum might not fit an i128.
pub fn mean_gap(gaps: [Amount?]) -> Amount {
  claim if every gap in gaps { gap is none } { result == 0 }
  claim every shared in gaps {
    if shared is not none and every gap in gaps { gap is none or gap == shared } {
      result == shared
    }
  }

  var mean: Amount = 0, remainder = i128(0), count = 0
  for at, gap in gaps {
    invariant 0 <= count <= at and 0 <= remainder < max(count, 1)
    invariant (count == 0) == every seen in gaps[..at] { seen is none }

    excess = (gap else continue) - mean + remainder
    count += 1
    mean += excess.floor_div(count)
    remainder = excess.floor_mod(count)
  }

  mean
}
