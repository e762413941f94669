// Works out the drift of a channel that can't see its own, from that of its resting neighbors.

import ./drift { Parts }

// The average of the drifts that are known, rounded toward 0. With none known it's 0, which freezes
// the borrower. A median wouldn't do: sensors that drift slowly tick over on different samples, so
// on any one sample most of them show no drift.
pub fn mean_drift(drifts: [Parts?]) -> Parts {
  var total = i128(0), count = 0
  for drift in drifts {
    total += drift else continue
    count += 1
  }

  if count == 0 { 0 } else { Int(total / count) }
}
