// Chooses a new baseline for a channel whose old one looks wrong.

import ./units { Reading, Samples }

// The latest readings in a row that all lie close together.
pub data SteadyRun { low: Reading, high: Reading, length: Samples }

pub fn SteadyRun.new(reading: Reading) -> SteadyRun {
  SteadyRun { low: reading, high: reading, length: 1 }
}

// A reading that would spread the run wider than `tolerance` starts a new one.
pub fn SteadyRun.after(self, reading: Reading, tolerance: Int) -> SteadyRun {
  low = min(@low, reading)
  high = max(@high, reading)
  if high - low > tolerance { return SteadyRun(reading) }
  SteadyRun { low, high, length: @length + 1 }
}

pub fn SteadyRun.middle(self) -> Reading { @low + (@high - @low) / 2 }
