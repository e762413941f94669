// What a channel tells those who borrow from it.

import ./drift { DriftLimit, Parts, Position, limited }
import ./ratio { Progress, capped }
import ./settings { Direction }

// What borrowing may know of a channel in one sample. It has no `rest` unless it's at rest.
pub data Offer { zero: Position, is_in_use: Bool, rest: Rest? }

// What it may know of a re-zeroing. Before its first, a channel has no empty level.
pub data Reset { zero: Position, least_load: i128, is_first: Bool }

// How a sample left a channel. It has a `reset` if that sample re-zeroed it.
pub data Ending { zero: Position, was_at_rest: Bool, reset: Reset? }

// `least_load` and `least_drift` are the shortest distances that are beyond the sensor's margin and
// its noise, in parts.
pub data Rest {
  reading: Position,
  drift: Parts,
  direction: Direction,
  least_load: i128,
  least_drift: i128,
}

pub fn Rest.is_held_back(self, position: Position) -> Bool {
  @direction.signal(@reading - position) >= @least_load
}

pub fn Rest.lent(self, position: Position, limit: DriftLimit) -> Parts? {
  if @is_held_back(position) { none } else { limited(@reading - position, limit) }
}

pub fn Rest.progress(self, zero: Position) -> Progress {
  Progress { step: @drift, gap: capped(@reading - zero - @drift) }
}
