// Moves a zero point no faster than a drift limit.
//
// Real drift is far less than a count in each sample, so it's measured in parts of a count. A
// part's size depends on the limit, so that the limit is always a whole number of parts per sample.

import ./units { Reading, max_reading }

// Makes parts so small that rounding an average of them makes next to no difference.
const resolution = 1 << 16

// This keeps a sum of two numbers of parts within an Int.
const max_limit_term = 1 << 45

const max_parts = max_limit_term * resolution

pub type Parts = Int where -max_parts <= it <= max_parts

const max_position = i128(max_reading + 1) * max_parts

// A reading or a zero point, in parts.
pub type Position = i128 where -max_position <= it <= max_position

// A baseline may move by `counts` in every `per_samples` samples. With 0 counts it never drifts.
pub data DriftLimit {
  counts: Int where 0 <= it <= max_limit_term,
  per_samples: Int where 1 <= it <= max_limit_term,
}

pub fn parts_per_count(limit: DriftLimit) -> Parts { limit.per_samples * resolution }

pub fn parts_per_sample(limit: DriftLimit) -> Parts { limit.counts * resolution }

pub fn in_parts(reading: Reading, limit: DriftLimit) -> Position {
  i128(reading) * parts_per_count(limit)
}

// Stops a position at the largest or smallest possible reading.
pub fn in_range(position: i128, limit: DriftLimit) -> Position {
  furthest = in_parts(max_reading, limit)
  max(-furthest, min(position, furthest))
}

// The nearest number to `value` that lies between two others, which may be in either order.
pub fn between(value: i128, one: i128, other: i128) -> i128 {
  value.clamp(min(one, other), max(one, other))
}

// Returns as much of a gap as the limit allows in one sample.
pub fn limited(gap: i128, limit: DriftLimit) -> Parts {
  most = parts_per_sample(limit)
  if gap > most { most } else if gap < -most { -most } else { Int(gap) }
}

// `pending` is drift that hasn't yet added up to a whole count, in either direction. Rounding to
// the nearest count instead would let noise flip the baseline back and forth on every sample.
pub data Zero { baseline: Reading, pending: Parts = 0 }

pub fn Zero.in_parts(self, limit: DriftLimit) -> Position { in_parts(@baseline, limit) + @pending }

// Returns as much of the way to a reading as the limit allows in one sample.
pub fn Zero.step_toward(self, reading: Reading, limit: DriftLimit) -> Parts {
  spec whole_way = (reading - @baseline) * parts_per_count(limit) - @pending

  claim result.abs() == min(whole_way.abs(), parts_per_sample(limit))
  claim result == 0 or (result > 0) == (whole_way > 0)

  limited(i128(reading - @baseline) * parts_per_count(limit) - @pending, limit)
}

pub fn Zero.moved(self, step: Parts, limit: DriftLimit) -> Zero {
  spec furthest = max_reading * parts_per_count(limit)

  proved require @is_valid(limit)
  claim result.is_valid(limit)
  claim result.position(limit) == (@position(limit) + step).clamp(-furthest, furthest)
  claim parts_spent(self, result, limit) <= step.abs()
  claim if step == 0 { result == self }

  total = @pending + step
  baseline = @baseline + total / parts_per_count(limit)
  pending = total % parts_per_count(limit)
  prove baseline * parts_per_count(limit) + pending == @position(limit) + step

  // Borrowed drift could carry a baseline past any possible reading, so it stops at the last one.
  if baseline.abs() >= max_reading and (baseline + pending.sign()).abs() > max_reading {
    return Zero { baseline: baseline.clamp(-max_reading, max_reading) }
  }

  Zero { baseline, pending }
}

pub spec fn Zero.is_valid(self, limit: DriftLimit) -> Bool {
  @pending.abs() < parts_per_count(limit) and (@baseline + @pending.sign()).abs() <= max_reading
}

// How much of the limit a move uses up. Over several moves, the pending parts cancel out.
pub spec fn parts_spent(before: Zero, after: Zero, limit: DriftLimit) -> Int {
  (after.baseline - before.baseline).abs() * parts_per_count(limit)
    + after.pending.abs()
    - before.pending.abs()
}

// Where a zero point is, in parts.
pub spec fn Zero.position(self, limit: DriftLimit) -> Int {
  @baseline * parts_per_count(limit) + @pending
}
