// The steps that prove rules/drift.stet.

part of baseline

proof fn stops_at_reading(zero: Zero, reading: Reading, limit: DriftLimit) {
  require zero.is_valid(limit)

  spec next = zero.moved(zero.step_toward(reading, limit), limit)
  claim is_between(next.baseline, zero.baseline, reading)
}
