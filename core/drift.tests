// The baseline after each reading, starting from 0.
fn follow(readings: [Int], limit: DriftLimit) -> List<Int> {
  var zero = Zero { baseline: 0 }, baselines = List<Int>()
  for reading in readings {
    zero = zero.moved(zero.step_toward(reading, limit), limit)
    baselines.push(zero.baseline)
  }

  baselines
}

test "a baseline reaches a reading at the limit's pace, and stops there" {
  sign = each(1, -1)
  limit = DriftLimit { counts: 3, per_samples: 2 }
  expect follow([7 * sign; 6], limit) == [1, 3, 4, 6, 7, 7].map(count => count * sign)
}

test "a limit of less than a count per sample still adds up" {
  expect follow([9; 7], DriftLimit { counts: 1, per_samples: 3 }) == [0, 0, 1, 1, 1, 2, 2]
}

test "a limit of 0 holds the baseline still" {
  expect follow([9, -9], DriftLimit { counts: 0, per_samples: 1 }) == [0, 0]
}

test "noise doesn't make the baseline flicker" {
  limit = DriftLimit { counts: 1, per_samples: 2 }
  expect follow([5, 5, -5, 5, -5, 5], limit) == [0, 1, 1, 1, 1, 1]
}

test "the widest gap and the largest limit don't overflow" {
  limit = DriftLimit { counts: max_limit_term, per_samples: max_limit_term }
  zero = Zero { baseline: -max_reading }
  expect zero.moved(zero.step_toward(max_reading, limit), limit).baseline == 1 - max_reading
}

test "a baseline stays within the range of readings" {
  limit = DriftLimit { counts: 5, per_samples: 1 }
  expect Zero { baseline: max_reading }.moved(parts_per_sample(limit), limit).baseline
    == max_reading
}

test "a step past the last reading doesn't move the zero point backward" {
  sign = each(1, -1)
  limit = DriftLimit { counts: 2, per_samples: 3 }
  step = sign * parts_per_sample(limit)
  at_end = Zero { baseline: sign * max_reading }.moved(step, limit)
  expect at_end.moved(step, limit) == at_end
}
