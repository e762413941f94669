// That a ratio of n for n is no ratio at all. This is only here for its proof.

part of baseline

// Make two trackers whose sensors differ only in ratios that are n for n.
// Whatever calls are made on both, they give the same answers.
fn ignores_even_ratios(
  sensors: [Sensor],
  others: [Sensor],
  timing: Timing,
  calls: [Call],
) -> ProofOnly<Bool> {
  proved require differ_in_even_ratios(sensors, others)
  claim if succeeds { result }

  var first = Tracker.new(sensors, timing), second = Tracker.new(others, timing)
  spec var agreed = true
  for call in calls {
    invariant agreed and are_twins(first, second)

    match call {
      :sample(readings) => {
        (one, other) = update_twins(edit first, edit second, readings)
        spec agreed = agreed and one == other
      }
      :tare(channel, baseline) => {
        (one, other) = tare_twins(edit first, edit second, channel, baseline)
        spec agreed = agreed and one == other
      }
      :marking(marking) => apply_to_both(edit first, edit second, [marking])
    }
  }

  proof_only(agreed)
}

spec fn differ_in_even_ratios(sensors: [Sensor], others: [Sensor]) -> Bool {
  sensors.size == others.size and every at, sensor in sensors {
    others[at] == Sensor { ..sensor, drift_ratio: others[at].drift_ratio }
      and uneven_ratio(others[at]) == uneven_ratio(sensor)
  }
}

// The rest is the proof.
spec fn are_twins(first: Tracker, second: Tracker) -> Bool {
  differ_in_even_ratios(first.sensors, second.sensors)
    and first.timing == second.timing
    and first.channels == second.channels
    and first.marks == second.marks
    and first.pools == second.pools
}

fn update_twins(edit first: Tracker, edit second: Tracker, readings: [Int]) -> (Report, Report) {
  proved require are_twins(first, second)
  claim if succeeds { result.0 == result.1 and are_twins(first, second) }

  sample = checked_sample(readings, first.sensors.size)
  offers = first.offers(sample)
  prove offers == second.offers(sample)
  drifts = followed(first.pools, offers, first.timing).1
  prove first.outcomes(sample, drifts) == second.outcomes(sample, drifts)
  outcomes = first.outcomes(sample, drifts)
  prove first.endings(offers, outcomes) == second.endings(offers, outcomes)
  (first.update(readings), second.update(readings))
}

fn tare_twins(
  edit first: Tracker,
  edit second: Tracker,
  channel: Int,
  baseline: Reading,
) -> (Tare, Tare) {
  proved require are_twins(first, second)
  claim if succeeds { result.0 == result.1 and are_twins(first, second) }

  prove if 0 <= channel < first.sensors.size {
    first.reset(channel, baseline) == second.reset(channel, baseline)
  }

  (first.rezero(channel, baseline), second.rezero(channel, baseline))
}
