// That a ratio of n for n is no ratio at all.

part of baseline

// Make two trackers whose sensors differ only in ratios that are n for n.
// Whatever calls are made on both, they give the same answers.
fn ignores_even_ratios(
  sensors: [Sensor],
  others: [Sensor],
  timing: Timing,
  calls: [Call],
) -> ProofOnly<Bool> {
  proved require differ_in_even_ratios(sensors, others)
  claim if succeeds { result }

  var first = Tracker.new(sensors, timing), second = Tracker.new(others, timing)
  spec var agreed = true
  for call in calls {
    invariant agreed and are_twins(first, second)

    match call {
      :sample(readings) => {
        (one, other) = update_twins(edit first, edit second, readings)
        spec agreed = agreed and one == other
      }
      :tare(channel, baseline) => {
        (one, other) = tare_twins(edit first, edit second, channel, baseline)
        spec agreed = agreed and one == other
      }
      :marking(marking) => apply_to_both(edit first, edit second, [marking])
    }
  }

  proof_only(agreed)
}

spec fn differ_in_even_ratios(sensors: [Sensor], others: [Sensor]) -> Bool {
  sensors.size == others.size and every at, sensor in sensors {
    others[at] == Sensor { ..sensor, drift_ratio: others[at].drift_ratio }
      and uneven_ratio(others[at]) == uneven_ratio(sensor)
  }
}
