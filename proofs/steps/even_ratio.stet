// The steps that prove rules/even_ratio.stet.

part of baseline

spec fn are_twins(first: Tracker, second: Tracker) -> Bool {
  differ_in_even_ratios(first.sensors, second.sensors)
    and first.timing == second.timing
    and first.channels == second.channels
    and first.marks == second.marks
    and first.pools == second.pools
}

fn update_twins(edit first: Tracker, edit second: Tracker, readings: [Int]) -> (Report, Report) {
  proved require are_twins(first, second)
  claim if succeeds { result.0 == result.1 and are_twins(first, second) }

  sample = checked_sample(readings, first.sensors.size)
  offers = first.offers(sample)
  prove offers == second.offers(sample)
  drifts = followed(first.pools, offers, first.timing).1
  prove first.outcomes(sample, drifts) == second.outcomes(sample, drifts)
  outcomes = first.outcomes(sample, drifts)
  prove first.endings(offers, outcomes) == second.endings(offers, outcomes)
  (first.update(readings), second.update(readings))
}

fn tare_twins(
  edit first: Tracker,
  edit second: Tracker,
  channel: Int,
  baseline: Reading,
) -> (Tare, Tare) {
  proved require are_twins(first, second)
  claim if succeeds { result.0 == result.1 and are_twins(first, second) }

  prove if 0 <= channel < first.sensors.size {
    first.reset(channel, baseline) == second.reset(channel, baseline)
  }

  (first.rezero(channel, baseline), second.rezero(channel, baseline))
}
