// The steps that prove rules/activity.stet.

part of baseline

spec fn agrees(detector: Detector, expected: Expected, timing: Timing) -> Bool {
  detector.activity == expected.activity
    and detector.contradicted_for == expected.against < timing.debounce
    and if expected.activity == :active {
      detector.active_for == expected.lasted <= timing.stuck_timeout
    }
}

spec fn has_been_loaded(detector: Detector, samples: Int, debounce: Int) -> Bool {
  match detector.activity {
    :resting => samples < debounce and detector.contradicted_for >= samples
    :active => detector.active_for <= samples
    :stuck => false
  }
}
