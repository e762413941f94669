// Checks that sensors recover in company, with noise and drift, which the proofs only cover in
// parts. The last tests show why each condition of that rule is needed.

import baseline { Direction, DriftLimit, DriftRatio, Sensor, Timing, Tracker }
import random
import ./drawn { random_neighbors, random_samples, random_tracker, with_ratios, without }
import ./helpers { alone, at_zero, hold, pad, timing, with_limit }

// Readings lie in a band that's `width` counts wide, and drifts at `quarters` / 4 of the limit.
data Conditions { width: Int, quarters: Int, timing: Timing, have_ratios: Bool = false }

fn Conditions.drift_after(self, samples: Int) -> Int {
  limit = @timing.drift_limit
  (samples * @quarters * limit.counts).floor_div(4 * limit.per_samples)
}

// The README's time to recover, at the pace that the drift leaves of the limit.
fn time_allowed(conditions: Conditions, sensor: Sensor) -> Int {
  Timing { drift_limit, stuck_timeout, settle, debounce } = conditions.timing
  gain = (4 - conditions.quarters.abs()) * drift_limit.counts
  crossing = ((conditions.width + 1) * 4 * drift_limit.per_samples).ceil_div(gain)
  closing = (sensor.threshold * 4 * drift_limit.per_samples).ceil_div(gain)
  stuck_timeout + 2 * (settle + debounce) + max(settle, debounce) * crossing + closing
}

fn random_conditions(edit rng: random.Rng) -> Conditions {
  Conditions {
    width: rng.below(7),
    quarters: if rng.chance(0.3) { 0 } else { rng.between(-3, 3) },
    timing: Timing {
      drift_limit: DriftLimit { counts: rng.between(1, 4), per_samples: rng.between(1, 5) },
      stuck_timeout: rng.between(1, 30),
      settle: rng.between(1, 8),
      debounce: rng.between(1, 8),
    },
  }
}

// Its settings are often the tightest that suit the conditions, and it has had a random past.
fn used_tracker(conditions: Conditions, edit rng: random.Rng) -> Tracker {
  Timing { drift_limit, settle, debounce, .. } = conditions.timing
  drift = ((settle + debounce) * conditions.quarters.abs() * drift_limit.counts).ceil_div(
    4 * drift_limit.per_samples
  )
  spread = conditions.width + drift
  size = rng.between(1, 4)
  sensors = List.filled_by(size, channel => {
    release = rng.below(5)
    drawn = random_neighbors(edit rng, size)
    neighbors = if conditions.have_ratios { without(channel, drawn) } else { drawn }
    drift_ratio = if conditions.have_ratios and neighbors is :only(_) {
      DriftRatio { counts: rng.between(1, 5), per_counts: rng.between(1, 5) }
    } else {
      pad.drift_ratio
    }

    lent_noise = if size == 1 or neighbors == :only([]) { 0 } else { conditions.width }
    borrowed_noise = (lent_noise * drift_ratio.counts).ceil_div(drift_ratio.per_counts)
    Sensor {
      direction: Direction.all[rng.below(3)],
      threshold: release + spread + borrowed_noise + rng.between(1, 3),
      release,
      noise: spread + rng.below(3),
      neighbors,
      drift_ratio,
    }
  })

  var tracker = Tracker.new(sensors, conditions.timing)
  for readings in random_samples(edit rng, size).first_items(rng.between(1, 100)) {
    _ = tracker.update(readings.map(raw => 3 * raw))
  }

  tracker
}

fn baseline_of(tracker: Tracker, channel: Int) -> Int {
  tracker.baseline(channel) else panic("a used tracker has had a sample")
}

fn distance_to_band(baseline: Int, low: Int, width: Int) -> Int {
  (baseline - baseline.clamp(low, low + width)).abs()
}

fn rests_across_threshold(tracker: Tracker, channel: Int, low: Int, width: Int) -> Bool {
  nearest = distance_to_band(baseline_of(tracker, channel), low, width)
  tracker.activity(channel) == :resting
    and nearest < tracker.sensors[channel].threshold <= nearest + width
}

type Noise = random | alternating

// Noise that repeats can hold a band across a threshold for good, as the last tests show. So those
// samples don't count toward the time allowed, and only random noise has to get past them.
fn expect_to_recover(conditions: Conditions, noise: Noise, edit rng: random.Rng) {
  width = conditions.width
  var tracker = used_tracker(conditions, edit rng)
  sensors = copy tracker.sensors
  starts = List.filled_by(sensors.size, at => {
    furthest = if rng.chance(0.2) { 1_000_000 } else { sensors[at].threshold + width + 2 }
    baseline_of(tracker, at) + rng.between(-furthest, furthest)
  })

  // A baseline is rounded, and so is the edge of a band that drifts.
  rounding = if conditions.quarters == 0 { 0 } else { 1 }
  var time_left = sensors.map(sensor => time_allowed(conditions, sensor))

  // A band that's held there may slip past the threshold, too briefly to settle or be debounced.
  pause = max(conditions.timing.settle, conditions.timing.debounce)
  var paused_until = sensors.map(_ => 0)
  for done in 0..4 * (time_left.max() else 0) {
    lows = starts.map(start => start + conditions.drift_after(done))
    readings = List.filled_by(
      lows.size,
      at => lows[at] + match noise {
        :random => rng.between(0, width)
        :alternating => (done + at) % 2 * width
      },
    )

    for at, low in lows {
      if rests_across_threshold(tracker, at, low, width) { paused_until[at] = done + pause }
      if done >= paused_until[at] { time_left[at] -= 1 }
    }

    for at, measured in tracker.update(readings).measurements {
      if time_left[at] > 0 { continue }
      expect measured.activity == :resting
      expect distance_to_band(measured.baseline, lows[at], width) <= rounding
    }
  }

  if noise == :random { expect time_left.all(left => left <= 0) }
}

test "noisy sensors that drift together recover in time" (seed: Int, noise: Noise) {
  var rng = random.new(seed)
  conditions = random_conditions(edit rng)
  expect_to_recover(conditions, noise, edit rng)
}

// Sensors that list each other can't all drift at ratios that are drawn at random, so none drifts.
test "sensors that borrow each other's noise at a ratio recover in time" (seed: Int, noise: Noise) {
  var rng = random.new(seed)
  conditions = Conditions { ..random_conditions(edit rng), quarters: 0, have_ratios: true }
  expect_to_recover(conditions, noise, edit rng)
}

// A limit of 0 would rightly leave an error that's below the threshold, so this allows some drift.
test "whatever came before, sensors that are left alone end up resting at zero" (seed: Int) {
  var rng = random.new(seed)
  var tracker = random_tracker(edit rng, 1)
  if each(false, true) { tracker = with_ratios(tracker, edit rng) }
  for readings in random_samples(edit rng, tracker.sensors.size) { _ = tracker.update(readings) }

  quiet = tracker.sensors.map(_ => rng.below(61) - 30)
  for measurement in hold(edit tracker, quiet, 200).measurements {
    expect measurement.activity == :resting and measurement.corrected == 0
  }
}

// Starts every channel at 0, and returns the least error that channel 0 shows after that.
fn least_error(sensors: [Sensor], with_timing: Timing, read: fn(Int) -> List<Int>) -> Int {
  var tracker = at_zero(sensors, with_timing), least = Int.max_value()
  for sample in 0..5000 {
    least = min(least, tracker.update(read(sample)).measurements[0].corrected.abs())
  }

  least
}

test "a wrong start that looks like a load lasts if there's more noise than the setting" {
  sensor = Sensor { ..pad, direction: :either }
  expect least_error([sensor], timing, sample => [-300 + sample % 2 * 6]) == 3
  expect least_error([sensor], timing, sample => [-300 + sample % 2 * 7]) == 293
}

test "drift while a channel settles counts as noise" {
  expect least_error([Sensor { ..pad, noise: 1 }], timing, sample => [300 + sample / 4]) == 0
  expect least_error([Sensor { ..pad, noise: 0 }], timing, sample => [300 + sample / 4]) == 300
}

test "noise that spans from the release level to the threshold looks like tapping" {
  expect least_error([Sensor { ..pad, release: 43 }], timing, sample => [50 - sample % 2 * 6]) == 3
  expect least_error([Sensor { ..pad, release: 44 }], timing, sample => [50 - sample % 2 * 6]) == 44
}

test "narrower noise looks like tapping if a neighbor's is borrowed on top of it" {
  count_a_sample = with_limit(timing, 1, 1)
  release = each(42, 43)
  sensors = [Sensor { ..pad, release }, pad]
  expect least_error(sensors, count_a_sample, sample => [50 - sample % 2 * 6, 1 - sample % 2])
    == if release == 42 { 2 } else { 44 }
}

test "a neighbor's opposite noise can hold an error across the threshold" {
  expect least_error([alone, pad], timing, sample => [-53 + sample % 2 * 6, 3 - sample % 2 * 6])
    == 0
  expect least_error([pad, pad], timing, sample => [-53 + sample % 2 * 6, 3 - sample % 2 * 6]) == 47
}

test "a neighbor's opposite hum can hold an error on either side, even with random noise on top" {
  sign = each(1, -1)
  var rng = random.new(1)
  samples = List.filled_by(5000, sample => {
    hum = sample % 2 * 5
    [sign * (53 - hum - rng.below(2)), sign * (hum - 2 - rng.below(2))]
  })

  expect least_error([pad, pad], Timing { ..timing, debounce: 2 }, sample => samples[sample]) == 47
}

test "drift at just the pace that's followed can hold an error across the threshold" {
  sensor = Sensor { ..pad, noise: 9 }
  pace = each(3, 5)
  expect least_error([sensor], timing, sample => [-53 + sample % 2 * 6 - sample / pace]) == 0
  expect least_error([sensor], timing, sample => [-53 + sample % 2 * 6 - sample / 4]) == 46
}
