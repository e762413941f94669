// Checks that borrowing leaves a load its true weight, whoever lists whom. The answers come from
// how the readings were made, and not from a model of the tracker.

import baseline { DriftLimit, DriftRatio, Sensor, Timing, Tracker }
import random
import ./drawn { random_neighbors }
import ./helpers { at_zero, hold, started }

const load = 100_000
const busy_samples = 300

// No error that can build up in these tests is enough to change an activity or cause a re-zeroing.
const scale = Sensor { direction: :up, threshold: 10_000, release: 5000, noise: 0 }

// Every baseline starts at 0.
fn random_scales(edit rng: random.Rng) -> Tracker {
  size = rng.between(2, 7)
  sensors =
    List.filled_by(size, _ => Sensor { ..scale, neighbors: random_neighbors(edit rng, size) })
  at_zero(sensors, Timing {
    drift_limit: DriftLimit { counts: rng.between(1, 4), per_samples: rng.between(1, 5) },
    stuck_timeout: 10_000,
    settle: 5,
    debounce: rng.between(1, 3),
  })
}

fn neighbors_of(tracker: Tracker, channel: Int) -> List<Int> {
  match tracker.sensors[channel].neighbors {
    :everyone => List.filled_by(tracker.sensors.size, at => at)
    :only(listed) => listed
  }
}

fn move_some_loads(edit loads: List<Int>, edit rng: random.Rng) {
  for edit weight in loads {
    if rng.chance(0.1) { weight = load - weight }
  }
}

// How far a scale that lists its neighbors has followed the drift, in counts times `per_samples`.
// For each channel, it has where that was when the channel last lent, and how much came at rest
// since.
data Followed {
  position: Int = 0,
  last_lent: List<Int>,
  at_rest: List<Int>,
  is_mistaken: Bool = false,
}

// Drift that has gone back is mistaken for a signal, if a neighbor returns just where it last lent.
fn Followed.advance(edit self, drift: Int, is_at_rest: Bool, lenders: [Int], limit: DriftLimit) {
  target = drift * limit.per_samples
  @is_mistaken = @is_mistaken or lenders.any(other => {
    (target - @last_lent[other]).abs() < limit.per_samples
      and @at_rest[other] * (target - @position) < 0
  })

  step = (target - @position).clamp(-limit.counts, limit.counts)
  @position += step
  if is_at_rest { @at_rest = @at_rest.map(so_far => so_far + step) }
  for other in lenders {
    @last_lent[other] = @position
    @at_rest[other] = 0
  }
}

// Each scale has a twin that's never loaded, and that skips the samples in which drift can't be
// seen.
test "where all drift alike, a baseline moves as it would with no load" (seed: Int) {
  var rng = random.new(seed)
  var tracker = random_scales(edit rng)
  var twins = tracker.sensors.map(_ => started([0], scale, tracker.timing))
  var loads = tracker.sensors.map(_ => 0), drift = 0
  var followed = loads.map(_ => Followed { last_lent: loads, at_rest: loads })
  for _ in 0..busy_samples {
    drift += rng.between(-1, 1)
    move_some_loads(edit loads, edit rng)
    at_rest = List.filled_by(loads.size, at => loads[at] == 0 and tracker.activity(at) == :resting)
    for at, measured in tracker.update(loads.map(weight => weight + drift)).measurements {
      lenders = neighbors_of(tracker, at).filter(other => at_rest[other])
      if at_rest[at] or not lenders.is_empty() {
        _ = twins[at].update([drift])
        if tracker.sensors[at].neighbors is :only(_) {
          followed[at].advance(drift, at_rest[at], lenders, tracker.timing.drift_limit)
        }
      }

      expect followed[at].is_mistaken or measured.baseline == twins[at].baseline(0)
    }
  }
}

test "whatever its neighbors went through, a load has its weight once they're left alone" (
  seed: Int,
) {
  var rng = random.new(seed)
  var tracker = random_scales(edit rng)
  var loads = tracker.sensors.map(_ => 0)
  for _ in 0..busy_samples {
    move_some_loads(edit loads, edit rng)
    loads[0] = load
    _ = tracker.update(loads.map(weight => weight + rng.between(-20, 20)))
  }

  drift = rng.between(-20, 20)
  quiet = List.filled_by(loads.size, at => if at == 0 { load + drift } else { drift })
  weight = hold(edit tracker, quiet, 2 * busy_samples).measurements[0].corrected
  has_neighbor = neighbors_of(tracker, 0).any(other => other != 0)
  expect weight == if has_neighbor { load } else { load + drift }
}

// Channel 0 lists all the others, at a ratio of up to 5 to 1 either way.
fn scales_at_ratio(edit rng: random.Rng) -> Tracker {
  drawn = random_scales(edit rng)
  var sensors = copy drawn.sensors
  sensors[0] = Sensor {
    ..scale,
    neighbors: :only(List.filled_by(sensors.size - 1, at => at + 1)),
    drift_ratio: DriftRatio { counts: rng.between(1, 5), per_counts: rng.between(1, 5) },
  }

  at_zero(sensors, drawn.timing)
}

// The load comes and goes, and drift often outruns the limit. Neighbors may each drift their own
// way, except at n for n, where a lender that outruns the limit can leave an error.
test "a sensor that drifts at its ratio has its load's weight once readings are still" (seed: Int) {
  var rng = random.new(seed)
  var tracker = scales_at_ratio(edit rng)
  DriftRatio { counts, per_counts } = tracker.sensors[0].drift_ratio
  are_alike = counts == per_counts or rng.chance(0.5)
  var drifts = List.filled(tracker.sensors.size - 1, 0), weight = 0, own = 0
  for _ in 0..rng.between(1, 100) {
    shared = rng.between(-3, 3)
    for edit drift in drifts {
      drift += if are_alike { shared } else { rng.between(-3, 3) }
    }

    if rng.chance(0.1) { weight = load - weight }
    own = (drifts.sum() * counts).floor_div(drifts.size * per_counts)
    _ = tracker.update([own + weight] + drifts)
  }

  last = hold(edit tracker, [own + load] + drifts, 3000).measurements[0]
  is_whole = are_alike and per_counts == 1
  expect (last.corrected - load).abs() <= if is_whole { 0 } else { 1 }
}

test "at any ratio, a disturbance that has passed leaves no error in a load" (seed: Int) {
  var rng = random.new(seed)
  var tracker = scales_at_ratio(edit rng)
  var loads = tracker.sensors.map(_ => 0)
  for _ in 0..busy_samples {
    move_some_loads(edit loads, edit rng)
    loads[0] = load
    _ = tracker.update(loads.map(weight => weight + rng.between(-20, 20)))
  }

  quiet = List.filled_by(loads.size, at => if at == 0 { load } else { 0 })
  expect hold(edit tracker, quiet, 3000).measurements[0].corrected == load
}
