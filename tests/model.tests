// Compares the tracker with a slow model, which keeps whole histories in place of counters.

import baseline {
  Activity, Change, DriftLimit, DriftRatio, Measurement, Reason, Report, Rezeroing, Sensor, Tare,
  Timing, Tracker,
}
import random
import ./drawn {
  large_samples, large_tracker, or_largest, random_samples, random_tracker, with_ratios,
}
import ./helpers { max_reading }

const widest_gap = i128(1) << 114

data ModelChannel {
  baseline: Int,
  // Drift that's still short of a count, which is 65,536 times the limit's number of samples.
  pending: Int = 0,
  activity: Activity = :resting,
  // Every signal since the channel last came to rest or left it.
  signals: List<Int> = [],
  // Whether it was in use in each sample, from the one in which it last came to rest or left it.
  uses: List<Bool> = [],
  // The readings in a row that have put the baseline in doubt, split into steady runs.
  runs: List<List<Int>> = [],
}

fn ModelChannel.signal(self, reading: Int, sensor: Sensor) -> Int {
  match sensor.direction {
    :up => reading - @baseline
    :down => @baseline - reading
    :either => max(reading - @baseline, @baseline - reading)
  }
}

fn ModelChannel.shown_drift(self, reading: Int, sensor: Sensor, limit: DriftLimit) -> i128? {
  if @activity != :resting or (reading - @baseline).abs() >= sensor.threshold { return none }
  wanted = i128(reading - @baseline) * limit.per_samples * 65_536 - @pending
  limited(wanted, limit.counts * 65_536)
}

fn limited(value: i128, most: i128) -> i128 { max(-most, min(value, most)) }

// The baseline trails the exact zero point, and moves only to get within a count of it.
fn ModelChannel.drift_by(edit self, drift: i128, limit: DriftLimit) {
  count = i128(limit.per_samples) * 65_536
  exact = limited(count * @baseline + @pending + drift, count * max_reading)
  @baseline += Int((exact - count * @baseline) / count)
  @pending = Int(exact - count * @baseline)
}

// Returns a new baseline, if the readings now call for one.
fn ModelChannel.doubt(edit self, reading: Int, sensor: Sensor, timing: Timing) -> (Int, Reason)? {
  signal = @signal(reading, sensor)
  is_wrong_side = @activity == :resting and signal <= -sensor.threshold
  is_released = (@signals + [signal]).last_items(timing.debounce)
      .count(each => each <= sensor.release)
    == timing.debounce
  is_stuck = @activity == :stuck and not is_released
  if not is_wrong_side and not is_stuck {
    @runs.clear()
    return none
  }

  is_overdue = is_wrong_side and @runs.sum(run => run.size) >= timing.stuck_timeout
  fits = @runs.last() is some(last)
    and (is_overdue or last.all(each => (each - reading).abs() <= sensor.noise))
  if fits { @runs[@runs.size - 1].push(reading) } else { @runs.push([reading]) }

  steady = @runs[@runs.size - 1].sorted()
  if steady.size < timing.settle or (is_stuck and signal <= sensor.release) { return none }
  (lowest, highest) = (steady[0], steady[steady.size - 1])
  middle = (lowest + highest).floor_div(2)
  if is_stuck { return (middle, :stuck) }

  most = max(sensor.noise, sensor.release)
  if sensor.direction == :up and highest - middle > most { return (highest - most, :wrong_side) }
  if sensor.direction == :down and middle - lowest > most { return (lowest + most, :wrong_side) }
  (middle, :wrong_side)
}

fn ModelChannel.detect(edit self, reading: Int, is_in_use: Bool, sensor: Sensor, timing: Timing) {
  @signals.push(@signal(reading, sensor))
  latest = @signals.last_items(timing.debounce)
  was_resting = @activity == :resting
  against = latest.count(signal => if was_resting {
    signal >= sensor.threshold
  } else {
    signal <= sensor.release
  })

  if against == timing.debounce {
    @activity = if was_resting { :active } else { :resting }
    @signals.clear()
    @uses.clear()
  }

  @uses.push(is_in_use)
  if @activity != :resting {
    timed = @uses.size - 1 - (@uses.find_last_where(was_in_use => was_in_use) else -1)
    @activity = if timed > timing.stuck_timeout { :stuck } else { :active }
  }
}

// The empty levels that a borrower keeps for its neighbors. Those that borrow from everyone
// share the pool that has no owner.
data ModelPool {
  owner: Int?,
  members: List<Int>,
  levels: List<i128>,
  // Where each was when it last lent or started afresh, and would be but for the owner's rests
  // since.
  last_lent: List<i128>,
  unfollowed: List<i128>,
  // Whether each channel lent, in every sample since it was in use, or a re-zeroing started its
  // empty level afresh.
  has_lent: List<List<Bool>>,
  // What rounding has left out of the averages so far.
  remainder: i128 = 0,
  // The owner's drift so far, and what it would be with no limit, both times its ratio's d.
  taken: i128 = 0,
  earned: i128 = 0,
  // How far a neighbor that never lent would be taken to have drifted, times the ratio's n.
  assumed: i128 = 0,
  // How far each of the latest sample's lenders still had to go, and whether any was within its
  // noise of where it had last lent.
  gaps: List<i128> = [],
  any_shows_no_drift: Bool = false,
}

// How far a channel that borrows from everyone has followed drift that the shared pool hasn't.
data ModelLead {
  ahead_when_lent: i128 = 0,
  // Its step of drift, and its jump, in each sample at rest since anybody lent.
  followed: List<(i128, i128)> = [],
  // While it's at rest, where a reading is expected, and how far its zero point's drift is behind
  // that.
  expected: i128? = none,
  behind: i128 = 0,
}

data Model {
  channels: List<ModelChannel?>,
  pools: List<ModelPool>,
  leads: List<ModelLead>,
  // Whether each channel was at rest in the latest sample.
  at_rest: List<Bool>,
  marks: List<ModelMark?>,
  samples_taken: Int = 0,
}

// `last` is the number of the last sample that it covers. One that has run out is kept.
data ModelMark { last: i128? }

// Whether a channel's mark covers the next sample.
fn Model.is_marked(self, channel: Int) -> Bool {
  @marks[channel] is some(mark) and (mark.last.map(last => last > @samples_taken) else true)
}

fn Model.new(sensors: [Sensor]) -> Model {
  levels = sensors.map(_ => i128(0))
  has_lent = sensors.map(_ => List<Bool>())
  var pools: List<ModelPool> = [
    ModelPool {
      owner: none,
      members: List.filled_by(sensors.size, at => at),
      levels,
      last_lent: levels,
      unfollowed: levels,
      has_lent,
    },
  ]
  for owner, sensor in sensors {
    if sensor.neighbors is :only(members) {
      pools.push(ModelPool {
        owner,
        members,
        levels,
        last_lent: levels,
        unfollowed: levels,
        has_lent,
      })
    }
  }

  Model {
    channels: List.filled(sensors.size, none),
    pools,
    leads: sensors.map(_ => ModelLead {}),
    at_rest: sensors.map(_ => false),
    marks: List.filled(sensors.size, none),
  }
}

fn ModelPool.put(edit self, at: Int, level: i128) {
  @levels[at] = level
  @last_lent[at] = level
  @unfollowed[at] = level
}

// As much of an amount as some evidence bears out.
fn borne_out(amount: i128, evidence: i128) -> i128 {
  if (amount < 0) != (evidence < 0) { 0 } else { limited(amount, evidence.abs()) }
}

fn ModelPool.average(edit self, lent: [i128]) -> i128 {
  greatest = lent.max() else return 0
  @remainder += lent.sum()
  average = min(@remainder.floor_div(lent.size), greatest)
  @remainder -= average * lent.size
  average
}

fn ModelPool.mean_gap(self) -> i128 {
  @gaps.sum(each => limited(each, widest_gap)).floor_div(max(@gaps.size, 1))
}

// `own_gap` is how far the owner's zero point is from its reading after its step. Returns the
// owner's drift, and how far a neighbor that doesn't lend is taken to drift.
fn ModelPool.at_ratio(
  edit self,
  own: i128?,
  own_gap: i128,
  lent: [i128],
  ratio: DriftRatio,
  limit: DriftLimit,
) -> (i128, i128) {
  (n, d) = (ratio.counts, ratio.per_counts)
  average = @average(lent)
  earned_before = @earned
  @earned += n * average
  borrowed = if lent.is_empty() { i128(0) } else { (@earned - @taken) / d }
  would_go_back = (borrowed < 0 and average > 0) or (average < 0 and borrowed > 0)
  drift =
    own else limited(borrowed, if n < d and would_go_back { 0 } else { limit.counts * 65_536 })
  @taken += d * drift
  if own is not none {
    by_gaps = d * limited(own_gap, widest_gap) - n * @mean_gap()
    @earned = [@taken, @earned, @taken + by_gaps].sorted()[1]
  }

  assumed_before = @assumed.floor_div(n)
  @assumed += @earned - earned_before
  (drift, @assumed.floor_div(n) - assumed_before)
}

// `gap` is a reading minus the empty level, in parts.
fn is_beyond_margin(gap: i128, sensor: Sensor, limit: DriftLimit) -> Bool {
  distance = gap.abs() / (i128(limit.per_samples) * 65_536)
  is_toward_load = sensor.direction == :either or (sensor.direction == :up) == (gap > 0)
  is_toward_load
    and distance > sensor.release
    and distance - sensor.noise > limit.counts.ceil_div(limit.per_samples)
}

fn ModelPool.follow(
  edit self,
  readings: [Int],
  shown: [i128?],
  in_use: [Bool],
  channels: [ModelChannel?],
  sensors: [Sensor],
  timing: Timing,
) -> i128 {
  limit = timing.drift_limit
  count = i128(limit.per_samples) * 65_536
  var steps = List<i128?>()
  for at, sensor in sensors {
    reading = count * readings[at]
    if shown[at] is not none and (reading - @last_lent[at]).abs() / count <= sensor.noise {
      @levels[at] =
        @unfollowed[at] + borne_out(@levels[at] - @unfollowed[at], reading - @unfollowed[at])
    }

    latest = @has_lent[at].last_items(min(timing.stuck_timeout, @has_lent[at].size))
    if latest.size == timing.stuck_timeout
        and not latest.has(true)
        and shown[at] is not none
        and is_beyond_margin(reading - @levels[at], sensor, limit)
        and channels[at] is some(state) {
      @put(at, count * state.baseline + state.pending)
    }

    gap = reading - @levels[at]
    lends = shown[at] is not none and not is_beyond_margin(gap, sensor, limit)
    if in_use[at] { @has_lent[at].clear() } else { @has_lent[at].push(lends) }
    steps.push(if lends { some(limited(gap, limit.counts * 65_536)) } else { none })
  }

  lent = @members.filter_map(member => steps[member])
  @gaps = @members.filter_map(at => count * readings[at] - @levels[at] - (try steps[at]))
  @any_shows_no_drift = @members.any(at => {
    steps[at] is not none
      and (count * readings[at] - @last_lent[at]).abs() / count <= sensors[at].noise
  })

  own = if @owner is some(owner) { shown[owner] } else { none }
  (drift, assumed) = if @owner is some(owner)
      and sensors[owner].drift_ratio.counts != sensors[owner].drift_ratio.per_counts {
    zero = channels[owner].map(state => count * state.baseline + state.pending) else 0
    @at_ratio(
      own,
      count * readings[owner] - zero - (own else 0),
      lent,
      sensors[owner].drift_ratio,
      limit,
    )
  } else {
    alike = own else @average(lent)
    (alike, alike)
  }

  for at, step in steps {
    @levels[at] = limited(@levels[at] + (step else assumed), count * max_reading)
    if own is none {
      @unfollowed[at] = limited(@unfollowed[at] + assumed, count * max_reading)
    }

    if step is not none { @put(at, @levels[at]) }
  }

  drift
}

// Returns a resting channel's step of drift, and how far its reading jumped.
fn ModelLead.rest(
  edit self,
  raw: Int,
  channel: ModelChannel,
  sensor: Sensor,
  limit: DriftLimit,
) -> (i128, i128) {
  count = i128(limit.per_samples) * 65_536
  reading = count * raw
  if @expected is none {
    @behind = reading - count * channel.baseline - channel.pending
  }

  surprise = reading - (@expected else reading)
  is_jump = is_beyond_margin(surprise, Sensor { ..sensor, direction: :either }, limit)
  drift = if is_jump { 0 } else { surprise }
  step = limited(@behind + drift, limit.counts * 65_536)
  expected = reading - drift + limited(drift, limit.counts * 65_536)
  @behind = expected - limited(reading - drift - @behind + step, count * max_reading)
  @expected = expected
  (step, surprise - drift)
}

// Returns what the channel is lent, when the shared pool has moved by `step`.
fn ModelLead.borrow(edit self, step: i128, pool: ModelPool, limit: DriftLimit) -> i128 {
  if pool.gaps.is_empty() { return 0 }
  var followed = @followed.sum(each => each.0)
  if pool.any_shows_no_drift or @followed.any(each => each.1 != 0) {
    followed = borne_out(followed, step + pool.mean_gap() - @ahead_when_lent)
  }

  ahead = @ahead_when_lent + followed
  drift = limited(step - ahead + borne_out(ahead, pool.mean_gap()), limit.counts * 65_536)
  @ahead_when_lent = ahead + drift - step
  @followed.clear()
  drift
}

fn Model.restart_pools(edit self, entry: Rezeroing, sensors: [Sensor], limit: DriftLimit) {
  if entry.reason != :requested or entry.from is none {
    @leads[entry.channel] = ModelLead { expected: i128(entry.to) * limit.per_samples * 65_536 }
  }

  both_sides = Sensor { ..sensors[entry.channel], direction: :either }
  for edit pool in @pools {
    is_owner = pool.owner == entry.channel
    is_tare = entry.reason == :requested
    DriftRatio { counts, per_counts } = sensors[entry.channel].drift_ratio
    if is_owner and not (is_tare and counts < per_counts) { pool.earned = pool.taken }
    for at, channel in @channels {
      state = channel else continue
      zero = i128(state.baseline) * limit.per_samples * 65_536 + state.pending
      is_far = entry.from is none or is_beyond_margin(zero - pool.levels[at], both_sides, limit)
      if (at == entry.channel and is_far) or (is_owner and not is_tare and not @at_rest[at]) {
        pool.put(at, zero)
        pool.has_lent[at].clear()
      }
    }
  }
}

fn update_model(edit model: Model, readings: [Int], sensors: [Sensor], timing: Timing) -> Report {
  var report = Report { measurements: [], changes: [], rezeroings: [] }
  in_use = List.filled_by(readings.size, at => model.is_marked(at))
  model.samples_taken += 1
  shown = List.filled_by(readings.size, at => {
    if in_use[at] { return none }
    (try model.channels[at]).shown_drift(readings[at], sensors[at], timing.drift_limit)
  })

  model.at_rest = shown.map(drift => drift is not none)
  var borrowed = readings.map(_ => i128(0))
  for edit pool in model.pools {
    drift = pool.follow(readings, shown, in_use, model.channels, sensors, timing)
    if pool.owner is some(owner) {
      borrowed[owner] = drift
    } else {
      for at, edit lead in model.leads {
        if shown[at] is not none and model.channels[at] is some(state) {
          moves = lead.rest(readings[at], state, sensors[at], timing.drift_limit)
          if pool.gaps.is_empty() { lead.followed.push(moves) }
        } else {
          lead.expected = none
        }

        borrowed[at] = lead.borrow(drift, pool, timing.drift_limit)
      }
    }
  }

  for channel, raw in readings {
    is_in_use = in_use[channel]
    if model.marks[channel]?.last == i128(model.samples_taken) { report.ran_out.push(channel) }
    edit state = model.channels[channel] else {
      model.channels[channel] = ModelChannel { baseline: raw }
      report.rezeroings.push(Rezeroing { channel, from: none, to: raw, reason: :first_reading })
      report.measurements.push(Measurement {
        raw,
        baseline: raw,
        corrected: 0,
        activity: :resting,
        is_in_use,
      })

      continue
    }

    (old_baseline, old_activity) = (state.baseline, state.activity)
    if is_in_use { state.runs.clear() }
    if not is_in_use and state.doubt(raw, sensors[channel], timing) is some((to, reason)) {
      report.rezeroings.push(Rezeroing { channel, from: old_baseline, to, reason })
      state = ModelChannel { baseline: to }
    } else {
      state.detect(raw, is_in_use, sensors[channel], timing)
      state.drift_by(shown[channel] else borrowed[channel], timing.drift_limit)
    }

    (baseline, activity) = (state.baseline, state.activity)
    report.measurements.push(Measurement {
      raw,
      baseline,
      corrected: raw - baseline,
      activity,
      is_in_use,
    })

    if activity != old_activity {
      report.changes.push(Change { channel, from: old_activity, to: activity })
    }
  }

  for entry in report.rezeroings { model.restart_pools(entry, sensors, timing.drift_limit) }
  report
}

fn rezero_model(
  edit model: Model,
  channel: Size,
  baseline: Int,
  sensors: [Sensor],
  limit: DriftLimit,
) -> Tare {
  before = replace(edit model.channels[channel], ModelChannel { baseline })
  rezeroing = Rezeroing { channel, from: before?.baseline, to: baseline, reason: :requested }
  model.restart_pools(rezeroing, sensors, limit)
  from = before?.activity else :resting
  Tare {
    rezeroing,
    change: if from == :resting { none } else { Change { channel, from, to: :resting } },
  }
}

// Marks or frees a channel in both.
fn change_mark(edit tracker: Tracker, edit model: Model, channel: Size, edit rng: random.Rng) {
  if rng.chance(0.4) {
    tracker.free(channel)
    model.marks[channel] = none
    return
  }

  samples: Int? = if rng.chance(0.2) { none } else { or_largest(rng.between(1, 12), edit rng) }
  tracker.mark(channel, samples)
  model.marks[channel] = ModelMark { last: samples.map(count => i128(count) + model.samples_taken) }
}

// Takes a new tracker. Some of its baselines are restored before the first sample, and now and then
// a channel is tared. `marking` is the chance of each call that marks or frees one.
fn expect_to_match(
  take tracker: Tracker,
  samples: [List<Int>],
  marking: F64,
  edit rng: random.Rng,
) {
  var model = Model(tracker.sensors)
  for done, readings in samples {
    for channel in 0..readings.size {
      // A run with no marks draws nothing here, so that the rare run's seed still finds it.
      while marking > 0.0 and rng.chance(marking) {
        change_mark(edit tracker, edit model, channel, edit rng)
      }

      expect tracker.is_marked(channel) == model.is_marked(channel)
    }

    for channel, raw in readings {
      if not rng.chance(if done == 0 { 0.4 } else { 0.01 }) { continue }
      baseline = if rng.chance(0.5) { raw } else { samples[rng.below(samples.size)][channel] }
      expect tracker.rezero(channel, baseline)
        == rezero_model(edit model, channel, baseline, tracker.sensors, tracker.timing.drift_limit)
    }

    expect tracker.update(readings)
      == update_model(edit model, readings, tracker.sensors, tracker.timing)
  }
}

fn expect_small_run_to_match(seed: Int, marking: F64 = 0.0) {
  var rng = random.new(seed)
  tracker = random_tracker(edit rng, 0)
  samples = random_samples(edit rng, tracker.sensors.size)
  expect_to_match(tracker, samples, marking, edit rng)
}

test "every report matches the model's" (seed: Int) { expect_small_run_to_match(seed) }

test "every report matches the model's while marks come and go" (seed: Int) {
  expect_small_run_to_match(seed, each(0.03, 0.3))
}

test "every report matches the model's when sensors have ratios" (seed: Int) {
  var rng = random.new(seed)
  tracker = with_ratios(random_tracker(edit rng, 0), edit rng)
  samples = random_samples(edit rng, tracker.sensors.size)
  expect_to_match(tracker, samples, each(0.0, 0.05), edit rng)
}

test "reports match in a rare run, where a baseline drifts in among unsteady readings" {
  expect_small_run_to_match(982_042_524_797_821_824)
}

// With the largest unit, a channel's readings span the whole range.
test "reports match the model's for large readings and settings" (seed: Int) {
  var rng = random.new(seed)
  unit = if rng.chance(0.25) { 1 << 59 } else { 1 << rng.below(59) }
  drawn = large_tracker(edit rng, unit)
  tracker = if each(false, true) { with_ratios(drawn, edit rng) } else { drawn }
  samples = large_samples(edit rng, tracker.sensors.size, unit)
  expect_to_match(tracker, samples, each(0.0, 0.05), edit rng)
}
