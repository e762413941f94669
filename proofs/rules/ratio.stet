// That a sensor with a drift ratio weighs true.

part of baseline

// Take a tracker whose channels have all just been zeroed. Each later sample comes with how far
// they've drifted since, which may outrun the limit. A channel with a ratio may be loaded or marked
// at any time, but isn't re-zeroed, and its neighbors lend throughout. Once it has been loaded for
// long enough with the drift still at `last`, its baseline is within a count of the true one.
fn weighs_true_at_ratio(
  edit tracker: Tracker,
  channel: Size,
  course: Course,
  samples: [(Step, Drifted)],
  last: Drifted,
) -> ProofOnly<Bool> {
  proved require tracker.can_take(course, channel) and course.allows(last)
  claim if succeeds { result }

  start = copy tracker
  spec limit = tracker.timing.drift_limit
  spec var kept_to_ratio = true
  spec var still_for = 0
  for (Step { markings, readings }, drifted) in samples {
    invariant if kept_to_ratio {
      is_on_course(start, tracker, channel, course)
        and course.has_closed(
          standing(start, tracker, channel),
          last,
          still_for * parts_per_sample(limit),
          limit,
        )
    }

    apply_all(edit tracker, markings)
    spec before = tracker
    reported = update_at_ratio(edit tracker, start, channel, course, readings, drifted)
    spec kept_to_ratio = kept_to_ratio
      and not is_logged(reported, channel)
      and course.allows(drifted)
      and shows_drift(start, before, channel, readings, drifted)
    spec is_still = drifted == last and not before.is_at_rest(channel, readings[channel])
    proof {
      if kept_to_ratio {
        closes_in(
          course,
          standing(start, before, channel),
          standing(start, tracker, channel),
          last,
          still_for * parts_per_sample(limit),
          limit,
        )
      }
    }

    spec still_for = if is_still { still_for + 1 } else { 0 }
  }

  spec is_due = kept_to_ratio and course.is_long_enough(still_for * parts_per_sample(limit), limit)
  proof {
    if is_due and tracker.channels[channel] is some(state) {
      ends_true(
        course,
        standing(start, tracker, channel),
        last,
        still_for * parts_per_sample(limit),
        start.baseline(channel) else 0,
        state.zero,
        limit,
      )
    }
  }

  proof_only(
    if is_due {
      start.baseline(channel) is some(from)
        and tracker.baseline(channel) is some(to)
        and (to - from - last.own).abs() <= 1
    }
  )
}

// A noiseless sensor's drift beside its neighbors', in counts. Theirs stays within `furthest` of
// where it began, and its own is at its ratio to that, rounded to a whole count. It's rounded down
// if `rounding` is 0, up if that's `per_counts - 1`, and somewhere between for the others.
data Course { ratio: DriftRatio, furthest: Int where 0 <= it <= 1 << 40, rounding: Size }
  where rounding < ratio.per_counts

data Drifted { own: Int, neighbors: Int }

spec fn Course.allows(self, drifted: Drifted) -> Bool {
  exact = drifted.neighbors * @ratio.counts + @rounding
  drifted.neighbors.abs() <= @furthest
    and 0 <= exact - drifted.own * @ratio.per_counts < @ratio.per_counts
}

// No such drift can take a baseline to the end of the range of readings.
spec fn Tracker.can_take(self, course: Course, channel: Int) -> Bool {
  @ratio(channel) == course.ratio
    and @pool_of(channel).levels.size > 0
    and @is_just_zeroed()
    and every at in 0..@sensors.size { (@baseline(at) else 0).abs() <= 1 << 61 }
}

// Whether every neighbor lends and shows its drift, and the channel shows its own if it's at rest.
spec fn shows_drift(
  start: Tracker,
  now: Tracker,
  channel: Int,
  readings: [Int],
  drifted: Drifted,
) -> Bool {
  count = parts_per_count(now.timing.drift_limit)
  own = readings.get(channel) else return false
  (if now.is_at_rest(channel, own) { own * count == start.unloaded(channel, drifted.own) })
    and every level in now.pool_of(channel).levels {
      now.lent(level, readings) is not none
        and readings.get(level.channel) is some(raw)
        and raw * count == start.unloaded(level.channel, drifted.neighbors)
    }
}

// `allowed` is how far the limit lets a zero point go in the time, in parts. The neighbors' empty
// levels may have to cross the whole course, and then the channel may have to cross its own.
spec fn Course.is_long_enough(self, allowed: Int, limit: DriftLimit) -> Bool {
  @left_to_take(allowed, limit) <= 0
}

spec fn Course.left_to_take(self, allowed: Int, limit: DriftLimit) -> Int {
  spare = max(allowed - 2 * @reach(limit) - parts_per_sample(limit), 0)
  2 * @own_reach(limit) - spare * @ratio.per_counts
}

// How far the neighbors may drift, in parts.
spec fn Course.reach(self, limit: DriftLimit) -> Int { @furthest * parts_per_count(limit) }

// How far the channel may, with a count for rounding, in its ledger's shares.
spec fn Course.own_reach(self, limit: DriftLimit) -> Int {
  @reach(limit) * @ratio.counts + parts_per_count(limit) * @ratio.per_counts
}
