// That where all borrow from everyone, a borrowed move is one that a lender's own zero point made.

part of baseline

// Where all borrow from everyone, any other channel that isn't in the log moves only as those that
// lend do. `keeps_true_levels` shows that such a tracker meets the second requirement until one of
// its channels is held back, or is re-zeroed and its empty level is left behind.
fn follows_its_neighbors(edit tracker: Tracker, channel: Size, readings: [Int]) -> Report {
  spec before = old tracker

  proved require channel < readings.size == tracker.sensors.size
    and not tracker.is_at_rest(channel, readings[channel])
  proved require tracker.has_true_levels()

  // It goes the way that one of them went, and no further, so with none it stays where it is.
  claim if succeeds and not is_logged(result, channel) {
    move_of(before, tracker, channel) == 0 or any other in 0..readings.size {
      before.lends(other, readings)
        and is_between(move_of(before, tracker, channel), 0, move_of(before, tracker, other))
    }
  }

  // Nor does it fall short of them all, unless it has reached the end of the range of readings.
  claim if succeeds
      and not is_logged(result, channel)
      and (tracker.baseline(channel) else 0).abs() < (1 << 62) - 1
      and before.has_lender(channel, readings) {
    (any other in 0..readings.size {
      before.lends(other, readings)
        and move_of(before, tracker, other) <= move_of(before, tracker, channel)
    })
      and any other in 0..readings.size {
        before.lends(other, readings)
          and move_of(before, tracker, other) >= move_of(before, tracker, channel)
      }
  }

  traced = update_pool(edit tracker, channel, readings)
  spec shown = before.offers(traced.sample).map(offer => offer.rest?.drift)
  spec drift = traced.drifts[channel]
  prove every other, lent in shown {
    if lent is some(own) { move_of(before, tracker, other) == own }
  } by {
    if before.channels[other] is some(state) {
      moves_by_own_drift(
        state,
        traced.sample[other],
        before.is_in_use(other),
        traced.drifts[other],
        before.sensors[other],
        before.timing,
      )
    }
  }

  prove every other, level in before.pool_of(channel).levels {
    level.channel == other
      and before.lent(level, readings)
        == if before.lends(other, readings) { shown[other] } else { none }
  }

  proof {
    if before.channels[channel] is some(state) {
      moves_by_step(state.zero, drift, before.timing.drift_limit)
    }
  }

  traced.reported
}

fn keeps_true_levels(sensors: [Sensor], timing: Timing, calls: [Call]) -> ProofOnly<Bool> {
  proved require every sensor in sensors { sensor.neighbors == :everyone }
  claim if succeeds { result }

  var tracker = Tracker.new(sensors, timing)
  spec var kept_together = true
  for call in calls {
    // A channel that's held back follows its own readings, and leaves its empty level behind too.
    invariant if kept_together { tracker.has_true_levels() }

    spec before = tracker
    match call {
      :sample(readings) => {
        traced = update_true_levels(edit tracker, readings)
        spec kept_together = kept_together
          and before.holds_none_back(readings)
          and leaves_none_behind(traced, before, tracker)
      }
      :tare(channel, baseline) => {
        _ = tracker.rezero(channel, baseline)
        spec kept_together = kept_together
          and not is_left_behind(before.pools.overall.levels[channel], before, tracker)
      }
      :marking(marking) => marking.apply(edit tracker)
    }
  }

  proof_only(if kept_together { tracker.has_true_levels() })
}

// Whether all borrow from everyone with no lead, and each empty level is at its channel's real zero
// point.
spec fn Tracker.has_true_levels(self) -> Bool {
  every at, level in @pools.overall.levels {
    @sensors[at].neighbors == :everyone
      and not @has_lead(at)
      and (@baseline(at) is none or level.position == level.unfollowed == @position(at))
  }
}

// Whether a channel's zero point is within its margin of an empty level, but not at it. If it has
// just been re-zeroed, that leaves the empty level behind.
spec fn is_left_behind(level: EmptyLevel, before: Tracker, after: Tracker) -> Bool {
  before.keeps_level(level, after.baseline(level.channel) else 0)
    and level.position != after.position(level.channel)
}

spec fn leaves_none_behind(traced: Trace, before: Tracker, after: Tracker) -> Bool {
  every at, level in traced.pools.overall.levels {
    not (is_logged(traced.reported, at) and is_left_behind(level, before, after))
  }
}

spec fn Tracker.holds_none_back(self, readings: [Int]) -> Bool {
  every at, raw in readings {
    if @is_at_rest(at, raw) { @lends(at, readings) }
  }
}
