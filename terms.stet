// The terms that claims are written in. They read a tracker's state and use its units, but call
// none of the code that makes its decisions, so that one slip can't change both.

part of baseline

// How far a reading is from a channel's baseline, in the direction of its sensor. It's 0 if the
// channel has no baseline.
spec fn Tracker.signal(self, channel: Int, raw: Int) -> Int {
  baseline = @baseline(channel) else return 0
  signal_of(raw - baseline, @sensors[channel])
}

spec fn signal_of(deviation: Int, sensor: Sensor) -> Int {
  match sensor.direction {
    :up => deviation
    :down => -deviation
    :either => deviation.abs()
  }
}

// How many more samples a channel's mark covers. It's none for one that lasts until it's freed.
spec fn Tracker.marked_for(self, channel: Int) -> Int? {
  match @marks.get(channel) else :unmarked {
    :unmarked => 0
    :until_freed => none
    :lasting(left) => left
  }
}

// Whether a mark covers a channel's next sample.
spec fn Tracker.is_in_use(self, channel: Int) -> Bool { @marked_for(channel) != 0 }

// Whether two trackers are the same, apart from one channel's mark.
spec fn differ_in_mark(before: Tracker, after: Tracker, channel: Int) -> Bool {
  differ_in_marks(before, after)
    and every other, mark in before.marks { other == channel or after.marks[other] == mark }
}

spec fn differ_in_marks(before: Tracker, after: Tracker) -> Bool {
  after.sensors == before.sensors
    and after.timing == before.timing
    and after.channels == before.channels
    and after.pools == before.pools
}

// Whether a reading could be cause for `update` to re-zero a channel, for this reason.
spec fn Tracker.has_cause(self, channel: Int, raw: Int, reason: Reason) -> Bool {
  sensor = @sensors.get(channel) else return false
  if @is_in_use(channel) and reason != :first_reading { return false }
  match reason {
    :first_reading => @baseline(channel) is none
    :stuck => @activity(channel) == :stuck and @signal(channel, raw) > sensor.release
    :wrong_side => @activity(channel) == :resting and @signal(channel, raw) <= -sensor.threshold
    :requested => false
  }
}

spec fn pending_of(channel: Channel?) -> Int { (channel?.zero.pending else 0).abs() }

// Where a channel's zero point is, in parts of a count. Its baseline is less than a count from
// that.
spec fn Tracker.position(self, channel: Int) -> Int {
  state = (@channels.get(channel) else none) else return 0
  state.zero.position(@timing.drift_limit)
}

// Whether a reading finds a channel resting and not in use, and is less than a threshold away on
// either side.
spec fn Tracker.is_at_rest(self, channel: Int, raw: Int) -> Bool {
  @baseline(channel) is some(baseline)
    and @activity(channel) == :resting
    and not @is_in_use(channel)
    and (raw - baseline).abs() < @sensors[channel].threshold
}

// The most that an empty sensor is taken to show, in counts.
spec fn Tracker.margin(self, channel: Int) -> Int {
  sensor = @sensors.get(channel) else return 0
  limit = @timing.drift_limit
  max(sensor.release, sensor.noise + limit.counts.ceil_div(limit.per_samples))
}

// Whether a reading is more than the margin from a position, in whole counts, toward a load.
spec fn Tracker.is_beyond_margin(self, position: Int, channel: Int, raw: Int) -> Bool {
  count = parts_per_count(@timing.drift_limit)
  @sensors.get(channel) is some(sensor)
    and signal_of(raw * count - position, sensor) >= (@margin(channel) + 1) * count
}

spec fn Tracker.limit(self, gap: Int) -> Int {
  gap.clamp(-parts_per_sample(@timing.drift_limit), parts_per_sample(@timing.drift_limit))
}

// The step from a zero point toward a channel's reading, if that channel is at rest.
spec fn Tracker.step(self, zero: Int, channel: Int, raw: Int) -> Int? {
  if @is_at_rest(channel, raw) {
    @limit(raw * parts_per_count(@timing.drift_limit) - zero)
  } else {
    none
  }
}

spec fn Tracker.pool_of(self, channel: Int) -> Pool { @pools.pool_of(channel) }

spec fn Tracker.lead_of(self, channel: Int) -> Lead { @pools.lead_of(channel) }

spec fn Tracker.ledger_of(self, channel: Int) -> Ledger? { @pools.ledger_of(channel) }

spec fn Tracker.has_lead(self, channel: Int) -> Bool {
  @lead_of(channel).ahead != 0 or @lead_of(channel).ahead_when_lent != 0
}

// It's none for a channel that borrows count for count.
spec fn Tracker.ratio(self, channel: Int) -> DriftRatio? { uneven_ratio(try @sensors.get(channel)) }

// Whether every channel has just been zeroed, and every empty level started from there.
spec fn Tracker.is_just_zeroed(self) -> Bool {
  every at in 0..@sensors.size {
    @baseline(at) is some(baseline)
      and @channels[at] == Channel(baseline)
      and @owed(at) == 0
      and (if @pools.borrowers[at] is :from_everyone(lead) {
        lead == Lead(in_parts(baseline, @timing.drift_limit))
      })
      and every level in @pool_of(at).levels { is_afresh(level, @position(level.channel)) }
  }
}

// Whether an empty level has just started afresh from a zero point, along with its timeout.
spec fn is_afresh(level: EmptyLevel, zero: Int) -> Bool {
  level.position == level.last_lent == level.unfollowed == zero and level.idle_for == 0
}

// Whether a reading is at most this many whole counts from a position, on either side.
spec fn Tracker.is_within(self, counts: Int, position: Int, raw: Int) -> Bool {
  count = parts_per_count(@timing.drift_limit)
  (raw * count - position).abs() < (counts + 1) * count
}

// Whether a neighbor has an empty level, and a new baseline would be within its margin of it.
spec fn Tracker.keeps_level(self, level: EmptyLevel, baseline: Int) -> Bool {
  @baseline(level.channel) is not none
    and @is_within(@margin(level.channel), level.position, baseline)
}

// Whether a neighbor is at rest within its noise of the empty level at which it last lent.
spec fn Tracker.shows_no_drift(self, level: EmptyLevel, raw: Int) -> Bool {
  @is_at_rest(level.channel, raw)
    and @is_within(@sensors[level.channel].noise, level.last_lent, raw)
}

// An empty level, without whatever the neighbor's reading shows to have been the borrower's signal.
spec fn Tracker.without_signal(self, level: EmptyLevel, raw: Int) -> Int {
  if not @shows_no_drift(level, raw) { return level.position }
  shown = raw * parts_per_count(@timing.drift_limit) - level.unfollowed
  level.unfollowed + borne_out(level.position - level.unfollowed, shown)
}

spec fn borne_out(amount: Int, shown: Int) -> Int {
  max(min(amount, shown), 0) + min(max(amount, shown), 0)
}

// Whether a neighbor's reading is held back after a whole timeout in which it couldn't lend.
spec fn Tracker.is_overdue(self, level: EmptyLevel, raw: Int) -> Bool {
  level.idle_for >= @timing.stuck_timeout
    and @is_at_rest(level.channel, raw)
    and @is_beyond_margin(@without_signal(level, raw), level.channel, raw)
}

// The empty level that a neighbor's reading is judged from.
spec fn Tracker.judged_from(self, level: EmptyLevel, raw: Int) -> Int {
  if @is_overdue(level, raw) { @position(level.channel) } else { @without_signal(level, raw) }
}

// What a neighbor lends in a sample. It's none unless that neighbor is at rest and isn't held back.
spec fn Tracker.lent(self, level: EmptyLevel, readings: [Int]) -> Int? {
  raw = try readings.get(level.channel)
  position = @judged_from(level, raw)
  if @is_beyond_margin(position, level.channel, raw) {
    none
  } else {
    @step(position, level.channel, raw)
  }
}

spec fn Tracker.has_lender(self, channel: Int, readings: [Int]) -> Bool {
  any level in @pool_of(channel).levels { @lent(level, readings) is not none }
}

// What a channel is owed, in its ledger's shares.
spec fn Tracker.owed(self, channel: Int) -> Int { @ledger_of(channel)?.owed else 0 }

// Whether a zero point's step toward a channel's reading makes just this progress.
spec fn Tracker.makes(self, progress: Progress, zero: Int, channel: Int, raw: Int) -> Bool {
  gap = raw * parts_per_count(@timing.drift_limit) - zero - progress.step
  @step(zero, channel, raw) == progress.step and progress.gap == gap.clamp(-max_amount, max_amount)
}

// Whether all of a channel's lenders make this progress. If none lends, it has to be none.
spec fn Tracker.lends_alike(self, lent: Progress, channel: Int, readings: [Int]) -> Bool {
  (@has_lender(channel, readings) or lent == Progress { step: 0, gap: 0 })
    and every level in @pool_of(channel).levels {
      if @lent(level, readings) is not none and readings.get(level.channel) is some(raw) {
        @makes(lent, @judged_from(level, raw), level.channel, raw)
      }
    }
}

spec fn is_logged(reported: Report, channel: Int) -> Bool {
  any entry in reported.rezeroings { entry.channel == channel }
}

spec fn is_between(value: Int, from: Int, to: Int) -> Bool {
  from <= value <= to or to <= value <= from
}

spec fn distance_outside(value: Int, low: Int, high: Int) -> Int {
  max(max(low - value, value - high), 0)
}

spec fn move_of(before: Tracker, after: Tracker, channel: Int) -> Int {
  after.position(channel) - before.position(channel)
}

spec fn Tracker.moved(self, zero: Int, step: Int) -> Int {
  furthest = max_reading * parts_per_count(@timing.drift_limit)
  (zero + step).clamp(-furthest, furthest)
}

// What a channel would read with no load, in parts, once it has drifted by this many counts.
spec fn Tracker.unloaded(self, channel: Int, drift: Int) -> Int {
  @position(channel) + drift * parts_per_count(@timing.drift_limit)
}

// Whether a channel lists its neighbors and is at rest, so that their empty levels move as it does.
spec fn Tracker.is_followed(self, channel: Int, readings: [Int]) -> Bool {
  readings.get(channel) is some(raw)
    and @is_at_rest(channel, raw)
    and @sensors[channel].neighbors is :only(_)
}

// Whether a channel lends, where its empty level is its real zero point.
spec fn Tracker.lends(self, channel: Int, readings: [Int]) -> Bool {
  readings.get(channel) is some(raw)
    and @is_at_rest(channel, raw)
    and not @is_beyond_margin(@position(channel), channel, raw)
}

// Whether a channel that was at rest still is, but is now beyond its margin from its trail.
spec fn Tracker.jumps(self, channel: Int, raw: Int) -> Bool {
  @is_at_rest(channel, raw)
    and @lead_of(channel).trail is some(trail)
    and not @is_within(@margin(channel), trail.expected, raw)
}

// It does unless the channel has a jump still to catch up with.
spec fn Tracker.has_true_trail(self, channel: Int) -> Bool {
  if @lead_of(channel).trail is some(trail) { trail.zero_after_jumps == @position(channel) }
}

// Whether each neighbor that shows no drift still bears out all of a channel's new lead.
spec fn Tracker.is_lead_borne_out(self, channel: Int, readings: [Int]) -> Bool {
  Lead { ahead, ahead_when_lent: settled, .. } = @lead_of(channel)
  every level in @pool_of(channel).levels {
    if readings.get(level.channel) is some(raw) and @shows_no_drift(level, raw) {
      shown = raw * parts_per_count(@timing.drift_limit) - @without_signal(level, raw)
      borne_out(ahead - settled, shown - settled) == ahead - settled
    }
  }
}

// Whether a channel has a lead, or is about to get one.
spec fn needs_lead(now: Tracker, channel: Int, readings: [Int]) -> Bool {
  now.has_lead(channel)
    or (readings.get(channel) is some(own)
      and now.is_at_rest(channel, own)
      and now.sensors[channel].neighbors is :everyone
      and not now.has_lender(channel, readings))
}

// Whether each re-zeroing gave another channel its true baseline back, as on the wrong side.
spec fn only_restores_neighbors(start: Tracker, channel: Int, reported: Report) -> Bool {
  every entry in reported.rezeroings {
    entry.channel != channel and start.baseline(entry.channel) == entry.to
  }
}
