// The steps that prove rules/ratio.stet.

part of baseline

// How far the empty levels and the channel have moved, in parts.
spec data Standing { level: Int, moved: Int, owed: Int }

spec fn standing(start: Tracker, now: Tracker, channel: Int) -> Standing {
  Standing {
    level: if now.pool_of(channel).levels.first() is some(level) {
      level_move(start, level)
    } else {
      0
    },
    moved: move_of(start, now, channel),
    owed: now.owed(channel),
  }
}

spec fn is_on_course(start: Tracker, now: Tracker, channel: Int, course: Course) -> Bool {
  course.holds(standing(start, now, channel), now.timing.drift_limit)
    and now.pool_of(channel).levels.size > 0
    and every level in now.pool_of(channel).levels {
      level_move(start, level) == standing(start, now, channel).level
        and level.unfollowed == level.position
        and level.idle_for == 0
    }
}

// Whether what the channel has taken and is owed adds up to its neighbors' drift, at its ratio, but
// for the rounding of its own readings.
spec fn Course.holds(self, now: Standing, limit: DriftLimit) -> Bool {
  DriftRatio { counts, per_counts } = @ratio
  count = parts_per_count(limit)
  error = now.level * counts - now.moved * per_counts - now.owed
  now.level.abs() <= @reach(limit)
    and (now.moved * per_counts).abs() <= @own_reach(limit)
    and 0 <= error + @rounding * count <= (per_counts - 1) * count
}

spec fn Course.has_closed(
  self,
  now: Standing,
  last: Drifted,
  allowed: Int,
  limit: DriftLimit,
) -> Bool {
  (last.neighbors * parts_per_count(limit) - now.level).abs() <= max(2 * @reach(limit) - allowed, 0)
    and now.owed.abs() <= max(@left_to_take(allowed, limit), @ratio.per_counts - 1)
}

// What a sample in which the channel borrows does to close the gaps.
spec fn Course.closes(
  self,
  now: Standing,
  next: Standing,
  drifted: Drifted,
  limit: DriftLimit,
) -> Bool {
  next.level == now.level + step_to(drifted.neighbors, now.level, limit)
    and if next.level == now.level {
      next.owed.abs()
        <= max(now.owed.abs() - parts_per_sample(limit) * @ratio.per_counts, @ratio.per_counts - 1)
    }
}

fn update_at_ratio(
  edit tracker: Tracker,
  start: Tracker,
  channel: Size,
  course: Course,
  readings: [Int],
  drifted: Drifted,
) -> Report {
  spec before = old tracker
  spec limit = before.timing.drift_limit
  spec keeps_to_ratio = is_on_course(start, before, channel, course)
    and course.allows(drifted)
    and shows_drift(start, before, channel, readings, drifted)

  proved require start.sensors == tracker.sensors and start.timing == tracker.timing
  proved require start.can_take(course, channel)
  claim tracker.sensors == before.sensors and tracker.timing == before.timing
  claim if succeeds {
    channel < readings.size and tracker.baseline(channel) is not none
  }

  claim if succeeds and keeps_to_ratio and not is_logged(result, channel) {
    is_on_course(start, tracker, channel, course)
      and (before.is_at_rest(channel, readings[channel])
        or course.closes(
          standing(start, before, channel),
          standing(start, tracker, channel),
          drifted,
          limit,
        ))
  }

  prove before.ledger_of(channel)?.ratio == course.ratio
  traced = update_pool(edit tracker, channel, readings)
  reported = traced.reported
  spec now = standing(start, before, channel)
  spec next = traced.pools.pool_of(channel)
  spec step = step_to(drifted.neighbors, now.level, limit)
  spec is_kept = keeps_to_ratio and not is_logged(reported, channel)

  // Every empty level takes the same step, and none starts afresh.
  prove every level in before.pool_of(channel).levels {
    if is_kept {
      before.judged_from(level, readings[level.channel])
          == start.position(level.channel) + now.level
        and before.lent(level, readings) == step
    }
  }

  prove if is_kept { (now.level + step).abs() <= course.reach(limit) } by {
    fits(course, drifted, limit)
  }

  prove every level in before.pool_of(channel).levels {
    if is_kept { before.is_at_rest(level.channel, readings[level.channel]) }
  }

  prove every other, raw in readings {
    if before.is_at_rest(other, raw) { not is_logged(reported, other) }
  }

  prove every level in before.pool_of(channel).levels {
    if is_kept {
      start.moved(start.position(level.channel), now.level + step)
        == start.position(level.channel) + (now.level + step)
    }
  } by {
    has_room(start, channel, course, level.channel, now.level + step)
  }

  prove every at, level in before.pool_of(channel).levels {
    before.level_leads_to(
      level,
      next.levels[at],
      readings,
      next.assumed,
      before.is_followed(channel, readings),
    )
  }

  prove every at, level in before.pool_of(channel).levels {
    if is_kept {
      level_move(start, next.levels[at]) == now.level + step
        and tracker.pool_of(channel).levels[at] == next.levels[at]
        and next.levels[at].unfollowed == next.levels[at].position
        and next.levels[at].idle_for == 0
    }
  } by {
    has_room(start, channel, course, level.channel, now.level + step)
  }

  spec after = Standing {
    level: now.level + step,
    moved: now.moved + traced.drifts[channel],
    owed: tracker.owed(channel),
  }

  // The ledger keeps the channel on course, whether it rests or borrows.
  prove if is_kept { before.has_lender(channel, readings) }
  prove if is_kept {
    course.holds(after, limit)
      and (before.is_at_rest(channel, readings[channel])
        or course.closes(now, after, drifted, limit))
  } by {
    if before.ledger_of(channel) is some(first)
        and traced.pools.ledger_of(channel) is some(ledger) {
      if before.is_at_rest(channel, readings[channel]) {
        spec own = progress_to(drifted.own, now.moved, limit)
        spec lent = progress_to(drifted.neighbors, now.level, limit)
        prove before.makes(own, before.position(channel), channel, readings[channel])
        prove before.lends_alike(lent, channel, readings)
        rests_on_course(course, now, after, first, drifted, limit)
      } else {
        borrows_on_course(course, now, after, first, ledger, traced.drifts[channel], drifted, limit)
      }
    }
  }

  prove if is_kept { standing(start, tracker, channel) == after } by {
    has_room(start, channel, course, channel, after.moved)
  }

  reported
}

// Nothing on the course is large enough to be capped.
proof fn fits(course: Course, drifted: Drifted, limit: DriftLimit) {
  spec count = parts_per_count(limit)

  require course.allows(drifted)

  claim (drifted.neighbors * count).abs() <= course.reach(limit) <= course.own_reach(limit)
  claim (drifted.own * count * course.ratio.per_counts).abs() <= course.own_reach(limit)
  claim 2 * course.own_reach(limit) <= max_amount
  claim 0
    <= (drifted.neighbors * count) * course.ratio.counts
      - (drifted.own * count) * course.ratio.per_counts
      + course.rounding * count
    <= (course.ratio.per_counts - 1) * count
}

proof fn has_room(start: Tracker, channel: Size, course: Course, other: Size, move: Int) {
  spec limit = start.timing.drift_limit

  require start.can_take(course, channel) and other < start.sensors.size

  claim if move.abs() <= course.reach(limit)
      or (move * course.ratio.per_counts).abs() <= course.own_reach(limit) {
    start.moved(start.position(other), move) == start.position(other) + move
  }
}

proof fn borrows_on_course(
  course: Course,
  now: Standing,
  next: Standing,
  first: Ledger,
  ledger: Ledger,
  drift: Int,
  drifted: Drifted,
  limit: DriftLimit,
) {
  spec step = step_to(drifted.neighbors, now.level, limit)

  require course.holds(now, limit) and course.allows(drifted)
  require first.ratio == course.ratio
    and first.owed == now.owed
    and first.borrows(ledger, drift, step, limit)
  require next == Standing { level: now.level + step, moved: now.moved + drift, owed: ledger.owed }

  claim course.holds(next, limit) and course.closes(now, next, drifted, limit)

  fits(course, drifted, limit)
  spec due = now.owed + step * course.ratio.counts
  prove (next.level * course.ratio.counts).abs() <= course.reach(limit) * course.ratio.counts
  prove is_between(drift * course.ratio.per_counts, 0, due)
}

proof fn rests_on_course(
  course: Course,
  now: Standing,
  next: Standing,
  first: Ledger,
  drifted: Drifted,
  limit: DriftLimit,
) {
  spec own = progress_to(drifted.own, now.moved, limit)
  spec lent = progress_to(drifted.neighbors, now.level, limit)

  require course.holds(now, limit) and course.allows(drifted)
  require first.ratio == course.ratio and first.owed == now.owed
  require next == Standing {
    level: now.level + lent.step,
    moved: now.moved + own.step,
    owed: first.owed_at_rest(own, lent),
  }

  claim course.holds(next, limit)

  fits(course, drifted, limit)
  DriftRatio { counts, per_counts } = course.ratio
  spec count = parts_per_count(limit)
  prove (next.level * counts).abs() <= course.reach(limit) * counts
  prove is_between(
    next.moved * per_counts,
    now.moved * per_counts,
    drifted.own * count * per_counts,
  )
  prove lent.gap == drifted.neighbors * count - next.level
  prove own.gap == drifted.own * count - next.moved
}

proof fn closes_in(
  course: Course,
  now: Standing,
  next: Standing,
  last: Drifted,
  allowed: Int,
  limit: DriftLimit,
) {
  require course.allows(last) and course.holds(next, limit)
  claim course.has_closed(next, last, 0, limit)
  claim if course.has_closed(now, last, allowed, limit) and course.closes(now, next, last, limit) {
    course.has_closed(next, last, allowed + parts_per_sample(limit), limit)
  }
}

proof fn ends_true(
  course: Course,
  now: Standing,
  last: Drifted,
  allowed: Int,
  from: Int,
  zero: Zero,
  limit: DriftLimit,
) {
  spec count = parts_per_count(limit)

  require course.allows(last) and course.holds(now, limit) and zero.is_valid(limit)
  require course.has_closed(now, last, allowed, limit) and course.is_long_enough(allowed, limit)
  require now.moved == zero.position(limit) - from * count

  claim (zero.baseline - from - last.own).abs() <= 1

  fits(course, last, limit)
  prove now.level == last.neighbors * count and now.owed.abs() < course.ratio.per_counts
  prove (now.moved - last.own * count).abs() < count
}
