// Ties `update` to `Channel.after`, so that the other proofs can reason about one channel at a
// time.

part of baseline

type Call = sample(List<Int>) | tare(channel: Int, baseline: Reading) | marking(Marking)

type Marking = mark(channel: Int, samples: Samples?) | free(channel: Int)

spec fn Marking.channel(self) -> Int {
  match self {
    :mark(channel, _) | :free(channel) => channel
  }
}

fn Marking.apply(self, edit tracker: Tracker) {
  match self {
    :mark(channel, samples) => tracker.mark(channel, samples)
    :free(channel) => tracker.free(channel)
  }
}

// A sample, and the calls that mark or free any channels just before it.
data Step { markings: List<Marking>, readings: List<Int> }

spec fn leave_alone(markings: [Marking], channel: Int) -> Bool {
  every marking in markings { marking.channel() != channel }
}

fn apply_all(edit tracker: Tracker, markings: [Marking]) {
  claim differ_in_marks(old tracker, tracker)
  claim every channel in 0..tracker.sensors.size {
    if leave_alone(markings, channel) {
      tracker.marked_for(channel) == (old tracker).marked_for(channel)
    }
  }

  for marking in markings { marking.apply(edit tracker) }
}

// What `update` reported, and what it gave to each channel. `pools` are from before they took in
// the sample's re-zeroings.
data Trace {
  reported: Report,
  sample: List<Reading>,
  drifts: List<Parts>,
  pools: Pools,
  endings: List<Ending>,
}

fn followed(take pools: Pools, offers: [Offer], timing: Timing) -> (Pools, List<Parts>) {
  proved require pools.fit(offers.size)

  drifts = pools.follow(offers, timing)
  (pools, drifts)
}

fn has_reset(endings: [Ending]) -> Bool { endings.any(ending => ending.reset is not none) }

fn ended(take pools: Pools, endings: [Ending]) -> Pools {
  proved require pools.fit(endings.size)
  proved require every ending in endings { ending.reset is none or not ending.was_at_rest }

  if has_reset(endings) { pools.end_sample(endings) }
  pools
}

fn traced_update(edit tracker: Tracker, readings: [Int]) -> Trace {
  spec before = old tracker

  claim tracker.sensors == before.sensors and tracker.timing == before.timing
  claim if succeeds { readings.size == before.sensors.size }
  claim if succeeds { is_trace_of(result, before, tracker, readings) }
  claim if succeeds {
    (result.pools, result.drifts)
        == followed(before.pools, before.offers(result.sample), before.timing)
      and tracker.marks == before.marks.map(mark => mark.after())
  }

  claim if succeeds { has_endings(result, before, tracker) }
  claim if succeeds { tracker.pools == ended(result.pools, result.endings) }

  sample = checked_sample(readings, tracker.sensors.size)
  offers = tracker.offers(sample)
  (pools, drifts) = followed(tracker.pools, offers, tracker.timing)
  prove pools.suit(tracker.sensors)
  prove pools.fit(sample.size)
  outcomes = tracker.outcomes(sample, drifts)
  endings = tracker.endings(offers, outcomes)
  reported = tracker.update(readings)
  prove tracker.channels == outcomes.map(outcome => some(outcome.channel))
  prove reported.rezeroings == list_rezeroings(before.channels, outcomes)
  prove every at, outcome in outcomes {
    tracker.channels[at] == outcome.channel
      and is_logged(reported, at) == (outcome.reason is not none)
  }

  prove if reported.rezeroings.first() is some(entry) { endings[entry.channel].reset is not none }

  prove reported.rezeroings.is_empty() == not has_reset(endings)
  Trace { reported, sample, drifts, pools, endings }
}

spec fn is_trace_of(traced: Trace, before: Tracker, after: Tracker, readings: [Int]) -> Bool {
  traced.sample.size
      == traced.drifts.size
      == traced.pools.borrowers.size
      == readings.size
      == before.sensors.size
      == after.sensors.size
    and (every at, raw in readings { traced.sample[at] == raw })
    and every at, reading in traced.sample {
      if before.channels[at] is some(state) {
        is_in_use = before.is_in_use(at)
        outcome =
          state.after(reading, is_in_use, traced.drifts[at], before.sensors[at], before.timing)
        own = state.own_drift(reading, is_in_use, before.sensors[at], before.timing.drift_limit)
        after.channels[at] == outcome.channel
          and (own is none or traced.drifts[at] == own)
          and is_logged(traced.reported, at) == (outcome.reason is not none)
      } else {
        after.channels[at] == Channel(reading) and is_logged(traced.reported, at)
      }
    }
}

// Whether the pools were told truly how the sample left each channel, if it re-zeroed any.
spec fn has_endings(traced: Trace, before: Tracker, after: Tracker) -> Bool {
  traced.endings.size == traced.sample.size == before.sensors.size
    and traced.pools.suit(before.sensors)
    and (every at, ending in traced.endings {
      ending.zero == after.position(at)
        and ending.was_at_rest == before.is_at_rest(at, traced.sample[at])
        and (ending.reset is none or not ending.was_at_rest)
        and (ending.reset is not none) == is_logged(traced.reported, at)
        and if ending.reset is some(reset) {
          after.baseline(at) is some(baseline)
            and reset == before.reset(at, baseline)
            and reset.zero == ending.zero
        }
    })
}

// An empty level starts afresh if its neighbor is re-zeroed beyond the margin, or if a borrower
// that lists it is re-zeroed while it isn't at rest. The borrower is then owed nothing, and has no
// lead.
spec fn takes_rezeroings(traced: Trace, before: Tracker, after: Tracker, channel: Int) -> Bool {
  sensor = before.sensors.get(channel) else return false
  pool = traced.pools.pool_of(channel)
  next = after.pool_of(channel)
  is_rezeroed = is_logged(traced.reported, channel)
  next.levels.size == pool.levels.size
    and (every at, level in pool.levels {
      other = level.channel
      is_far = is_logged(traced.reported, other)
        and not before.keeps_level(level, after.baseline(other) else 0)
      was_busy = not before.is_at_rest(other, traced.sample.get(other) else 0)
      if is_far or (is_rezeroed and sensor.neighbors is :only(_) and was_busy) {
        next.levels[at].channel == other and is_afresh(next.levels[at], after.position(other))
      } else {
        next.levels[at] == level
      }
    })
    and if is_rezeroed {
      after.owed(channel) == 0 and not after.has_lead(channel)
    } else {
      after.ledger_of(channel) == traced.pools.ledger_of(channel)
        and after.lead_of(channel) == traced.pools.lead_of(channel)
    }
}

proof fn rezeroings_keep_the_rule(traced: Trace, before: Tracker, after: Tracker, channel: Size) {
  require after.sensors == before.sensors and after.timing == before.timing
  require channel < before.sensors.size and has_endings(traced, before, after)
  require after.pools == ended(traced.pools, traced.endings)
  claim takes_rezeroings(traced, before, after, channel)

  spec is_reset =
    is_logged(traced.reported, channel) and before.sensors[channel].neighbors is :only(_)
  spec borrower = traced.pools.borrowers[channel]
  spec own = traced.endings[channel].reset
  prove traced.pools.fit(traced.endings.size)
  prove traced.pools.ends_as(after.pools, traced.endings)
  prove borrower.ends_as(after.pools.borrowers[channel], own, traced.endings)
  prove traced.pools.pool_of(channel).ends_as(after.pool_of(channel), traced.endings, is_reset) by {
    cases borrower
  }
}
