// Ties `update` to `Channel.after`, so that the other proofs can reason about one channel at a
// time.

part of baseline

// What `update` reported, and what it gave to each channel. `pools` are from before they took in
// the sample's re-zeroings.
data Trace {
  reported: Report,
  sample: List<Reading>,
  drifts: List<Parts>,
  pools: Pools,
  endings: List<Ending>,
}

fn followed(take pools: Pools, offers: [Offer], timing: Timing) -> (Pools, List<Parts>) {
  proved require pools.fit(offers.size)

  drifts = pools.follow(offers, timing)
  (pools, drifts)
}

fn has_reset(endings: [Ending]) -> Bool { endings.any(ending => ending.reset is not none) }

fn ended(take pools: Pools, endings: [Ending]) -> Pools {
  proved require pools.fit(endings.size)
  proved require every ending in endings { ending.reset is none or not ending.was_at_rest }

  if has_reset(endings) { pools.end_sample(endings) }
  pools
}

fn traced_update(edit tracker: Tracker, readings: [Int]) -> Trace {
  spec before = old tracker

  claim tracker.sensors == before.sensors and tracker.timing == before.timing
  claim if succeeds { readings.size == before.sensors.size }
  claim if succeeds { is_trace_of(result, before, tracker, readings) }
  claim if succeeds {
    (result.pools, result.drifts)
        == followed(before.pools, before.offers(result.sample), before.timing)
      and tracker.marks == before.marks.map(mark => mark.after())
  }

  claim if succeeds { has_endings(result, before, tracker) }
  claim if succeeds { tracker.pools == ended(result.pools, result.endings) }

  sample = checked_sample(readings, tracker.sensors.size)
  offers = tracker.offers(sample)
  (pools, drifts) = followed(tracker.pools, offers, tracker.timing)
  prove pools.suit(tracker.sensors)
  prove pools.fit(sample.size)
  outcomes = tracker.outcomes(sample, drifts)
  endings = tracker.endings(offers, outcomes)
  reported = tracker.update(readings)
  prove tracker.channels == outcomes.map(outcome => some(outcome.channel))
  prove reported.rezeroings == list_rezeroings(before.channels, outcomes)
  prove every at, outcome in outcomes {
    tracker.channels[at] == outcome.channel
      and is_logged(reported, at) == (outcome.reason is not none)
  }

  prove if reported.rezeroings.first() is some(entry) { endings[entry.channel].reset is not none }

  prove reported.rezeroings.is_empty() == not has_reset(endings)
  Trace { reported, sample, drifts, pools, endings }
}

spec fn is_trace_of(traced: Trace, before: Tracker, after: Tracker, readings: [Int]) -> Bool {
  traced.sample.size
      == traced.drifts.size
      == traced.pools.borrowers.size
      == readings.size
      == before.sensors.size
      == after.sensors.size
    and (every at, raw in readings { traced.sample[at] == raw })
    and every at, reading in traced.sample {
      if before.channels[at] is some(state) {
        is_in_use = before.is_in_use(at)
        outcome =
          state.after(reading, is_in_use, traced.drifts[at], before.sensors[at], before.timing)
        own = state.own_drift(reading, is_in_use, before.sensors[at], before.timing.drift_limit)
        after.channels[at] == outcome.channel
          and (own is none or traced.drifts[at] == own)
          and is_logged(traced.reported, at) == (outcome.reason is not none)
      } else {
        after.channels[at] == Channel(reading) and is_logged(traced.reported, at)
      }
    }
}

// Whether the pools were told truly how the sample left each channel, if it re-zeroed any.
spec fn has_endings(traced: Trace, before: Tracker, after: Tracker) -> Bool {
  traced.endings.size == traced.sample.size == before.sensors.size
    and traced.pools.suit(before.sensors)
    and (every at, ending in traced.endings {
      ending.zero == after.position(at)
        and ending.was_at_rest == before.is_at_rest(at, traced.sample[at])
        and (ending.reset is none or not ending.was_at_rest)
        and (ending.reset is not none) == is_logged(traced.reported, at)
        and if ending.reset is some(reset) {
          after.baseline(at) is some(baseline)
            and reset == before.reset(at, baseline)
            and reset.zero == ending.zero
        }
    })
}
