// Ties `update` to `Channel.after`, so that the other proofs can reason about one channel at a
// time.

part of baseline

type Call = sample(List<Int>) | tare(channel: Int, baseline: Reading) | marking(Marking)

type Marking = mark(channel: Int, samples: Samples?) | free(channel: Int)

spec fn Marking.channel(self) -> Int {
  match self {
    :mark(channel, _) | :free(channel) => channel
  }
}

fn Marking.apply(self, edit tracker: Tracker) {
  match self {
    :mark(channel, samples) => tracker.mark(channel, samples)
    :free(channel) => tracker.free(channel)
  }
}

// A sample, and the calls that mark or free any channels just before it.
data Step { markings: List<Marking>, readings: List<Int> }

spec fn leave_alone(markings: [Marking], channel: Int) -> Bool {
  every marking in markings { marking.channel() != channel }
}

fn apply_all(edit tracker: Tracker, markings: [Marking]) {
  claim differ_in_marks(old tracker, tracker)
  claim every channel in 0..tracker.sensors.size {
    if leave_alone(markings, channel) {
      tracker.marked_for(channel) == (old tracker).marked_for(channel)
    }
  }

  for marking in markings { marking.apply(edit tracker) }
}

// What `update` reported, and what it gave to each channel. `pools` are from before they took in
// the sample's re-zeroings.
data Trace { reported: Report, sample: List<Reading>, drifts: List<Parts>, pools: Pools }

fn followed(take pools: Pools, offers: [Offer], timing: Timing) -> Pools {
  proved require pools.fit(offers.size)

  pools.follow(offers, timing)
  pools
}

fn traced_update(edit tracker: Tracker, readings: [Int]) -> Trace {
  spec before = old tracker

  claim tracker.sensors == before.sensors and tracker.timing == before.timing
  claim if succeeds { is_trace_of(result, before, tracker, readings) }
  claim if succeeds {
    result.pools == followed(before.pools, before.offers(result.sample), before.timing)
      and tracker.marks == before.marks.map(mark => mark.after())
  }

  sample = checked_sample(readings, tracker.sensors.size)
  offers = tracker.offers(sample)
  pools = followed(tracker.pools, offers, tracker.timing)
  reported = tracker.update(readings)
  Trace { reported, sample, drifts: pools.drifts(offers), pools }
}

spec fn is_trace_of(traced: Trace, before: Tracker, after: Tracker, readings: [Int]) -> Bool {
  traced.sample.size
      == traced.drifts.size
      == readings.size
      == before.sensors.size
      == after.sensors.size
    and (every at, raw in readings { traced.sample[at] == raw })
    and every at, reading in traced.sample {
      if before.channels[at] is some(state) {
        is_in_use = before.is_in_use(at)
        outcome =
          state.after(reading, is_in_use, traced.drifts[at], before.sensors[at], before.timing)
        own = state.own_drift(reading, is_in_use, before.sensors[at], before.timing.drift_limit)
        after.channels[at] == outcome.channel
          and traced.drifts[at] == (own else after.pool_of(at).drift)
          and is_logged(traced.reported, at) == (outcome.reason is not none)
      } else {
        after.channels[at] == Channel(reading) and is_logged(traced.reported, at)
      }
    }
}
