// Ties `update` to `Channel.after`, so that the other proofs can reason about one channel at a
// time.

part of baseline

// What `update` reported, and what it gave to each channel.
data Trace { reported: Report, sample: List<Reading>, drifts: List<Parts> }

fn traced_update(edit tracker: Tracker, readings: [Int]) -> Trace {
  spec before = old tracker

  claim tracker.sensors == before.sensors and tracker.timing == before.timing
  claim if succeeds {
    result.sample.size == readings.size == before.sensors.size
      and result.drifts.size == readings.size
      and every at, raw in readings { result.sample[at] == raw }
  }

  claim if succeeds { result.drifts == before.drifts(result.sample) }
  claim if succeeds {
    every at, reading in result.sample {
      if before.channels[at] is some(state) {
        outcome = state.after(reading, result.drifts[at], before.sensors[at], before.timing)
        tracker.channels[at] == outcome.channel
          and is_logged(result.reported, at) == (outcome.reason is not none)
      } else {
        tracker.channels[at] == Channel(reading) and is_logged(result.reported, at)
      }
    }
  }

  sample = checked_sample(readings, tracker.sensors.size)
  drifts = tracker.drifts(sample)
  Trace { reported: tracker.update(readings), sample, drifts }
}
