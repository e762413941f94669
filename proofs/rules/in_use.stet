// What a mark does, over any number of calls.

part of baseline

// Make the same calls on two copies of a tracker, but replace one channel's readings in the second.
// For as long as that channel is in use in every sample, the copies agree on all the baselines.
fn ignores_readings_in_use(
  tracker: Tracker,
  channel: Size,
  calls: [(Call, Int)],
) -> ProofOnly<Bool> {
  require tracker.baseline(channel) is not none
  claim if succeeds { result }

  var first = copy tracker, second = copy tracker
  spec var was_in_use = true
  for (call, replacement) in calls {
    invariant if was_in_use { are_in_step(first, second, channel) }

    match call {
      :sample(readings) => {
        spec was_in_use = was_in_use and first.is_in_use(channel)
        _ = update_both(edit first, edit second, channel, readings, replacement)
      }
      :tare(tared, baseline) => {
        _ = first.rezero(tared, baseline)
        _ = second.rezero(tared, baseline)
      }
      :marking(marking) => apply_to_both(edit first, edit second, [marking])
    }
  }

  proof_only(
    if was_in_use {
      every at in 0..tracker.sensors.size { first.baseline(at) == second.baseline(at) }
    }
  )
}

// Mark a channel for `length` samples, and make any calls that don't free it or mark it again, even
// ones that are refused. It's in use in just the first `length` samples that are taken, and only
// the last of those lists it as run out.
fn covers_its_samples(
  edit tracker: Tracker,
  channel: Size,
  length: Samples,
  calls: [Call],
) -> ProofOnly<Bool> {
  proved require every call in calls {
    if call is :marking(marking) { marking.channel() != channel }
  }

  claim if succeeds { result }

  tracker.mark(channel, length)
  spec var taken = 0
  spec var was_right = true
  for call in calls {
    invariant was_right and tracker.marked_for(channel) == max(length - taken, 0)

    match call {
      :sample(readings) => {
        reported = tracker.update(readings) catch _ { continue }
        spec taken += 1
        spec was_right = was_right
          and reported.measurements[channel].is_in_use == (taken <= length)
          and reported.ran_out.has(channel) == (taken == length)
      }
      :tare(tared, baseline) => _ = tracker.rezero(tared, baseline) catch _ {}
      :marking(marking) => marking.apply(edit tracker) catch _ {}
    }
  }

  proof_only(was_right and tracker.is_marked(channel) == (taken < length))
}

// Whatever came before a sample in use, the channel isn't stuck for a whole timeout after it. Nor
// is it re-zeroed until it has had `settle` more readings.
fn waits_afresh(
  edit tracker: Tracker,
  channel: Size,
  last_in_use: [Int],
  samples: [Step],
) -> ProofOnly<Bool> {
  require tracker.is_marked(channel) == true
  claim if succeeds { result }

  _ = traced_update(edit tracker, last_in_use)
  spec timing = tracker.timing
  spec var waited = true
  for done, Step { markings, readings } in samples {
    invariant waited
      and tracker.channels[channel] is some(state)
      and (state.run?.length else 0) <= done
      and if done <= timing.stuck_timeout {
        state.detector.activity != :stuck and state.detector.active_for <= done
      }

    apply_all(edit tracker, markings)
    reported = traced_update(edit tracker, readings).reported
    spec waited = waited
      and (done + 1 > timing.stuck_timeout or tracker.activity(channel) != :stuck)
      and (done + 1 >= timing.settle or not is_logged(reported, channel))
  }

  proof_only(waited)
}
