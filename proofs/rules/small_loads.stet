// That a neighbor's load isn't borrowed, even below its threshold.

part of baseline

// Take a tracker whose channels have all just been zeroed, and that has no drift or noise. Loads
// beyond the margin may come and go on any of a channel's neighbors, any number of times, if each
// goes within the timeout. One that's in use may read anything, for any time. The channel's
// baseline never moves, so its own load reads true.
fn ignores_loads_next_door(
  edit tracker: Tracker,
  channel: Size,
  samples: [Step],
) -> ProofOnly<Bool> {
  require channel < tracker.sensors.size
  proved require tracker.is_just_zeroed()
  claim if succeeds { result }

  start = copy tracker
  spec var usage = Usage { samples: [] }
  spec var were_plain = true
  for Step { markings, readings } in samples {
    invariant if were_plain { is_where_it_began(start, tracker, channel, usage) }

    apply_all(edit tracker, markings)
    spec before = tracker
    reported = update_next_door(edit tracker, start, channel, readings, proof_only(usage))
    spec were_plain = were_plain
      and are_plain_loads(start, before, channel, readings, usage)
      and only_restores_neighbors(start, channel, reported)
    spec usage = usage.after(start, before, readings)
  }

  proof_only(if were_plain { tracker.baseline(channel) == start.baseline(channel) })
}

// How many samples it has been since each channel was empty and at rest, or was in use.
spec data Usage { samples: [Int] }

spec fn Usage.at(self, channel: Int) -> Int { @samples.get(channel) else 0 }

spec fn Usage.after(self, start: Tracker, now: Tracker, readings: [Int]) -> Usage {
  claim result.samples.size == readings.size
  claim every channel, raw in readings {
    result.at(channel)
      == if restarts_timeout(start, now, channel, raw) { 0 } else { @at(channel) + 1 }
  }

  raw = readings.last() else return Usage { samples: [] }
  channel = readings.size - 1
  used_for = if restarts_timeout(start, now, channel, raw) { 0 } else { @at(channel) + 1 }
  Usage { samples: @after(start, now, readings[..channel]).samples + [used_for] }
}

spec fn restarts_timeout(start: Tracker, now: Tracker, channel: Int, raw: Int) -> Bool {
  is_unused(start, now, channel, raw) or now.is_in_use(channel)
}

spec fn is_unused(start: Tracker, now: Tracker, channel: Int, raw: Int) -> Bool {
  start.baseline(channel) == raw and now.is_at_rest(channel, raw)
}

// Whether the channel is empty if it's at rest, and each neighbor at rest is empty too, or has a
// load beyond its margin that's still within the timeout.
spec fn are_plain_loads(
  start: Tracker,
  now: Tracker,
  channel: Int,
  readings: [Int],
  usage: Usage,
) -> Bool {
  every at, raw in readings {
    if now.is_at_rest(at, raw) and start.baseline(at) != raw {
      at != channel
        and if borrowing.is_neighbor(now.sensors[channel], at) {
          start.signal(at, raw) > now.margin(at) and usage.at(at) < now.timing.stuck_timeout
        }
    }
  }
}
