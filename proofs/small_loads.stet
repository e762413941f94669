// That a neighbor's load isn't borrowed, even below its threshold. Each function is only here for
// its proof.

part of baseline

// Take a tracker whose channels have all just been zeroed, and that has no drift or noise. Loads
// beyond the margin may come and go on any of a channel's neighbors, any number of times, if each
// goes within the timeout. The channel's baseline never moves, so its own load reads true.
fn ignores_loads_next_door(
  edit tracker: Tracker,
  channel: Size,
  samples: [List<Int>],
) -> ProofOnly<Bool> {
  require channel < tracker.sensors.size
  proved require every at in 0..tracker.sensors.size {
    tracker.baseline(at) is some(baseline) and tracker.channels[at] == Channel(baseline)
  }

  claim if succeeds { result }

  start = copy tracker
  spec channels = range_list(0, tracker.sensors.size)

  // How many samples it has been since each channel was empty and at rest.
  spec var used_for = channels.map(_ => 0)
  spec var were_plain = true
  for readings in samples {
    invariant used_for.size == tracker.sensors.size
    invariant if were_plain { tracker.baseline(channel) == start.baseline(channel) }

    spec before = tracker
    reported = tracker.update(readings)
    spec were_plain = were_plain
      and are_plain_loads(start, before, channel, readings, used_for)
      and only_restores_neighbors(start, channel, reported)
    spec used_for = channels.map(at => {
      if start.baseline(at) == readings[at] and before.is_at_rest(at, readings[at]) {
        0
      } else {
        used_for[at] + 1
      }
    })
  }

  proof_only(if were_plain { tracker.baseline(channel) == start.baseline(channel) })
}

// Whether the channel is empty if it's at rest, and each neighbor at rest is empty too, or has a
// load beyond its margin that's still within the timeout.
spec fn are_plain_loads(
  start: Tracker,
  now: Tracker,
  channel: Int,
  readings: [Int],
  used_for: [Int],
) -> Bool {
  every at, raw in readings {
    if now.is_at_rest(at, raw) and start.baseline(at) != raw {
      at != channel
        and if borrowing.is_neighbor(now.sensors[channel], at) {
          start.signal(at, raw) > now.margin(at) and used_for[at] < now.timing.stuck_timeout
        }
    }
  }
}

// Whether each re-zeroing gave another channel its true baseline back, as on the wrong side.
spec fn only_restores_neighbors(start: Tracker, channel: Int, reported: Report) -> Bool {
  every entry in reported.rezeroings {
    entry.channel != channel and start.baseline(entry.channel) == entry.to
  }
}
