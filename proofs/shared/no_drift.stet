// Facts about a tracker whose sensors haven't drifted since they were zeroed.

part of baseline

proof fn judges_in_counts(start: Tracker, now: Tracker, channel: Size, raw: Int) {
  require start.sensors == now.sensors and start.timing == now.timing
  require channel < start.sensors.size and start.is_just_zeroed()

  spec position = start.position(channel)
  claim now.moved(position, 0) == position
  claim now.is_beyond_margin(position, channel, raw)
    == (start.signal(channel, raw) > now.margin(channel))
  claim if start.baseline(channel) == raw {
    raw * parts_per_count(now.timing.drift_limit) == position
      and not now.is_beyond_margin(position, channel, raw)
  }
}

// Lenders that don't move leave nothing owed, whatever the channel itself reads.
proof fn owes_nothing(tracker: Tracker, channel: Size, traced: Trace, readings: [Int]) {
  spec still = Progress { step: 0, gap: 0 }

  require channel < readings.size == tracker.sensors.size
  require tracker.owed(channel) == 0 and tracker.lends_alike(still, channel, readings)
  require tracker.ledger_leads_to(channel, traced, readings)
  require tracker.is_at_rest(channel, readings[channel])
    or traced.pools.pool_of(channel).assumed == 0

  claim (traced.pools.ledger_of(channel)?.owed else 0) == 0

  spec own = progress_to(readings[channel], tracker.position(channel), tracker.timing.drift_limit)
  if tracker.is_at_rest(channel, readings[channel]) and tracker.ledger_of(channel) is some(first) {
    prove tracker.makes(own, tracker.position(channel), channel, readings[channel])
    prove traced.pools.ledger_of(channel)?.owed == first.owed_at_rest(own, still)
  }
}
