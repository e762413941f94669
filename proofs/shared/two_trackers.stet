// Takes two trackers through the same calls, but for one channel's readings.

part of baseline

// Whether two trackers differ only in one channel, and agree even on that one's zero point.
spec fn are_in_step(first: Tracker, second: Tracker, channel: Size) -> Bool {
  first.sensors == second.sensors
    and first.timing == second.timing
    and first.marks == second.marks
    and first.pools == second.pools
    and channel < first.sensors.size
    and first.channels[channel]?.zero == second.channels[channel]?.zero
    and every at, state in first.channels { at == channel or state == second.channels[at] }
}

fn apply_to_both(edit first: Tracker, edit second: Tracker, markings: [Marking]) {
  claim differ_in_marks(old first, first) and differ_in_marks(old second, second)
  claim if succeeds and (old first).marks == (old second).marks { first.marks == second.marks }

  for marking in markings {
    marking.apply(edit first)
    marking.apply(edit second)
  }
}

// Returns whether the channel stayed busy in both trackers.
fn update_both(
  edit first: Tracker,
  edit second: Tracker,
  channel: Size,
  readings: [Int],
  replacement: Int,
) -> ProofOnly<Bool> {
  proved require channel < first.sensors.size
  claim first.sensors == (old first).sensors
  claim if succeeds { first.baseline(channel) is not none }
  claim if succeeds and result and are_in_step(old first, old second, channel) {
    are_in_step(first, second, channel)
  }

  // A channel in use is always busy, once it has a baseline.
  claim if succeeds
      and (old first).is_in_use(channel)
      and (old first).baseline(channel) is not none
      and are_in_step(old first, old second, channel) {
    result
  }

  spec first_before = first
  spec second_before = second
  traced = traced_update(edit first, readings)
  var replaced = copy readings
  replaced[channel] = replacement
  other = traced_update(edit second, replaced)

  spec are_busy = keeps_busy(first_before, first, channel, readings[channel], traced.reported)
    and keeps_busy(second_before, second, channel, replacement, other.reported)

  // Unless the channel is at rest, its reading makes no difference to any drift.
  prove if are_busy and are_in_step(first_before, second_before, channel) {
    first.pools == second.pools
  } by {
    prove first_before.offers(traced.sample) == second_before.offers(other.sample)
    prove traced.pools == other.pools
    prove traced.drifts == other.drifts
    prove every at in 0..readings.size {
      is_logged(traced.reported, at) == is_logged(other.reported, at)
    }

    prove every at in 0..readings.size { first.channels[at]?.zero == second.channels[at]?.zero }
    prove every at, ending in traced.endings { ending == other.endings[at] }
    prove traced.endings == other.endings
  }

  proof_only(are_busy)
}
