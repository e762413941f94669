// The steps that prove rules/empty.stet.

part of baseline

fn update_lender(edit tracker: Tracker, channel: Size, at: Size, readings: [Int]) {
  spec before = old tracker
  spec other = before.neighbor(channel, at)

  require channel < tracker.sensors.size
  proved require at < tracker.pool_of(channel).levels.size
  claim tracker.sensors == before.sensors and tracker.timing == before.timing
  claim if succeeds {
    other < readings.size
      and at < tracker.pool_of(channel).levels.size
      and tracker.neighbor(channel, at) == other
  }

  claim if succeeds and before.lends(other, readings) and before.is_true_level(channel, at) {
    move = move_of(before, tracker, other)
    before.step(before.position(other), other, readings[other]) == move
      and before.lent(before.pool_of(channel).levels[at], readings) == move
      and tracker.is_true_level(channel, at)
  }

  traced = update_pool(edit tracker, channel, readings)
  prove if before.lends(other, readings) {
    before.step(before.position(other), other, readings[other]) == move_of(before, tracker, other)
  } by {
    if before.channels[other] is some(state) {
      moves_by_own_drift(
        state,
        traced.sample[other],
        before.is_in_use(other),
        traced.drifts[other],
        before.sensors[other],
        before.timing,
      )
    }
  }
}

proof fn margin_covers_noise(tracker: Tracker, channel: Int) {
  spec limit = tracker.timing.drift_limit

  require 0 <= channel < tracker.sensors.size

  claim (tracker.margin(channel) + 1) * parts_per_count(limit)
    >= (tracker.sensors[channel].noise + 1) * parts_per_count(limit) + parts_per_sample(limit)
}
