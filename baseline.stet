// Keeps the zero points of drifting sensors up to date while nothing is present.
//
// Describe each channel with a Sensor, make a Tracker, and call `update` at a steady rate with one
// reading for each channel. Distances are in counts of the raw reading, and times are in samples.

pub module

// A panic would cost the caller every baseline that it had learned.
must only panic explicitly

part terms

// The promised rules that aren't claimed below. Each is a function that makes the calls that it's
// about, and is only there for its proof.
part proofs/rules/activity
part proofs/rules/in_use
part proofs/rules/drift
part proofs/rules/each_sample
part proofs/rules/small_loads
part proofs/rules/own_signal
part proofs/rules/empty
part proofs/rules/true_drift
part proofs/rules/everyone
part proofs/rules/even_ratio
part proofs/rules/ratio
part proofs/rules/recovery

// The steps that prove just the rules of the same name.
part proofs/steps/activity
part proofs/steps/drift
part proofs/steps/small_loads
part proofs/steps/own_signal
part proofs/steps/empty
part proofs/steps/true_drift
part proofs/steps/everyone
part proofs/steps/even_ratio
part proofs/steps/ratio
part proofs/steps/recovery

// The steps that several of those proofs share.
part proofs/shared/calls
part proofs/shared/trace
part proofs/shared/two_trackers
part proofs/shared/moves
part proofs/shared/no_drift
part proofs/shared/update_pool
part proofs/shared/lead

import ./core/activity { Detector }
import ./core/borrower { uneven_ratio }
import ./core/borrowing { Pools, neighbors_exist }
import ./core/channel { Channel, Outcome, least_load, rezeroed }
import ./core/drift { Parts, Zero, in_parts, parts_per_count, parts_per_sample, parts_spent }
import ./core/empty_level { EmptyLevel }
import ./core/lead { Lead, Loan }
import ./core/mark { Mark }
import ./core/offer { Ending, Offer, Reset }
import ./core/pool { Evidence, Pool }
import ./core/ratio { Assumed, Ledger, Progress, max_amount }
import ./core/report
import ./core/settings
import ./core/units { max_reading }

pub type Reading = units.Reading
pub type Samples = units.Samples
pub type Direction = settings.Direction
pub type Neighbors = settings.Neighbors
pub type DriftRatio = ratio.DriftRatio
pub type Sensor = settings.Sensor
pub type DriftLimit = drift.DriftLimit
pub type Timing = settings.Timing

pub type Activity = activity.Activity
pub type Measurement = report.Measurement
pub type Change = report.Change
pub type Reason = report.Reason
pub type Rezeroing = report.Rezeroing
pub type Report = report.Report
pub type Tare = report.Tare

pub data NoSuchChannel { channel: Int }

NoSuchChannel is Shown {
  fn text(self) -> Text { "there's no channel {@channel}" }
}

pub data UnusableRatio { channel: Size }

UnusableRatio is Shown {
  fn text(self) -> Text {
    "channel {@channel} has a drift ratio, so it needs a list of neighbors that leaves itself out"
  }
}

pub type BadSample = wrong_size(expected: Size, given: Size) | out_of_range(channel: Size)

BadSample is Shown {
  fn text(self) -> Text {
    match self {
      :wrong_size(expected, given) =>
        "expected {expected.with_noun("reading", "readings")}, but got {given}"
      :out_of_range(channel) => "channel {channel}'s reading is more than {max_reading} from 0"
    }
  }
}

// A channel is none until it has a baseline.
pub type Tracker {
  pub readonly sensors: List<Sensor>,
  pub readonly timing: Timing,
  channels: List<Channel?>,
  marks: List<Mark>,
  pools: Pools,
} where channels.size == sensors.size and marks.size == sensors.size
  claim neighbors_exist(@sensors) and @pools.suit(@sensors)
  claim every channel in @channels {
    if channel is some(state) { state.zero.is_valid(@timing.drift_limit) }
  }

// Makes a tracker with one channel for each sensor. Each starts from its first reading. Fails if
// a sensor lists a neighbor that doesn't exist, or else if one has a ratio that can't work.
pub fn Tracker.new(sensors: [Sensor], timing: Timing) -> Tracker
    fails NoSuchChannel | UnusableRatio {
  claim succeeds
    == (neighbors_exist(sensors) and every channel, sensor in sensors {
      sensor.drift_ratio.counts == sensor.drift_ratio.per_counts
        or not borrowing.is_neighbor(sensor, channel)
    })

  claim if succeeds { result.sensors == sensors and result.timing == timing }
  claim if succeeds {
    every channel in 0..sensors.size {
      result.baseline(channel) is none
        and result.activity(channel) == :resting
        and result.is_marked(channel) == false
    }
  }

  for sensor in sensors {
    :only(listed) = sensor.neighbors else continue
    for channel in listed {
      if not (0 <= channel < sensors.size) { fail NoSuchChannel { channel } }
    }
  }

  for channel, sensor in sensors {
    if not settings.can_use_ratio(sensor, channel) { fail UnusableRatio { channel } }
  }

  Tracker {
    sensors,
    timing,
    channels: List.filled(sensors.size, none),
    marks: List.filled(sensors.size, :unmarked),
    pools: Pools(sensors),
  }
}

// Returns none if the channel has no baseline yet, or if there's no such channel.
pub fn Tracker.baseline(self, channel: Int) -> Reading? {
  (try @channels.get(channel))?.zero.baseline
}

// Returns none if there's no such channel.
pub fn Tracker.activity(self, channel: Int) -> Activity? { activity_of(try @channels.get(channel)) }

fn activity_of(channel: Channel?) -> Activity { channel?.detector.activity else :resting }

// Whether a channel will be in use in the next sample. Returns none if there's no such channel.
pub fn Tracker.is_marked(self, channel: Int) -> Bool? {
  claim result == if 0 <= channel < @sensors.size { some(@is_in_use(channel)) } else { none }

  (try @marks.get(channel)).is_set()
}

// Takes one sample, which is a reading for each channel.
pub fn Tracker.update(edit self, readings: [Int]) -> Report fails BadSample {
  claim succeeds
    == (readings.size == @sensors.size and every raw in readings { raw.abs() < 1 << 62 })
  claim if fails { identical(self, old self) }
  claim @sensors == old @sensors and @timing == old @timing

  // Every channel is corrected exactly, by the baseline that the tracker now holds.
  claim if succeeds {
    result.measurements.size == readings.size and every channel, measured in result.measurements {
      measured.raw == readings[channel]
        and measured.corrected == measured.raw - measured.baseline
        and @baseline(channel) == measured.baseline
        and @activity(channel) == measured.activity
    }
  }

  // A change is listed if and only if it happened.
  claim if succeeds {
    every change: Change {
      result.changes.has(change)
        == (change.from != change.to
          and (old self).activity(change.channel) == change.from
          and @activity(change.channel) == change.to)
    }
  }

  // The log gives the true baselines.
  claim if succeeds {
    every entry in result.rezeroings {
      (old self).baseline(entry.channel) == entry.from and @baseline(entry.channel) == entry.to
    }
  }

  // It gives the true reasons too.
  claim if succeeds {
    every entry in result.rezeroings {
      entry.channel < readings.size
        and (old self).has_cause(entry.channel, readings[entry.channel], entry.reason)
    }
  }

  // A re-zeroing never makes up a load.
  claim if succeeds {
    every entry in result.rezeroings {
      @sensors.get(entry.channel) is some(sensor)
        and @signal(entry.channel, readings[entry.channel]) <= max(sensor.noise, sensor.release)
    }
  }

  // Both lists are in the order of the channels, and neither has a channel twice.
  claim if succeeds {
    every at, change in result.changes {
      every earlier in 0..at { result.changes[earlier].channel < change.channel }
    }
  }

  claim if succeeds {
    every at, entry in result.rezeroings {
      every earlier in 0..at { result.rezeroings[earlier].channel < entry.channel }
    }
  }

  // A channel that isn't in the log kept to the drift limit.
  claim if succeeds {
    every channel in 0..@channels.size {
      (any entry in result.rezeroings { entry.channel == channel })
        or ((old @channels)[channel] is some(before)
          and @channels[channel] is some(after)
          and parts_spent(before.zero, after.zero, @timing.drift_limit)
            <= parts_per_sample(@timing.drift_limit))
    }
  }

  // An active channel is never re-zeroed, and only a stuck one is re-zeroed for being stuck.
  claim if succeeds {
    every entry in result.rezeroings {
      (old self).activity(entry.channel) == if entry.reason == :stuck { :stuck } else { :resting }
    }
  }

  // Each measurement says whether a mark covered it, and one that's in use is never stuck.
  claim if succeeds {
    every channel, measured in result.measurements {
      measured.is_in_use == (old self).is_in_use(channel)
        and not (measured.is_in_use and measured.activity == :stuck)
    }
  }

  // A sample uses up one of each counted mark.
  claim if succeeds {
    every channel in 0..@sensors.size {
      @marked_for(channel)
        == if (old self).marked_for(channel) is some(left) { some(max(left - 1, 0)) } else { none }
    }
  }

  // The marks that it used up are listed in the order of the channels, once each.
  claim if succeeds {
    every channel: Size {
      result.ran_out.has(channel) == ((old self).marked_for(channel) == 1)
    }
  }

  claim if succeeds {
    every at, channel in result.ran_out {
      every earlier in 0..at { result.ran_out[earlier] < channel }
    }
  }

  sample = checked_sample(readings, @sensors.size)
  offers = @offers(sample)
  drifts = @pools.follow(offers, @timing)
  outcomes = @outcomes(sample, drifts)
  reported = Report {
    measurements: List.filled_by(
      sample.size,
      at => measure(sample[at], outcomes[at].channel, @marks[at]),
    ),
    changes: list_changes(@channels, outcomes),
    rezeroings: list_rezeroings(@channels, outcomes),
    ran_out: list_ran_out(@marks),
  }

  if not reported.rezeroings.is_empty() { @pools.end_sample(@endings(offers, outcomes)) }
  @channels = outcomes.map(outcome => some(outcome.channel))
  @marks = @marks.map(mark => mark.after())
  reported
}

// Gives a channel a baseline and puts it at rest, as when a scale is tared. Before the first
// sample, it restores a saved baseline, so that a load that's already there isn't taken for zero.
pub fn Tracker.rezero(edit self, channel: Int, baseline: Reading) -> Tare fails NoSuchChannel {
  claim succeeds == (0 <= channel < @sensors.size)
  claim @sensors == old @sensors and @timing == old @timing and @marks == old @marks
  claim if fails { identical(self, old self) }
  claim if succeeds {
    @baseline(channel) == baseline and @activity(channel) == :resting
  }

  claim if succeeds {
    result.rezeroing
      == Rezeroing { channel, from: (old self).baseline(channel), to: baseline, reason: :requested }
  }

  claim if succeeds {
    (result.change?.from else :resting) == (old self).activity(channel)
  }

  claim if succeeds and result.change is some(change) {
    change.channel == channel and change.from != :resting and change.to == :resting
  }

  claim every other in 0..@channels.size {
    other == channel or @channels[other] == (old @channels)[other]
  }

  // It leaves every empty level and its timeout alone, except its own if that's beyond the margin.
  claim if succeeds {
    every borrower in 0..@sensors.size {
      levels = (old self).pool_of(borrower).levels
      @pool_of(borrower).levels.size == levels.size and every at, level in levels {
        next = @pool_of(borrower).levels[at]
        if level.channel == channel and not (old self).keeps_level(level, baseline) {
          next.channel == channel and is_afresh(next, @position(channel))
        } else {
          next == level
        }
      }
    }
  }

  before = @activity(channel) else fail NoSuchChannel { channel }
  tare = Tare {
    rezeroing: Rezeroing { channel, from: @baseline(channel), to: baseline, reason: :requested },
    change: if before == :resting { none } else { Change { channel, from: before, to: :resting } },
  }

  @pools.tare(channel, @reset(channel, baseline))
  @channels[channel] = Channel(baseline)
  tare
}

// Says that a channel is in use from the next sample on, for that many samples, or with no number
// until it's freed. It replaces any earlier mark.
pub fn Tracker.mark(edit self, channel: Int, samples: Samples? = none) fails NoSuchChannel {
  claim succeeds == (0 <= channel < @sensors.size)
  claim if succeeds { @marked_for(channel) == samples } else { identical(self, old self) }
  claim differ_in_mark(old self, self, channel)

  @set_mark(channel, if samples is some(count) { :lasting(count) } else { :until_freed })
}

// Ends a channel's mark, if it has one. The ordinary rules apply from the next sample.
pub fn Tracker.free(edit self, channel: Int) fails NoSuchChannel {
  claim succeeds == (0 <= channel < @sensors.size)
  claim if succeeds { not @is_in_use(channel) } else { identical(self, old self) }
  claim differ_in_mark(old self, self, channel)

  @set_mark(channel, :unmarked)
}

fn Tracker.set_mark(edit self, channel: Int, mark: Mark) fails NoSuchChannel {
  if not (0 <= channel < @marks.size) { fail NoSuchChannel { channel } }
  @marks[channel] = mark
}

fn checked_sample(readings: [Int], channel_count: Size) -> List<Reading> fails BadSample {
  claim succeeds
    == (readings.size == channel_count and every raw in readings { raw.abs() < 1 << 62 })
  claim if succeeds {
    result.size == readings.size == channel_count
      and every at, raw in readings { result[at] == raw }
  }

  if readings.size != channel_count { fail :wrong_size(channel_count, readings.size) }
  var sample = List<Reading>()
  for channel, reading in readings {
    sample.push(Reading.of(reading) else fail :out_of_range(channel))
  }

  sample
}

fn Tracker.offers(self, sample: [Reading]) -> List<Offer> {
  require sample.size == @sensors.size
  claim result.size == sample.size
  claim every at, offer in result { @is_offer(offer, at, sample[at]) }

  List.filled_by(sample.size, at => {
    is_in_use = @marks[at].is_set()
    channel = @channels[at] else return Offer { zero: 0, is_in_use, rest: none }
    channel.offer(sample[at], is_in_use, @sensors[at], @timing.drift_limit)
  })
}

spec fn Tracker.is_offer(self, offer: Offer, channel: Int, raw: Int) -> Bool {
  count = parts_per_count(@timing.drift_limit)
  offer.zero == @position(channel)
    and offer.is_in_use == @is_in_use(channel)
    and (offer.rest is not none) == @is_at_rest(channel, raw)
    and if offer.rest is some(rest) {
      rest.reading == raw * count
        and rest.drift == @step(@position(channel), channel, raw)
        and rest.direction == @sensors[channel].direction
        and rest.least_load == (@margin(channel) + 1) * count
        and rest.least_drift == (@sensors[channel].noise + 1) * count
    }
}

fn Tracker.outcomes(self, sample: [Reading], drifts: [Parts]) -> List<Outcome> {
  require sample.size == drifts.size == @sensors.size
  claim result.size == sample.size
  claim every at, outcome in result {
    outcome
      == if @channels[at] is some(channel) {
        channel.after(sample[at], @is_in_use(at), drifts[at], @sensors[at], @timing)
      } else {
        rezeroed(sample[at], :first_reading)
      }
  }

  List.filled_by(sample.size, at => @outcome(at, sample[at], drifts[at]))
}

fn Tracker.outcome(self, at: Size, reading: Reading, drift: Parts) -> Outcome {
  require at < @sensors.size

  channel = @channels[at] else return rezeroed(reading, :first_reading)
  channel.after(reading, @marks[at].is_set(), drift, @sensors[at], @timing)
}

fn Tracker.endings(self, offers: [Offer], outcomes: [Outcome]) -> List<Ending> {
  require offers.size == outcomes.size == @sensors.size
  claim result.size == outcomes.size
  claim every at, ending in result {
    zero = outcomes[at].channel.zero
    ending.zero == zero.position(@timing.drift_limit)
      and ending.was_at_rest == (offers[at].rest is not none)
      and ending.reset
        == if outcomes[at].reason is none { none } else { some(@reset(at, zero.baseline)) }
  }

  List.filled_by(outcomes.size, at => {
    zero = outcomes[at].channel.zero
    Ending {
      zero: zero.in_parts(@timing.drift_limit),
      was_at_rest: offers[at].rest is not none,
      reset: outcomes[at].reason.map(_ => @reset(at, zero.baseline)),
    }
  })
}

// Describes a re-zeroing that the channel has yet to take.
fn Tracker.reset(self, channel: Size, baseline: Reading) -> Reset {
  require channel < @sensors.size

  Reset {
    zero: in_parts(baseline, @timing.drift_limit),
    least_load: least_load(@sensors[channel], @timing.drift_limit),
    is_first: @channels[channel] is none,
  }
}

fn measure(raw: Reading, channel: Channel, mark: Mark) -> Measurement {
  baseline = channel.zero.baseline
  Measurement {
    raw,
    baseline,
    corrected: raw - baseline,
    activity: channel.detector.activity,
    is_in_use: mark.is_set(),
  }
}

fn list_changes(before: [Channel?], outcomes: [Outcome]) -> List<Change> {
  require before.size == outcomes.size
  claim every change in result {
    change.channel < before.size
      and change == change_of(change.channel, before[change.channel], outcomes[change.channel])
  }

  claim every channel, outcome in outcomes {
    if change_of(channel, before[channel], outcome) is some(change) { result.has(change) }
  }

  claim every at, change in result {
    every earlier in 0..at { result[earlier].channel < change.channel }
  }

  var changes = List<Change>()
  for channel, outcome in outcomes {
    changes.push(change_of(channel, before[channel], outcome) else continue)
  }

  changes
}

fn change_of(channel: Size, before: Channel?, outcome: Outcome) -> Change? {
  from = activity_of(before)
  to = outcome.channel.detector.activity
  if from == to { none } else { Change { channel, from, to } }
}

fn list_rezeroings(before: [Channel?], outcomes: [Outcome]) -> List<Rezeroing> {
  require before.size == outcomes.size
  claim every entry in result {
    entry.channel < before.size
      and entry == rezeroing_of(entry.channel, before[entry.channel], outcomes[entry.channel])
  }

  claim every channel, outcome in outcomes {
    if outcome.reason is not none {
      any entry in result { entry.channel == channel }
    }
  }

  claim every at, entry in result {
    every earlier in 0..at { result[earlier].channel < entry.channel }
  }

  var rezeroings = List<Rezeroing>()
  for channel, outcome in outcomes {
    rezeroings.push(rezeroing_of(channel, before[channel], outcome) else continue)
  }

  rezeroings
}

fn rezeroing_of(channel: Size, before: Channel?, outcome: Outcome) -> Rezeroing? {
  reason = try outcome.reason
  Rezeroing { channel, from: before?.zero.baseline, to: outcome.channel.zero.baseline, reason }
}

fn list_ran_out(marks: [Mark]) -> List<Size> {
  claim every channel in result { channel < marks.size and marks[channel].runs_out() }
  claim every channel, mark in marks {
    if mark.runs_out() { result.has(channel) }
  }

  claim every at, channel in result {
    every earlier in 0..at { result[earlier] < channel }
  }

  var channels = List<Size>()
  for channel, mark in marks {
    if mark.runs_out() { channels.push(channel) }
  }

  channels
}
