// What a caller says about their sensors. What depends on the hardware has no default, since a
// wrong guess would erase real signals.

import ./drift { DriftLimit }
import ./ratio { DriftRatio }
import ./units { Samples }

// Which way a reading moves when something is present.
pub type Direction = up | down | either

// How far a deviation goes in the direction of a load.
pub fn Direction.signal(self, deviation: i128) -> i128 {
  proved require deviation > i128.min_value()

  match self {
    :up => deviation
    :down => -deviation
    :either => deviation.abs()
  }
}

// The channels that drift as this one does, by their positions from 0. With `:only([])`, it borrows
// from none. A channel that's listed twice has twice the weight.
pub type Neighbors = everyone | only(List<Int>)

// Describes one channel. Its distances are in counts.
pub data Sensor {
  direction: Direction,
  // A resting channel becomes active when its readings are at least this far from the baseline.
  threshold: Int,
  // It rests again when they're no further than this.
  release: Int,
  // The most that readings differ, from lowest to highest, while the sensor is holding steady.
  noise: Int where it >= 0,
  neighbors: Neighbors = :everyone,
  // How far it drifts, compared with the neighbors that it lists. Unless it's n for n, it needs a
  // list that leaves out its own channel.
  drift_ratio: DriftRatio = DriftRatio { counts: 1, per_counts: 1 },
} where 0 <= release < threshold

// A sensor can't drift at a ratio to itself, so it mustn't be among its own neighbors.
pub fn can_use_ratio(sensor: Sensor, channel: Int) -> Bool {
  DriftRatio { counts, per_counts } = sensor.drift_ratio
  counts == per_counts or (sensor.neighbors is :only(listed) and not listed.has(channel))
}

// What all of a tracker's channels share.
pub data Timing {
  drift_limit: DriftLimit,
  // How long a channel can be active before it counts as stuck, and how long a neighbor with a
  // small load is held back.
  stuck_timeout: Samples,
  // How long readings have to hold steady before they can replace a baseline that looks wrong.
  settle: Samples,
  // How many readings in a row it takes to become active, or to rest again.
  debounce: Samples = 1,
}
