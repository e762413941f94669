// Chooses a new baseline for a channel whose old one looks wrong.

import ./settings { Sensor, Timing }
import ./units { Reading, Samples, count_up }

// The latest readings in a row that all lie close together. `doubted_for` also counts the runs that
// came before this one. Each count stops at the length of time that it's compared with.
pub data SteadyRun { low: Reading, high: Reading, length: Samples, doubted_for: Samples }
  where low <= high

pub fn SteadyRun.new(reading: Reading, doubted_for: Samples = 1) -> SteadyRun {
  SteadyRun { low: reading, high: reading, length: 1, doubted_for }
}

// A reading that would spread the run wider than `tolerance` starts a new one.
pub fn SteadyRun.after(self, reading: Reading, tolerance: Int?, timing: Timing) -> SteadyRun {
  doubted_for = count_up(@doubted_for, timing.stuck_timeout)
  low = min(@low, reading)
  high = max(@high, reading)
  if tolerance is some(widest) and high - low > widest { return SteadyRun(reading, doubted_for) }
  SteadyRun { low, high, length: count_up(@length, timing.settle), doubted_for }
}

// The middle of the run. One that didn't have to be steady may hold a glitch, so the new baseline
// stops short of where any of its readings would look like a load.
pub fn SteadyRun.new_baseline(self, sensor: Sensor) -> Reading {
  middle = @low + (@high - @low) / 2
  largest_load_shown = max(sensor.noise, sensor.release)
  match sensor.direction {
    :up => @high - min(@high - middle, largest_load_shown)
    :down => @low + min(middle - @low, largest_load_shown)
    :either => middle
  }
}
