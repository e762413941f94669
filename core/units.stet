// The units that the package measures in. A count is one unit of a raw reading, and a sample is one
// reading from every channel.

// This is as large as a reading can be, if the difference of any two is to fit in an Int.
pub const max_reading = (1 << 62) - 1

pub type Reading = Int where -max_reading <= it <= max_reading

// A length of time, as a number of samples.
pub type Samples = Int where it >= 1

// How many samples have gone by, which may be none yet.
pub type Elapsed = Int where it >= 0

// Counts one more sample, but stops at the length of time that the count is compared with.
pub fn count_up(count: Elapsed, most: Samples) -> Samples {
  if count < most { count + 1 } else { most }
}
