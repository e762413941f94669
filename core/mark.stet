// The caller's word that a channel is in use, and how long that lasts.

import ./units { Samples }

// `lasting` has how many more samples the mark covers.
pub type Mark = unmarked | until_freed | lasting(Samples)

// Whether the channel is in use in its next sample.
pub fn Mark.is_set(self) -> Bool { self is not :unmarked }

// Whether the next sample is the last that it counts.
pub fn Mark.runs_out(self) -> Bool { self is :lasting(1) }

// What's left of it after a sample.
pub fn Mark.after(self) -> Mark {
  match self {
    :lasting(left) => if left > 1 { :lasting(left - 1) } else { :unmarked }
    :unmarked | :until_freed => self
  }
}
