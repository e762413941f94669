// The calls that a rule can be given to make, as data.

part of baseline

type Call = sample(List<Int>) | tare(channel: Int, baseline: Reading) | marking(Marking)

type Marking = mark(channel: Int, samples: Samples?) | free(channel: Int)

spec fn Marking.channel(self) -> Int {
  match self {
    :mark(channel, _) | :free(channel) => channel
  }
}

fn Marking.apply(self, edit tracker: Tracker) {
  match self {
    :mark(channel, samples) => tracker.mark(channel, samples)
    :free(channel) => tracker.free(channel)
  }
}

// A sample, and the calls that mark or free any channels just before it.
data Step { markings: List<Marking>, readings: List<Int> }

spec fn leave_alone(markings: [Marking], channel: Int) -> Bool {
  every marking in markings { marking.channel() != channel }
}

fn apply_all(edit tracker: Tracker, markings: [Marking]) {
  claim differ_in_marks(old tracker, tracker)
  claim every channel in 0..tracker.sensors.size {
    if leave_alone(markings, channel) {
      tracker.marked_for(channel) == (old tracker).marked_for(channel)
    }
  }

  for marking in markings { marking.apply(edit tracker) }
}
