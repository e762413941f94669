// Works out the drift of a channel that can't see its own, from that of its resting neighbors.

import ./drift { Parts }
import ./settings { Sensor }

// Returns a drift for every channel, given those that the resting channels show.
pub fn fill_from_neighbors(shown: [Parts?], sensors: [Sensor]) -> List<Parts> {
  require shown.size == sensors.size
  proved require neighbors_exist(sensors)
  claim result.size == shown.size

  // What's borrowed goes no further than some resting neighbor went, so with none it's 0.
  claim every at, drift in result {
    if shown[at] is some(own) {
      drift == own
    } else {
      drift == 0
        or any other, lent in shown { is_neighbor(sensors[at], other) and covers(lent, drift) }
    }
  }

  // It's no less than the least that a resting neighbor shows, and no more than the most.
  claim every at, drift in result {
    if shown[at] is none
        and any other, lent in shown { is_neighbor(sensors[at], other) and lent is not none } {
      (any other, lent in shown {
        is_neighbor(sensors[at], other) and lent is some(least) and least <= drift
      })
        and any other, lent in shown {
          is_neighbor(sensors[at], other) and lent is some(most) and drift <= most
        }
    }
  }

  // This is worked out once, so that a sample's cost doesn't grow with the square of its size.
  overall = mean_drift(shown)

  List.filled_by(shown.size, at => shown[at] else match sensors[at].neighbors {
    :everyone => overall
    :only(listed) => mean_drift(listed.map(neighbor => shown[neighbor]))
  })
}

// The average of the drifts that are known, rounded toward 0. A median wouldn't do: sensors that
// drift slowly tick over on different samples, so on any one sample most of them show no drift.
fn mean_drift(drifts: [Parts?]) -> Parts {
  claim result == 0 or any drift in drifts { covers(drift, result) }
  claim if any drift in drifts { drift is not none } {
    (any drift in drifts { drift is some(least) and least <= result })
      and any drift in drifts { drift is some(most) and result <= most }
  }

  var total = i128(0), count = 0
  spec var lowest = 0
  spec var highest = 0
  for at, drift in drifts {
    invariant count * lowest <= total <= count * highest
    invariant if count == 0 {
      every seen in drifts[..at] { seen is none }
    } else {
      (any seen in drifts { seen is some(least) and least == lowest })
        and any seen in drifts { seen is some(most) and most == highest }
    }

    known = drift else continue
    spec lowest = if count == 0 { known } else { min(lowest, known) }
    spec highest = if count == 0 { known } else { max(highest, known) }
    total += known
    count += 1
  }

  if count == 0 { 0 } else { Int(total / count) }
}

pub spec fn neighbors_exist(sensors: [Sensor]) -> Bool {
  every sensor in sensors {
    if sensor.neighbors is :only(listed) {
      every channel in listed { 0 <= channel < sensors.size }
    }
  }
}

pub spec fn is_neighbor(sensor: Sensor, other: Int) -> Bool {
  match sensor.neighbors {
    :everyone => true
    :only(listed) => any channel in listed { channel == other }
  }
}

// Whether `lent` goes the same way as `borrowed`, and at least as far.
pub spec fn covers(lent: Parts?, borrowed: Int) -> Bool {
  lent is some(known) and (0 < borrowed <= known or known <= borrowed < 0)
}
