import ./drift { DriftLimit }
import ./settings { Direction }

fn zones(deviations: [Int], direction: Direction) -> List<Zone> {
  deviations.map(deviation => zone_of(deviation, Sensor {
    direction,
    threshold: 10,
    release: 4,
    noise: 0,
  }))
}

test "a zone depends on how far a reading is in the sensor's direction" {
  expected: List<Zone> = [:absent, :marginal, :marginal, :present]
  expect zones([4, 5, 9, 10], each(:up, :either)) == expected
  expect zones([-4, -5, -9, -10], each(:down, :either)) == expected
  expect zones([-9], :up) == [:absent] and zones([9], :down) == [:absent]
  expect zones([-10], :up) == [:wrong_side] and zones([10], :down) == [:wrong_side]
}

// Each character is a zone: # is present, ~ is marginal and . is absent. The result has the first
// letter of the activity after each.
fn detect(signal: Str, debounce: Int, stuck_timeout: Int) -> Text {
  timing = Timing {
    drift_limit: DriftLimit { counts: 0, per_samples: 1 },
    stuck_timeout,
    settle: 1,
    debounce,
  }

  var detector = Detector {}, letters = ""
  for mark in signal.bytes {
    zone: Zone = match mark {
      '#' => :present
      '~' => :marginal
      else => :absent
    }

    detector = detector.after(zone, is_in_use: false, timing)
    letters.add(detector.activity.name[..1])
  }

  letters
}

test "a marginal reading leaves the activity as it was" {
  expect detect(".~#~~.~", 1, 99) == "rraaarr"
}

test "a change takes enough readings in a row" {
  expect detect("##~##.###..~...", 3, 99) == "rrrrrrrraaaaaar"
}

test "a channel is stuck after the timeout, until its signal goes" {
  expect detect("##~#~#.#", 1, 3) == "aaasssra"
}

test "the timeout starts again after a rest, but not after a dip" {
  expect detect("###.####", 1, 3) == "aaaraaas"
  expect detect("###.#..", 2, 3) == "raaassr"
}
