// Three shelf scales warm up over ten minutes, and each gains 60 g that isn't there. A 500 g parcel
// sits on the first for a while, the second is switched on with a mug on it, and something is
// spilled on the third.

import baseline { DriftLimit, Report, Sensor, Timing, Tracker }

// Stands in for the hardware. A count is a gram.
fn read_scales(second: Int) -> List<Int> {
  warming = second / 10
  parcel = if 60 <= second < 330 { 500 } else { 0 }
  mug = if second < 30 { 350 } else { 0 }
  spill = if second >= 200 { 80 } else { 0 }
  [8000 + warming + parcel, 8400 + warming + mug, 7700 + warming + spill]
}

fn print_events(second: Int, report: Report) {
  for change in report.changes {
    Console.print("{second} s: scale {change.channel} is {change.to.name}")
  }

  for entry in report.rezeroings {
    Console.print("{second} s: scale {entry.channel} is zeroed at {entry.to} ({entry.reason.name})")
  }
}

fn main() {
  scale = Sensor { direction: :up, threshold: 30, release: 15, noise: 4 }
  timing = Timing {
    drift_limit: DriftLimit { counts: 1, per_samples: 4 },
    stuck_timeout: 300,
    settle: 5,
  }

  var tracker = Tracker.new([scale, scale, scale], timing)

  for second in 0..610 {
    report = tracker.update(read_scales(second))
    print_events(second, report)
    if second % 150 == 9 {
      Console.print("{second} s: the scales read {report.measurements.map(each => each.corrected)}")
    }
  }
}
