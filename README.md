# baseline
Keeps the zero points of drifting sensors, such as scales, touch pads and occupancy sensors, up to
date. It follows each channel's baseline while that channel is at rest, borrows the drift of resting
neighbors while it's active, and re-zeroes one that's stuck or that started wrong.

Add it to a Stet project with `stet add PATH/TO/THIS/FOLDER sensors/baseline`, and then:

```stet
import sensors/baseline { DriftLimit, Sensor, Timing, Tracker }

fn main() {
  pad = Sensor { direction: :up, threshold: 50, release: 20, noise: 6 }
  drift_limit = DriftLimit { counts: 1, per_samples: 5 }
  var tracker = Tracker.new([pad, pad], Timing { drift_limit, stuck_timeout: 3000, settle: 20 })

  for sample in 0..100 {
    drift = sample / 10
    touch = if sample >= 20 { 200 } else { 0 }
    report = tracker.update([1000 + drift + touch, 1500 + drift])
    if sample == 99 {
      first = report.measurements[0]
      Console.print("{first.raw} - {first.baseline} = {first.corrected}")  // 1209 - 1009 = 200
    }
  }
}
```

demo/main.stet is a longer example, with a wrong start and a stuck scale.

## Calls
| Call | What it does |
|-|-|
| `Tracker.new(sensors, timing)` | Makes a channel for each sensor, numbered from 0. Fails if a listed neighbor doesn't exist. |
| `update(readings)` | Takes one sample: a reading for each channel, within ±(2^62 − 1) so that differences fit in an Int. Returns its `measurements`, `changes` of activity and `rezeroings`. The tracker keeps no history, so save the log entries that you want. |
| `rezero(channel, baseline)` | Tares a channel, or restores a saved baseline before the first sample. Returns the log entry, and any change of activity. |
| `baseline(channel)`, `activity(channel)` | Return a channel's current state. |

## Settings
Distances are in counts of the raw reading. Times are in samples, so call `update` at a steady rate.

| `Sensor`, for each channel | |
|-|-|
| `direction` | Which way readings go when something is present: `:up`, `:down` or `:either`. |
| `threshold` | A channel becomes active at this distance from its baseline. |
| `release` | It rests again at this distance or less. It has to be from 0 to `threshold - 1`. |
| `noise` | How far apart the lowest and highest readings of a steady sensor can be. |
| `neighbors` | Whose drift it borrows: `:everyone` (the default), `:only([1, 3])`, or nobody's with `:only([])`. Choose channels that drift by the same number of counts. |

| `Timing`, for all channels | |
|-|-|
| `drift_limit` | How fast a baseline may move. Set it a little above your fastest real drift, since a signal that builds up more slowly than this, or stays below the threshold, is taken for drift. |
| `stuck_timeout` | How long a channel can be active. Set it above your longest real activity. |
| `settle` | How long readings must hold steady to become a new baseline. Set it above your longest glitch. |
| `debounce` | How many readings in a row it takes to become active, or to rest again. The default is 1. |

## Reasons for a re-zeroing
| Reason | When |
|-|-|
| `:first_reading` | The channel had no baseline yet. |
| `:stuck` | It was active past the timeout, and its readings then held steady. While they keep moving, it's reported as stuck and isn't re-zeroed. |
| `:wrong_side` | Its readings held steady at least a threshold away, against its direction, as when a finger that was there at the start is lifted. After a stuck timeout there, they needn't be steady. An `:either` sensor has no wrong side, and recovers as `:stuck`. |
| `:requested` | You called `rezero`. |

## What's proved
These hold for all settings and readings. The claims are in baseline.stet and proved.stet.
- A corrected value is exactly the raw reading minus the reported baseline.
- For as long as a channel is active, its baseline is the same whatever its own readings are, and
  `update` doesn't re-zero it. It isn't stuck until a whole timeout after it last rested.
- Over any run of samples in which a channel isn't in the log, all of its baseline's moves, up and
  down, add up to no more than the drift limit allows, rounded up to a whole count.
- An active channel's baseline doesn't move while none of its neighbors is resting.
- `update` reports a change of activity if and only if it happened, and each log entry has the true
  old and new baselines.
- Every sample of the right size and range is accepted, and a refused call changes nothing.
- No arithmetic overflows, and no index is out of range.

## What's only tested
Examples and a slow model check exactly when a channel becomes active, rests or is re-zeroed, which
baseline it then gets, that a resting baseline follows its readings, and that borrowed drift is the
neighbors' average. Random runs check that a sensor that's left alone ends up resting at zero.

The ranges of the settings, and of the baseline given to `rezero`, are checked at run time where
you pass them, and a value outside its range panics there.
