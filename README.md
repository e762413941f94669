# baseline
Keeps the zero points of drifting sensors, such as scales, touch pads and occupancy sensors, up to
date. It follows each channel's baseline while that channel is at rest, borrows the drift of resting
neighbors while it's active or you say that it's in use, and re-zeroes one that's stuck or that
started wrong.

Add it to a Stet project with `stet add PATH/TO/THIS/FOLDER sensors/baseline`, and then:

```stet
import sensors/baseline { DriftLimit, Sensor, Timing, Tracker }

fn main() {
  pad = Sensor { direction: :up, threshold: 50, release: 20, noise: 6 }
  drift_limit = DriftLimit { counts: 1, per_samples: 5 }
  var tracker = Tracker.new([pad, pad], Timing { drift_limit, stuck_timeout: 3000, settle: 20 })

  for sample in 0..100 {
    drift = sample / 10
    touch = if sample >= 20 { 200 } else { 0 }
    report = tracker.update([1000 + drift + touch, 1500 + drift])
    if sample == 99 {
      first = report.measurements[0]
      Console.print("{first.raw} - {first.baseline} = {first.corrected}")  // 1209 - 1009 = 200
    }
  }
}
```

demo/main.stet is a longer example, with a wrong start and a stuck scale.

## Calls
| Call | What it does |
|-|-|
| `Tracker.new(sensors, timing)` | Makes a channel for each sensor, numbered from 0. Fails with `NoSuchChannel` if a listed neighbor doesn't exist, or else with `UnusableRatio` if a ratio can't work. |
| `update(readings)` | Takes one sample: a reading for each channel, within ±(2^62 − 1) so that differences fit in an Int. Returns its `measurements`, `changes` of activity, `rezeroings` and the channels whose marks `ran_out`. The tracker keeps no history, so save the log entries that you want. |
| `rezero(channel, baseline)` | Tares a channel, or restores a saved baseline before the first sample. Returns the log entry, and any change of activity. |
| `mark(channel)`, `mark(channel, samples)` | Says that a channel is in use, until it's freed or for that many samples. It replaces any earlier mark. |
| `free(channel)` | Ends a channel's mark, if it has one. |
| `baseline(channel)`, `activity(channel)`, `is_marked(channel)` | Return a channel's current state, or none if there's no such channel. |

## Settings
Distances are in counts of the raw reading. Times are in samples, so call `update` at a steady rate.

| `Sensor`, for each channel | |
|-|-|
| `direction` | Which way readings go when something is present: `:up`, `:down` or `:either`. |
| `threshold` | A channel becomes active at this distance from its baseline. |
| `release` | It rests again at this distance or less. It has to be from 0 to `threshold - 1`. |
| `noise` | How far apart the lowest and highest readings of a steady sensor can be. |
| `neighbors` | Whose drift it borrows: `:everyone` (the default), `:only([1, 3])`, or nobody's with `:only([])`. Choose channels that drift by the same number of counts, or give a ratio. |
| `drift_ratio` | It drifts by `counts` for every `per_counts` that the neighbors on its list do. The default is 1 for 1. Unless it's n for n, it's refused with `:everyone`, or with a list that has the sensor itself. |

| `Timing`, for all channels | |
|-|-|
| `drift_limit` | How fast a baseline may move. Set it a little above your fastest real drift, since a signal that builds up more slowly than this, or stays below the threshold, is taken for drift unless its channel is marked. |
| `stuck_timeout` | How long a channel can be active, or be held back for a small load. Set it above your longest real activity that isn't marked. |
| `settle` | How long readings must hold steady to become a new baseline. Set it above your longest glitch. |
| `debounce` | How many readings in a row it takes to become active, or to rest again. The default is 1. |

## Reasons for a re-zeroing
| Reason | When |
|-|-|
| `:first_reading` | The channel had no baseline yet. |
| `:stuck` | It was active past the timeout, and its readings then held steady. While they keep moving, it's reported as stuck and isn't re-zeroed. |
| `:wrong_side` | Its readings held steady at least a threshold away, against its direction, as when a finger that was there at the start is lifted. After a stuck timeout there, they needn't be steady. An `:either` sensor has no wrong side, and recovers as `:stuck`. |
| `:requested` | You called `rezero`. |

## A sensor that drifts more or less than its neighbors
This scale drifts twice as far as the one that it borrows from. With no ratio, it would read 600:

```stet
import sensors/baseline { DriftLimit, DriftRatio, Sensor, Timing, Tracker }

fn main() {
  spare = Sensor { direction: :up, threshold: 50, release: 20, noise: 6, neighbors: :only([]) }
  drift_ratio = DriftRatio { counts: 2, per_counts: 1 }
  scale = Sensor { ..spare, neighbors: :only([1]), drift_ratio }
  drift_limit = DriftLimit { counts: 10, per_samples: 1 }
  timing = Timing { drift_limit, stuck_timeout: 100_000, settle: 20 }
  var tracker = Tracker.new([scale, spare], timing)
  _ = tracker.update([0, 0])

  for sample in 1..=10_000 {
    drift = sample / 100
    _ = tracker.update([500 + 2 * drift, drift])
  }

  Console.print("{tracker.update([700, 100]).measurements[0].corrected}")  // 500
}
```

**To measure the ratio:**
1. Empty the sensor and its neighbors, and note each one's raw reading, averaged over enough samples
   to hide the noise.
2. Let them drift as far as they do in use, as from a cold start until they're warm, and note them
   again. The drift should be many times the noise.
3. `counts` is the sensor's change, and `per_counts` is the average of its neighbors' changes. Drop
   the signs, and scale both to whole numbers from 1 to 1,000. So 2,460 for 1,640 is 3 for 2.

List only neighbors that drift the same way as the sensor, and about as far as each other, since the
ratio is applied to whichever of them lend. If two sensors list each other, give each its own ratio,
such as 2 for 1 and 1 for 2.

With a ratio of n for d:
- Whenever it borrows, it takes n/d of its lenders' average drift, including drift that it missed.
  Fractions of a count add up.
- At rest it follows its own readings, and it lends its drift in its own counts.
- It still keeps to the drift limit, so set that for the sensor that drifts fastest. What the limit
  doesn't allow at once is *owed*, and is taken in later samples in which a neighbor lends. Its own
  re-zeroing cancels that, and so does catching up with its readings at rest.
- Its neighbors' empty levels and margins stay in their own counts. One that isn't lending is taken
  to drift d/n as far as the borrower, counting what that's owed.
- Errors are scaled too. A neighbor's noise, or a signal within its margin, is borrowed at n/d. A
  small load that the borrower follows at rest moves the empty level of a neighbor that isn't lending
  by d/n of it.

## Saying that a channel is in use
Readings can't show a slow fill, stock that lies still, or what's dispensed from a tared hopper. So
mark the channel while you're measuring. With no mark, this hopper would read 0:

```stet
import sensors/baseline { DriftLimit, Sensor, Timing, Tracker }

fn main() {
  hopper = Sensor { direction: :up, threshold: 50, release: 20, noise: 6 }
  drift_limit = DriftLimit { counts: 1, per_samples: 5 }
  timing = Timing { drift_limit, stuck_timeout: 100, settle: 20 }
  var tracker = Tracker.new([hopper, hopper], timing)
  _ = tracker.update([0, 0])

  tracker.mark(0)
  for sample in 1..=5000 {
    drift = sample / 100
    filled = sample / 10
    _ = tracker.update([drift + filled, drift])
  }

  for _ in 0..20 { _ = tracker.update([550, 50]) }
  Console.print("{tracker.update([550, 50]).measurements[0].corrected}")  // 500
  tracker.free(0)
}
```

**A wrong zero point lasts as long as the mark.** Nothing corrects it unless you call `rezero`, so
free the channel when you're done, or give the mark a number of samples.

**Leave one neighbor unmarked,** so that there's always one to lend. A neighbor that has been in use
doesn't count as always empty. If it drifts past its margin while it's marked and nobody lends, it
looks just like a slow fill, and is held back once it's freed. After the timeout, up to a margin of
that drift is lent, and the rest stays in a load next door.

- `mark` and `free` take effect from the next sample, and fail if there's no such channel. A refused
  sample uses up none of a mark, and a tare leaves it as it was.
- Each measurement has `is_in_use`. A report's `ran_out` lists the marks whose last counted sample
  this was, in the order of the channels.
- A channel in use is never at rest, even if it's reported as resting. Like an active one, it borrows
  drift, is frozen if nobody lends, and lends nothing.
- It becomes active and rests again as usual, but is never stuck. One that was stuck is judged as an
  active one. `update` doesn't re-zero it, except to take its first reading.
- When the mark ends, the channel keeps its baseline and activity, and its timeouts and settling
  start afresh. So a load that's still on gets a whole timeout, and one below the threshold is
  followed as drift.

## Small loads next door
A load below the threshold leaves its channel resting, and that channel's own baseline follows it.
But to those who borrow from it, a neighbor with a small load is like an active one.
- A neighbor's *empty level* is its zero point as its borrowers have followed it. It follows the
  neighbor's readings, within the drift limit, while the neighbor lends, and otherwise moves with the
  borrowers, in its own counts.
- Its *margin* is the larger of its `release`, and its `noise` plus one sample's drift limit, rounded
  up.
- A neighbor's re-zeroing, for any reason, leaves its empty level alone if the new baseline is within
  its margin of that level, on either side. Any other starts the level afresh from its own zero point.
- It also starts afresh when `update` re-zeroes a borrower that lists it, unless the neighbor was at
  rest in that sample. A borrower's tare leaves alone the empty level and timeout of every neighbor.
- A neighbor at rest is *held back* in any sample where its reading is more than its margin from its
  empty level, in whole counts rounded down, in the direction of a load. For an `:either` sensor
  that's both directions. Otherwise it *lends*.
- One that's held back doesn't count in the average, and if nobody lends, the borrower is frozen.
  Drift that was missed meanwhile is put right once it lends again.
- If it's held back after a whole `stuck_timeout` of samples in a row in which it couldn't lend and
  wasn't in use, its empty level starts afresh from its own zero point, and that sample is judged from
  there. The gap is never lent, and nothing is logged.

## Your own signal, while a neighbor is loaded
At rest, a channel follows its own noise, small items and wrong start, as well as drift.

**With a list,** all of that moves the empty level of a neighbor that isn't lending. Say that the
neighbor is then at rest within its `noise` of the empty level at which it last lent. Then what the
borrower followed at rest meanwhile was its own signal, except as far as that reading bears it out. It's
taken off the level, so it isn't lent back, and doesn't get the neighbor held back. Otherwise it counts
as drift.

**With `:everyone`,** the empty levels are shared, and stay put while nobody lends. A channel that's
at rest but held back then gets ahead of them, by the drift that it follows. That *lead* comes off
what it's lent later, so it waits for the lenders, and goes back if their readings show that the drift
has.
- A jump in its readings that's beyond its margin is its own signal, and is no part of its lead.
- After one, or if a lender is within its `noise` of where it last lent, it keeps only as much new lead
  as the lenders' readings bear out.
- Its tare leaves its lead alone, and its other re-zeroings end it.

## Limits
Readings can't always tell a load from drift. Each of these can give a wrong weight, with no warning:
- A neighbor that has drifted further than its `noise` can't show that a signal was the borrower's own.
  Nor can one whose load goes gradually.
- With a list, the borrower's own signal can bring a neighbor's empty level within the margin of a small
  load, which is then taken for drift. An item of 20 hides a load of 40 next door, and once that goes, a
  load of 500 reads 540. Such an error can keep an emptied scale active, so that its timeout runs on
  into the next load, unless it's marked.
- Real drift that was followed at rest, and goes back while both are loaded, can be mistaken for the
  borrower's own signal.
- With `:everyone`, a channel's own signal within its margin may still be lent back to it.
- A signal that builds up slowly, or in steps within the margin, is still lent, unless its channel
  is in use.
- Once a disturbance has been lent, its sudden end can look like a small load, and then its error
  stays. An example is a long dip against the sensor's direction.
- Real drift can be held back too, if it outruns the limit or went unseen while nobody lent. So can an
  empty neighbor that was given a wrong baseline. That may last a whole timeout, and isn't reported.
- If an empty level starts afresh while a small load is there, by a re-zeroing or the timeout, that
  load's going is lent as a dip, and the error stays.
- Drift that a borrower missed is still lent later, even if it has been tared away meanwhile.
- A neighbor's re-zeroing beyond its margin drops the drift that it had yet to lend, and keeps any
  signal that it had lent. So a container next door that's put on gradually, tared and lifted leaves a
  little error each time.
- Once an empty level starts afresh, drift that a borrower followed can be lent again, or be taken off
  twice. With `:everyone` that includes its own level, as when it's tared while it's held back.
- A load that arrives over several samples loses what the baseline followed on the way.
- At a large ratio, a signal within a neighbor's margin can erase a light load.
- At n for n, a load can weigh wrong if it arrives while a lender that outran the limit is catching up.

## Recovering from a wrong start
A sensor that's left alone and isn't marked ends up resting, and reading zero to within its noise, if
its settings suit it. Its *spread* is how far apart its readings get in `settle + debounce` samples,
by noise and drift together.
- The drift limit has to be above 0, and above the sensor's drift.
- The spread has to be at most `noise`. Otherwise an error that looks like a load, as any large one
  does on an `:either` sensor, can leave the channel stuck until you call `rezero`.
- The spread, plus the noise of the neighbors that it borrows from times its ratio, has to be less
  than `threshold - release`. Otherwise noise can look like tapping.

With no drift and no neighbors, it takes at most this many samples, where `drift_time(n)` is how
long the limit takes to allow n counts, rounded up:

    stuck_timeout + 2 × (settle + debounce) + drift_time(threshold)
      + max(settle, debounce) × drift_time(spread + 1)

With drift or neighbors, there's one known exception. If an error is so near the threshold that
readings fall on both sides of it, noise that repeats, such as mains hum, can hold it there. A little
random noise on top may not free it.

## What's proved
These hold for all settings, readings and marks, unless they give conditions. The claims are in
baseline.stet, proved.stet and proofs/, and their terms are in terms.stet.

A channel is *at rest* in a sample if it was resting, isn't in use, and its reading is less than a
threshold from its baseline. Its *zero point* is its baseline, plus any drift that hasn't yet made a
whole count.

**Reports**
- A corrected value is exactly the raw reading minus the reported baseline.
- `update` and `rezero` report a change of activity if and only if it happened. `update` lists
  changes and log entries in the order of the channels, with at most one of each for a channel.
- A log entry has the true old and new baselines, and a reason that fits the channel's state and its
  latest reading. That the earlier readings held steady for long enough is only tested.
- A re-zeroing by `update` never makes up a load: its sample shows no more of one than `noise` or
  `release`, whichever is larger.
- Every sample of the right size and range is accepted, and a refused call changes nothing.
- A tracker is made if and only if its listed neighbors exist, and no sensor with a ratio other than n
  for n is among its own neighbors, as it is with `:everyone`.
- No arithmetic overflows, and no index is out of range.

**Activity**
- Between re-zeroings, a channel becomes active, gets stuck and rests again exactly when its
  threshold, release level, debounce, timeout and marks say.
- A load that reaches the threshold for `debounce` samples, and then stays above the release level,
  is reported as active and isn't re-zeroed for a whole timeout. If no neighbor lends, the
  baseline doesn't move, from the load's first reading on. If one does, the load is measured from a
  baseline that borrows its drift, and so can fall to the release level without having changed.
- While a channel is active, stuck, on the wrong side or being debounced, its baseline is the same
  whatever its own readings are, until it's re-zeroed. `update` never re-zeroes an active one.

**Marks**
- `mark` and `free` accept just the channels that exist, and change nothing but that channel's mark.
- A mark for n samples covers exactly n, unless it's freed or replaced, and only the last of them
  lists it as run out. One with no number stays until then, and is never listed. Each measurement
  says whether its channel was in use.
- While a channel that has a baseline is in use, every baseline is the same whatever that channel
  reads. It's never stuck, and `update` never re-zeroes it.
- After a sample in use, a channel isn't stuck for a whole timeout, and `update` doesn't re-zero it
  until it has had `settle` more readings. That the timeout on the wrong side starts afresh is only
  tested.

**Drift**
- Over any run of samples in which a channel isn't in the log, all of its baseline's moves, up and
  down, add up to no more than the drift limit allows, rounded up to a whole count.
- At rest, a zero point moves toward the reading as far as the limit allows, and neither it nor the
  baseline passes the reading.
- Otherwise, unless it's re-zeroed, it stays where it is if no neighbor lends.

**Borrowing**

The rules below that hold *from the start* need the first sample to zero every channel while it's
empty. They aren't proved once you call `rezero`, on any channel, so they don't cover weighing after a
tare. That borrowed drift is the lenders' average is only tested.
- In each sample, a neighbor lends, is held back and has its empty level started afresh just as "Small
  loads next door" says. Its empty level moves as that says too, except that with `:everyone`, one
  that isn't lending moves with the lenders, and stays put if there are none. With a list, the
  borrower's own signal is taken off it just as "Your own signal" says.
- `rezero` changes no empty level or its timeout, except that it starts afresh those of its own
  channel that are beyond the margin from the new baseline, or all of them for a first baseline.
- With no ratio and no lead, a borrowed move lies between the least and the greatest of the steps that
  the lenders' empty levels take, except at the ends of the range of readings.
- From the start, with no drift or noise, loads beyond the margin never move the baseline of a channel
  next door, however often they come. Each has to go within a timeout of when its sensor was last
  empty and at rest, or in use. A neighbor in use may read anything. The rule ends if the channel is
  re-zeroed or is at rest with a load of its own, or if another is re-zeroed to a wrong baseline.
- From the start, a channel with a list may read anything, at any ratio. If its neighbors read just
  their first baselines whenever they're at rest, its baseline only ever moves at rest. The rule ends
  if it's re-zeroed, or if another channel is re-zeroed to a wrong baseline.
- A neighbor whose empty level started from its true baseline, and that has been empty and at rest
  ever since, is never held back, if its drift is within the limit and its noise within `noise`. It
  lends just what its own zero point moves.
- From the start, if noiseless sensors all drift alike, a loaded channel with no ratio moves exactly
  as it would with no load, whenever a neighbor lends. Each load has to reach the threshold at once,
  be on a channel in use, or be held back next door. The rule ends when:
  - the channel is re-zeroed, or a neighbor's empty level starts afresh;
  - a neighbor is at rest within its `noise` of where it last lent, and doesn't bear out all the drift
    that the channel followed, as when that has gone back; or
  - it has or gets a lead, and its readings at rest have ever jumped, or drifted more than 2^40 counts.
- If all channels borrow from `:everyone`, and none has been held back before, or re-zeroed to beside
  its empty level, a borrowed move goes the way that a lender's own zero point did, and no further. It
  lies between the least and the greatest of theirs, except at the ends of the range of readings.

**Ratios**
- A ratio of n for n gives just the same reports as no ratio.
- In each sample that it borrows in, a channel is due whatever it was owed, plus n/d of a drift that
  lies between its lenders' least and greatest steps. It takes as much of that as the limit allows,
  and is owed the rest. At a ratio below 1, it waits rather than move against its lenders. This
  doesn't hold at the ends of the range of readings, or where more than 2^40 counts are owed.
- From the start, if a noiseless sensor drifts at its ratio, its load has its true weight, to within a
  count, once the readings have been still for long enough. Drift may outrun the limit, loads and
  marks may come and go, and its readings may be rounded, if that's always done the same way.
  - Its neighbors have to drift alike, and lend in every sample. Neighbors that drift differently, or
    that take turns being loaded, are only tested.
  - Each load has to reach the threshold at once, or be marked. One that builds up loses what the
    baseline followed on the way.
  - The rule ends when the sensor is re-zeroed.
  - If the neighbors stay within x counts of where they began, "long enough" is at most
    1 + `drift_time`(2x + 2x × n/d + 2) samples. The proof needs x to be at most 2^40, and the first
    baselines to be within ±2^61.

**Recovery**, for a channel that isn't in use
- A sensor with no drift and no neighbors, whose settings suit it, recovers from any state in the
  time above, and stays recovered, whatever pattern its noise has. Its spread here is that of all
  its readings.
- Whatever its neighbors do, a channel whose readings stay within `noise` of each other for
  2 × (`settle` + `debounce`) samples can't spend them all stuck, or on the wrong side, and not be
  re-zeroed.
- Whatever its neighbors do, a resting channel keeps up with any drift within the limit, gains on an
  error with what's left of the limit, and stays resting. This needs its error, its noise and one
  sample's drift to add up to at most `threshold - 1`.

## What's only tested
- Examples and a slow model check the exact sample at which a channel is re-zeroed, which baseline it
  then gets, and that borrowed drift is the neighbors' average. The model is compared with every
  report from the first sample on, with restored baselines, tares, marks and ratios, and with
  readings and settings up to the ends of their ranges.
- Random runs check that a load has its true weight again, exactly, once its neighbors are left
  alone after any noise within the margin, and any loads that didn't re-zero them.
- Random runs check a load's weight at a ratio to the average of neighbors that drift differently.
  They leave out n for n, where it can be wrong if a neighbor outruns the limit.
- Random runs check that loads which come and go next door don't move a loaded channel's baseline,
  whatever re-zeroings they cause.
- Random runs check that a load keeps its weight however often noisy, drifting neighbors are re-zeroed
  within the margin, and that a borrower's tare that changes no zero point changes no later report,
  with a list and a ratio of at most 1.
- Random runs check that drift in one direction, within the limit, is counted once, whoever was
  loaded, marked or held back. Examples and the model check how a lead leaves out a channel's own
  signal.
- Random runs check the whole of a recovery, and its time, for noisy sensors that drift or have
  neighbors. Those with ratios don't drift. Time spent with readings on both sides of the threshold
  isn't counted, and is only bounded loosely, for random noise. Examples show each condition and the
  exception.

The ranges of the settings, of a mark's length and of the baseline given to `rezero` are checked at
run time where you pass them, and a value outside its range panics there. Times have to be at least
1, `noise` and the drift limit's `counts` at least 0, both terms of the limit at most 2^45, and both
terms of a ratio from 1 to 1,000.
