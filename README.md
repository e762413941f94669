# baseline
Scales, touch pads and occupancy sensors drift: what they read when they're empty changes as they warm
up. This package keeps track of that empty reading, which is called the *baseline*, and subtracts it
for you. It takes care not to mistake the thing that you're measuring for drift.

## Weighing something
Add the package to a Stet project with `stet add PATH/TO/THIS/FOLDER sensors/baseline`. Then make a
`Tracker`, which has a *channel* for each of your sensors, numbered from 0. Call `update` at a steady
rate with a *sample*, which is one whole-number reading for each channel.

```stet
import sensors/baseline { DriftLimit, Sensor, Timing, Tracker }

fn main() {
  scale = Sensor { direction: :up, threshold: 50, release: 20, noise: 6 }
  drift_limit = DriftLimit { counts: 1, per_samples: 5 }
  var tracker = Tracker.new([scale, scale], Timing { drift_limit, stuck_timeout: 3000, settle: 20 })

  // Both scales are empty, and their first readings become their baselines.
  _ = tracker.update([1000, 1500])

  // A parcel of 200 lies on the first scale, while both of them drift by 9.
  for sample in 1..100 {
    drift = sample / 10
    _ = tracker.update([1200 + drift, 1500 + drift])
  }

  parcel = tracker.update([1209, 1509]).measurements[0]
  Console.print("{parcel.raw} - {parcel.baseline} = {parcel.corrected}")  // 1209 - 1009 = 200
}
```

`update` returns a report with each channel's `measurements`, any `changes` of activity, and a log of
`rezeroings`, which are the times that a baseline was replaced. The tracker keeps no history, so save
the entries that you want. You can also ask it for a channel's `baseline` or `activity`, which are
none if there's no such channel. demo/main.stet is a longer example.

A channel's activity is *resting* while nothing is present, *active* while it has a load, and *stuck*
once it has been active for too long. Its baseline moves in one of two ways:
- A resting channel is *at rest* in a sample if its reading is nearer to its baseline than the
  `threshold` that you set, and you haven't [marked it as in use](#tares-and-marks). Its baseline then
  follows its own readings.
- At any other time it can't see its own drift, so it *borrows* the average drift of its *neighbors*,
  which are the channels that drift as it does. A neighbor *lends* while it's at rest and looks empty.
  If none lends, the baseline is frozen, and the drift that it missed is put right once one lends again.

## Settings
Distances are in *counts*, the units of a raw reading, and times are in samples.

| `Sensor`, for each channel | |
|-|-|
| `direction` | Readings go `:up`, `:down` or `:either` way when something is present. |
| `threshold` | The channel becomes active at this distance from its baseline. |
| `release` | It rests again at this distance or less, which has to be from 0 to `threshold - 1`. |
| `noise` | The lowest and highest readings of a steady sensor are at most this far apart. |
| `neighbors` | It borrows from `:everyone` by default, from a list such as `:only([1, 3])`, or from nobody with `:only([])`. |
| `drift_ratio` | It drifts by `counts` for every `per_counts` that its listed neighbors do. The default is 1 for 1. |

| `Timing`, for all channels | |
|-|-|
| `drift_limit` | A baseline may move by `counts` in every `per_samples`. Set this just above your fastest real drift, since a signal that builds up more slowly, or stays below the threshold, is taken for drift unless it's marked. |
| `stuck_timeout` | A channel is stuck once it has been active for this long. Set it above your longest real load that isn't marked. |
| `settle` | Readings have to hold steady for this long to become a new baseline. Set it above your longest glitch. |
| `debounce` | It takes this many readings in a row to become active, or to rest again. The default is 1. |

Times have to be at least 1, `noise` and the drift limit's `counts` at least 0, both terms of the limit
at most 2^45, and both terms of a ratio from 1 to 1,000. Readings and baselines have to be within
±(2^62 − 1). `update` fails with `BadSample` if a sample is out of range or the wrong size. A setting,
a mark's length or a baseline that's out of range panics where you pass it.

## Tares and marks
To *tare* a scale, call `rezero(channel, baseline)` with its current reading. Before the first sample,
the same call restores a saved baseline, so that a load that's already there isn't taken for zero. It
returns the log entry, and any change of activity.

Readings alone can't show a slow fill, stock that lies still, or what's dispensed from a tared hopper.
So *mark* a channel as *in use* while you measure those. With no mark, this jar would read 0:

```stet
import sensors/baseline { DriftLimit, Sensor, Timing, Tracker }

fn main() {
  scale = Sensor { direction: :up, threshold: 50, release: 20, noise: 6 }
  drift_limit = DriftLimit { counts: 1, per_samples: 5 }
  var tracker = Tracker.new([scale, scale], Timing { drift_limit, stuck_timeout: 100, settle: 20 })
  _ = tracker.update([0, 0])

  // Tare an empty jar of 300, and then fill it slowly while both scales drift by 50.
  jar = tracker.update([300, 0]).measurements[0].raw
  _ = tracker.rezero(0, jar)
  tracker.mark(0)
  for sample in 1..=5000 {
    drift = sample / 100
    _ = tracker.update([300 + sample / 10 + drift, drift])
  }

  for _ in 0..20 { _ = tracker.update([850, 50]) }
  Console.print("{tracker.update([850, 50]).measurements[0].corrected}")  // 500
  tracker.free(0)
}
```

- `mark(channel)` lasts until you call `free(channel)`, and `mark(channel, samples)` lasts for that many
  samples. Each call takes effect from the next sample, and replaces any earlier mark. A refused sample
  uses up none of a mark, and a tare leaves it as it was.
- `is_marked(channel)` and each measurement's `is_in_use` show a mark. A report's `ran_out` lists, in
  order, the channels whose marks counted that sample as their last.
- A channel in use becomes active and rests again as usual, but is never stuck, and one that was stuck
  is judged as an active one. `update` doesn't re-zero it, except to take its first reading.
- When a mark ends, the channel keeps its baseline and activity, and its timeouts and settling start
  afresh. So a load that's still on gets a whole timeout, and one below the threshold is followed as
  drift.
- `rezero`, `mark` and `free` fail with `NoSuchChannel` if the channel doesn't exist.

**A wrong baseline lasts as long as the mark,** unless you tare it. So free the channel when you're
done, or give the mark a number of samples. **Leave one neighbor unmarked,** so that there's always one
to lend.

## Choosing neighbors
`:everyone` suits sensors that all drift by the same number of counts, and its cost for each channel
doesn't grow with their number. Choose a list in any of these cases:
- Only some of the sensors drift alike, such as those on one shelf.
- The sensor drifts more or less than its neighbors, and so needs a ratio.
- It's often tared, or given items below its threshold, while its neighbors are loaded. A list is better
  at telling those from drift, though neither way is perfect (see [Limits](#limits)).

A neighbor that's listed twice counts twice. `Tracker.new` fails with `NoSuchChannel` if a listed
neighbor doesn't exist. Otherwise it fails with `UnusableRatio` if a sensor whose ratio isn't n for n
has `:everyone`, or lists itself.

### Drift ratios
A scale that drifts twice as far as channel 1 has `neighbors: :only([1])` and
`drift_ratio: DriftRatio { counts: 2, per_counts: 1 }`. To measure a ratio:
1. Empty the sensor and its neighbors, and note each one's raw reading, averaged over enough samples
   to hide the noise.
2. Let them drift as far as they do in use, as from a cold start until they're warm, and note them
   again. The drift should be many times the noise.
3. `counts` is the sensor's change, and `per_counts` is the average of its neighbors' changes. Drop
   the signs, and scale both to whole numbers. So 2,460 for 1,640 is 3 for 2.

List only neighbors that drift the same way as the sensor, and about as far as each other, since the
ratio is applied to whichever of them lend. If two sensors list each other, give each its own ratio,
such as 2 for 1 and 1 for 2. Set the drift limit for the sensor that drifts fastest.

## Re-zeroings and wrong starts
Every re-zeroing leaves its channel resting, and is logged with one of these reasons:

| Reason | |
|-|-|
| `:first_reading` | The channel had no baseline yet. |
| `:stuck` | It was stuck, and its readings then held steady, even if they were a real load. For as long as they keep moving, it stays stuck. |
| `:wrong_side` | Its readings held steady on the *wrong side*, which is at least a threshold away against its direction, as when a load that was there at the start is lifted. After a stuck timeout there, they needn't be steady. An `:either` sensor has no wrong side, and recovers as `:stuck`. |
| `:requested` | You called `rezero`. |

So a sensor that starts wrong, and is left alone and unmarked, ends up resting and reading zero to
within its noise, if its settings suit it. Its *spread* is how far apart its readings get in
`settle + debounce` samples, by noise and drift together.
- The drift limit has to be above 0, and above the sensor's drift.
- The spread has to be at most `noise`. Otherwise an error that looks like a load, as any large one
  does on an `:either` sensor, can leave the channel stuck until you tare it.
- The spread, plus its neighbors' noise times its ratio, has to be less than `threshold - release`.
  Otherwise noise can look like tapping.

With no drift and no neighbors, it takes at most this many samples, where `drift_time(n)` is how
long the limit takes to allow n counts, rounded up:

    stuck_timeout + 2 × (settle + debounce) + drift_time(threshold)
      + max(settle, debounce) × drift_time(spread + 1)

With drift or neighbors, there's one known exception. If an error is so near the threshold that
readings fall on both sides of it, noise that repeats, such as mains hum, can hold it there. A little
random noise on top may not free it.

## The finer rules of borrowing
You need these only to explain a surprising weight, or to read the sections after them.

### Small loads next door
A channel's *zero point* is its baseline, plus any drift that hasn't yet made a whole count. It follows
a *small load*, which is one below the threshold, so it can't show whether a neighbor is empty. Instead,
borrowers keep an *empty level* for each neighbor. That follows the neighbor's readings, within the
drift limit, while the neighbor lends, and otherwise moves with the borrower.

A neighbor's *margin* is the larger of its `release`, and its `noise` plus one sample's drift limit,
rounded up. A neighbor at rest is *held back* if its reading is more than its margin from its empty
level, in the direction of a load. For an `:either` sensor that's both directions. Otherwise it lends.

An empty level *starts afresh* from the neighbor's own zero point at these times, and no others:
- The neighbor gets its first baseline, or is re-zeroed to one that's beyond its margin from the level,
  on either side.
- `update` re-zeroes a borrower that lists it, in a sample in which the neighbor wasn't at rest. A
  borrower's tare never does this.
- It's held back after a whole `stuck_timeout` of samples in a row in which it couldn't lend and wasn't
  in use. That sample is judged from the new level. The gap is never lent, and nothing is logged.

### Your own signal, while a neighbor is loaded
At rest, a channel follows its own noise, small items and wrong start, as well as drift.

**With a list,** all of that moves the empty level of a neighbor that isn't lending. If the neighbor is
then at rest within its `noise` of the level at which it last lent, what the borrower followed at rest
meanwhile was its own signal, except as far as that reading bears it out. It's taken off the level, so
it isn't lent back, and doesn't get the neighbor held back. Otherwise it counts as drift.

**With `:everyone`,** the empty levels are shared. One that isn't lending moves with the lenders, and
all stay put while nobody lends. A channel that's at rest but held back then gets ahead of them, by the
drift that it follows. That *lead* comes off what it's lent later, so it waits for the lenders, and
goes back if their readings show that the drift has.
- A jump in its readings that's beyond its margin is its own signal, and is no part of its lead.
- After one, or if a lender is within its `noise` of where it last lent, it keeps only as much new lead
  as the lenders' readings bear out.
- Its tare leaves its lead alone, and its other re-zeroings end it.

### At a ratio of n for d
- A channel borrows n/d of its lenders' average drift, including drift that it missed, and fractions
  of a count add up. It lends its own drift unchanged.
- What the drift limit doesn't allow at once is *owed*, and is taken in later samples in which a
  neighbor lends. Its own re-zeroing cancels that, and so does catching up with its readings at rest.
- Its neighbors' empty levels and margins stay in their own counts. One that isn't lending is taken
  to drift d/n as far as the borrower, counting what that's owed, and any small load that it follows.

## Limits
Readings can't always tell a load from drift. Each of these can give a wrong weight, with no warning.

**The scale's own loads**
- A load that arrives over several samples loses what the baseline followed on the way.
- A neighbor can't show that a signal was the borrower's own if it has drifted further than its `noise`,
  or if its load goes gradually.
- With a list, the borrower's own signal can bring a neighbor's empty level within the margin of a small
  load, which is then taken for drift. An item of 20 hides a load of 40 next door, and once that goes, a
  load of 500 reads 540. Such an error can keep an emptied scale active, so that its timeout runs on
  into the next load, unless it's marked.
- With `:everyone`, a channel's own signal within its margin may still be lent back to it.
- Real drift that was followed at rest, and goes back while both are loaded, can be mistaken for the
  borrower's own signal.

**A disturbance next door**
- A signal that builds up slowly, or in steps within the margin, is lent, unless its channel is in use.
- Once a disturbance has been lent, its sudden end can look like a small load, and then its error
  stays. An example is a long dip against the sensor's direction.
- Real drift can be held back too, if it outruns the limit or went unseen while nobody lent. So can an
  empty neighbor that was given a wrong baseline. That may last a whole timeout, and isn't reported.
- A neighbor that drifts past its margin while it's marked and nobody lends looks just like a slow fill,
  and is held back once it's freed. After the timeout, up to a margin of that drift is lent, and the
  rest stays in a load next door.
- A neighbor's noise, or a signal within its margin, is borrowed at the borrower's ratio. At a large
  ratio, that can erase a light load.
- At n for n, a load can weigh wrong if it arrives while a lender that outran the limit is catching up.

**Tares and fresh starts**
- Drift that a borrower missed is still lent later, even if it has been tared away meanwhile.
- If an empty level starts afresh while a small load is there, that load's going is lent as a dip, and
  the error stays.
- A neighbor's re-zeroing beyond its margin drops the drift that it had yet to lend, and keeps any
  signal that it had lent. So a container next door that's put on gradually, tared and lifted leaves a
  little error each time.
- Once an empty level starts afresh, drift that a borrower followed can be lent again, or be taken off
  twice. With `:everyone` that includes its own level, as when it's tared while it's held back.

## What's proved
These hold for all settings, readings and marks, unless they give conditions. Each is a claim in
baseline.stet, or in the file of proofs/rules/ that's named with it, and their shared terms are in
terms.stet. proofs/steps/ and proofs/shared/ hold only the steps that prove them.

**Reports**
- A corrected value is exactly the raw reading minus the reported baseline.
- `update` and `rezero` report a change of activity if and only if it happened. `update` lists
  changes and log entries in the order of the channels, with at most one of each for a channel.
- A log entry has the true old and new baselines, and a reason that fits the channel's state and its
  latest reading. That the earlier readings held steady for long enough is only tested.
- A re-zeroing by `update` never makes up a load: its sample shows no more of one than `noise` or
  `release`, whichever is larger.
- Every sample of the right size and range is accepted, and a refused call changes nothing.
- A tracker is made if and only if its listed neighbors exist, and no sensor with a ratio other than n
  for n is among its own neighbors, as it is with `:everyone`.
- No arithmetic overflows, and no index is out of range.

**Activity** (activity.stet)
- Between re-zeroings, a channel becomes active, gets stuck and rests again exactly when its
  threshold, release level, debounce, timeout and marks say.
- A load that reaches the threshold for `debounce` samples, and then stays above the release level,
  is reported as active and isn't re-zeroed for a whole timeout. If no neighbor lends, the
  baseline doesn't move, from the load's first reading on. If one does, the load is measured from a
  baseline that borrows its drift, and so can fall to the release level without having changed.
- While a channel is active, stuck, on the wrong side or being debounced, its baseline is the same
  whatever its own readings are, until it's re-zeroed. `update` never re-zeroes an active one.

**Marks** (in_use.stet)
- `mark` and `free` accept just the channels that exist, and change nothing but that channel's mark.
- A mark for n samples covers exactly n, unless it's freed or replaced, and only the last of them
  lists it as run out. One with no number stays until then, and is never listed. Each measurement
  says whether its channel was in use.
- While a channel that has a baseline is in use, every baseline is the same whatever that channel
  reads. It's never stuck, and `update` never re-zeroes it.
- After a sample in use, a channel isn't stuck for a whole timeout, and `update` doesn't re-zero it
  until it has had `settle` more readings. That the timeout on the wrong side starts afresh is only
  tested.

**Drift** (drift.stet)
- Over any run of samples in which a channel isn't in the log, all of its baseline's moves, up and
  down, add up to no more than the drift limit allows, rounded up to a whole count.
- At rest, a zero point moves toward the reading as far as the limit allows, and neither it nor the
  baseline passes the reading.
- Otherwise, unless it's re-zeroed, it stays where it is if no neighbor lends (each_sample.stet).

**Borrowing** (each_sample.stet, unless another is named)

The rules below that hold *from the start* need the first sample to zero every channel while it's
empty. They aren't proved once you call `rezero`, on any channel, so they don't cover weighing after a
tare.
- In each sample, a neighbor lends or is held back, and its empty level moves or starts afresh, just as
  "Small loads next door" and "Your own signal" say.
- `rezero` changes no empty level or its timeout, except that it starts afresh those of its own
  channel that are beyond the margin from the new baseline, or all of them for a first baseline.
- With no ratio and no lead, a borrowed move lies between the least and the greatest of the steps that
  the lenders' empty levels take, except at the ends of the range of readings.
- From the start, with no drift or noise, loads beyond the margin never move the baseline of a channel
  next door, however often they come. Each has to go within a timeout of when its sensor was last
  empty and at rest, or in use. A neighbor in use may read anything. The rule ends if the channel is
  re-zeroed or is at rest with a load of its own, or if another is re-zeroed to a wrong baseline
  (small_loads.stet).
- From the start, a channel with a list may read anything, at any ratio. If its neighbors read just
  their first baselines whenever they're at rest, its baseline only ever moves at rest. The rule ends
  if it's re-zeroed, or if another channel is re-zeroed to a wrong baseline (own_signal.stet).
- A neighbor whose empty level started from its true baseline, and that has been empty and at rest
  ever since, is never held back, if its drift is within the limit and its noise within `noise`. It
  lends just what its own zero point moves (empty.stet).
- From the start, if noiseless sensors all drift alike, a loaded channel with no ratio moves exactly
  as it would with no load, whenever a neighbor lends. Each load has to reach the threshold at once,
  be on a channel in use, or be held back next door (true_drift.stet). The rule ends when:
  - the channel is re-zeroed, or a neighbor's empty level starts afresh;
  - a neighbor is at rest within its `noise` of where it last lent, and doesn't bear out all the drift
    that the channel followed, as when that has gone back; or
  - it has or gets a lead, and its readings at rest have ever jumped, or drifted more than 2^40 counts.
- If all channels borrow from `:everyone`, and none has been held back before, or re-zeroed to beside
  its empty level, a borrowed move goes the way that a lender's own zero point did, and no further. It
  lies between the least and the greatest of theirs, except at the ends of the range of readings
  (everyone.stet).

**Ratios** (ratio.stet, unless another is named)
- A ratio of n for n gives just the same reports as no ratio (even_ratio.stet).
- In each sample that it borrows in, a channel is due whatever it was owed, plus n/d of a drift that
  lies between its lenders' least and greatest steps. It takes as much of that as the limit allows,
  and is owed the rest. At a ratio below 1, it waits rather than move against its lenders. This
  doesn't hold at the ends of the range of readings, or where more than 2^40 counts are owed
  (each_sample.stet).
- From the start, if a noiseless sensor drifts at its ratio, its load has its true weight, to within a
  count, once the readings have been still for long enough. Drift may outrun the limit, loads and
  marks may come and go, and its readings may be rounded, if that's always done the same way.
  - Its neighbors have to drift alike, and lend in every sample. Neighbors that drift differently, or
    that take turns being loaded, are only tested.
  - Each load has to reach the threshold at once, or be marked.
  - The rule ends when the sensor is re-zeroed.
  - If the neighbors stay within x counts of where they began, "long enough" is at most
    1 + `drift_time`(2x + 2x × n/d + 2) samples. The proof needs x to be at most 2^40, and the first
    baselines to be within ±2^61.

**Recovery**, for a channel that isn't in use (recovery.stet)
- A sensor with no drift and no neighbors, whose settings suit it, recovers from any state in the
  time above, and stays recovered, whatever pattern its noise has. Its spread here is that of all
  its readings.
- Whatever its neighbors do, a channel whose readings stay within `noise` of each other for
  2 × (`settle` + `debounce`) samples can't spend them all stuck, or on the wrong side, and not be
  re-zeroed.
- Whatever its neighbors do, a resting channel keeps up with any drift within the limit, gains on an
  error with what's left of the limit, and stays resting. This needs its error, its noise and one
  sample's drift to add up to at most `threshold - 1`.

## What's only tested
Examples and a slow model check the exact sample at which a channel is re-zeroed, which baseline it
then gets, that borrowed drift is the lenders' average, and how a lead leaves out a channel's own
signal. The model is compared with every report from the first sample on, with restored baselines,
tares, marks and ratios, and with readings and settings up to the ends of their ranges.

Random runs check the following:
- A load has its true weight again, exactly, once its neighbors are left alone after any noise within
  the margin, and any loads that didn't re-zero them.
- A load weighs true, to within a count, at a ratio other than n for n to the average of neighbors that
  drift differently.
- Loads that come and go next door don't move a loaded channel's baseline, whatever re-zeroings they
  cause.
- A load keeps its weight however often noisy, drifting neighbors are re-zeroed within the margin.
- With a list and a ratio of at most 1, a borrower's tare that changes no zero point changes no later
  report.
- Drift in one direction, within the limit, is counted once, whoever was loaded, marked or held back.
- Noisy sensors that drift or have neighbors recover, and in time. Those with ratios don't drift in
  these runs. Time spent with readings on both sides of the threshold isn't counted, and is only bounded
  loosely, for random noise. Examples show each condition and the exception.
