# Reviews

## 2027-01-08, at 491ebc0
I called the package from a separate project. I tried README.md's examples, the gaps that it and
NOTES.md name, and 20,000 random runs built from a known drift, with loads, marks, ratios and lists.
I also tried 4,000 wrong starts with ratios, noise and drift together, bad settings, the ends of every
range, and 400,000 channels. There was no panic on allowed input, every wrong start recovered, and the
time grew linearly. I found two bugs. Both are in channels that borrow count for count.

Below, sensors are `:up`, with threshold 50, release 20 and noise 6, and borrow from `:everyone`. The
drift limit is 1 in 5, the timeout 100,000 and `settle` 20. Each tracker first gets a sample of zeros.
`[a, b] × n` is n samples, "reads" is channel 0's corrected value, and `update` logs nothing more.

### Bugs
**1. With `:everyone`, drift is counted twice, and a load stays wrong with no warning.** Two sensors
drift alike, at half the limit, with no noise, marks or tares.
- For k from 1 to 20, give `[500 + k, 500 + k] × 10`. Both are loaded.
- Give `[20, 520]` once, and for k from 21 to 100, `[k, 500 + k] × 10`. Then `[100, 600] × 200`.
  Channel 0 is empty, and reads 0.
- For k from 100 down to 20, give `[500 + k, 500 + k] × 10`. Both are loaded again.
- Give `[520, 20] × 1,000`. Channel 1 is empty, and lends.

It should read 500, as it does if channel 0 has `:only([1])`. Rule 5 in NOTES.md says that drift is
never counted twice, and README.md that missed drift is put right once a neighbor lends. **It reads
400,** and stays there.

That input needs the load to go just as the drift passes the margin, but with a mark the timing doesn't
matter. Give channel 1 a release of 40, and mark channel 0. For k from 1 to 30, give
`[k, 500 + k] × 10`. Free channel 0, and give `[30, 530] × 200`, `[530, 530] × 10` and
`[530, 30] × 1,000`. It should read 500, and **reads 470.** README.md leaves this case out of what's
proved, but rule 5 makes no exception for it.

**2. At 1 for 1, a load weighs wrong if one of its lenders is still catching up.** Channel 0 lists 1
and 2, which list nobody. For k from 1 to 16, give `[k, 0, 2 × k] × 5`, and then
`[516, 0, 32] × 1,000`.

It should read 500 to within a count, by rule 12: it drifts just as its neighbors' average does, and
both lend throughout. At 999 for 1,000 it reads 500. With no ratio, or 3 for 3, **it reads 492,** and
stays there. It takes a neighbor that outruns the limit, so it's the lesser bug. The ratio ticket also
asks that these answers stay as they were, so the owner may prefer to narrow rule 12.

### Known gaps, for the owner to decide
Each follows a rule or a limit in README.md or NOTES.md, and gives a wrong weight with no warning.
Channel 0's load is 500 unless I say otherwise. With a ratio, it lists channel 1, which lists nobody.
- **A tare can spoil the next weighing, even if it changes no baseline.** At 2 for 1, give
  `[2 × k, 500 + k] × 20` for k from 1 to 15, and call `rezero(0, 30)`. Then give `[530, 515] × 10` and
  `[530, 15] × 1,000`. It reads 470, and 500 without the tare. With no ratio, drift that was missed and
  then tared away is lent again too: 15 counts of it left 485.
- **At a small ratio, a sensor's own noise can stop it from borrowing.** At 1 for 4 and a limit of 10
  in 1, give `[0, 500] × 5`, `[-6, 500]`, `[500, 500] × 5` and `[500, 0] × 5`. The empty neighbor is
  now held back. After `[500 + k, 4 × k] × 100` for k from 1 to 100, it reads 606. README.md warns of
  a small load here, but not of noise.
- **At a large ratio, a signal within a neighbor's margin can erase a light load.** At 4 for 1 and a
  limit of 10 in 1, give `[100, 0] × 10`, `[100, 20] × 100` and `[100, 0] × 100`. The load of 100
  reads 0.
- **A ratio with no list is ignored.** At 2 for 1 with `:everyone`, it reads 600 once the neighbor has
  drifted 100.
- **An empty neighbor can be held back for a whole timeout, and no report says so.** In bug 1's first
  input, channel 1's load of 500 reads 600 while channel 0 is empty and at rest. Channel 0 also reads
  600 after 100 counts of drift, if its neighbor was given a baseline that's 30 too low.
- **Drift while every channel is marked can stay for good.** After 30 counts of it, freeing the empty
  neighbor leaves 530, even after the timeout.
- **A disturbance next door can stay in a load.** `[500, -40] × 300` and then `[500, 0]` leaves 540. So
  does a small load of 40 that outlasts the timeout and then goes. An unmarked neighbor that's filled
  by a count in 10 samples takes the whole load away.
- **A load that arrives over several samples loses its start.** At a limit of 10 in 1, one that rises
  by 20 a sample reads 470.
- **A neighbor's tare drops the drift that it hadn't yet lent.** At 10 for 1, give `[550, 5]`, call
  `rezero(1, 5)`, and give `[550, 5] × 1,000`. It reads 548.
- **Hum can keep a wrong start.** At a limit of 1 in 2, a timeout of 1,000 and `settle` 5, `[-53, 3]`
  and `[-47, -3]` in turn still read -53 after 100,000 samples.

## 2027-01-08, second review, at b47a22b
I called the package from a separate project, and looked where the first review didn't: at errors that
build up over many rounds, noise together with re-zeroing, and what a borrower does while its neighbor
is loaded. I found two more bugs, numbered on from those above. The settings and notation are the same.

These showed nothing but the gaps below and above: 15,900 known-answer runs with debounces, mixed
directions, marks, ratios and lists that repeat or name their own channel; 1,500 wrong starts beside
busy neighbors; and 4,000 noisy turns at being loaded. Shifting the readings, reordering the channels,
repeating a list and scaling a ratio's terms changed no corrected value. Marking, taring and freeing
200,000 channels took under a second.

### Bugs
**3. If a neighbor is noisy, its re-zeroings wear my load away, round after round.** This is
case 1 of the ticket "A small load next door wears my load away", with noise added and no drift, marks
or tares. A round is `[500, 40] × 300`, `[500, 80] × 300` and `[500, 0] × 300`, in which channel 1 is
re-zeroed once, as `:wrong_side`. In every tenth sample, channel 1 reads 6 lower, which is within its
`noise`. After the last round, give `[500, 0] × 300` with no noise.

It should read 500 to within the noise, since nothing drifted. NOTES.md says that a neighbor's
re-zeroing is never borrowed, and only the drift of its readings is. **It reads 483 after 6 rounds,
416 after 30 and 220 after 100,** all within the timeout. **A load of 100 reads 0 after 30 rounds, and
is reported as resting,** with no log entry of its own.
- It's the same with `:only([1])`, or with channel 0 marked. At 4 for 1, it reads 164 after 30 rounds.
- The noise needn't be large or lopsided. Adding 0 or 1 at random leaves about 450 after 100 rounds.
- It reads 500 with no noise, and with 40 in place of 80, which causes no re-zeroing.

Rule 5 leaves out re-zeroings, but no limit in README.md warns of this, and it's the harm that the
ticket was about.

**4. A neighbor's load changes what mine reads, if my own zero point moved while it was there.** There's
no drift or noise, and no re-zeroing after the first sample.
- Give `[20, 0] × 300`, a small item that channel 0 follows, and then `[20, 500] × 10`.
- Give `[0, 500] × 300`. The item has gone, and channel 0 reads 0.
- Give `[500, 500] × 10`. It reads 500. Then give `[500, 0] × 1,000`.

It should still read 500, by rule 8, as it does if channel 1 is never loaded. That load arrived at once
on an empty, lending neighbor, and left at once within the timeout. **It reads 480,** and stays there,
with `:everyone` or with `:only([1])`.

With `:only([1])` the error can exceed the margin, and a wrong start is enough. Make the first sample
`[-45, 0]`, and give `[0, 500] × 300`, after which channel 0 has recovered and reads 0. Then give
`[500, 500] × 10` and `[500, 0] × 1,000`. It should read 500, and **reads 545.** With an item of 40 in
the first input, the empty neighbor is held back instead, and after 100 counts of shared drift **it
reads 600.** Both of these read 500 with `:everyone`.

README.md leaves this case out of what's proved, but rule 8 makes no exception for it. It agrees with
the ticket's definition of an empty level, so the owner may prefer to narrow the rule.

### Known gaps, for the owner to decide
Each gives a wrong weight for a load of 500, with no warning. The first three build up round by round.
- **A neighbor's re-zeroing drops all the drift that was missed while it was loaded.** Give 10 of bug
  3's rounds with no noise, and add t / 100 to both channels in sample t. After `[590, 90] × 300` it
  reads 568, so 68 of 90 counts were lost. With 40 in place of 80 it reads 500.
- **Taring a neighbor to a noisy reading lends that noise for good.** With random noise of ±3 on an
  empty channel 1, tare it to its latest reading every 100 samples. After 300 tares, eight runs read
  from 455 to 528.
- **A container next door that's put on gradually, tared and lifted leaves an error.** Raise channel 1
  to 300 by 10 a sample, hold it for 30, and call `rezero(1, 300)`. Lower it to 0 likewise, and hold it
  for 100. After 100 rounds it reads 540.
- **A sensor with a ratio may list itself, and then weighs wrong.** That's tempting, since a ratio
  needs a list in place of `:everyone`. At 4 for 1 with `:only([0, 1])`, give `[20, 5] × 50` and
  `[520, 5] × 1,000`. It reads 510, and 500 with `:only([1])`.
