# Notes

## Open questions
- **Should a borrower's own re-zeroing leave a held-back neighbor's empty level alone?** Today, if the
  borrower lists its neighbors, it starts their empty levels afresh. So if I tare my scale while an item
  of 40 lies next door, my load reads 40 too much once that item goes. With `:everyone` it reads true.
  That's an exception to rule 8, and tests/small_loads.tests has an example.
- **Should the timeout begin again for a neighbor that's still held back from its new empty level?**
  Today it doesn't, since that neighbor still hasn't lent. Its empty level starts afresh in each sample,
  until its own zero point is within the margin of its reading, and the rest of the way is lent. So up
  to a margin of a small load can be lent if it comes just as a long activity ends.
  tests/small_loads.tests has an example.

## Rules that must always hold
1. A corrected value is exactly the raw reading minus the baseline that's reported with it.
2. What I'm measuring isn't erased: an active channel's own readings never move its baseline before
   the stuck timeout.
3. Outside a logged re-zeroing, a baseline moves no faster than the drift limit. Over any run of
   samples, its moves add up to no more than the limit allows for that run, rounded up to a count.
4. I'm told of every change of activity and every re-zeroing, and of none that didn't happen.
5. An active channel drifts only as the neighbors that lend do, and is frozen if none lends. A
   neighbor lends while it's at rest and isn't held back. Drift is never counted twice, and a
   disturbance that has passed leaves no error in a load that stayed active. Both need there to have
   been no re-zeroing meanwhile. The second also needs the neighbor not to be held back once it's
   empty, and no timeout to have started its empty level afresh.
6. A wrong start doesn't last: a sensor that's left alone ends up resting, and reading zero to
   within its noise. That needs a drift limit above its drift, and readings that spread no wider than
   `noise`, and less than `threshold - release`. README.md has the details, and how long it takes.
   The exception is an error that noise which repeats, such as mains hum, holds across the threshold.
7. A call that's refused changes nothing.
8. With no drift or noise, a load beyond the margin that arrives at once on an empty, lending
   neighbor, and leaves at once within the timeout, never changes what my load reads, however often
   it comes. That needs no re-zeroing to start its empty level afresh while its zero point is off.
9. A neighbor that has always been empty, with drift within the limit and noise within `noise`, is
   never held back. A wrong baseline that's given to `rezero` can look like a small load, though.

## Other rules
- Time is counted in samples, and the caller is expected to sample at a steady rate.
- At the stuck timeout a channel is reported as stuck, and it's re-zeroed once its readings hold
  steady, even if they're a real load. Readings that keep moving leave it stuck until it's tared. No
  second timeout forces a re-zeroing.
- Readings that keep crossing the threshold aren't re-zeroed, on either side.
- A reading is judged against the baseline from before its sample, and corrected by the one after.
- A channel is reported as active for at most `stuck_timeout` samples in a row. Only the readings
  after the first report of stuck count toward settling. Those at or below the release level count
  too, while a release is being debounced, but the channel is only re-zeroed at one that's above it.
- A settled channel's new baseline is halfway between its lowest and highest steady readings, rounded
  down. Every re-zeroing leaves the channel resting.
- If readings on the wrong side never held steady, the baseline stops short of halfway where one of
  them would otherwise show a load of more than both `noise` and `release`.
- A channel borrows the average drift of the neighbors that lend. It also borrows, and doesn't lend,
  while it's stuck, being debounced or on the wrong side. A neighbor's re-zeroing is never borrowed.
- What's borrowed is the drift of a neighbor's readings, and not the moves of its baseline. A neighbor
  that doesn't lend is taken to drift as the borrower does, and that's put right once it lends again.
- A re-zeroing that starts an empty level afresh also starts its timeout afresh.
- A channel on the wrong side is reported as resting, and its corrected value shows the error.
- With a drift limit of 0, an error below the threshold stays.
- Borrowed drift stops at the largest or smallest possible reading.
- A tracker may have no channels, and then its reports are empty.
