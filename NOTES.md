# Notes

## Rules that must always hold
1. A corrected value is exactly the raw reading minus the baseline that's reported with it.
2. What I'm measuring isn't erased: an active channel's own readings never move its baseline before
   the stuck timeout.
3. Outside a logged re-zeroing, a baseline moves no faster than the drift limit. Over any run of
   samples, its moves add up to no more than the limit allows for that run, rounded up to a count.
4. I'm told of every change of activity and every re-zeroing, and of none that didn't happen.
5. A channel that's active or in use drifts only as the neighbors that lend do, at its drift ratio and
   less any lead, and is frozen if none lends. A neighbor lends while it's at rest and isn't held
   back. Unless an empty level has started afresh, borrowing adds no error of its own:
   - Drift within the limit that I've followed at rest is never lent to me again, with `:everyone` as
     with a list. No other drift is counted twice either, unless I've been re-zeroed meanwhile.
   - A disturbance that has passed leaves no error in a load that stayed active, if the neighbor isn't
     held back once it's empty. Re-zeroing an empty neighbor to within its margin of its empty level
     starts nothing afresh, and leaves no lasting error, however often it happens.
6. A wrong start doesn't last: a sensor that's left alone ends up resting, and reading zero to
   within its noise. That needs a drift limit above its drift, and readings that spread no wider than
   `noise`, and less than `threshold - release`. README.md has the details, and how long it takes.
   The exception is an error that noise which repeats, such as mains hum, holds across the threshold.
   A channel that's in use isn't left alone, so its wrong zero point lasts as long as the mark.
7. A call that's refused changes nothing.
8. With no drift or noise, a load beyond the margin that arrives at once on an empty, lending
   neighbor, and leaves at once within the timeout, never changes what my load reads, however often it
   comes. That needs no re-zeroing to start its empty level afresh while its zero point is off. There
   are two exceptions, both after I've followed a signal of my own at rest. With `:everyone`, it may
   be lent back if it has been within my margin. With a list, it may bring the empty level within the
   margin of a load that leaves the neighbor at rest, which is then taken to have drifted.
9. A neighbor that has always been empty, with drift within the limit and noise within `noise`, is
   never held back. A wrong baseline that's given to `rezero` can look like a small load, though. One
   that has been in use doesn't count as always empty: if it drifts past its margin while it's marked
   and nobody lends, it's held back once the mark ends, as a slow fill would be.
10. While a channel that has a baseline is in use, its readings move no baseline, its own or
    another's, and only I can re-zero it. It's never at rest, and never stuck.
11. A mark for n samples covers exactly n, unless I free or replace it, and I'm told once when it runs
    out. A mark that covers no sample changes nothing.
12. If a noiseless sensor drifts at just its ratio to neighbors that lend throughout, its load has its
    true weight, to within a count, once the readings have been still for long enough. At n for n, the
    lenders' drift has to be within the limit.
13. A ratio of n for n gives just the same answers as no ratio.

## Other rules
- A reading is judged against the baseline from before its sample, and corrected by the one after.
- A debounce carries on when a mark begins or ends.
- Outside a mark, a channel is reported as active for at most `stuck_timeout` samples in a row. Only
  the readings after the first report of stuck count toward settling. Those at or below the release
  level count too, while a release is being debounced, but the channel is only re-zeroed at one that's
  above it.
- Readings that keep crossing the threshold aren't re-zeroed, on either side.
- A channel on the wrong side is reported as resting, and its corrected value shows the error.
- A settled channel's new baseline is halfway between its lowest and highest steady readings, rounded
  down. If readings on the wrong side never held steady, it stops short of halfway where one of them
  would otherwise show a load of more than both `noise` and `release`.
- With a drift limit of 0, an error below the threshold stays.
- What's borrowed is the drift of a neighbor's readings. The moves of its baseline, such as its
  re-zeroings, never are.
- Distances from an empty level are in whole counts, rounded down, for `noise` as for the margin.
- README.md lists when an empty level starts afresh, and these are the finer points:
  - Each re-zeroing is judged as it's given, even if there has been no sample since the last.
  - When `update` re-zeroes a borrower, the neighbors that weren't at rest include one that was in use,
    or that the same sample re-zeroed within its margin.
  - A re-zeroing that starts the level afresh also starts its timeout afresh. Any other leaves the
    timeout running.
  - The timeout doesn't begin again for a neighbor that's still held back from its new level. That
    level starts afresh in each sample, until the neighbor's own zero point is within the margin of its
    reading, and the rest of the way is lent.
  - Until the neighbor next lends, a fresh start stands for where it last lent.
- What I followed at rest is borne out as far as the neighbor's reading shows it, on top of any drift
  that I borrowed from others meanwhile. That's judged before the timeout is.
- With `:everyone`, a channel's readings jump when one is beyond its margin, on either side, from a
  value that has followed them within the limit since it came to rest. Drift in that same sample is
  taken to be part of the jump.
- At rest, a borrower with a ratio stays owed only as much as both its lenders' drift and its own
  reading bear out. One that drifts less than its neighbors can get ahead of their empty levels there,
  and then waits for them, so that it doesn't take the same drift again. A tare leaves it ahead.
- Borrowed drift stops at the largest or smallest possible reading. What's owed, and the gaps that bear
  it out, are counted up to a cap that's more than 2^40 counts at any settings.
- A tracker may have no channels, and then its reports are empty.
