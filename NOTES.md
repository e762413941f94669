# Notes

## Open questions
- **What is time?** The spec passes in only readings, so time is counted in samples, and the caller
  is expected to sample at a steady rate.
- **What happens at the stuck timeout?** The channel is reported as stuck, and is re-zeroed once its
  readings hold steady. A real load that lies still for that long looks the same, and is zeroed too.
  Readings that keep moving may be real activity, so they leave the channel stuck.
- **How does a whole-number baseline keep to a limit such as 1 count in 100 samples?** Over any run
  of samples, its moves add up to no more than the limit allows for that run, rounded up to a count.

## Rules that must always hold
1. A corrected value is exactly the raw reading minus the baseline that's reported with it.
2. What I'm measuring isn't erased: an active channel's own readings never move its baseline before
   the stuck timeout.
3. Outside a logged re-zeroing, a baseline moves no faster than the drift limit.
4. I'm told of every change of activity and every re-zeroing, and of none that didn't happen.
5. An active channel drifts only as its resting neighbors do, and is frozen if none is resting.
6. A wrong start doesn't last: a sensor that's left alone ends up resting, and reading zero.
7. A call that's refused changes nothing.
