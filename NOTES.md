# Notes

## Open questions
- **What closes a beach?** The spec names three states, but gives limits only for an advisory. So
  samples only raise and lift advisories, and only staff close a beach. The public sees the stricter
  of the two. "The sample that closed it" is read as the one that raised the advisory.
- **What are the limits?** The spec gives no numbers. Staff set them for each beach, and the defaults
  are the usual ones for enterococci in sea water: 104 for one sample, 35 for the mean, and a holding
  time of 8 hours.
- **Should a high count that arrives late raise an advisory,** if a clean sample that was taken after
  it is already in? The spec makes no exception, so it does, and it takes one more clean sample to
  lift it.
- **Which counts does the mean lie between?** A count of 0 under a detection limit of 10 is treated as
  5, so the mean can't also lie between the counts as they were posted. It lies between them as they're
  treated.

## What must always hold
1. A beach is under advisory once a valid sample exceeds the single-sample limit, or the geometric mean
   of the last thirty days exceeds the long-term limit.
2. Only a clean resample lifts that advisory. Neither time nor staff can.
3. A beach is never reopened by a sample taken before the one that closed it.
4. A sample read more than its holding time after it was taken never counts toward a mean or a change
   of state.
5. A mean lies between its window's smallest and largest valid count, with a count below the detection
   limit treated as half that limit. A window with no valid samples has no mean.
6. A lost instrument can be cut off at once, and the others keep working.
7. A sample that was accepted is never lost, changed or counted twice.
