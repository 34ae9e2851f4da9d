# Notes

README.md explains the words *valid*, *high*, *clean* and *resample*.

## What must always hold
1. A beach is under advisory once it has a valid high count, or its mean is over its limit. No quota
   keeps a high count from raising one. While its reserve lasts, a full server raises one for a high
   count or a rising mean of saved samples, however busy the beach is, given README.md's least memory.
2. Only a resample lifts that advisory. Time, staff and voiding can't.
3. No beach reopens on a sample that was taken before any of these, and `resample_after` never goes back:
   - the sample that raised its advisory
   - a valid high count, even one that there was no room to save, or its arrival if it's dated over 90
     days back
   - a valid `">N"` that was saved while the advisory stood
4. A sample that was held too long never counts toward a mean or a change of state, and a void one never
   does again. No beach stays open on a resample that's void.
5. A mean takes in all of its window's valid samples, and with none there's no mean. It lies between
   their smallest and largest count as they're treated, which for a count below the detection limit is
   as half that limit. `"<N"` is half of N, and `">N"` is N.
6. A result that could be over the single-sample limit is never clean, and rounding never moves a count
   across that limit or the detection limit.
7. A saved sample is never lost, and neither its id nor what was posted ever changes, including its sign.
   One that's sent twice counts once, and a second bottle never replaces the first.
8. A call voids all of its samples or none, and that's final. Who voided them, when and why are kept for
   good, and only staff see that.
9. No sample, voiding or passage of time undoes a decision of staff.
10. A lost instrument can be cut off at once, even if its sample is already on its way, and the others
    keep working.
11. One key can store only so much, so it can't crowd out the others.

## Other rules

### Advisories
- The window is the last 720 hours, by when each sample was taken. One valid sample is enough for a
  mean, and a mean that equals its limit isn't over it.
- If a mean falls back within its limit as samples age, the advisory waits for the next resample.
- A mean that went over its limit while the server was down raises an advisory, even if it has fallen
  since. The advisory is dated when it went over.
- A sample taken at the same instant as a high one isn't a resample, whichever arrives first.
- A high count that arrives late raises an advisory, however old it is, and even if a clean sample that
  was taken after it is already in. It takes one more clean sample to lift it.
- An inconclusive `">N"` holds only an advisory that stands when it's saved. If it's refused with 409 or
  507, or arrives ahead of the earlier high count, a clean sample taken before it can lift that advisory.

### Posting
- A count may be in quotes. One under 0 or over 10,000,000, however slightly, gets 400, even if it's
  high. So does one whose exponent has over 15 digits, and a sample that was read before it was taken.
- A sample that's dated ahead is in the mean at once, and can put a beach's "last sampled" time in the
  future.
- An `idempotency-key` header on a sample is ignored.
- A high count that gets 202 has no id, can't be voided, and isn't remembered as a sample. So if it's
  sent again once the advisory is lifted, it's saved, and raises another. Until then, one that's dated
  over 90 days back moves `resample_after` each time that it's sent.
- A valid high count may use a full disk's reserve even if it only moves `resample_after`.

### Voiding
- After a call that voids anything, the beach is judged once, on what's left, and past days' means aren't
  reconsidered. If the mean is over its limit and no resample is left either, the cause is the mean. The
  clean sample that keeps a beach open may be of any age.
- A mean that had gone over its limit before a voiding raises its advisory, even if the server hadn't yet
  noticed.
- A void sample still uses its day's quota.
- On a full server, a voiding gets 507 if it needs more of the reserve than is left.

### Beaches and instruments
- There are at most 1,000 beaches, and 10 working instruments at each. Past that, the reply is 409.
- An instrument belongs to one beach. Its detection limit is a whole number, and can't be over that
  beach's single-sample limit.
- A beach with no samples is open, and the page says that it has none. The page's times are in UTC.
- An open page that can't update keeps the beaches that it last had, warns that they may be out of date,
  and tries again every five seconds. One that hears nothing for 30 seconds fetches them anyway.
