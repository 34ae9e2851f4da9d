# Notes

## Open questions
- **Should a high count use a full disk's reserve to move `resample_after`?** It does, or an earlier
  sample could reopen the beach once there's room. But each one takes a little of the reserve, so while
  the disk is full, a stolen key could use it all, and other beaches' high counts would then get 507.

## What must always hold
1. A beach is under advisory once a valid sample exceeds the single-sample limit, or the geometric mean
   of the last thirty days exceeds the long-term limit.
2. Only a clean resample lifts that advisory. Neither time nor staff can.
3. A beach is never reopened by a sample taken before the one that closed it.
4. A sample read more than its holding time after it was taken never counts toward a mean or a change
   of state.
5. A mean lies between its window's smallest and largest valid count as they're treated, which for a
   count below the detection limit is as half that limit. A window with no valid samples has no mean.
6. A lost instrument can be cut off at once, even if its sample is already on its way, and the others
   keep working.
7. A sample that was saved is never lost or changed. One that's sent twice counts once, and a second
   bottle never replaces the first.
8. No quota keeps a high count from raising an advisory, or lets a beach reopen on a sample that was
   taken before a valid high count.
9. One key can store only so much, so it can't crowd out the others.
10. Neither a sample nor time undoes a decision of staff.
11. Rounding never moves a count across the single-sample limit or the detection limit.

## Other rules
- Only staff close a beach. Samples only raise and lift advisories, and the public sees the stricter of
  the two. So "the sample that closed it" is the one that raised the advisory.
- Staff set each beach's limits. The defaults are 104 for one sample, 35 for the mean, and a holding
  time of 8 hours.
- A count or a mean that equals its limit doesn't exceed it, and a sample that's read exactly at its
  holding time is valid.
- A count under 0 or over 10,000,000, however slightly, gets 400, even if it's high. So does one whose
  exponent has over 15 digits. A count may be in quotes.
- The window is the last 720 hours, by when each sample was taken. One valid sample is enough for a
  mean.
- A low count doesn't lift an advisory while the mean is still over its limit. If the mean then falls
  as samples age, the advisory waits for the next clean sample.
- A mean that went over its limit while the server was down raises an advisory, even if it has fallen
  since. The advisory is dated when it went over.
- A sample taken at the same instant as a high one isn't a resample, whichever arrives first.
- If the mean raised the advisory, a resample has to be newer than every sample in that mean.
- A high count that arrives late raises an advisory, however old it is, and even if a clean sample that
  was taken after it is already in. It takes one more clean sample to lift it.
- A decision of staff stands until their next. If they decide `open` during an advisory, the decision
  is saved, and the beach opens when the advisory is lifted.
- A beach with no samples is open, and the page says that it has none. The page's times are in UTC.
- An open page that can't update keeps the beaches that it last had, warns that they may be out of date,
  and tries again every five seconds. One that hears nothing for 30 seconds fetches them anyway.
- A beach's name and limits can't be edited.
- An instrument belongs to one beach. Its detection limit is a whole number, and can't be over that
  beach's single-sample limit.
- Nobody can remove an admin, not even another admin.
- A key keeps working after the account that made it is removed.
- Revoking a key is final, and the samples that it posted still count. If they can't be trusted, staff
  can put the beach under advisory or close it.
- Each different count from an instrument for one `taken_at` is a bottle, and so a sample, of its own.
  The same count is the same bottle, and gets 200, or 409 `sample_differs` if its `read_at` differs. An
  `idempotency-key` header on a sample is ignored.
- A sample gets 400 if it was read before it was taken, or over five minutes in the future. Otherwise
  instruments' clocks are trusted.
- The quotas are 1,000 beaches, 10 working instruments at a beach, and 300 samples from an instrument
  for each UTC day, going back 90 days. Past one, the reply is 409. But a valid count over the
  single-sample limit is saved past them if the samples have no advisory standing at its beach. If they
  have one, it isn't saved, but a resample has to be taken after it.
- A high count that wasn't saved isn't remembered as a sample. So if it's sent again once the advisory
  is lifted, it's saved, and raises another.
- Samples are kept for good, in memory as well as on disk. Once either is full they get 507, apart from
  a valid high count, which is treated as one past a quota for as long as the store's reserve lasts.
