# Notes

## What must always hold
1. A beach is under advisory once a valid sample exceeds the single-sample limit, or the geometric mean
   of the last thirty days exceeds the long-term limit.
2. Only a clean resample lifts that advisory. Neither time nor staff can.
3. A beach is never reopened by a sample taken before the one that closed it.
4. A sample read more than its holding time after it was taken never counts toward a mean or a change
   of state.
5. A mean takes in its window's valid samples that aren't void, and with none there's no mean. It lies
   between their smallest and largest count as they're treated, which for a count below the detection
   limit is as half that limit. `"<N"` is half of N, and `">N"` is N.
6. A lost instrument can be cut off at once, even if its sample is already on its way, and the others
   keep working.
7. A sample that was saved is never lost, and neither its id nor what was posted ever changes. One
   that's sent twice counts once, and a second bottle never replaces the first.
8. No quota keeps a high count from raising an advisory, or lets a beach reopen on a sample that was
   taken before a valid high count.
9. One key can store only so much, so it can't crowd out the others.
10. No sample, voiding or passage of time undoes a decision of staff.
11. Rounding never moves a count across the single-sample limit or the detection limit.
12. A void sample never counts again, toward a mean or a change of state, and no beach stays open on a
    resample that's void.
13. Voiding never lifts an advisory, or moves `resample_after` back.
14. Voiding is final, and erases nothing. The sample, and who voided it, when and why, are kept for good.
15. A call voids all of its samples or none.
16. Only staff see who voided a sample, when and why.
17. A result keeps its sign for good.
18. A plain count means just what it did before there were signs.
19. A result that could be over the single-sample limit is never a clean resample.
20. While its reserve lasts, a full server raises the advisory for a high count or a rising mean,
    however busy the beach is. README.md gives the least memory that this takes.
21. No beach reopens on a sample taken before a valid high count, or before the arrival of one that's
    dated over 90 days back.
22. `resample_after` never goes back.
23. No advisory is lifted by a sample taken before a valid `">N"` that was saved while it stood.

## Other rules
- Only staff close a beach. Samples only raise and lift advisories, and the public sees the stricter of
  the two. So "the sample that closed it" is the one that raised the advisory.
- Staff set each beach's limits. The defaults are 104 for one sample, 35 for the mean, and a holding
  time of 8 hours.
- A count or a mean that equals its limit doesn't exceed it, and a sample that's read exactly at its
  holding time is valid.
- `">N"` is over the single-sample limit, or *high*, if N is at or over that limit, and is never clean.
  `"<N"` is clean if N is at or under the limit, and is never high. Any other result with a sign is
  inconclusive. It's saved, within the quotas, and is in the mean, but is neither high nor a resample.
  So `">80"` and `"<200"` raise no advisory, except through the mean.
- An inconclusive `">N"` holds only an advisory that stands when it's saved. If it's refused with 409 or
  507, or arrives ahead of the earlier high count, a clean sample taken before it can lift that advisory.
- Only spaces may come between a sign and its number, and nothing may come before or after them.
- A count under 0 or over 10,000,000, however slightly, gets 400, even if it's high. So does one whose
  exponent has over 15 digits. A count may be in quotes.
- The window is the last 720 hours, by when each sample was taken. One valid sample is enough for a
  mean.
- A low count doesn't lift an advisory while the mean is still over its limit. If the mean then falls
  as samples age, the advisory waits for the next clean sample.
- A mean that went over its limit while the server was down raises an advisory, even if it has fallen
  since. The advisory is dated when it went over.
- A sample taken at the same instant as a high one isn't a resample, whichever arrives first.
- If the mean raised the advisory, a resample has to be newer than every sample in that mean.
- A high count that arrives late raises an advisory, however old it is, and even if a clean sample that
  was taken after it is already in. It takes one more clean sample to lift it.
- A decision of staff stands until their next. If they decide `open` during an advisory, the decision
  is saved, and the beach opens when the advisory is lifted.
- A beach with no samples is open, and the page says that it has none. The page's times are in UTC.
- An open page that can't update keeps the beaches that it last had, warns that they may be out of date,
  and tries again every five seconds. One that hears nothing for 30 seconds fetches them anyway.
- A beach's name and limits can't be edited.
- An instrument belongs to one beach. Its detection limit is a whole number, and can't be over that
  beach's single-sample limit.
- Nobody can remove an admin, not even another admin.
- A key keeps working after the account that made it is removed.
- Revoking a key is final, and the samples that it posted still count until staff void them.
- After a call that voids anything, the beach is judged once, on what's left. A standing advisory stays
  as it is. Otherwise a mean that's now over its limit raises one, and past days' means aren't
  reconsidered. Otherwise, if its last advisory was lifted, it needs a valid, clean sample that isn't
  void, of any age, taken after `resample_after`. With none, it gets an advisory whose cause is
  `resample_voided`.
- A mean that had gone over its limit before a voiding raises its advisory, even if the server hadn't yet
  noticed.
- A void sample still uses its day's quota. A high count that wasn't saved has no id, and can't be voided.
- Each different count from an instrument for one `taken_at` is a bottle, and so a sample, of its own.
  The sign is part of the count. The same count is the same bottle, and gets 200, or 409 `sample_differs`
  if its `read_at` differs. But a new `read_at` makes a new sample if every saved one with that count is
  void. An `idempotency-key` header on a sample is ignored.
- A sample gets 400 if it was read before it was taken, or over five minutes in the future. For a valid
  high count that's 24 hours. It's in the mean at once, and can put a beach's "last sampled" time in the
  future. Otherwise instruments' clocks are trusted.
- The quotas are 1,000 beaches, 10 working instruments at a beach, and 300 samples from an instrument
  for each UTC day, going back 90 days. Past one, the reply is 409. But a valid count over the
  single-sample limit is saved past them if the samples have no advisory standing at its beach. If they
  have one, it isn't saved, but a resample has to be taken after it.
- A high count that wasn't saved isn't remembered as a sample. So if it's sent again once the advisory
  is lifted, it's saved, and raises another. Until then, one that's dated over 90 days back moves
  `resample_after` each time that it's sent.
- Samples are kept for good, in memory as well as on disk. Once either is full they get 507, apart from
  a valid high count, which is treated as one past a quota for as long as the store's reserve lasts.
  It may use a full disk's reserve, even if it only moves `resample_after`. Voiding may use the reserve
  too, and gets 507 if it needs more than is left. So may moving a window, but only if that raises an
  advisory.
- On a full server, a sample that isn't high gets 507, even if it would take the mean over its limit.
- A high count that gets 409 `sample_differs` changes nothing.
