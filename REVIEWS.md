# Reviews

## 2027-01-07, of commit 443a3f1

**No bug was found.** All of this was tried on the built server:
- 41 ways to write a count, including JSON escapes for `<` and `>`, exponents, 400 digits and each limit's
  edge. Times with offsets, nanoseconds, a leap second, and years from 0000 to 9999. Markup in names and notes.
- 10,000 random posts and voidings at 250 beaches, with signs, ties, late and held samples, and restarts.
  Each status code, advisory and mean agreed with a separate, exact model of NOTES.md.
- A stranger and an instrument's key on every staff route, a revoked key, a removed account, and 48 posts
  of six results, sent 24 at a time.
- A mean that rose as a sample aged, with the server up and with it down, and the event that followed.
- A kill while eight instruments were posting, which lost no accepted sample. A second server on the same
  data, which was refused. A journal cut in half, which opened with what was left and logged the cut.
  Data from the build before second bottles (94b1550), which opened with the same samples and advisories.
- 1,000 beaches, nearly all with the longest names and notes. A window of 83,550 samples from ten
  instruments, where a post took about 30 ms, and voiding 8,382 took 0.13 s.

The page's script was read, but not run. A full disk and a full memory weren't tried.

### For the owner to decide

These do what NOTES.md says, but could hurt someone. Each beach has the default limits and a detection
limit of 10, and starts with a count of 10 on each of nine recent days, unless it says otherwise.

1. **"Too much to count" can leave a beach open, or let it reopen.** `">80"` gets 201, and the beach stays
   open, which is NOTES.md's open question. It doesn't hold an advisory either. After 900 taken 9 hours ago
   and `">100"` taken an hour ago, a 10 taken 8 hours ago opened the beach, though its newest sample had
   too much to count. Should such a result raise an advisory, or at least move `resample_after`?
2. **A high count that's refused leaves its beach open, and staff see no sample.** A 5,000 from a clock
   that's six minutes fast gets 400, and so does `">24196000"`. At an empty beach, a 5,000 that was first
   posted with a `read_at` past its holding time got 409 when the lab corrected that, and the beach stayed
   open. It would take a voiding first. Should staff be told of these refusals?
3. **A high count from a clock that was reset can be lifted by older water.** A 5,000 that arrived today,
   dated 2000-01-01, raised an advisory. Another instrument then sent a 10 taken 20 days ago, and the beach
   opened. Should a resample have to follow the arrival of a count whose date is that far off?
4. **Results that found nothing can raise an advisory.** One `"<10000000"` took the mean from 10 to 37.2.
   At an empty beach, one `"<100"` gave a mean of 50. And an instrument whose detection limit is 100
   is accepted, though its zeros are 50 in the mean, so alone it can never lift the advisory that they raise.
   Should a detection limit of over twice the long-term limit be refused?
