# Reviews

## 2027-01-07, of commit 443a3f1

**No bug was found.** All of this was tried on the built server:
- 41 ways to write a count, including JSON escapes for `<` and `>`, exponents, 400 digits and each limit's
  edge. Times with offsets, nanoseconds, a leap second, and years from 0000 to 9999. Markup in names and notes.
- 10,000 random posts and voidings at 250 beaches, with signs, ties, late and held samples, and restarts.
  Each status code, advisory and mean agreed with a separate, exact model of NOTES.md.
- A stranger and an instrument's key on every staff route, a revoked key, a removed account, and 48 posts
  of six results, sent 24 at a time.
- A mean that rose as a sample aged, with the server up and with it down, and the event that followed.
- A kill while eight instruments were posting, which lost no accepted sample. A second server on the same
  data, which was refused. A journal cut in half, which opened with what was left and logged the cut.
  Data from the build before second bottles (94b1550), which opened with the same samples and advisories.
- 1,000 beaches, nearly all with the longest names and notes. A window of 83,550 samples from ten
  instruments, where a post took about 30 ms, and voiding 8,382 took 0.13 s.

The page's script was read, but not run. A full disk and a full memory weren't tried.

### For the owner to decide

These do what NOTES.md says, but could hurt someone. Each beach has the default limits and a detection
limit of 10, and starts with a count of 10 on each of nine recent days, unless it says otherwise.

1. **"Too much to count" can leave a beach open, or let it reopen.** `">80"` gets 201, and the beach stays
   open, which is NOTES.md's open question. It doesn't hold an advisory either. After 900 taken 9 hours ago
   and `">100"` taken an hour ago, a 10 taken 8 hours ago opened the beach, though its newest sample had
   too much to count. Should such a result raise an advisory, or at least move `resample_after`?
2. **A high count that's refused leaves its beach open, and staff see no sample.** A 5,000 from a clock
   that's six minutes fast gets 400, and so does `">24196000"`. At an empty beach, a 5,000 that was first
   posted with a `read_at` past its holding time got 409 when the lab corrected that, and the beach stayed
   open. It would take a voiding first. Should staff be told of these refusals?
3. **A high count from a clock that was reset can be lifted by older water.** A 5,000 that arrived today,
   dated 2000-01-01, raised an advisory. Another instrument then sent a 10 taken 20 days ago, and the beach
   opened. Should a resample have to follow the arrival of a count whose date is that far off?
4. **Results that found nothing can raise an advisory.** One `"<10000000"` took the mean from 10 to 37.2.
   At an empty beach, one `"<100"` gave a mean of 50. And an instrument whose detection limit is 100
   is accepted, though its zeros are 50 in the mean, so alone it can never lift the advisory that they raise.
   Should a detection limit of over twice the long-term limit be refused?

## 2027-01-07, a second review, of commit e4c2c69

**Two bugs were found.** Each leaves a beach open on a full server, when it should be under advisory. Both
were seen on the built server, with the default limits and a detection limit of 10. Each sample is read when
it's taken.

### Bugs

1. **On a full disk, a mean that goes over its limit as a sample ages raises no advisory.**
   - *Input.* At a new beach, post a 10 that turns 720 hours old in 30 seconds, and a 100 taken now. It's
     open, with a mean of 31.7 from 2. Fill the disk, and post clean samples at another beach until one gets
     507. Then wait for the 10 to leave the window. (The disk was filled by a tracer, which gave ENOSPC for
     any write that took the data folder past a set size. Space that the server freed could be used again.)
   - *Right answer.* An advisory whose cause is `geometric_mean`, and a mean of 100.0 from 1, as the same
     samples give when the disk has room. That's SPEC.md's rule, and NOTES.md's rules 1 and 5. README.md
     says that "a full server still raises advisories". The reserve wasn't used up: a 900 at a third beach
     got 201 afterward.
   - *What it did.* Three minutes later, the JSON and the page still said "Open", with a mean of 31.7 from 2,
     and no warning. They said the same 70 seconds after a restart. A beach whose only sample had left the
     window kept its mean too. `/healthz` said `ok`, and only the log showed trouble. The advisory came
     once there was room again.
2. **When memory is full, a high count at a beach with many recent samples gets 507, and the beach stays open.**
   - *Input.* Start on empty data with `STET_MEMORY=64M`. One sonde posts a 10 for every five minutes of 29
     days, ending six hours ago, which is 8,352 samples. Other beaches post samples from 30 to 88 days ago
     until one gets 507, which took about 610,000. Post the last of those one at a time. The sonde then posts
     5,000, taken an hour ago.
   - *Right answer.* 201, and an advisory whose cause is `single_sample`. NOTES.md says that a full server
     takes a valid high count for as long as its reserve lasts, and the reserve had lasted: the next request,
     a 5,000 at a beach with no samples, got 201 and raised an advisory.
   - *What it did.* It gave 507 `memory`, and the beach stayed open. So did a retry 20 seconds later, and ten
     posts of `">2419.6"` over the next 30. Voiding a single sample at that beach got 507 as well. At `128M`,
     beaches with two and four such sondes stayed open, and a beach with one got its advisory. Larger
     memory limits weren't filled.

### What else was tried

This review looked where the first didn't, and these were right:
- On a full disk: high counts among clean ones from ten callers at once, a repeat, logging in, a decision,
  revoking and voiding, with two kills. No accepted sample was missing from the beach that filled it, and
  samples were taken again once there was room.
- With memory full: logging in and a kill at `128M`, and a decision and revoking at `64M`.
- Unknown, misspelled, repeated and null fields, other content types, a byte order mark, odd limits, odd
  characters in names, 137 accounts, and idempotency keys on staff's routes.
- Paging through 500 bottles that share three times, by 1, 7 and 500, and while more arrived.
- A window of 57,620 samples, with counts of 5 to 10 million, where a post took about 40 ms.
- The page's script, through test/public_page.sh. It still hasn't been run in a browser.

### For the owner to decide

5. **A full memory can take down the public's page, or keep staff out.** At `128M`, with about 980 beaches, 900
   of which had a note of 500 characters, `GET /` got 503 on all three tries, though `GET /beaches` worked.
   At `64M`, logging in got 503, so only someone who already had a session could close a beach. The log
   warns of that under 112 MB. Should README.md give a least size for memory?
6. **A server clock that was wrong for a while leaves a wrong mean behind.** README.md says that the clock is
   trusted. A beach had samples from 25, 24 and 3 days ago, and the clock ran ten days fast for a minute.
   Once it was put right, the mean had 1 sample of the 3, after a restart too. Another beach kept an advisory
   dated five days ahead, for a mean that it never had, until its next clean sample. Should the means be
   worked out again when the clock goes back?
